import ./catalog as catalogs
import ./fixtures { default_limits }
import ./records { Terms }

fn doubts_in(lines: [Str]) -> List<Doubt> {
  catalog = catalogs.parse(lines.join("\n"))
  window = Period { first: 0, last: days.end_of_time }
  find(Store(catalog), default_limits, window).map(((_, doubt)) => doubt)
}

const can = "single;CAN;Lata;100"

test "a count from 2 to the limit is plausible" {
  expect doubts_in([can, "pack;P;;;{each(2, 1000)};CAN"]) == []
  expect doubts_in([can, "pack;P;;;1;CAN"]) == [:only_one]
  expect doubts_in([can, "pack;P;;;1001;CAN"]) == [:above_limit(1001)]
}

test "a pack may be 5% lighter than its contents, or 25% heavier" {
  expect doubts_in([can, "pack;P;;{each(950, 1000, 1250)};10;CAN"]) == []
  grams = each(949, 1251)
  expect doubts_in([can, "pack;P;;{grams};10;CAN"])
    == [:wrong_weight(Weighing { grams, count: 10, inner: 0, grams_each: 100 })]
}

test "a pack is weighed against the nearest thing in it that has a weight" {
  expect doubts_in([can, "pack;SIX;;;6;CAN", "pack;CASE;;1200;4;SIX"])
    == [:wrong_weight(Weighing { grams: 1200, count: 24, inner: 0, grams_each: 100 })]
  expect doubts_in([can, "pack;SIX;;750;6;CAN", "pack;CASE;;3700;4;SIX"]) == []
  expect doubts_in(["single;CAN;Lata", "pack;SIX;;1;6;CAN"]) == []
}

test "the largest counts and weights don't overflow" {
  most = Int.max_value()
  expect doubts_in(["single;A;;{most}", "pack;P;;{most};{most};A"]).size == 2
}

test "a pack on a loop isn't weighed" {
  expect doubts_in(["pack;OUT;;500;2;A", "pack;A;;;2;A"]) == []
}

test "a pack shouldn't cost the same as one of the things in it, even on promotion" {
  priced = "{can}\npack;SIX;;;6;CAN\nprice;CAN;1;3,50"
  expect doubts_in([priced, "price;SIX;1;3,50"])
    is [:priced_as_one(Offer { minimum: 1, centavos: 350, promotion: none, .. }, 6, 0)]
  expect doubts_in([priced, "price;SIX;1;3,51"]) is [:too_cheap(Offer { line: 4, .. }, _)]
  expect doubts_in([priced, "promo;SIX;1;3,50;2027-01-08;2027-01-08"])
    is [:priced_as_one(Offer { line: 4, .. }, 6, 0)]
}

test "a pack is doubted for a lower price too, but only against a regular price for one" {
  priced = "{can}\npack;SIX;;;6;CAN\nprice;CAN;1;3,50"
  expect doubts_in([priced, "price;SIX;1;3,49"])
    is [:priced_as_one(Offer { minimum: 1, centavos: 349, promotion: none, .. }, 6, 0)]
  expect doubts_in([priced, "price;SIX;1;20", "price;SIX;2;3"])
    is [:priced_as_one(Offer { line: 5, .. }, 6, 0)]
  expect doubts_in([priced, "price;SIX;1;20", "price;CAN;2;20"]) == []
  expect doubts_in([can, "pack;P;;;1;CAN", "price;CAN;1;3", "price;P;1;3"]) == [:only_one]
}

test "an offer is doubted even if a promotion displaces it, or the price of one" {
  priced = "{can}\npack;SIX;;;6;CAN\nprice;CAN;1;3,50\nprice;SIX;5;3,10"
  displacing = each("promo;SIX;5;18", "promo;CAN;1;2")
  expect doubts_in([priced, "{displacing};1970-01-01;9999-12-31"])
    is [:priced_as_one(Offer { line: 4, .. }, 6, 0)]
}

test "a pack that can't be priced has no offer doubted" {
  pack = each("pack;P;;;6;P", "pack;P;;;0;CAN", "pack;P;;;{Int.max_value()};SIX")
  expect doubts_in([can, "pack;SIX;;;6;CAN", pack, "price;CAN;1;3\nprice;P;1;3\nprice;P;2;3"]) == []
}

test "a case at the price of one can is doubted, even if its six-packs aren't sold" {
  priced = "{can}\npack;SIX;;;6;CAN\npack;CASE;;;4;SIX\nprice;CAN;1;3,49"
  expect doubts_in([priced, "price;CASE;1;3,49"])
    is [:priced_as_one(Offer { minimum: 1, centavos: 349, promotion: none, .. }, 24, 0)]
  expect doubts_in([priced, "price;CASE;1;3,50"]) is [:too_cheap(Offer { line: 5, .. }, _)]
}

// The line of each price that's too cheap, and of the one that it's measured against.
fn cheap_lines(prices: [Str]) -> List<(Int, Int)> {
  products = "{can}\npack;SIX;;;6;CAN\npack;TWIN;;;6;CAN\npack;CASE;;;24;CAN\nsingle;SALT;Sal"
  doubts_in([prices.join("\n"), products]).filter_map(doubt => {
    if doubt is :too_cheap(offer, smaller) { (offer.line, smaller.line) } else { none }
  })
}

test "a third of the unit price is doubted, and any more isn't" {
  expect cheap_lines(["price;CAN;1;3", "price;CASE;{each(1, 5)};24"]) == [(2, 1)]
  expect cheap_lines(["price;CAN;1;3", "price;CASE;1;24,01"]) == []
  expect cheap_lines(["price;SIX;1;19,82", "price;CASE;1;26,43", "price;CASE;2;26,42"]) == [(3, 1)]
}

test "a cheap pack passes if nothing smaller in its family has a regular price for one" {
  other = each("CAN;2;30", "TWIN;1;90", "CASE;1;900", "SALT;1;30")
  expect cheap_lines(["price;SIX;1;6", "price;{other}", "promo;CAN;1;30;2027-01-08;2027-01-08"])
    == []
}

test "a pack of one isn't priced as one, but can be too cheap" {
  priced = "{can}\npack;SIX;;;6;CAN\npack;ONE;;;1;SIX\nprice;CAN;1;3\nprice;ONE;1;3"
  expect doubts_in([priced]) is [:only_one, :too_cheap(Offer { line: 5, .. }, _)]
}

test "the dearest per unit is named, and of equals the one whose price comes first" {
  expect cheap_lines(["price;CASE;1;20", "price;SIX;1;18", "price;CAN;1;3"]) == [(1, 2)]
  expect cheap_lines(["price;CASE;1;20", "price;CAN;1;3", "price;SIX;1;18"]) == [(1, 2)]
  expect cheap_lines(["price;CASE;1;20", "price;CAN;1;3", "price;SIX;1;18,01"]) == [(1, 3)]
}

test "the largest prices and sizes are compared exactly" {
  (most, price) = (Int.max_value(), "92233720368547758,07")
  lines = "price;A;1;{price}\nprice;B;1;{price}\npack;B;;;{most};CAN"
  expect cheap_lines([lines, "pack;A;;;{most / 3};CAN"]) == [(2, 1)]
  expect cheap_lines([lines, "pack;A;;;{each(most / 3 + 1, most - 1)};CAN"]) == []
}

type Few = Int where 0 <= it <= 4

// A product's code is its position. It's a single unless it holds `.0` of the product `.1`.
data Sample { holds: (Few, Few)?, hundred_grams: Few, reais: Few?, reais_from_two: Few? }

// It runs from the earlier of its days to the later, counted from 1970-01-01.
data Promotion { code: Few, is_from_two: Bool, reais: Few, ends: (Few, Few) }

fn span(ends: (Few, Few)) -> Period {
  Period { first: min(ends.0, ends.1), last: max(ends.0, ends.1) }
}

fn Promotion.line(self) -> Text {
  period = span(@ends)
  dates = "1970-01-0{period.first + 1};1970-01-0{period.last + 1}"
  "promo;{@code};{if @is_from_two { 2 } else { 1 }};{@reais};{dates}"
}

fn Sample.lines(self, code: Int) -> Text {
  item = "{code};Lata;{@hundred_grams * 100}"
  var text: Text = if @holds is some((count, inner)) {
    "pack;{item};{count};{inner}"
  } else {
    "single;{item}"
  }

  if @reais is some(reais) { text.add("\nprice;{code};1;{reais}") }
  if @reais_from_two is some(reais) { text.add("\nprice;{code};2;{reais}") }
  text
}

fn Sample.costs_at_least(self, reais: Int) -> Bool { @reais is some(own) and own >= reais }

// Each product inside a pack, from the outermost, and how many of it there are. It's empty for a
// single, and for a pack that doesn't come down to some number of singles.
fn open_by_hand(samples: [Sample], pack: Int) -> List<(Size, Positive)> {
  var inside = List<(Size, Positive)>(), at = pack, total = 1
  while samples[at].holds is some((count, inner)) {
    if count == 0 or inside.size == samples.size { return [] }
    total *= count
    at = inner
    inside.push((inner, total))
  }

  inside
}

fn doubt_by_hand(samples: [Sample], pack: Int, own_prices: [Price]) -> List<Doubt> {
  inside = open_by_hand(samples, pack)
  (_, count) = inside.first() else return []
  var found = List<Doubt>()
  if count == 1 { found.push(:only_one) }
  if count > 3 { found.push(:above_limit(count)) }
  grams = samples[pack].hundred_grams * 100
  if grams > 0
      and inside.first_where(((at, _)) => samples[at].hundred_grams > 0) is some((at, total)) {
    grams_each = samples[at].hundred_grams * 100
    if not 95 * total * grams_each <= 100 * grams <= 150 * total * grams_each {
      found.push(:wrong_weight(Weighing { grams, count: total, inner: at, grams_each }))
    }
  }

  if count >= 2
      and samples[pack].reais is some(reais)
      and inside.first_where(((at, _)) => samples[at].costs_at_least(reais)) is some((at, total)) {
    price = own_prices.first_where(own => is_regular_for_one(own)) else panic("it has one")
    offer = offer_by_hand(samples, price) else panic("the pack was opened")
    found.push(:priced_as_one(Offer { ..offer, centavos: reais * 100 }, total, at))
  }

  found
}

fn applies_within(price: Price, window: Period) -> Bool {
  period = price.terms.promotion else return true
  checked_days = List.filled_by(window.last - window.first + 1, at => window.first + at)
  checked_days.any(day => period.first <= day <= period.last)
}

fn is_regular_for_one(price: Price) -> Bool {
  price.terms.promotion is none and price.terms.minimum == 1
}

fn doubt_offer_by_hand(samples: [Sample], price: Price) -> Doubt? {
  if is_regular_for_one(price) { return none }
  for (at, total) in open_by_hand(samples, price.product) {
    if total >= 3 and samples[at].costs_at_least(price.terms.centavos / 100) {
      return :priced_as_one(try offer_by_hand(samples, price), total, at)
    }
  }

  none
}

// It's none for a pack that doesn't come down to some number of singles.
fn offer_by_hand(samples: [Sample], price: Price) -> Offer? {
  Price { line, product, terms } = price
  (base, units) = if samples[product].holds is none {
    (product, Positive(1))
  } else {
    try open_by_hand(samples, product).last()
  }

  Terms { minimum, centavos, promotion } = terms
  Offer { line, product, base, units, minimum, centavos, promotion }
}

// Every size of pack goes into this many units exactly.
fn bill_for_lot(offer: Offer) -> Int { 12.pow(4) / offer.units * offer.centavos }

fn doubt_unit_price_by_hand(samples: [Sample], prices: [Price], price: Price) -> Doubt? {
  offer = try offer_by_hand(samples, price)
  dearer = prices
    .filter(other => is_regular_for_one(other))
    .filter_map(other => offer_by_hand(samples, other))
    .filter(other => other.base == offer.base and other.units < offer.units)
    .filter(other => bill_for_lot(other) >= 3 * bill_for_lot(offer))

  :too_cheap(offer, try dearer.min_by(other => (-bill_for_lot(other), other.line)))
}

test "the doubts are those found by opening each pack by hand" (
  samples: [Sample; 5],
  promotions: List<Promotion>,
  checked: (Few, Few),
) {
  lines =
    promotions.map(promotion => promotion.line()) + List.filled_by(5, at => samples[at].lines(at))
  catalog = catalogs.parse(lines.join("\n"))
  expect catalog.bad_lines == []
  window = span(checked)
  var expected = List<(Size, Doubt)>()
  for pack in 0..5 {
    prices = catalog.prices.filter(price => price.product == pack and applies_within(price, window))
    var found = doubt_by_hand(samples, pack, prices), believed = List<Price>()
    is_priced_as_one = found.any(doubt => doubt is :priced_as_one(_, _, _))
    for price in prices {
      if doubt_offer_by_hand(samples, price) is some(doubt) {
        found.push(doubt)
      } else if not (is_priced_as_one and is_regular_for_one(price)) {
        believed.push(price)
      }
    }

    found += believed.filter_map(price => doubt_unit_price_by_hand(samples, catalog.prices, price))
    for doubt in found { expected.push((pack, doubt)) }
  }

  limits = Limits { max_count: 3, packaging_percent: 50 }
  expect find(Store(catalog), limits, window) == expected
}
