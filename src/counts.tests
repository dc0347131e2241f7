import ./catalog as catalogs

fn doubts_in(lines: [Str]) -> List<Doubt> {
  catalog = catalogs.parse(lines.join("\n"))
  limits = Limits { max_count: default_max_count, packaging_percent: default_packaging_percent }
  window = Period { first: 0, last: days.end_of_time }
  doubts(catalog, packs.reduce(catalog.products), limits, window).map(((_, doubt)) => doubt)
}

const can = "single;CAN;Lata;100"

test "a count from 2 to the limit is plausible" {
  expect doubts_in([can, "pack;P;;;{each(2, 1000)};CAN"]) == []
  expect doubts_in([can, "pack;P;;;1;CAN"]) == [:only_one]
  expect doubts_in([can, "pack;P;;;1001;CAN"]) == [:above_limit(1001)]
}

test "a pack may be 5% lighter than its contents, or 25% heavier" {
  expect doubts_in([can, "pack;P;;{each(950, 1000, 1250)};10;CAN"]) == []
  grams = each(949, 1251)
  expect doubts_in([can, "pack;P;;{grams};10;CAN"])
    == [:wrong_weight(Weighing { grams, count: 10, inner: 0, grams_each: 100 })]
}

test "a pack is weighed against the nearest thing in it that has a weight" {
  expect doubts_in([can, "pack;SIX;;;6;CAN", "pack;CASE;;1200;4;SIX"])
    == [:wrong_weight(Weighing { grams: 1200, count: 24, inner: 0, grams_each: 100 })]
  expect doubts_in([can, "pack;SIX;;750;6;CAN", "pack;CASE;;3700;4;SIX"]) == []
  expect doubts_in(["single;CAN;Lata", "pack;SIX;;1;6;CAN"]) == []
}

test "the largest counts and weights don't overflow" {
  most = Int.max_value()
  expect doubts_in(["single;A;;{most}", "pack;P;;{most};{most};A"]).size == 2
}

test "a pack on a loop isn't weighed" {
  expect doubts_in(["pack;OUT;;500;2;A", "pack;A;;;2;A"]) == []
}

test "a pack shouldn't cost the same as one of the things in it, even on promotion" {
  priced = "{can}\npack;SIX;;;6;CAN\nprice;CAN;1;3,50"
  expect doubts_in([priced, "price;SIX;1;3,50"]) == [:priced_as_one(6, 0, 350)]
  expect doubts_in([priced, "price;SIX;1;3,51"]) == []
  expect doubts_in([priced, "promo;SIX;1;3,50;2027-01-08;2027-01-08"])
    is [:offered_as_one(6, 0, Price { line: 4, .. })]
}

test "a pack is doubted for a lower price too, but only against a regular price for one" {
  priced = "{can}\npack;SIX;;;6;CAN\nprice;CAN;1;3,50"
  expect doubts_in([priced, "price;SIX;1;3,49"]) == [:priced_as_one(6, 0, 349)]
  expect doubts_in([priced, "price;SIX;1;20", "price;SIX;2;3"])
    is [:offered_as_one(6, 0, Price { line: 5, .. })]
  expect doubts_in([priced, "price;SIX;1;20", "price;CAN;2;20"]) == []
  expect doubts_in([can, "pack;P;;;1;CAN", "price;CAN;1;3", "price;P;1;3"]) == [:only_one]
}

test "an offer is doubted even if a promotion displaces it, or the price of one" {
  priced = "{can}\npack;SIX;;;6;CAN\nprice;CAN;1;3,50\nprice;SIX;5;3,10"
  displacing = each("promo;SIX;5;18", "promo;CAN;1;2")
  expect doubts_in([priced, "{displacing};1970-01-01;9999-12-31"])
    is [:offered_as_one(6, 0, Price { line: 4, .. })]
}

test "a pack that can't be priced has no offer doubted" {
  pack = each("pack;P;;;6;P", "pack;P;;;0;CAN", "pack;P;;;{Int.max_value()};SIX")
  expect doubts_in([can, "pack;SIX;;;6;CAN", pack, "price;CAN;1;3\nprice;P;1;3\nprice;P;2;3"]) == []
}

test "a case at the price of one can is doubted, even if its six-packs aren't sold" {
  priced = "{can}\npack;SIX;;;6;CAN\npack;CASE;;;4;SIX\nprice;CAN;1;3,49"
  expect doubts_in([priced, "price;CASE;1;3,49"]) == [:priced_as_one(24, 0, 349)]
  expect doubts_in([priced, "price;CASE;1;3,50"]) == []
}

type Few = Int where 0 <= it <= 4

// A product's code is its position. It's a single unless it holds `.0` of the product `.1`.
data Sample { holds: (Few, Few)?, hundred_grams: Few, reais: Few?, reais_from_two: Few? }

// It runs from the earlier of its days to the later, counted from 1970-01-01.
data Promotion { code: Few, is_from_two: Bool, reais: Few, ends: (Few, Few) }

fn span(ends: (Few, Few)) -> Period {
  Period { first: min(ends.0, ends.1), last: max(ends.0, ends.1) }
}

fn Promotion.line(self) -> Text {
  period = span(@ends)
  dates = "1970-01-0{period.first + 1};1970-01-0{period.last + 1}"
  "promo;{@code};{if @is_from_two { 2 } else { 1 }};{@reais};{dates}"
}

fn Sample.lines(self, code: Int) -> Text {
  item = "{code};Lata;{@hundred_grams * 100}"
  var text: Text = if @holds is some((count, inner)) {
    "pack;{item};{count};{inner}"
  } else {
    "single;{item}"
  }

  if @reais is some(reais) { text.add("\nprice;{code};1;{reais}") }
  if @reais_from_two is some(reais) { text.add("\nprice;{code};2;{reais}") }
  text
}

fn Sample.costs_at_least(self, reais: Int) -> Bool { @reais is some(own) and own >= reais }

// Each product inside a pack, from the outermost, and how many of it there are. It's empty for a
// single, and for a pack that doesn't come down to some number of singles.
fn open_by_hand(samples: [Sample], pack: Int) -> List<(Size, Positive)> {
  var inside = List<(Size, Positive)>(), at = pack, total = 1
  while samples[at].holds is some((count, inner)) {
    if count == 0 or inside.size == samples.size { return [] }
    total *= count
    at = inner
    inside.push((inner, total))
  }

  inside
}

fn doubt_by_hand(samples: [Sample], pack: Int) -> List<Doubt> {
  inside = open_by_hand(samples, pack)
  (_, count) = inside.first() else return []
  var found = List<Doubt>()
  if count == 1 { found.push(:only_one) }
  if count > 3 { found.push(:above_limit(count)) }
  grams = samples[pack].hundred_grams * 100
  if grams > 0
      and inside.first_where(((at, _)) => samples[at].hundred_grams > 0) is some((at, total)) {
    grams_each = samples[at].hundred_grams * 100
    if not 95 * total * grams_each <= 100 * grams <= 150 * total * grams_each {
      found.push(:wrong_weight(Weighing { grams, count: total, inner: at, grams_each }))
    }
  }

  if count >= 2
      and samples[pack].reais is some(reais)
      and inside.first_where(((at, _)) => samples[at].costs_at_least(reais)) is some((at, total)) {
    found.push(:priced_as_one(total, at, reais * 100))
  }

  found
}

fn doubt_offer_by_hand(samples: [Sample], price: Price, window: Period) -> Doubt? {
  if price.terms.promotion is some(period) {
    checked_days = List.filled_by(window.last - window.first + 1, at => window.first + at)
    if not checked_days.any(day => period.first <= day <= period.last) { return none }
  } else if price.terms.minimum == 1 {
    return none
  }

  for (at, total) in open_by_hand(samples, price.product) {
    if total >= 3 and samples[at].costs_at_least(price.terms.centavos / 100) {
      return :offered_as_one(total, at, price)
    }
  }

  none
}

test "the doubts are those found by opening each pack by hand" (
  samples: [Sample; 5],
  promotions: List<Promotion>,
  checked: (Few, Few),
) {
  lines =
    promotions.map(promotion => promotion.line()) + List.filled_by(5, at => samples[at].lines(at))
  catalog = catalogs.parse(lines.join("\n"))
  expect catalog.bad_lines == []
  window = span(checked)
  var expected = List<(Size, Doubt)>()
  for pack in 0..5 {
    for doubt in doubt_by_hand(samples, pack) { expected.push((pack, doubt)) }
    for price in catalog.prices.filter(price => price.product == pack) {
      if doubt_offer_by_hand(samples, price, window) is some(doubt) { expected.push((pack, doubt)) }
    }
  }

  limits = Limits { max_count: 3, packaging_percent: 50 }
  expect doubts(catalog, packs.reduce(catalog.products), limits, window) == expected
}
