// Finds pack counts that are hard to believe, by their size, the pack's weight or its price.
import ./bulk
import ./catalog { Catalog, Price, Product, is_price_of_one }
import ./days { Period }
import ./money { Centavos }
import ./nesting
import ./packs { Reduction }
import ./records { Positive, Terms }
import ./stores { Store }
import ./till { Offer }

pub const default_max_count = 1000
pub const default_packaging_percent = 25

// Weights are rounded when they're entered, so a pack may seem a little lighter than its contents.
const rounding_percent = 5

pub data Limits { max_count: Positive, packaging_percent: u16 }

pub type Doubt =
  | only_one
  | above_limit(count: Int)
  | wrong_weight(Weighing)
  | priced_as_one(count: Int, inner: Size, centavos: Centavos)
  | offered_as_one(count: Int, inner: Size, offer: Price)  // A quantity price or a promotion.
  | too_cheap(offer: Offer, smaller: Offer)

// A pack that weighs `grams` is said to hold `count` of the product `inner`.
pub data Weighing { grams: Positive, count: Positive, inner: Size, grams_each: Positive }

// The pack costs no more than one of something that's inside it, however deep.
spec fn rings_up_as_one(catalog: Catalog, pack: Price, inner: Price) -> Bool {
  is_price_of_one(catalog.prices, pack)
    and is_price_of_one(catalog.prices, inner)
    and nesting.contains(catalog.products, pack.product, inner.product)
    and pack.terms.centavos <= inner.terms.centavos
}

// It's a regular price for one, a quantity price, or a promotion with a day in the window.
spec fn is_checked(prices: [Price], price: Price, window: Period) -> Bool {
  match price.terms.promotion {
    none => price.terms.minimum > 1 or is_price_of_one(prices, price)
    some(period) => any day in window.first..=window.last { period.has(day) }
  }
}

// The pack has at least three times the base units of the product that's inside it.
spec fn holds_three_of(reductions: [Reduction?], pack: Int, inner: Int) -> Bool {
  reductions.get(pack) is some(some(whole))
    and reductions.get(inner) is some(some(part))
    and whole.units >= 3 * part.units
}

// At this price, three or more of something cost no more than the regular price for one of it.
pub spec fn sells_three_as_one(
  catalog: Catalog,
  reductions: [Reduction?],
  window: Period,
  pack: Price,
) -> Bool {
  is_checked(catalog.prices, pack, window) and any inner in catalog.prices {
    is_price_of_one(catalog.prices, inner)
      and nesting.contains(catalog.products, pack.product, inner.product)
      and holds_three_of(reductions, pack.product, inner.product)
      and pack.terms.centavos <= inner.terms.centavos
  }
}

// Per base unit, it's at most a third of the regular price for one of a smaller product in its
// family.
pub spec fn sells_for_a_third(offers: [Offer], window: Period, offer: Offer) -> Bool {
  (any day in window.first..=window.last { till.is_open(offer, day) }) and any smaller in offers {
    smaller.base == offer.base
      and smaller.units < offer.units
      and smaller.minimum == 1
      and smaller.promotion is none
      and is_within_a_third(offer, smaller)
  }
}

spec fn doubt_every_third(found: [(Size, Doubt)], offers: [Offer], window: Period) -> Bool {
  every offer in offers {
    if sells_for_a_third(offers, window, offer) {
      any pair in found { pair.0 == offer.product }
    }
  }
}

spec fn is_within_a_third(offer: Offer, other: Offer) -> Bool {
  3 * offer.centavos * other.units <= other.centavos * offer.units
}

// Returns each doubt with its pack. Packs with no reduction are reported for that instead.
pub fn find(store: Store, limits: Limits, window: Period) -> List<(Size, Doubt)> {
  // A case that rings up as one bottle never goes unreported.
  claim every pack in store.catalog.prices {
    every inner in store.catalog.prices {
      if rings_up_as_one(store.catalog, pack, inner)
          and store.reductions[pack.product] is not none {
        any pair in result { pair.0 == pack.product }
      }
    }
  }

  // Nor does a pack of three or more that does so in quantity, or on promotion.
  claim every price in store.catalog.prices {
    if sells_three_as_one(store.catalog, store.reductions, window, price) {
      any pair in result { pair.0 == price.product }
    }
  }

  // Nor does one that sells for a third of what its goods cost in a smaller size, or less.
  claim doubt_every_third(result, store.offers, window)

  Store { catalog, reductions, .. } = store
  prices = catalog.regular_prices_for_one()
  var found = List<(Size, Doubt)>()
  for pack, product in catalog.products {
    invariant every outer in catalog.prices {
      every inner in catalog.prices {
        if outer.product < pack
            and rings_up_as_one(catalog, outer, inner)
            and reductions[outer.product] is not none {
          any pair in found { pair.0 == outer.product }
        }
      }
    }

    :pack(count, _) = product.contents else continue
    if reductions[pack] is none { continue }
    if count == 1 { found.push((pack, :only_one)) }
    if count > limits.max_count { found.push((pack, :above_limit(count))) }
    if weigh(catalog.products, pack) is some(weighing)
        and not weighing.is_plausible(limits.packaging_percent) {
      found.push((pack, :wrong_weight(weighing)))
    }

    if count > 1
        and prices[pack] is some(centavos)
        and find_inside(catalog.products, pack, at => prices[at] is some(each) and centavos <= each)
          is some((total, inner)) {
      found.push((pack, :priced_as_one(total, inner, centavos)))
    }
  }

  for done, price in catalog.prices {
    invariant every at, other in catalog.prices {
      if sells_three_as_one(catalog, reductions, window, other)
          and (at < done or is_price_of_one(catalog.prices, other)) {
        any pair in found { pair.0 == other.product }
      }
    }

    if is_offer_within(price.terms, window)
        and doubt_offer(catalog.products, reductions, prices, price) is some(doubt) {
      found.push((price.product, doubt))
    }
  }

  doubt_cheap_offers(edit found, store.offers, window)

  // The sort is stable, so a pack's doubts stay in the order in which they were found.
  found.sort_by(pair => pair.0)
  found
}

// Whether it's a quantity price, or a promotion with a day in the window. A price can be hard to
// believe even while a promotion displaces it, so the till isn't asked what it would charge.
fn is_offer_within(terms: Terms, window: Period) -> Bool {
  period = terms.promotion else return terms.minimum > 1
  period.overlaps(window)
}

// Two for the price of one is a fair offer, so it takes three or more to raise a doubt.
fn doubt_offer(
  products: [Product],
  reductions: [Reduction?],
  prices_for_one: [Centavos?],
  offer: Price,
) -> Doubt? {
  claim every inner in 0..products.size {
    if nesting.contains(products, offer.product, inner)
        and holds_three_of(reductions, offer.product, inner)
        and prices_for_one.get(inner) is some(some(each))
        and offer.terms.centavos <= each {
      result is not none
    }
  }

  whole = try reductions[offer.product]
  (count, inner) = try find_inside(products, offer.product, at => {
    part = reductions[at] else panic("what a reduced pack holds is reduced")
    whole.units / part.units >= 3
      and prices_for_one[at] is some(each)
      and offer.terms.centavos <= each
  })

  :offered_as_one(count, inner, offer)
}

// Adds the prices that are far below a smaller product's, apart from those that are already
// doubted.
fn doubt_cheap_offers(edit found: List<(Size, Doubt)>, offers: [Offer], window: Period) {
  claim every pair in old found { found.has(pair) }
  claim doubt_every_third(found, offers, window)

  doubted = Set.of(found.filter_map(((pack, doubt)) => (pack, try doubt.terms())))
  prices_for_one = offers
    .filter(offer => offer.minimum == 1 and offer.promotion is none)
    .group_by(offer => offer.base)

  for done, offer in offers {
    invariant every earlier in offers[..done] {
      if sells_for_a_third(offers, window, earlier) {
        any pair in found { pair.0 == earlier.product }
      }
    }

    if offer.promotion is some(period) and not period.overlaps(window) { continue }
    family = prices_for_one.get(offer.base) else continue
    smaller = three_times_dearer(family, offer) else continue
    if not doubted.has((offer.product, offer.terms())) {
      found.push((offer.product, :too_cheap(offer, smaller)))
    }
  }
}

// The price that's doubted, if the doubt is about one.
fn Doubt.terms(self) -> Terms? {
  match self {
    :only_one | :above_limit(_) | :wrong_weight(_) => none
    :priced_as_one(_, _, centavos) => Terms { minimum: 1, centavos, promotion: none }
    :offered_as_one(_, _, offer) => offer.terms
    :too_cheap(offer, _) => offer.terms()
  }
}

// Returns the first of the smaller products' offers that are dearest per unit, if the pack costs at
// most a third of that.
fn three_times_dearer(offers: [Offer], pack: Offer) -> Offer? {
  claim every offer in offers {
    if offer.units < pack.units and is_within_a_third(pack, offer) { result is not none }
  }

  var dearest: Offer? = none
  for offer in offers {
    if offer.units >= pack.units or not costs_a_third(pack, offer) { continue }
    if dearest is some(other) and not bulk.is_dearer(offer, other) { continue }
    dearest = offer
  }

  dearest
}

fn costs_a_third(offer: Offer, other: Offer) -> Bool {
  claim never panics
  claim result == is_within_a_third(offer, other)

  // Tripling the left side could overflow. It's a whole number, so dividing the right is as exact.
  i128(offer.centavos) * other.units <= i128(other.centavos) * offer.units / 3
}

fn weigh(products: [Product], pack: Size) -> Weighing? {
  grams = try products[pack].item.grams
  (count, inner) = try find_inside(products, pack, at => products[at].item.grams is not none)
  Weighing {
    grams,
    count,
    inner,
    grams_each: products[inner].item.grams else panic("it has a weight"),
  }
}

// Opens the pack until it reaches a product that's wanted, and returns how many of which one. The
// pack must have a reduction, so that this ends and the count fits.
fn find_inside(products: [Product], pack: Size, is_wanted: fn(Size) -> Bool) -> (Positive, Size)? {
  claim if result is none {
    every inner in 0..products.size {
      if nesting.contains(products, pack, inner) { not is_wanted(inner) }
    }
  }

  var at = pack, total = 1
  while products[at].contents is :pack(count, inner) {
    total *= count
    if is_wanted(inner) { return (total, inner) }
    at = inner
  }

  none
}

pub fn Weighing.contents_grams(self) -> i128 { i128(@count) * @grams_each }

fn Weighing.is_plausible(self, packaging_percent: u16) -> Bool {
  claim never panics
  claim result
    == (95 * @count * @grams_each
      <= 100 * @grams
      <= (100 + packaging_percent) * @count * @grams_each)

  contents = @contents_grams()
  scaled = 100 * i128(@grams)

  // Dividing first keeps the last product in range, whatever numbers the file holds.
  contents <= scaled / (100 - rounding_percent)
    and scaled <= contents * (100 + Int(packaging_percent))
}
