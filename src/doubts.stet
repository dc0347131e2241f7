// Finds the packs whose count, weight or prices are hard to believe.
import ./bulk
import ./catalog { Catalog, Price, Product, is_price_of_one }
import ./days { Period }
import ./money { Centavos }
import ./nesting
import ./packs { Reduction }
import ./records { Positive }
import ./stores { Store }
import ./till { Offer }

pub const default_max_count = 1000
pub const default_packaging_percent = 25

// Weights are rounded when they're entered, so a pack may seem a little lighter than its contents.
const rounding_percent = 5

pub data Limits { max_count: Positive, packaging_percent: u16 }

pub type Doubt =
  | only_one
  | above_limit(count: Int)
  | wrong_weight(Weighing)
  | priced_as_one(offer: Offer, count: Int, inner: Size)
  | too_cheap(offer: Offer, smaller: Offer)

// A pack that weighs `grams` is said to hold `count` of the product `inner`.
pub data Weighing { grams: Positive, count: Positive, inner: Size, grams_each: Positive }

spec fn is_doubted(found: [(Size, Doubt)], pack: Int) -> Bool {
  any pair in found { pair.0 == pack }
}

// The pack costs no more than one of something that's inside it, however deep.
spec fn rings_up_as_one(catalog: Catalog, pack: Price, inner: Price) -> Bool {
  is_price_of_one(catalog.prices, pack)
    and is_price_of_one(catalog.prices, inner)
    and nesting.contains(catalog.products, pack.product, inner.product)
    and pack.terms.centavos <= inner.terms.centavos
}

// It's a regular price for one, a quantity price, or a promotion with a day in the window.
spec fn is_checked(prices: [Price], price: Price, window: Period) -> Bool {
  match price.terms.promotion {
    none => price.terms.minimum > 1 or is_price_of_one(prices, price)
    some(period) => any day in window.first..=window.last { period.has(day) }
  }
}

// The pack has at least three times the base units of the product that's inside it.
spec fn holds_three_of(reductions: [Reduction?], pack: Int, inner: Int) -> Bool {
  reductions.get(pack) is some(some(whole))
    and reductions.get(inner) is some(some(part))
    and whole.units >= 3 * part.units
}

// At this price, three or more of something cost no more than the regular price for one of it.
pub spec fn sells_three_as_one(
  catalog: Catalog,
  reductions: [Reduction?],
  window: Period,
  pack: Price,
) -> Bool {
  is_checked(catalog.prices, pack, window) and any inner in catalog.prices {
    is_price_of_one(catalog.prices, inner)
      and nesting.contains(catalog.products, pack.product, inner.product)
      and holds_three_of(reductions, pack.product, inner.product)
      and pack.terms.centavos <= inner.terms.centavos
  }
}

spec fn holds_just_one(products: [Product], pack: Int) -> Bool {
  products.get(pack) is some(product) and product.contents is :pack(1, _)
}

// It's either of the kinds above, and the pack isn't already doubted for a count of 1.
spec fn is_sold_as_one(store: Store, window: Period, pack: Price) -> Bool {
  store.reductions.get(pack.product) is some(some(_))
    and not holds_just_one(store.catalog.products, pack.product)
    and (sells_three_as_one(store.catalog, store.reductions, window, pack)
      or any inner in store.catalog.prices { rings_up_as_one(store.catalog, pack, inner) })
}

// Per base unit, it's at most a third of the regular price for one of a smaller product in its
// family.
pub spec fn sells_for_a_third(offers: [Offer], window: Period, offer: Offer) -> Bool {
  (any day in window.first..=window.last { till.is_open(offer, day) }) and any smaller in offers {
    smaller.base == offer.base
      and smaller.units < offer.units
      and smaller.minimum == 1
      and smaller.promotion is none
      and is_within_a_third(offer, smaller)
  }
}

spec fn doubt_every_third(found: [(Size, Doubt)], offers: [Offer], window: Period) -> Bool {
  every offer in offers {
    if sells_for_a_third(offers, window, offer) { is_doubted(found, offer.product) }
  }
}

spec fn is_within_a_third(offer: Offer, other: Offer) -> Bool {
  3 * offer.centavos * other.units <= other.centavos * offer.units
}

// Returns each doubt with its pack. Packs with no reduction are reported for that instead.
pub fn find(store: Store, limits: Limits, window: Period) -> List<(Size, Doubt)> {
  // A case that rings up as one bottle never goes unreported.
  claim every pack in store.catalog.prices {
    every inner in store.catalog.prices {
      if rings_up_as_one(store.catalog, pack, inner)
          and store.reductions[pack.product] is not none {
        is_doubted(result, pack.product)
      }
    }
  }

  // Nor does a pack of three or more that does so in quantity, or on promotion.
  claim every price in store.catalog.prices {
    if sells_three_as_one(store.catalog, store.reductions, window, price) {
      is_doubted(result, price.product)
    }
  }

  // Nor does one that sells for a third of what its goods cost in a smaller size, or less.
  claim doubt_every_third(result, store.offers, window)

  var found = about_contents(store, limits) + about_prices(store, window)

  // The sort is stable, so doubts of the same rank stay in the order in which they were found.
  found.sort_by(((pack, doubt)) => (pack, doubt.rank()))
  found
}

// Where it comes among its pack's doubts.
fn Doubt.rank(self) -> Int {
  match self {
    :only_one | :above_limit(_) | :wrong_weight(_) => 0
    :priced_as_one(offer, _, _) if offer.is_regular_for_one() => 1
    :priced_as_one(_, _, _) => 2
    :too_cheap(_, _) => 3
  }
}

fn about_contents(store: Store, limits: Limits) -> List<(Size, Doubt)> {
  claim every pack in 0..store.reductions.size {
    if holds_just_one(store.catalog.products, pack) and store.reductions[pack] is not none {
      is_doubted(result, pack)
    }
  }

  products = store.catalog.products
  var found = List<(Size, Doubt)>()
  for pack, product in products {
    :pack(count, _) = product.contents else continue
    if store.reductions[pack] is none { continue }
    if count == 1 { found.push((pack, :only_one)) }
    if count > limits.max_count { found.push((pack, :above_limit(count))) }
    if weigh(products, pack) is some(weighing)
        and not weighing.is_plausible(limits.packaging_percent) {
      found.push((pack, :wrong_weight(weighing)))
    }
  }

  found
}

// Gives each price at most one doubt. A price can be hard to believe even while a promotion
// displaces it, so the till isn't asked what it would charge.
fn about_prices(store: Store, window: Period) -> List<(Size, Doubt)> {
  claim every price in store.catalog.prices {
    if is_sold_as_one(store, window, price) { is_doubted(result, price.product) }
  }

  claim doubt_every_third(result, store.offers, window)

  prices_for_one = store.catalog.regular_prices_for_one()
  families = store.offers.filter(offer => offer.is_regular_for_one()).group_by(offer => offer.base)
  var found = List<(Size, Doubt)>()
  for done, offer in store.offers {
    invariant every earlier in store.offers[..done] {
      every price in store.catalog.prices {
        if till.is_offer_for(earlier, price, store.reductions)
            and is_sold_as_one(store, window, price) {
          is_doubted(found, price.product)
        }
      }
    }

    invariant every earlier in store.offers[..done] {
      if sells_for_a_third(store.offers, window, earlier) { is_doubted(found, earlier.product) }
    }

    if not offer.applies_within(window) { continue }
    if find_as_dear_inside(store, prices_for_one, offer) is some((count, inner)) {
      found.push((offer.product, :priced_as_one(offer, count, inner)))
    } else if families.get(offer.base) is some(family)
        and three_times_dearer(family, offer) is some(smaller) {
      found.push((offer.product, :too_cheap(offer, smaller)))
    }
  }

  found
}

// Looks in the offer's pack for something of which one costs as much as the whole offer. Returns
// how many there are of which product.
fn find_as_dear_inside(
  store: Store,
  prices_for_one: [Centavos?],
  offer: Offer,
) -> (Positive, Size)? {
  claim every inner in 0..store.catalog.products.size {
    if nesting.contains(store.catalog.products, offer.product, inner)
        and (if offer.is_regular_for_one() {
          not holds_just_one(store.catalog.products, offer.product)
        } else {
          store.reductions[inner] is some(part) and offer.units >= 3 * part.units
        })
        and prices_for_one.get(inner) is some(some(each))
        and offer.centavos <= each {
      result is not none
    }
  }

  products = store.catalog.products

  // A pack of one may cost the same as what it holds, and is doubted for its count instead.
  if offer.is_regular_for_one() and products[offer.product].contents is :pack(1, _) { return none }

  find_inside(products, offer.product, at => {
    part = store.reductions[at] else panic("what a reduced pack holds is reduced")

    // Two for the price of one is fair in a quantity price or a promotion.
    (offer.is_regular_for_one() or offer.units / part.units >= 3)
      and prices_for_one[at] is some(each)
      and offer.centavos <= each
  })
}

// Returns the first of the smaller products' offers that are dearest per unit, if the pack costs at
// most a third of that.
fn three_times_dearer(offers: [Offer], pack: Offer) -> Offer? {
  claim every offer in offers {
    if offer.units < pack.units and is_within_a_third(pack, offer) { result is not none }
  }

  var dearest: Offer? = none
  for offer in offers {
    if offer.units >= pack.units or not costs_a_third(pack, offer) { continue }
    if dearest is some(other) and not bulk.is_dearer(offer, other) { continue }
    dearest = offer
  }

  dearest
}

fn costs_a_third(offer: Offer, other: Offer) -> Bool {
  claim never panics
  claim result == is_within_a_third(offer, other)

  // Tripling the left side could overflow. It's a whole number, so dividing the right is as exact.
  i128(offer.centavos) * other.units <= i128(other.centavos) * offer.units / 3
}

fn weigh(products: [Product], pack: Size) -> Weighing? {
  grams = try products[pack].item.grams
  (count, inner) = try find_inside(products, pack, at => products[at].item.grams is not none)
  Weighing {
    grams,
    count,
    inner,
    grams_each: products[inner].item.grams else panic("it has a weight"),
  }
}

// Opens the pack until it reaches a product that's wanted, and returns how many of which one. The
// pack must have a reduction, so that this ends and the count fits.
fn find_inside(products: [Product], pack: Size, is_wanted: fn(Size) -> Bool) -> (Positive, Size)? {
  claim if result is none {
    every inner in 0..products.size {
      if nesting.contains(products, pack, inner) { not is_wanted(inner) }
    }
  }

  var at = pack, total = 1
  while products[at].contents is :pack(count, inner) {
    total *= count
    if is_wanted(inner) { return (total, inner) }
    at = inner
  }

  none
}

pub fn Weighing.contents_grams(self) -> i128 { i128(@count) * @grams_each }

fn Weighing.is_plausible(self, packaging_percent: u16) -> Bool {
  claim never panics
  claim result
    == (95 * @count * @grams_each
      <= 100 * @grams
      <= (100 + packaging_percent) * @count * @grams_each)

  contents = @contents_grams()
  scaled = 100 * i128(@grams)

  // Dividing first keeps the last product in range, whatever numbers the file holds.
  contents <= scaled / (100 - rounding_percent)
    and scaled <= contents * (100 + Int(packaging_percent))
}
