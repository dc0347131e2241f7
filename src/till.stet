// Which of a product's prices the till charges, for a quantity on a day.
import ./catalog { Catalog, Price }
import ./days { Day, Period }
import ./money { Centavos }
import ./nesting
import ./packs { Reduction }
import ./records { Positive }

// A price for a product that reduces to `units` of the single `base`.
pub data Offer {
  line: Int,
  product: Size,
  base: Size,
  units: Positive,
  minimum: Positive,
  centavos: Centavos,
  promotion: Period?,
}

// An offer is charged from its minimum up to `most`, after which another takes over.
pub data Tier { offer: Offer, most: Int? }

// The offer has the price's own terms, for the goods that its product reduces to.
pub spec fn is_offer_for(offer: Offer, price: Price, reductions: [Reduction?]) -> Bool {
  offer.line == price.line
    and offer.product == price.product
    and offer.minimum == price.terms.minimum
    and offer.centavos == price.terms.centavos
    and offer.promotion == price.terms.promotion
    and price.product < reductions.size
    and reductions[price.product] is some(reduction)
    and offer.base == reduction.base
    and offer.units == reduction.units
}

// No offer is made up or altered, and no price of a reduced product is dropped.
pub spec fn are_offers_for(all: [Offer], prices: [Price], reductions: [Reduction?]) -> Bool {
  (every offer in all {
    any price in prices { is_offer_for(offer, price, reductions) }
  })
    and every price in prices {
      price.product < reductions.size
        and if reductions[price.product] is not none {
          any offer in all { is_offer_for(offer, price, reductions) }
        }
    }
}

pub spec fn have_one_base_each(all: [Offer]) -> Bool {
  every a in all {
    every b in all {
      if a.product == b.product { a.base == b.base }
    }
  }
}

pub fn offers(catalog: Catalog, reductions: [Reduction?]) -> List<Offer> {
  proved require packs.are_right(catalog.products, reductions)

  // A pack that contains itself is never priced.
  claim every offer in result { not nesting.contains_itself(catalog.products, offer.product) } by {
    packs.a_loop_is_never_reduced(catalog.products, reductions, offer.product)
  }

  claim are_offers_for(result, catalog.prices, reductions)
  claim have_one_base_each(result)

  var found = List<Offer>()
  for price in catalog.prices {
    reduction = reductions[price.product] else continue
    found.push(Offer {
      line: price.line,
      product: price.product,
      base: reduction.base,
      units: reduction.units,
      minimum: price.terms.minimum,
      centavos: price.terms.centavos,
      promotion: price.terms.promotion,
    })
  }

  found
}

// Packs with no reduction are reported for that instead.
pub spec fn scans_unpriced(catalog: Catalog, reductions: [Reduction?], product: Int) -> Bool {
  (any barcode in catalog.barcodes { barcode.product == product })
    and reductions.get(product) is some(some(_))
    and not catalog.has_price_for_one(product)
}

// Returns the products that have a barcode, but no regular price for one.
pub fn unpriced_scans(catalog: Catalog, reductions: [Reduction?]) -> List<Size> {
  proved require reductions.size == catalog.products.size
  claim every product in result { scans_unpriced(catalog, reductions, product) }
  claim every barcode in catalog.barcodes {
    barcode.product < reductions.size
      and if scans_unpriced(catalog, reductions, barcode.product) { result.has(barcode.product) }
  }

  // Each is listed once, in the file's order.
  claim every at in 1..result.size { result[at - 1] < result[at] }

  var has_barcode = List.filled(catalog.products.size, false)
  for done, barcode in catalog.barcodes {
    invariant every earlier in catalog.barcodes[..done] { has_barcode.get(earlier.product) == true }
    invariant every at in 0..has_barcode.size {
      if has_barcode[at] {
        any other in catalog.barcodes { other.product == at }
      }
    }

    has_barcode[barcode.product] = true
  }

  var found = List<Size>()
  for product, price in catalog.regular_prices_for_one() {
    if has_barcode[product] and reductions[product] is not none and price is none {
      found.push(product)
    }
  }

  found
}

pub spec fn is_open(offer: Offer, day: Int) -> Bool {
  if offer.promotion is some(period) { period.first <= day <= period.last } else { true }
}

// The highest minimum wins, then a promotion, then the lower price, and then the earlier line.
pub spec fn outranks(rival: Offer, offer: Offer) -> Bool {
  if rival.minimum != offer.minimum { return rival.minimum > offer.minimum }
  if (rival.promotion is none) != (offer.promotion is none) { return offer.promotion is none }
  if rival.centavos != offer.centavos { return rival.centavos < offer.centavos }
  rival.line < offer.line
}

pub spec fn is_charged(all: [Offer], offer: Offer, quantity: Int, day: Int) -> Bool {
  all.has(offer) and is_open(offer, day) and offer.minimum <= quantity and every rival in all {
    not (rival.product == offer.product
      and is_open(rival, day)
      and rival.minimum <= quantity
      and outranks(rival, offer))
  }
}

pub spec fn covers(tier: Tier, quantity: Int) -> Bool {
  tier.offer.minimum <= quantity and if tier.most is some(most) { quantity <= most } else { true }
}

pub fn Tier.includes(self, quantity: Int) -> Bool {
  claim result == covers(self, quantity)

  if @most is some(most) and quantity > most { return false }
  @offer.minimum <= quantity
}

// Returns the offers that are in force on a day, with the quantities at which each is charged.
pub fn tiers(all: [Offer], day: Day) -> List<Tier> {
  claim every tier in result {
    covers(tier, tier.offer.minimum) and every quantity: Int {
      covers(tier, quantity) == is_charged(all, tier.offer, quantity, day)
    }
  }

  claim every offer in all {
    if is_charged(all, offer, offer.minimum, day) {
      any tier in result { tier.offer == offer }
    }
  }

  open = all.filter(offer => offer.applies_on(day))
  var found = List<Tier>()
  for offer in open {
    if open.any(rival => rival.replaces(offer)) { continue }
    found.push(Tier { offer, most: last_quantity(open, offer) })
  }

  found
}

pub fn Offer.is_regular_for_one(self) -> Bool { @minimum == 1 and @promotion is none }

pub fn Offer.applies_within(self, window: Period) -> Bool {
  claim result == any day in window.first..=window.last { is_open(self, day) }

  period = @promotion else return true
  prove if period.overlaps(window) { is_open(self, max(period.first, window.first)) }
  period.overlaps(window)
}

pub fn Offer.applies_on(self, day: Day) -> Bool {
  period = @promotion else return true
  period.first <= day and day <= period.last
}

fn Offer.replaces(self, other: Offer) -> Bool {
  @product == other.product
    and @minimum == other.minimum
    and (@promotion is none, @centavos, @line)
      < (other.promotion is none, other.centavos, other.line)
}

fn last_quantity(open: [Offer], offer: Offer) -> Int? {
  higher = open.filter(rival => rival.product == offer.product and rival.minimum > offer.minimum)
  next = try higher.min_by(rival => rival.minimum)
  next.minimum - 1
}
