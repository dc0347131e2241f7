// Finds the quantities at which buying in bulk costs more per unit than buying loose.
import ./days { Day }
import ./records { Positive }
import ./till { Offer, Tier }

// Buying from `least` to `most` at the bulk offer is dearer per base unit than the loose offer.
pub data Overcharge { bulk: Offer, loose: Offer, least: Int, most: Int? }

// Someone who buys this quantity at the bulk offer could have had the same goods for less, in
// smaller packs or in a smaller lot, without having to buy more of them.
pub spec fn is_worse_buy(bulk: Offer, quantity: Int, loose: Offer) -> Bool {
  loose.base == bulk.base
    and (loose.units < bulk.units or (loose.units == bulk.units and loose.product == bulk.product))
    and loose.minimum * loose.units <= quantity * bulk.units
    and bulk.centavos * loose.units > loose.centavos * bulk.units
}

pub spec fn overpays(offers: [Offer], day: Int, bulk: Offer, quantity: Int, loose: Offer) -> Bool {
  till.is_charged(offers, bulk, quantity, day)
    and till.is_charged(offers, loose, loose.minimum, day)
    and is_worse_buy(bulk, quantity, loose)
}

pub spec fn includes(overcharge: Overcharge, quantity: Int) -> Bool {
  overcharge.least <= quantity
    and if overcharge.most is some(most) { quantity <= most } else { true }
}

pub spec fn is_listed(found: [Overcharge], bulk: Offer, quantity: Int, loose: Offer) -> Bool {
  any overcharge in found {
    overcharge.bulk == bulk and overcharge.loose == loose and includes(overcharge, quantity)
  }
}

// Nothing is listed that isn't so, and nothing is missed.
pub spec fn are_exact(found: [Overcharge], offers: [Offer], day: Int) -> Bool {
  are_true(found, offers, day) and are_complete(found, offers, day)
}

pub spec fn are_true(found: [Overcharge], offers: [Offer], day: Int) -> Bool {
  every overcharge in found { is_true(overcharge, offers, day) }
}

pub spec fn is_true(overcharge: Overcharge, offers: [Offer], day: Int) -> Bool {
  includes(overcharge, overcharge.least) and every quantity: Int {
    includes(overcharge, quantity)
      == overpays(offers, day, overcharge.bulk, quantity, overcharge.loose)
  }
}

pub spec fn are_complete(found: [Overcharge], offers: [Offer], day: Int) -> Bool {
  every bulk in offers {
    every loose in offers {
      every quantity: Int {
        if overpays(offers, day, bulk, quantity, loose) { is_listed(found, bulk, quantity, loose) }
      }
    }
  }
}

pub fn overcharges_on(offers: [Offer], day: Day) -> List<Overcharge> {
  claim are_exact(result, offers, day)

  tiers = till.tiers(offers, day)
  tiers.flat_map(bulk => tiers.filter_map(loose => compare(bulk, loose.offer)))
}

fn compare(tier: Tier, loose: Offer) -> Overcharge? {
  claim never panics
  claim match result {
    some(overcharge) => overcharge.bulk == tier.offer
      and overcharge.loose == loose
      and includes(overcharge, overcharge.least)
      and every quantity: Int {
        includes(overcharge, quantity)
          == (till.covers(tier, quantity) and is_worse_buy(tier.offer, quantity, loose))
      }
    none => every quantity: Int {
      not (till.covers(tier, quantity) and is_worse_buy(tier.offer, quantity, loose))
    }
  }

  bulk = tier.offer
  if not is_looser(loose, bulk) or not is_dearer(bulk, loose) { return none }
  least = max(bulk.minimum, quantity_to_qualify(bulk.units, loose.minimum, loose.units))
  if tier.most is some(most) and most < least { return none }
  Overcharge { bulk, loose, least, most: tier.most }
}

fn is_looser(loose: Offer, bulk: Offer) -> Bool {
  if loose.base != bulk.base { return false }
  if loose.units == bulk.units { loose.product == bulk.product } else { loose.units < bulk.units }
}

// Cross-multiplies, so that nothing is divided or rounded.
pub fn is_dearer(bulk: Offer, loose: Offer) -> Bool {
  i128(bulk.centavos) * loose.units > i128(loose.centavos) * bulk.units
}

// The fewest of the bulk product that hold enough units to earn the loose offer.
pub fn quantity_to_qualify(
  bulk_units: Positive,
  loose_minimum: Positive,
  loose_units: Positive,
) -> Int {
  require loose_units <= bulk_units
  claim (result - 1) * bulk_units < loose_minimum * loose_units <= result * bulk_units

  Int((i128(loose_minimum) * loose_units - 1) / bulk_units + 1)
}

// The same goods come to less at the loose offer's price. That needn't be what the till charges for
// so many in one sale, since a higher minimum may take over.
pub proof fn a_worse_buy_costs_more_than_the_loose_price(
  bulk: Offer,
  quantity: Int,
  loose: Offer,
  loose_quantity: Int,
) {
  require is_worse_buy(bulk, quantity, loose)
  require quantity * bulk.units == loose_quantity * loose.units
  claim loose_quantity >= loose.minimum
  claim quantity * bulk.centavos > loose_quantity * loose.centavos
}

// The harm of a false alarm is a fair price that gets changed. So if separate sales, each of the
// loose offer's minimum, make up the same goods, then what the till charges for them is less.
pub proof fn separate_sales_cost_less(
  offers: [Offer],
  day: Int,
  bulk: Offer,
  quantity: Int,
  loose: Offer,
  sales: Int,
) {
  require overpays(offers, day, bulk, quantity, loose)
  require quantity * bulk.units == sales * loose.minimum * loose.units
  claim every paid in offers {
    if paid.product == loose.product and till.is_charged(offers, paid, loose.minimum, day) {
      sales * loose.minimum * paid.centavos < quantity * bulk.centavos
    }
  }
}

// The harm of a miss is an argument at the till. So if the same goods ring up for less in smaller
// packs, that counts as overpaying.
pub proof fn a_smaller_bill_is_never_missed(
  offers: [Offer],
  day: Int,
  bulk: Offer,
  quantity: Int,
  loose: Offer,
  loose_quantity: Int,
) {
  require till.is_charged(offers, bulk, quantity, day)
  require till.is_charged(offers, loose, loose_quantity, day)
  require loose.base == bulk.base, loose.units < bulk.units
  require loose_quantity * loose.units == quantity * bulk.units
  require loose_quantity * loose.centavos < quantity * bulk.centavos
  claim overpays(offers, day, bulk, quantity, loose)
}
