// Checks a repriced file, as it's read back, against the rules that it must keep. This doesn't
// depend on how the new prices were worked out or written.
part proofs/audit

import ./bulk
import ./calendar
import ./days { Day, Period }
import ./schedule
import ./stores { Store }
import ./till { Offer, Tier }

// Nobody overpays on a day of the window, except for the goods of these singles.
pub spec fn are_fair_outside(offers: [Offer], window: Period, singles: Set<Size>) -> Bool {
  every day in window.first..=window.last {
    every dear in offers {
      every loose in offers {
        every quantity: Int {
          if bulk.overpays(offers, day, dear, quantity, loose) { singles.has(dear.base) }
        }
      }
    }
  }
}

// This many of the product have a price on this day, and the till charges no more than `most` each.
pub spec fn costs_at_most(
  offers: [Offer],
  product: Int,
  quantity: Int,
  day: Int,
  most: Int,
) -> Bool {
  (any offer in offers {
    offer.product == product and offer.minimum <= quantity and till.is_open(offer, day)
  })
    and every offer in offers {
      if offer.product == product and till.is_charged(offers, offer, quantity, day) {
        offer.centavos <= most
      }
    }
}

// No quantity at which this offer was charged costs more afterward, or loses its price.
pub spec fn is_honored(was: Offer, before: [Offer], after: [Offer], day: Int) -> Bool {
  every quantity: Int {
    if till.is_charged(before, was, quantity, day) {
      costs_at_most(after, was.product, quantity, day, was.centavos)
    }
  }
}

pub spec fn are_honored(before: [Offer], after: [Offer], window: Period) -> Bool {
  every was in before { is_always_honored(was, before, after, window) }
}

pub spec fn is_always_honored(was: Offer, before: [Offer], after: [Offer], window: Period) -> Bool {
  every day in window.first..=window.last { is_honored(was, before, after, day) }
}

pub fn passes(original: Store, new: Store, window: Period, left_alone: Set<Size>) -> Bool {
  claim if result {
    new.catalog.bad_lines.size == 0
      and new.catalog.products == original.catalog.products
      and are_fair_outside(new.offers, window, left_alone)
      and are_honored(original.offers, new.offers, window.onward())
  }

  new.catalog.bad_lines.is_empty()
    and new.catalog.products == original.catalog.products
    and is_only_dearer_in(new.offers, window, left_alone)
    and has_no_rise(original.offers, new.offers, window.onward())
}

fn is_only_dearer_in(offers: [Offer], window: Period, singles: Set<Size>) -> Bool {
  proved require till.have_one_base_each(offers)
  claim if result { are_fair_outside(offers, window, singles) }

  schedule.overcharges(offers, window).all(dated => singles.has(dated.overcharge.bulk.base))
}

fn has_no_rise(before: [Offer], after: [Offer], window: Period) -> Bool {
  claim if result { are_honored(before, after, window) }

  old_by_product = before.group_by(offer => offer.product)
  new_by_product = after.group_by(offer => offer.product)
  for product, earlier in old_by_product {
    invariant every was in before {
      _rest.has(was.product) or is_always_honored(was, before, after, window)
    }

    later = new_by_product.get(product) else return false
    if not product_has_no_rise(earlier, later, window) { return false }
    proof a_product_stands_alone(before, after, product, earlier, later, window)
  }

  true
}

fn product_has_no_rise(before: [Offer], after: [Offer], window: Period) -> Bool {
  claim if result { are_honored(before, after, window) }

  if before == after { return true }
  periods = calendar.steady_periods(before + after, window)
  if not periods.all(period => has_no_rise_on(before, after, period.first)) { return false }
  proof first_days_speak_for_the_rest(before, after, periods, window)
  true
}

fn has_no_rise_on(before: [Offer], after: [Offer], day: Day) -> Bool {
  claim if result {
    every was in before { is_honored(was, before, after, day) }
  }

  new_tiers = till.tiers(after, day)
  till.tiers(before, day).all(was => {
    new_tiers.any(now => now.offer.product == was.offer.product and now.includes(was.offer.minimum))
      and not new_tiers.any(now => overlap(was, now) and now.offer.centavos > was.offer.centavos)
  })
}

fn overlap(a: Tier, b: Tier) -> Bool {
  a.offer.product == b.offer.product
    and (a.includes(b.offer.minimum) or b.includes(a.offer.minimum))
}
