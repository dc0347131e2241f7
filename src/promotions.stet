// Finds the promotions that cost more than the regular price that they replace.
import ./calendar
import ./days { Day, Period }
import ./till { Offer }

pub data Dearer { promotion: Offer, regular: Offer }

// It's a promotion, and costs more than this regular price for the same product and minimum.
pub spec fn is_above(offer: Offer, regular: Offer) -> Bool {
  offer.promotion is not none
    and regular.promotion is none
    and offer.product == regular.product
    and offer.minimum == regular.minimum
    and offer.centavos > regular.centavos
}

// On no day of the window does the till charge a promotion that's above the regular price.
pub spec fn never_overcharge(offers: [Offer], window: Period) -> Bool {
  every offer in offers {
    every regular in offers {
      every day in window.first..=window.last {
        every quantity: Int {
          not (till.is_charged(offers, offer, quantity, day) and is_above(offer, regular))
        }
      }
    }
  }
}

// It applies on this day, and no lower promotion for its product and minimum does.
pub spec fn is_lowest_on(offers: [Offer], offer: Offer, day: Int) -> Bool {
  till.is_open(offer, day) and every rival in offers {
    not (rival.promotion is not none
      and rival.product == offer.product
      and rival.minimum == offer.minimum
      and rival.centavos < offer.centavos
      and till.is_open(rival, day))
  }
}

pub spec fn is_dearer(offers: [Offer], window: Period, offer: Offer, regular: Offer) -> Bool {
  is_above(offer, regular)
    and any day in window.first..=window.last { is_lowest_on(offers, offer, day) }
}

pub spec fn none_is_dearer(offers: [Offer], window: Period) -> Bool {
  every offer in offers {
    every regular in offers { not is_dearer(offers, window, offer, regular) }
  }
}

pub spec fn are_true(found: [Dearer], offers: [Offer], window: Period) -> Bool {
  every pair in found {
    offers.has(pair.promotion)
      and offers.has(pair.regular)
      and is_dearer(offers, window, pair.promotion, pair.regular)
  }
}

pub spec fn has_all_above(
  found: [Dearer],
  offers: [Offer],
  window: Period,
  regular: Offer,
) -> Bool {
  every offer in offers {
    if is_dearer(offers, window, offer, regular) {
      any pair in found { pair.promotion == offer and pair.regular == regular }
    }
  }
}

// Returns them in the order of their lines.
pub fn dearer(offers: [Offer], window: Period) -> List<Dearer> {
  // Nothing is listed that isn't so, and nothing is missed.
  claim are_true(result, offers, window)
  claim every regular in offers { has_all_above(result, offers, window, regular) }

  checked = offers
    .filter(offer => offer.promotion is not none and offer.applies_within(window))
    .group_by(offer => (offer.product, offer.minimum))

  var found = List<Dearer>()
  for regular in offers {
    if regular.promotion is not none { continue }
    rivals = checked.get((regular.product, regular.minimum)) else continue
    proof only_rivals_matter(offers, rivals, window, regular)
    found.append(dearer_than(regular, rivals, window))
  }

  found.sort_by(pair => pair.promotion.line)
  found
}

// It's a promotion with a day in the window, for the same product and minimum.
spec fn is_rival(offer: Offer, other: Offer, window: Period) -> Bool {
  offer.product == other.product
    and offer.minimum == other.minimum
    and offer.promotion is some(period)
    and period.overlaps(window)
}

fn dearer_than(regular: Offer, rivals: [Offer], window: Period) -> List<Dearer> {
  proved require regular.promotion is none
  proved require every rival in rivals { is_rival(rival, regular, window) }
  claim every pair in result {
    pair.regular == regular
      and rivals.has(pair.promotion)
      and is_dearer(rivals, window, pair.promotion, regular)
  }

  claim has_all_above(result, rivals, window, regular)

  above = rivals.filter(offer => offer.centavos > regular.centavos)
  if above.is_empty() { return [] }
  lowest = ever_lowest(rivals, window)
  above.filter(offer => lowest.has(offer)).map(promotion => Dearer { promotion, regular })
}

spec fn are_rivals(offers: [Offer]) -> Bool {
  every a in offers {
    every b in offers {
      a.promotion is not none and a.product == b.product and a.minimum == b.minimum
    }
  }
}

fn ever_lowest(rivals: [Offer], window: Period) -> Set<Offer> {
  proved require are_rivals(rivals)
  claim every offer in rivals {
    result.has(offer) == any day in window.first..=window.last { is_lowest_on(rivals, offer, day) }
  }

  periods = calendar.steady_periods(rivals, window)
  var found = Set<Offer>()
  for done, period in periods {
    invariant every offer in rivals {
      found.has(offer)
        == any earlier in periods[..done] { is_lowest_on(rivals, offer, earlier.first) }
    }

    found.extend(lowest_on(rivals, period.first))
  }

  found
}

fn lowest_on(rivals: [Offer], day: Day) -> List<Offer> {
  proved require are_rivals(rivals)
  claim every offer in rivals { result.has(offer) == is_lowest_on(rivals, offer, day) }

  open = rivals.filter(offer => offer.applies_on(day))
  lowest = open.min_by(offer => offer.centavos) else return []
  open.filter(offer => offer.centavos == lowest.centavos)
}

proof fn only_rivals_matter(offers: [Offer], rivals: [Offer], window: Period, regular: Offer) {
  require every offer: Offer {
    rivals.has(offer) == (offers.has(offer) and is_rival(offer, regular, window))
  }

  claim every offer in offers {
    is_dearer(offers, window, offer, regular)
      == (rivals.has(offer) and is_dearer(rivals, window, offer, regular))
  }
}
