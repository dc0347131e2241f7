// Follows the prices through the calendar, comparing them afresh whenever a promotion starts or
// ends.
import ./bulk { Overcharge }
import ./days { Day, Period }
import ./till { Offer }

// A run of days on which the same offers apply.
data Stretch { period: Period, overcharges: List<Overcharge> }

// An overcharge and all the days on which it happens, as periods that don't touch, in order.
pub data Dated { overcharge: Overcharge, periods: List<Period> }

pub spec fn is_among(day: Int, periods: [Period]) -> Bool {
  any period in periods { period.has(day) }
}

// Returns the overcharges within the window, in the order of their prices' lines.
pub fn overcharges(offers: [Offer], window: Period) -> List<Dated> {
  var found = List<Dated>()
  for _, family in offers.group_by(offer => offer.base) {
    found.append(join(stretches(family, window)))
  }

  found.sort_by(dated => (dated.overcharge.bulk.line, dated.overcharge.loose.line))
  found
}

fn join(all: [Stretch]) -> List<Dated> {
  // Each overcharge gets the days of the stretches that have it, and no others.
  claim every dated in result {
    dated.periods.size > 0 and every day: Int {
      is_among(day, dated.periods) == happens(all, dated.overcharge, day)
    }
  }

  claim every stretch in all {
    every overcharge in stretch.overcharges {
      any dated in result { dated.overcharge == overcharge }
    }
  }

  var joined = Map<Overcharge, List<Period>>()
  for at, stretch in all {
    invariant every _, periods in joined { periods.size > 0 }
    invariant every overcharge: Overcharge {
      every day: Int {
        is_joined(joined, overcharge, day) == happens(all[..at], overcharge, day)
      }
    }

    add_stretch(edit joined, stretch)
  }

  prove every stretch in all {
    every overcharge in stretch.overcharges { is_joined(joined, overcharge, stretch.period.first) }
  }

  joined.map((overcharge, periods) => Dated { overcharge, periods })
}

spec fn happens(all: [Stretch], overcharge: Overcharge, day: Int) -> Bool {
  any stretch in all {
    stretch.period.has(day) and stretch.overcharges.has(overcharge)
  }
}

spec fn is_joined(joined: Map<Overcharge, List<Period>>, overcharge: Overcharge, day: Int) -> Bool {
  joined.get(overcharge) is some(periods) and is_among(day, periods)
}

fn add_stretch(edit joined: Map<Overcharge, List<Period>>, stretch: Stretch) {
  proved require every _, periods in joined { periods.size > 0 }
  claim every _, periods in joined { periods.size > 0 }
  claim every overcharge: Overcharge {
    every day: Int {
      is_joined(joined, overcharge, day)
        == (is_joined(old joined, overcharge, day)
          or (stretch.period.has(day) and stretch.overcharges.has(overcharge)))
    }
  }

  for at, overcharge in stretch.overcharges {
    invariant every _, periods in joined { periods.size > 0 }
    invariant every other: Overcharge {
      every day: Int {
        is_joined(joined, other, day)
          == (is_joined(old joined, other, day)
            or (stretch.period.has(day) and stretch.overcharges[..at].has(other)))
      }
    }

    add_period(edit joined.get_or_insert(overcharge, []), stretch.period)
  }
}

fn add_period(edit periods: List<Period>, next: Period) {
  claim periods.size > 0
  claim every day: Int {
    is_among(day, periods) == (is_among(day, old periods) or next.has(day))
  }

  if periods.last() is some(previous) and previous.last + 1 == next.first {
    periods[periods.size - 1] = Period { first: previous.first, last: next.last }
  } else {
    periods.push(next)
  }
}

fn stretches(offers: [Offer], window: Period) -> List<Stretch> {
  // Every day of the window is checked, and no other.
  claim every day in window.first..=window.last {
    any stretch in result { stretch.period.first <= day <= stretch.period.last }
  }

  claim every stretch in result {
    window.first <= stretch.period.first and stretch.period.last <= window.last
  }

  // A stretch's overcharges are the right ones on each of its days.
  claim every stretch in result { is_right(stretch, offers) }

  var found = List<Stretch>(), first = window.first
  loop {
    invariant every day in window.first..first {
      any stretch in found { stretch.period.first <= day <= stretch.period.last }
    }

    stretch = stretch_from(offers, Period { first, last: window.last })
    last = stretch.period.last
    found.push(stretch)
    if last == window.last { return found }
    first = last + 1
  }
}

spec fn is_right(stretch: Stretch, offers: [Offer]) -> Bool {
  every day in stretch.period.first..=stretch.period.last {
    bulk.are_exact(stretch.overcharges, offers, day)
  }
}

fn stretch_from(offers: [Offer], rest: Period) -> Stretch {
  claim result.period.first == rest.first and result.period.last <= rest.last
  claim is_right(result, offers)

  period = Period { first: rest.first, last: last_unchanged_day(offers, rest) }
  found = bulk.overcharges_on(offers, period.first)

  // The same offers apply on every day of the period, so its first day speaks for the rest.
  prove every day in period.first..=period.last { bulk.are_exact(found, offers, day) } by {
    same_offers_same_overcharges(found, offers, period.first, day)
  }

  Stretch { period, overcharges: found }
}

fn last_unchanged_day(offers: [Offer], rest: Period) -> Day {
  claim rest.first <= result <= rest.last
  claim every offer in offers {
    every day in rest.first..=result { till.is_open(offer, day) == till.is_open(offer, rest.first) }
  }

  var last = rest.last
  for offer in offers {
    promotion = offer.promotion else continue
    if rest.first < promotion.first {
      last = min(last, promotion.first - 1)
    } else if rest.first <= promotion.last {
      last = min(last, promotion.last)
    }
  }

  last
}

proof fn same_offers_same_overcharges(found: [Overcharge], offers: [Offer], known: Int, day: Int) {
  require bulk.are_exact(found, offers, known)
  require every offer in offers { till.is_open(offer, day) == till.is_open(offer, known) }
  claim bulk.are_exact(found, offers, day)
}
