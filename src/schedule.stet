// Follows the prices through the calendar, comparing them afresh whenever a promotion starts or
// ends.
part proofs/schedule

import ./bulk { Overcharge }
import ./calendar
import ./days { Period, is_among }
import ./till { Offer }

// A run of days on which the same offers apply.
data Stretch { period: Period, overcharges: List<Overcharge> }

// An overcharge and all the days on which it happens, as periods that don't touch, in order.
pub data Dated { overcharge: Overcharge, periods: List<Period> }

// It has days, all in the window, and on each of them it's true of just the quantities that it
// gives.
pub spec fn is_true(dated: Dated, offers: [Offer], window: Period) -> Bool {
  dated.periods.size > 0 and every day: Int {
    if is_among(day, dated.periods) {
      window.has(day) and bulk.is_true(dated.overcharge, offers, day)
    }
  }
}

pub spec fn is_listed(found: [Dated], day: Int, dear: Offer, quantity: Int, loose: Offer) -> Bool {
  any dated in found {
    dated.overcharge.bulk == dear
      and dated.overcharge.loose == loose
      and bulk.includes(dated.overcharge, quantity)
      and is_among(day, dated.periods)
  }
}

pub spec fn are_complete(found: [Dated], offers: [Offer], window: Period) -> Bool {
  every day in window.first..=window.last { are_complete_on(found, offers, day) }
}

pub spec fn are_complete_on(found: [Dated], offers: [Offer], day: Int) -> Bool {
  every dear in offers {
    every loose in offers {
      every quantity: Int {
        if bulk.overpays(offers, day, dear, quantity, loose) {
          is_listed(found, day, dear, quantity, loose)
        }
      }
    }
  }
}

// Nobody overpays, for any quantity on any day of the window.
pub spec fn are_fair(offers: [Offer], window: Period) -> Bool {
  opaque
  every day in window.first..=window.last {
    every dear in offers {
      every loose in offers {
        every quantity: Int { not bulk.overpays(offers, day, dear, quantity, loose) }
      }
    }
  }
}

// Returns the overcharges within the window, in the order of their prices' lines.
pub fn overcharges(offers: [Offer], window: Period) -> List<Dated> {
  proved require till.have_one_base_each(offers)
  claim every dated in result { is_true(dated, offers, window) }
  claim are_complete(result, offers, window)
  claim (result.size == 0) == are_fair(offers, window)

  var found = List<Dated>()
  families = offers.group_by(offer => offer.base)
  for base, family in families {
    invariant every other, _ in families {
      _rest.has(other) or has_all_for(found, offers, other, window)
    }

    more = overcharges_among(family, window)
    proof a_family_stands_alone(more, offers, base, family, window)
    spec before = found
    spec added = more
    found.append(more)
    prove every other, _ in families {
      if has_all_for(before, offers, other, window) { has_all_for(found, offers, other, window) }
    } by {
      more_misses_nothing(before, found, offers, other, window)
    }

    proof more_misses_nothing(added, found, offers, base, window)
  }

  spec unsorted = found
  found.sort_by(dated => (dated.overcharge.bulk.line, dated.overcharge.loose.line))
  prove every offer in offers { has_all_for(found, offers, offer.base, window) } by {
    more_misses_nothing(unsorted, found, offers, offer.base, window)
  }

  proof families_are_everything(found, offers, window)
  proof none_just_when_fair(found, offers, window)
  found
}

fn overcharges_among(family: [Offer], window: Period) -> List<Dated> {
  claim every dated in result { is_true(dated, family, window) }
  claim are_complete(result, family, window)

  all = stretches(family, window)
  found = join(all)
  prove every day in window.first..=window.last {
    every stretch in all {
      if stretch.period.has(day) { are_complete_on(found, family, day) }
    }
  } by {
    a_stretch_is_listed(found, all, stretch, family, day)
  }

  found
}

fn join(all: [Stretch]) -> List<Dated> {
  // Each overcharge gets the days of the stretches that have it, and no others.
  claim every dated in result {
    dated.periods.size > 0 and every day: Int {
      is_among(day, dated.periods) == happens(all, dated.overcharge, day)
    }
  }

  claim every stretch in all {
    every overcharge in stretch.overcharges {
      any dated in result { dated.overcharge == overcharge }
    }
  }

  var joined = Map<Overcharge, List<Period>>()
  for at, stretch in all {
    invariant every overcharge: Overcharge {
      every day: Int {
        is_joined(joined, overcharge, day) == happens(all[..at], overcharge, day)
      }
    }

    add_stretch(edit joined, stretch)
  }

  prove every stretch in all {
    every overcharge in stretch.overcharges { is_joined(joined, overcharge, stretch.period.first) }
  }

  joined.map((overcharge, periods) => Dated { overcharge, periods })
}

spec fn happens(all: [Stretch], overcharge: Overcharge, day: Int) -> Bool {
  any stretch in all {
    stretch.period.has(day) and stretch.overcharges.has(overcharge)
  }
}

spec fn is_joined(joined: Map<Overcharge, List<Period>>, overcharge: Overcharge, day: Int) -> Bool {
  joined.get(overcharge) is some(periods) and is_among(day, periods)
}

fn add_stretch(edit joined: Map<Overcharge, List<Period>>, stretch: Stretch) {
  proved require every _, periods in joined { periods.size > 0 }
  claim every _, periods in joined { periods.size > 0 }
  claim every overcharge: Overcharge {
    every day: Int {
      is_joined(joined, overcharge, day)
        == (is_joined(old joined, overcharge, day)
          or (stretch.period.has(day) and stretch.overcharges.has(overcharge)))
    }
  }

  for at, overcharge in stretch.overcharges {
    invariant every _, periods in joined { periods.size > 0 }
    invariant every other: Overcharge {
      every day: Int {
        is_joined(joined, other, day)
          == (is_joined(old joined, other, day)
            or (stretch.period.has(day) and stretch.overcharges[..at].has(other)))
      }
    }

    add_period(edit joined.get_or_insert(overcharge, []), stretch.period)
  }
}

fn add_period(edit periods: List<Period>, next: Period) {
  claim periods.size > 0
  claim every day: Int {
    is_among(day, periods) == (is_among(day, old periods) or next.has(day))
  }

  if periods.last() is some(previous) and previous.last + 1 == next.first {
    periods[periods.size - 1] = Period { first: previous.first, last: next.last }
  } else {
    periods.push(next)
  }
}

fn stretches(offers: [Offer], window: Period) -> List<Stretch> {
  // Every day of the window is checked, and no other.
  claim every day in window.first..=window.last {
    any stretch in result { stretch.period.first <= day <= stretch.period.last }
  }

  claim every stretch in result {
    window.first <= stretch.period.first and stretch.period.last <= window.last
  }

  // A stretch's overcharges are the right ones on each of its days.
  claim every stretch in result { is_right(stretch, offers) }

  calendar.steady_periods(offers, window).map(period => stretch_over(offers, period))
}

spec fn is_right(stretch: Stretch, offers: [Offer]) -> Bool {
  every day in stretch.period.first..=stretch.period.last {
    bulk.are_exact(stretch.overcharges, offers, day)
  }
}

fn stretch_over(offers: [Offer], period: Period) -> Stretch {
  proved require calendar.is_steady(offers, period)
  claim result.period == period and is_right(result, offers)

  found = bulk.overcharges_on(offers, period.first)

  // The same offers apply on every day of the period, so its first day speaks for the rest.
  prove every day in period.first..=period.last { bulk.are_exact(found, offers, day) }

  Stretch { period, overcharges: found }
}
