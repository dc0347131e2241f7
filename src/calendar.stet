// Walks the calendar by the runs of days on which the same offers apply.
import ./days { Day, Period, is_among }
import ./till { Offer }

// The same offers apply on each of its days.
pub spec fn is_steady(offers: [Offer], period: Period) -> Bool {
  every offer in offers {
    every day in period.first..=period.last {
      till.is_open(offer, day) == till.is_open(offer, period.first)
    }
  }
}

// Splits the window wherever a promotion starts or ends, and returns the parts in order.
pub fn steady_periods(offers: [Offer], window: Period) -> List<Period> {
  claim every day in window.first..=window.last { is_among(day, result) }
  claim every period in result {
    window.has(period.first) and window.has(period.last) and is_steady(offers, period)
  }

  var periods = List<Period>(), first = window.first
  loop {
    invariant every day in window.first..first { is_among(day, periods) }

    last = last_unchanged_day(offers, Period { first, last: window.last })
    periods.push(Period { first, last })
    if last == window.last { return periods }
    first = last + 1
  }
}

fn last_unchanged_day(offers: [Offer], rest: Period) -> Day {
  claim rest.first <= result <= rest.last
  claim every offer in offers {
    every day in rest.first..=result { till.is_open(offer, day) == till.is_open(offer, rest.first) }
  }

  var last = rest.last
  for offer in offers {
    promotion = offer.promotion else continue
    if rest.first < promotion.first {
      last = min(last, promotion.first - 1)
    } else if rest.first <= promotion.last {
      last = min(last, promotion.last)
    }
  }

  last
}
