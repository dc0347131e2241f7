// The lemmas that the claims of audit.stet use.
part of audit

import ../calendar

proof fn a_product_stands_alone(
  before: [Offer],
  after: [Offer],
  product: Int,
  earlier: [Offer],
  later: [Offer],
  window: Period,
) {
  require earlier == before.filter(offer => offer.product == product)
  require later == after.filter(offer => offer.product == product)
  require are_honored(earlier, later, window)
  claim every was in before {
    if was.product == product { is_always_honored(was, before, after, window) }
  } by {
    prove every day in window.first..=window.last { is_honored(was, before, after, day) } by {
      other_products_make_no_difference(was, before, after, earlier, later, day)
    }
  }
}

proof fn other_products_make_no_difference(
  was: Offer,
  before: [Offer],
  after: [Offer],
  earlier: [Offer],
  later: [Offer],
  day: Int,
) {
  require every offer: Offer {
    earlier.has(offer) == (before.has(offer) and offer.product == was.product)
  }

  require every offer: Offer {
    later.has(offer) == (after.has(offer) and offer.product == was.product)
  }

  require is_honored(was, earlier, later, day)
  claim is_honored(was, before, after, day)
}

proof fn first_days_speak_for_the_rest(
  before: [Offer],
  after: [Offer],
  periods: [Period],
  window: Period,
) {
  require every day in window.first..=window.last { days.is_among(day, periods) }
  require every period in periods {
    calendar.is_steady(before, period)
      and calendar.is_steady(after, period)
      and every was in before { is_honored(was, before, after, period.first) }
  }

  claim are_honored(before, after, window)
}
