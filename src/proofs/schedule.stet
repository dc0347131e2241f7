// The lemmas that the claims of schedule.stet use.
part of schedule

proof fn a_stretch_is_listed(
  found: [Dated],
  all: [Stretch],
  stretch: Stretch,
  offers: [Offer],
  day: Int,
) {
  require all.has(stretch), stretch.period.has(day), is_right(stretch, offers)
  require every overcharge in stretch.overcharges {
    any dated in found { dated.overcharge == overcharge }
  }

  require every dated in found {
    is_among(day, dated.periods) == happens(all, dated.overcharge, day)
  }

  claim are_complete_on(found, offers, day)

  prove bulk.are_complete(stretch.overcharges, offers, day)
}

// Nothing is missed for the products that reduce to this single.
spec fn has_all_for(found: [Dated], offers: [Offer], base: Int, window: Period) -> Bool {
  opaque
  every day in window.first..=window.last {
    every dear in offers {
      every loose in offers {
        every quantity: Int {
          if dear.base == base and bulk.overpays(offers, day, dear, quantity, loose) {
            is_listed(found, day, dear, quantity, loose)
          }
        }
      }
    }
  }
}

proof fn a_family_stands_alone(
  found: [Dated],
  offers: [Offer],
  base: Int,
  family: [Offer],
  window: Period,
) {
  require till.have_one_base_each(offers)
  require family == offers.filter(offer => offer.base == base)
  require every dated in found { is_true(dated, family, window) }
  require are_complete(found, family, window)
  claim every dated in found { is_true(dated, offers, window) }
  claim has_all_for(found, offers, base, window)

  prove every day: Int {
    every dear: Offer {
      every loose: Offer {
        every quantity: Int {
          bulk.overpays(family, day, dear, quantity, loose)
            == (dear.base == base and bulk.overpays(offers, day, dear, quantity, loose))
        }
      }
    }
  }
}

proof fn more_misses_nothing(
  some_found: [Dated],
  found: [Dated],
  offers: [Offer],
  base: Int,
  window: Period,
) {
  require every dated in some_found { found.has(dated) }
  require has_all_for(some_found, offers, base, window)
  claim has_all_for(found, offers, base, window)
}

proof fn families_are_everything(found: [Dated], offers: [Offer], window: Period) {
  require every offer in offers { has_all_for(found, offers, offer.base, window) }
  claim are_complete(found, offers, window)
}

proof fn none_just_when_fair(found: [Dated], offers: [Offer], window: Period) {
  require every dated in found { is_true(dated, offers, window) }
  require are_complete(found, offers, window)
  claim (found.size == 0) == are_fair(offers, window)

  if found.first() is some(dated) {
    day = dated.periods[0].first
    prove is_among(day, dated.periods)
  }
}
