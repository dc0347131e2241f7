// Works out the new prices that leave one family with no dearer bulk offer.
import ./bulk
import ./calendar
import ./days { Day, Period }
import ./money { Centavos }
import ./records { Positive, Terms }
import ./till { Offer, Tier }

// A new price, and what the original file charged for its minimum quantity.
pub data Cut {
  product: Size,
  terms: Terms,
  was: Centavos,          // For a promotion, this is the highest on its days.
  replaces: Int? = none,  // The line of the regular price with the same minimum, if there is one.
}

// What a product of `units` base units costs from a minimum up, while the cuts are being worked
// out. Unlike an offer, it needn't be in the file, so it has no line and no dates.
data Rate { product: Size, units: Positive, minimum: Positive, centavos: Centavos }

// From this quantity up, a product is undercut at any price above `centavos`.
data Ceiling { quantity: Positive, centavos: Centavos }

// New promotions by their product, minimum and price. Each list is in the order of its days.
type ByPrice = Map<(Size, Positive, Centavos), List<Cut>>

// What a new price may end in.
pub type Ending = any_digit | nine

pub spec fn has_ending(centavos: Int, ending: Ending) -> Bool {
  ending == :any_digit or centavos < 9 or centavos % 10 == 9
}

pub spec fn have_ending(cuts: [Cut], ending: Ending) -> Bool {
  every cut in cuts { has_ending(cut.terms.centavos, ending) }
}

spec fn all_have_ending(added: ByPrice, ending: Ending) -> Bool {
  every _, cuts in added { have_ending(cuts, ending) }
}

// Returns the highest price with this ending that's within the ceiling. The next one up may be
// nearer, but it would be undercut.
fn highest_within(ceiling: Centavos, ending: Ending) -> Centavos {
  claim never panics
  claim has_ending(result, ending)
  claim every price in result + 1..=ceiling { not has_ending(price, ending) }

  // It's never a dearer offer, and never gives away more than 9 centavos.
  claim ceiling - 9 <= result <= ceiling

  if ending == :any_digit or ceiling < 9 { ceiling } else { ceiling - (ceiling - 9) % 10 }
}

// Returns the new regular prices, and then the promotions that the window's days still need, or
// that keep those prices from raising a bill after it.
pub fn for_family(family: [Offer], window: Period, ending: Ending) -> List<Cut> {
  claim have_ending(result, ending)

  regular = till.tiers(family.filter(offer => offer.promotion is none), window.first)
  new_regular = lower_family(regular.map(tier => Rate.of(tier.offer)), ending)

  var added = ByPrice()
  mend_checked_days(edit added, family, new_regular, window, ending)
  if window.days_after() is some(later) {
    keep_later_bills(edit added, family, new_regular, later, ending)
  }

  new_regular.map(rate => regular_cut(rate, regular)) + added.values().flat_map(cuts => cuts)
}

fn Rate.of(offer: Offer) -> Rate {
  Offer { product, units, minimum, centavos, .. } = offer
  Rate { product, units, minimum, centavos }
}

// The till charges only one price for each product and minimum.
fn Rate.competes_with(self, offer: Offer) -> Bool {
  @product == offer.product and @minimum == offer.minimum
}

fn regular_cut(rate: Rate, original: [Tier]) -> Cut {
  was = charged(original, rate)
  Cut {
    product: rate.product,
    terms: Terms { minimum: rate.minimum, centavos: rate.centavos, promotion: none },
    was: was.centavos,
    replaces: if rate.competes_with(was) { was.line } else { none },
  }
}

// Adds a promotion wherever an offer is still dearer, at the new regular prices.
fn mend_checked_days(
  edit added: ByPrice,
  family: [Offer],
  new_regular: [Rate],
  window: Period,
  ending: Ending,
) {
  proved require all_have_ending(added, ending)
  claim all_have_ending(added, ending)

  for period in calendar.steady_periods(family, window) {
    invariant all_have_ending(added, ending)

    original = till.tiers(family, period.first)
    add_promotions(
      edit added,
      lower_family(in_force(original, new_regular), ending),
      original,
      period,
    )
  }
}

// One day's rates, once the new regular prices are in the file. Each replaces the regular price
// that it competes with, but gives way to a promotion.
fn in_force(original: [Tier], new_regular: [Rate]) -> List<Rate> {
  var rates = copy new_regular
  for Tier { offer, .. } in original {
    match new_regular.find_where(rate => rate.competes_with(offer)) {
      none => rates.push(Rate.of(offer))
      some(at) => if offer.promotion is not none { rates[at] = Rate.of(offer) }
    }
  }

  rates
}

// A new regular price takes over from a promotion with a lower minimum, which may have been
// cheaper. This adds the promotions that undo that, on days when nothing else is mended.
fn keep_later_bills(
  edit added: ByPrice,
  family: [Offer],
  new_regular: [Rate],
  later: Period,
  ending: Ending,
) {
  proved require all_have_ending(added, ending)
  claim all_have_ending(added, ending)

  for product, rates in new_regular.group_by(rate => rate.product) {
    invariant all_have_ending(added, ending)

    own = family.filter(offer => offer.product == product)
    for period in calendar.steady_periods(own, later) {
      original = till.tiers(own, period.first)
      needed = rates.filter_map(rate => restored(rate, original, ending))
      add_promotions(edit added, needed, original, period)
    }
  }
}

// Returns the rate that's needed if this new regular one would raise a bill.
fn restored(rate: Rate, original: [Tier], ending: Ending) -> Rate? {
  claim if result is some(needed) { has_ending(needed.centavos, ending) }

  was = charged(original, rate)
  if rate.competes_with(was) or rate.centavos <= was.centavos { return none }
  Rate { ..rate, centavos: highest_within(was.centavos, ending) }
}

fn add_promotions(edit added: ByPrice, rates: [Rate], original: [Tier], period: Period) {
  for rate in rates {
    Rate { product, minimum, centavos, .. } = rate
    terms = Terms { minimum, centavos, promotion: period }
    cut = Cut { product, terms, was: charged(original, rate).centavos }
    add_days(edit added.get_or_insert((product, minimum, centavos), []), cut)
  }
}

// These all have the same product, minimum and price, so consecutive days share a promotion.
fn add_days(edit cuts: List<Cut>, next: Cut) {
  if edit cuts.last() is some(previous)
      and previous.terms.promotion is some(earlier)
      and next.terms.promotion is some(later)
      and earlier.last + 1 == later.first {
    previous.terms.promotion = Period { first: earlier.first, last: later.last }
    previous.was = max(previous.was, next.was)
  } else {
    cuts.push(next)
  }
}

// The offer that these tiers charge for the rate's product and minimum.
fn charged(tiers: [Tier], rate: Rate) -> Offer {
  tier = tiers.first_where(tier => {
    tier.offer.product == rate.product and tier.includes(rate.minimum)
  }) else panic("only a quantity that has a price is lowered")

  tier.offer
}

// Given one day's rates, returns the lower ones that are needed, from the smallest pack up.
fn lower_family(take rates: List<Rate>, ending: Ending) -> List<Rate> {
  claim every rate in result { has_ending(rate.centavos, ending) }

  rates.sort_by(rate => (rate.units, rate.product))
  var lowered = List<Rate>()
  for own in rates.chunks_by(rate => rate.product) {
    // A rate that has been lowered can stay among these, since it undercuts nothing more.
    smaller = smaller_than(own[0], rates) + smaller_than(own[0], lowered)
    lowered.append(lower_product(own, smaller, ending))
  }

  lowered
}

fn smaller_than(pack: Rate, rates: [Rate]) -> List<Rate> {
  rates.filter(rate => rate.units < pack.units)
}

// Goes up through the quantities at which one product's price or its ceiling can change.
fn lower_product(own: [Rate], smaller: [Rate], ending: Ending) -> List<Rate> {
  claim every rate in result { has_ending(rate.centavos, ending) }

  var ceilings = (own + smaller).filter_map(loose => ceiling_from(loose, own[0]))
  ceilings.sort_by(ceiling => (ceiling.quantity, ceiling.centavos))
  ceilings.dedup_by(ceiling => ceiling.quantity)

  var lowered = List<Rate>(), current: Rate? = none, highest = Int.max_value()
  for ceiling in ceilings {
    highest = min(highest, ceiling.centavos)
    current = own.first_where(rate => rate.minimum == ceiling.quantity) else current
    if current is some(rate) and rate.centavos > highest {
      highest = highest_within(highest, ending)  // The new price limits higher quantities too.
      cheaper = Rate { ..rate, minimum: ceiling.quantity, centavos: highest }
      lowered.push(cheaper)
      current = cheaper
    }
  }

  lowered
}

// The limit that a loose rate puts on the pack's product. It's none if no price is that high.
fn ceiling_from(loose: Rate, pack: Rate) -> Ceiling? {
  require loose.units <= pack.units

  // It's the highest price in whole centavos that isn't dearer per unit, and it starts at the first
  // quantity that holds enough to earn the loose rate.
  claim match result {
    some(ceiling) => ceiling.centavos * loose.units <= loose.centavos * pack.units
      and (ceiling.centavos + 1) * loose.units > loose.centavos * pack.units
      and ceiling.quantity * pack.units >= loose.minimum * loose.units
      and (ceiling.quantity - 1) * pack.units < loose.minimum * loose.units
    none => Int.max_value() * loose.units < loose.centavos * pack.units
  }

  centavos = try Centavos.of(i128(loose.centavos) * pack.units / loose.units)
  Ceiling { quantity: bulk.quantity_to_qualify(pack.units, loose.minimum, loose.units), centavos }
}
