// Works out the new prices that leave one family with no dearer bulk offer.
import ./bulk
import ./calendar
import ./days { Day, Period }
import ./money { Centavos }
import ./records { Positive, Terms }
import ./till { Offer }

// A new price, and what the original file charged for its minimum quantity.
pub data Cut {
  product: Size,
  terms: Terms,
  was: Centavos,          // For a promotion, this is the highest on its days.
  replaces: Int? = none,  // The line of the regular price with the same minimum, if there is one.
}

// From this quantity up, a product is undercut at any price above `centavos`.
data Ceiling { quantity: Positive, centavos: Centavos }

// New promotions by their product, minimum and price. Each list is in the order of its days.
type ByPrice = Map<(Size, Positive, Centavos), List<Cut>>

// What a new price may end in.
pub type Ending = any_digit | nine

pub spec fn has_ending(centavos: Int, ending: Ending) -> Bool {
  ending == :any_digit or centavos < 9 or centavos % 10 == 9
}

pub spec fn have_ending(cuts: [Cut], ending: Ending) -> Bool {
  every cut in cuts { has_ending(cut.terms.centavos, ending) }
}

// Returns the highest price with this ending that's within the ceiling. The next one up may be
// nearer, but it would be undercut.
fn highest_within(ceiling: Centavos, ending: Ending) -> Centavos {
  claim never panics
  claim has_ending(result, ending)
  claim every price in result + 1..=ceiling { not has_ending(price, ending) }

  // It's never a dearer offer, and never gives away more than 9 centavos.
  claim ceiling - 9 <= result <= ceiling

  if ending == :any_digit or ceiling < 9 { ceiling } else { ceiling - (ceiling - 9) % 10 }
}

// Returns the new regular prices, and then the promotions that the window's days still need, or
// that keep those prices from raising a bill after it.
pub fn for_family(family: [Offer], window: Period, ending: Ending) -> List<Cut> {
  claim have_ending(result, ending)

  regular = family.filter(offer => offer.promotion is none)
  lowered = lowered_on(regular, window.first, ending)
  regular_cuts(regular, lowered, window.first) + promotions(family, lowered, window, ending)
}

fn takes_line_of(lowered: Offer, offer: Offer) -> Bool {
  lowered.line == offer.line and lowered.minimum == offer.minimum
}

fn regular_cuts(regular: [Offer], lowered: [Offer], day: Day) -> List<Cut> {
  tiers = till.tiers(regular, day)
  lowered.map(offer => {
    before = charged(tiers, offer)
    Cut {
      product: offer.product,
      terms: Terms { minimum: offer.minimum, centavos: offer.centavos, promotion: none },
      was: before.centavos,
      replaces: if takes_line_of(offer, before) { before.line } else { none },
    }
  })
}

fn promotions(family: [Offer], new_regular: [Offer], window: Period, ending: Ending) -> List<Cut> {
  claim have_ending(result, ending)

  kept = family.filter(offer => not new_regular.any(other => takes_line_of(other, offer)))
  repriced = kept + new_regular
  var by_price = ByPrice()
  for period in calendar.steady_periods(family, window) {
    invariant every _, cuts in by_price { have_ending(cuts, ending) }

    add_promotions(edit by_price, lowered_on(repriced, period.first, ending), family, period)
  }

  if window.days_after() is some(later) {
    for product, new in new_regular.group_by(offer => offer.product) {
      invariant every _, cuts in by_price { have_ending(cuts, ending) }

      own = family.filter(offer => offer.product == product)
      for period in calendar.steady_periods(own, later) {
        add_promotions(edit by_price, restored_on(own, new, period.first, ending), own, period)
      }
    }
  }

  by_price.values().flat_map(cuts => cuts)
}

fn add_promotions(edit by_price: ByPrice, prices: [Offer], original: [Offer], period: Period) {
  if prices.is_empty() { return }
  tiers = till.tiers(original, period.first)
  for offer in prices {
    Offer { product, minimum, centavos, .. } = offer
    terms = Terms { minimum, centavos, promotion: period }
    cut = Cut { product, terms, was: charged(tiers, offer).centavos }
    add_days(edit by_price.get_or_insert((product, minimum, centavos), []), cut)
  }
}

// These all have the same product, minimum and price, so consecutive days share a promotion.
fn add_days(edit cuts: List<Cut>, next: Cut) {
  if edit cuts.last() is some(previous)
      and previous.terms.promotion is some(earlier)
      and next.terms.promotion is some(later)
      and earlier.last + 1 == later.first {
    previous.terms.promotion = Period { first: earlier.first, last: later.last }
    previous.was = max(previous.was, next.was)
  } else {
    cuts.push(next)
  }
}

// The offer that these tiers charge for the lowered offer's product and minimum.
fn charged(tiers: [till.Tier], lowered: Offer) -> Offer {
  tier = tiers.first_where(tier => {
    tier.offer.product == lowered.product and tier.includes(lowered.minimum)
  }) else panic("only a quantity that has a price is lowered")

  tier.offer
}

// A new regular price takes over from a promotion with a lower minimum, which may have been
// cheaper. Returns the prices that undo that on one day.
fn restored_on(original: [Offer], new_regular: [Offer], day: Day, ending: Ending) -> List<Offer> {
  claim every offer in result { has_ending(offer.centavos, ending) }

  tiers = till.tiers(original, day)
  new_regular.filter_map(offer => {
    was = charged(tiers, offer)
    if was.minimum == offer.minimum or offer.centavos <= was.centavos { return none }
    Offer { ..offer, centavos: highest_within(was.centavos, ending) }
  })
}

// Returns the lower prices that are needed on one day, from the smallest pack to the largest. Each
// is the offer that it takes over from, with a new minimum and price.
fn lowered_on(family: [Offer], day: Day, ending: Ending) -> List<Offer> {
  claim every offer in result { has_ending(offer.centavos, ending) }

  in_force =
    till.tiers(family, day).map(tier => tier.offer).sorted_by(offer => (offer.units, offer.product))

  var lowered = List<Offer>()
  for own in in_force.chunks_by(offer => offer.product) {
    // An offer that has been lowered can stay among these, since it undercuts nothing more.
    smaller = smaller_than(own[0], in_force) + smaller_than(own[0], lowered)
    lowered.append(lower_product(own, smaller, ending))
  }

  lowered
}

fn smaller_than(pack: Offer, offers: [Offer]) -> List<Offer> {
  offers.filter(offer => offer.units < pack.units)
}

// Goes up through the quantities at which one product's price or its ceiling can change.
fn lower_product(own: [Offer], smaller: [Offer], ending: Ending) -> List<Offer> {
  claim every offer in result { has_ending(offer.centavos, ending) }

  var ceilings = (own + smaller).filter_map(loose => ceiling_from(loose, own[0]))
  ceilings.sort_by(ceiling => (ceiling.quantity, ceiling.centavos))
  ceilings.dedup_by(ceiling => ceiling.quantity)

  var lowered = List<Offer>(), current: Offer? = none, highest = Int.max_value()
  for ceiling in ceilings {
    highest = min(highest, ceiling.centavos)
    current = own.first_where(offer => offer.minimum == ceiling.quantity) else current
    if current is some(offer) and offer.centavos > highest {
      highest = highest_within(highest, ending)  // The new price limits higher quantities too.
      cheaper = Offer { ..offer, minimum: ceiling.quantity, centavos: highest }
      lowered.push(cheaper)
      current = cheaper
    }
  }

  lowered
}

// The limit that a loose offer puts on the pack's product. It's none if no price is that high.
fn ceiling_from(loose: Offer, pack: Offer) -> Ceiling? {
  require loose.units <= pack.units

  // It's the highest price in whole centavos that isn't dearer per unit, and it starts at the first
  // quantity that holds enough to earn the loose offer.
  claim match result {
    some(ceiling) => ceiling.centavos * loose.units <= loose.centavos * pack.units
      and (ceiling.centavos + 1) * loose.units > loose.centavos * pack.units
      and ceiling.quantity * pack.units >= loose.minimum * loose.units
      and (ceiling.quantity - 1) * pack.units < loose.minimum * loose.units
    none => Int.max_value() * loose.units < loose.centavos * pack.units
  }

  centavos = try Centavos.of(i128(loose.centavos) * pack.units / loose.units)
  Ceiling { quantity: bulk.quantity_to_qualify(pack, loose), centavos }
}
