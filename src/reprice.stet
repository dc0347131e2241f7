// Chooses the families to reprice, and makes the new file.
import ./audit
import ./catalog { Price }
import ./cuts { Cut, Ending }
import ./days { Period }
import ./doubts { Limits }
import ./rewrite { NewFile }
import ./schedule
import ./stores { Store }

pub type Percent = Int where 0 <= it <= 100

pub const default_max_cut = 30

pub data Settings { limits: Limits, window: Period, max_cut: Percent, ending: Ending }

// Why a family keeps its dearer offers.
pub type Reason = is_doubted | falls_by_over(Percent) | would_be_doubted

// A family is given by its single.
pub data LeftAlone { single: Size, reason: Reason }

pub data Repriced {
  file: NewFile,
  store: Store,                 // The new file, as it's read back.
  left_alone: List<LeftAlone>,  // In the order of their lines.
}

data Plan { cuts: List<Cut>, left_alone: List<LeftAlone> }

// `original` is read from the file, which has to be complete.
pub fn run(file: [u8], original: Store, settings: Settings) -> Repriced {
  claim result.store.catalog == catalog.parse(result.file.bytes)
  claim result.passes_audit(original, settings.window)
  claim every change in result.file.changes {
    cuts.has_ending(change.cut.terms.centavos, settings.ending)
  }

  // From the first checked day on, nothing costs more than before, or loses its price.
  claim audit.are_honored(original.offers, result.store.offers, settings.window.onward())

  chosen = plan(original, settings)
  new = rewrite.with_cuts(file, original.catalog.products, chosen.cuts)
  repriced = Repriced {
    store: Store(catalog.parse(new.bytes)),
    file: new,
    left_alone: chosen.left_alone,
  }

  if not repriced.passes_audit(original, settings.window) {
    panic("the new prices failed their audit")
  }

  repriced
}

fn Repriced.passes_audit(self, original: Store, window: Period) -> Bool {
  audit.passes(original, @store, window, Set.of(@left_alone.map(family => family.single)))
}

fn plan(original: Store, settings: Settings) -> Plan {
  claim cuts.have_ending(result.cuts, settings.ending)

  Settings { limits, window, max_cut, ending } = settings
  dearer =
    Set.of(schedule.overcharges(original.offers, window).map(dated => dated.overcharge.bulk.base))
  doubted = doubted_singles(original, limits, window)
  var reasons = Map<Size, Reason>(), proposed = List<Cut>()
  for single, family in original.offers
      .filter(offer => dearer.has(offer.base))
      .group_by(offer => offer.base) {
    if doubted.has(single) {
      reasons[single] = :is_doubted
      continue
    }

    needed = cuts.for_family(family, window, ending)
    if needed.any(cut => is_too_deep(cut, max_cut)) {
      reasons[single] = :falls_by_over(max_cut)
    } else {
      proposed.append(needed)
    }
  }

  // A doubt depends only on its own family's prices, so all of the families can be tried at once.
  for single in doubted_singles(with_prices(original, proposed), limits, window) {
    if not doubted.has(single) { reasons[single] = :would_be_doubted }
  }

  Plan {
    cuts: proposed.filter(cut => not reasons.has(single_of(original, cut.product))),
    left_alone: reasons
      .map((single, reason) => LeftAlone { single, reason })
      .sorted_by(family => family.single),
  }
}

fn is_too_deep(cut: Cut, max_cut: Percent) -> Bool {
  claim never panics
  claim result == (100 * cut.terms.centavos < (100 - max_cut) * cut.was)

  100 * i128(cut.was - cut.terms.centavos) > i128(cut.was) * max_cut
}

fn doubted_singles(store: Store, limits: Limits, window: Period) -> Set<Size> {
  Set.of(doubts.find(store, limits, window).map(((pack, _)) => single_of(store, pack)))
}

fn single_of(store: Store, product: Size) -> Size {
  store.reductions[product]?.base else panic("only a reduced product is doubted or repriced")
}

// The store as it would be after these cuts, whose lines aren't numbered yet.
fn with_prices(original: Store, proposed: [Cut]) -> Store {
  replaced = Set.of(proposed.filter_map(cut => cut.replaces))
  kept = original.catalog.prices.filter(price => not replaced.has(price.line))
  added = proposed.map(cut => Price { line: 0, product: cut.product, terms: cut.terms })
  original.with_prices(kept + added)
}
