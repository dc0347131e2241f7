// Compares --reprice with a clerk who tries every quantity on every day, and takes off a centavo at
// a time. The clerk is written from the rules in README.md and NOTES.md, and only asks the checker
// which packs are doubted.
import ./catalog
import ./cuts { Ending }
import ./days { Period }
import ./doubts
import ./fixtures { default_limits }
import ./report
import ./reprice { Percent }
import ./stores { Store }

// These are in the order of their lines, which isn't that of their sizes.
table Good | base: Str | units: Int | record: Str {
  crate    | "can"     | 6          | "pack;crate;x;;3;two"
  salt     | "salt"    | 1          | "single;salt;x"
  can      | "can"     | 1          | "single;can;x"
  three    | "can"     | 3          | "pack;three;x;;3;can"
  two      | "can"     | 2          | "pack;two;x;;2;can"
  twin     | "can"     | 2          | "pack;twin;x;;2;can"
  sack     | "salt"    | 2          | "pack;sack;x;;2;salt"
}

type Minimum = Int where 1 <= it <= 4
type Date = Int where 1 <= it <= 6
type Offset = Int where -3 <= it <= 3

// Most prices are near 20 centavos a unit. The low one leads to deep cuts and to doubts.
const unit_prices = [20, 20, 20, 20, 19, 17, 6]

type Level = Int where 0 <= it < unit_prices.size

data Draw { good: Good, minimum: Minimum, level: Level, offset: Offset, dates: (Date, Date)? }
type Draws = List<Draw> where it.size <= 14

// A price or a promo line. Only a line that the clerk wrote has a `was`.
data Tag { good: Good, minimum: Int, centavos: Int, dates: (Int, Int)?, was: Int? = none }

const most_quantity = 6
const day_with_no_promotions = 0
const day_after_promotions = 7

// Leaves out a second regular price for a quantity, which would make the check incomplete.
fn tags_from(draws: [Draw]) -> List<Tag> {
  var tags = List<Tag>()
  for Draw { good, minimum, level, offset, dates } in draws {
    centavos = unit_prices[level] * good.units + offset
    tag = Tag { good, minimum, centavos, dates: dates.map(((a, b)) => (min(a, b), max(a, b))) }
    if dates is not none or find_regular(tags, good, minimum) is none { tags.push(tag) }
  }

  tags
}

fn find_regular(tags: [Tag], good: Good, minimum: Int) -> Int? {
  tags.find_where(tag => tag.good == good and tag.minimum == minimum and tag.dates is none)
}

fn ring_up(tags: [Tag], good: Good, quantity: Int, date: Int) -> Int? {
  var best: Tag? = none
  for tag in tags {
    if tag.good != good or tag.minimum > quantity { continue }
    if tag.dates is some((first, last)) and not first <= date <= last { continue }
    if best is none or best is some(other) and tag.rank() > other.rank() { best = tag }
  }

  best?.centavos
}

fn Tag.rank(self) -> (Int, Bool, Int) { (@minimum, @dates is not none, -@centavos) }

// Returns the price that's needed for this quantity, if the till's is undercut.
fn lower_price(tags: [Tag], good: Good, quantity: Int, date: Int) -> Int? {
  charged = try ring_up(tags, good, quantity, date)
  price = fair_price(charged, tags, good, quantity, date)
  if price < charged { price } else { none }
}

// Takes centavos off the price that's asked, until nothing undercuts it.
fn fair_price(asked: Int, tags: [Tag], good: Good, quantity: Int, date: Int) -> Int {
  var price = asked
  for other in tags {
    if other.good.base != good.base { continue }
    if other.good != good and other.good.units >= good.units { continue }
    if other.minimum * other.good.units > quantity * good.units { continue }
    if ring_up(tags, other.good, other.minimum, date) != other.centavos { continue }
    if other.dates is some((first, last)) and not first <= date <= last { continue }
    while price * other.good.units > other.centavos * good.units { price -= 1 }
  }

  price
}

// The clerk looks both ways, but can't take a 9 that would be a dearer offer or raise a bill.
fn nearest_nine(price: Int, is_fair: fn(Int) -> Bool) -> Int {
  if price < 9 { return price }
  for distance in 0..10 {
    for moved in [price - distance, price + distance] {
      if reais(moved).ends_with("9") and is_fair(moved) { return moved }
    }
  }

  panic("a lower price is fair")
}

// Each quantity of each of a family's goods, in the order in which the clerk visits them.
fn purchases(base: Str) -> List<(Good, Int)> {
  Good.all
    .filter(good => good.base == base)
    .sorted_by(good => good.units)
    .flat_map(good => List.filled_by(most_quantity, at => (good, at + 1)))
}

fn has_dearer_offer(tags: [Tag], base: Str, dates: [Int]) -> Bool {
  dates.any(date => {
    purchases(base).any(((good, quantity)) => lower_price(tags, good, quantity, date) is not none)
  })
}

// Reprices one family in `tags`, in which the original lines come first.
fn reprice_family(edit tags: List<Tag>, original: [Tag], base: Str, dates: [Int], ending: Ending) {
  for date in [day_with_no_promotions] + dates {
    for (good, minimum) in purchases(base) {
      var centavos = lower_price(tags, good, minimum, date) else continue
      if ending == :nine {
        centavos =
          nearest_nine(centavos, moved => fair_price(moved, tags, good, minimum, date) == moved)
      }

      was = ring_up(original, good, minimum, date) else panic("it had a price")
      tag = Tag { good, minimum, centavos, dates: none, was }
      if date != day_with_no_promotions {
        add_promotion(edit tags, tag, date)
      } else if find_regular(tags, good, minimum) is some(at) {
        tags[at] = tag
      } else {
        tags.push(tag)
      }
    }
  }
}

// Goes through the days after the last checked one, and puts back each price that has gone up.
fn keep_later_bills(edit tags: List<Tag>, original: [Tag], last_date: Int, ending: Ending) {
  new_regular = tags.filter(tag => tag.was is not none and tag.dates is none)
  for date in last_date + 1..=day_after_promotions {
    for tag in new_regular {
      was = ring_up(original, tag.good, tag.minimum, date) else panic("it had a price")
      if ring_up(tags, tag.good, tag.minimum, date) is some(price) and price <= was { continue }
      centavos = if ending == :nine { nearest_nine(was, moved => moved <= was) } else { was }
      add_promotion(edit tags, Tag { ..tag, centavos, was }, date)
    }
  }
}

fn add_promotion(edit tags: List<Tag>, new: Tag, date: Int) {
  for edit tag in tags {
    (some(was), some((first, last))) = (tag.was, tag.dates) else continue
    if (tag.good, tag.minimum, tag.centavos, last)
        == (new.good, new.minimum, new.centavos, date - 1) {
      tag = Tag { ..new, dates: (first, date), was: max(was, new.was else 0) }
      return
    }
  }

  tags.push(Tag { ..new, dates: (date, date) })
}

fn reais(centavos: Int) -> Text { "{centavos / 100},{(centavos % 100).zero_pad(2)}" }

fn file_of(tags: [Tag]) -> Text {
  var file = ""
  for good in Good.all { file.add("{good.record}\n") }
  for tag in tags {
    terms = "{tag.good.name};{tag.minimum};{reais(tag.centavos)}"
    file.add(match tag.dates {
      none => "price;{terms}\n"
      some((first, last)) => "promo;{terms};1970-01-0{first};1970-01-0{last}\n"
    })
  }

  file
}

fn window_of(dates: [Int]) -> Period {
  Period { first: dates[0] - 1, last: dates[dates.size - 1] - 1 }
}

fn is_doubted(tags: [Tag], base: Str, dates: [Int]) -> Bool {
  store = Store(catalog.parse(file_of(tags)))
  doubts.find(store, default_limits, window_of(dates))
    .any(((pack, _)) => Good.all[pack].base == base)
}

fn Tag.describe(self, line: Int, was: Int) -> Text {
  dates: Text = match @dates {
    none => ""
    some((first, last)) if first == last => " on 1970-01-0{first}"
    some((first, last)) => " from 1970-01-0{first} to 1970-01-0{last}"
  }

  price = "R$ {reais(@centavos)} buying {@minimum} or more"
  "line {line}: {@good.name} (x) at {price} (was R$ {reais(was)}){dates}"
}

fn section(title: Str, lines: [Text]) -> Text {
  if lines.is_empty() { "" } else { "{title} ({lines.size})\n  {lines.join("\n  ")}\n\n" }
}

// Returns the new file, and the sections that are printed about it.
fn clerk(original: [Tag], dates: [Int], max_cut: Int, ending: Ending) -> (Text, Text) {
  var tags = copy original, left_alone = List<Text>()
  for at, single in Good.all {
    base = single.base
    if single.units > 1 or not has_dearer_offer(original, base, dates) { continue }
    var trial = copy tags
    reprice_family(edit trial, original, base, dates, ending)
    keep_later_bills(edit trial, original, dates[dates.size - 1], ending)
    about = "line {at + 1}: {base} (x) and its packs"
    if is_doubted(original, base, dates) {
      left_alone.push("{about}: a pack is doubted")
    } else if trial.any(
      tag => tag.was is some(was) and 100 * (was - tag.centavos) > max_cut * was
    ) {
      left_alone.push("{about}: a price would fall by over {max_cut}%")
    } else if is_doubted(trial, base, dates) {
      left_alone.push("{about}: a pack would be doubted")
    } else {
      expect not has_dearer_offer(trial, base, dates)
      tags = trial
    }
  }

  tags[original.size..].sort_by(tag => {
    (Int(tag.good), tag.dates is not none, tag.minimum, tag.dates?.0 else 0)
  })

  expect_no_rise(original, tags, dates[0])
  var prices = List<Text>()
  for at, tag in tags {
    if tag.was is some(was) { prices.push(tag.describe(Good.all.size + at + 1, was)) }
  }

  (file_of(tags), section("New prices", prices) + section("Not repriced", left_alone))
}

fn expect_no_rise(original: [Tag], tags: [Tag], first_date: Int) {
  for date in first_date..=day_after_promotions {
    for (good, quantity) in purchases("can") + purchases("salt") {
      was = ring_up(original, good, quantity, date) else continue
      expect ring_up(tags, good, quantity, date) is some(price) and price <= was
    }
  }
}

fn expect_as_clerk(draws: [Draw], a: Date, b: Date, cut: Percent) {
  tags = tags_from(draws)
  file = file_of(tags)
  dates = List.filled_by((a - b).abs() + 1, at => min(a, b) + at)
  ending = each(Ending.all)
  for max_cut in [cut, 100] {
    settings = reprice.Settings {
      limits: default_limits,
      window: window_of(dates),
      max_cut,
      ending,
    }

    repriced = reprice.run(file, Store(catalog.parse(file)), settings)
    (new_file, sections) = clerk(tags, dates, max_cut, ending)
    expect repriced.file.bytes.utf8() == new_file
    expect report.changes(repriced) == sections
  }
}

test "the new file and its changes are the clerk's" (draws: Draws, a: Date, b: Date, cut: Percent) {
  expect_as_clerk(draws, a, b, cut)
}

// Few drawn stores have a new regular price at a minimum that a promotion would have covered.
test "they're the clerk's where a new quantity price meets promotions" (
  draws: Draws,
  a: Date,
  b: Date,
  cut: Percent,
) {
  can = Draw { good: :can, minimum: 4, level: 0, offset: 0, dates: none }
  pack = Draw { ..can, good: :two, minimum: 1, offset: 2 }
  crowded = draws.map(draw => if draw.dates is none { draw } else { Draw { ..draw, good: :two } })
  expect_as_clerk([can, pack] + crowded, a, b, cut)
}
