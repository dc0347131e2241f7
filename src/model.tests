// Compares the price check with a shopper who tries every quantity on every day. The shopper is
// written from the rules in README.md, and shares no code with the checker.
import ./catalog
import ./days { Period }
import ./fixtures { default_limits }
import ./report
import ./schedule
import ./stores { Store }

table Good | base: Str | units: Int {
  can      | "can"     | 1
  two      | "can"     | 2
  twin     | "can"     | 2
  three    | "can"     | 3
  crate    | "can"     | 6
  salt     | "salt"    | 1
  sack     | "salt"    | 2
}

const products = """
  single;can;x
  pack;two;x;;2;can
  pack;twin;x;;2;can
  pack;three;x;;3;can
  pack;crate;x;;3;two
  single;salt;x
  pack;sack;x;;2;salt
  """

type Minimum = Int where 1 <= it <= 4
type Date = Int where 1 <= it <= 6
type Offset = Int where -3 <= it <= 3

// Prices stay near one real a unit, so that ties and near ties are common.
data Tag { good: Good, minimum: Minimum, offset: Offset, dates: (Date, Date)? }

type Tags = List<Tag> where it.size <= 16

// No price changes beyond this quantity, at which the smallest good outnumbers the largest lot.
const most_quantity = 25

// The day, the quantity, and the lines of the bulk and loose prices.
type Sighting = (Int, Int, Int, Int)

fn Tag.centavos(self) -> Int { 100 * @good.units + @offset }

fn Tag.reais(self) -> Text { "{@centavos() / 100},{(@centavos() % 100).zero_pad(2)}" }

fn Tag.competes_with(self, other: Tag) -> Bool { @good == other.good and @minimum == other.minimum }

fn Tag.line(self) -> Text {
  terms = "{@good.name};{@minimum};{@reais()}"
  (a, b) = @dates else return "price;{terms}"
  "promo;{terms};1970-01-0{min(a, b)};1970-01-0{max(a, b)}"
}

// A second regular price for a quantity is a bad line, which the checker leaves out.
fn is_repeat(tags: [Tag], at: Int) -> Bool {
  tag = tags[at]
  tag.dates is none and tags[..at].any(other => other.dates is none and other.competes_with(tag))
}

fn ring_up(tags: [Tag], good: Good, quantity: Int, date: Int) -> Int? {
  for minimum in reverse 1..quantity + 1 {
    var regular: Int? = none, promotion: Int? = none
    for at, tag in tags {
      if tag.good != good or tag.minimum != minimum or is_repeat(tags, at) { continue }
      (a, b) = tag.dates else {
        regular = at
        continue
      }

      if not min(a, b) <= date <= max(a, b) { continue }
      if promotion is some(best) and tags[best].centavos() <= tag.centavos() { continue }
      promotion = at
    }

    if (promotion else regular) is some(charged) { return charged }
  }

  none
}

fn shop(tags: [Tag], date: Int) -> List<Sighting> {
  var seen = List<Sighting>()
  for good in Good.all {
    for quantity in 1..=most_quantity {
      paid = ring_up(tags, good, quantity, date) else continue
      for at, other in tags {
        if other.good.base != good.base { continue }
        if other.good != good and other.good.units >= good.units { continue }
        if other.minimum * other.good.units > quantity * good.units { continue }
        if ring_up(tags, other.good, other.minimum, date) != at { continue }

        // Every size of pack goes into six units exactly.
        if 6 / good.units * tags[paid].centavos() > 6 / other.good.units * other.centavos() {
          seen.push((date, quantity, paid + 1, at + 1))
        }
      }
    }
  }

  seen
}

fn load(tags: [Tag]) -> Store {
  Store(catalog.parse(tags.map(tag => tag.line() + "\n").join("") + products))
}

fn check(tags: [Tag], first: Date, last: Date) -> List<Sighting> {
  offers = load(tags).offers
  var seen = List<Sighting>()
  for dated in schedule.overcharges(offers, Period { first: first - 1, last: last - 1 }) {
    found = dated.overcharge
    for period in dated.periods {
      for day in period.first..=period.last {
        for quantity in found.least..=(found.most else most_quantity) {
          seen.push((day + 1, quantity, found.bulk.line, found.loose.line))
        }
      }
    }
  }

  seen
}

test "the checker finds just what the shopper does" (tags: Tags, a: Date, b: Date) {
  var expected = List<Sighting>()
  for date in min(a, b)..=max(a, b) { expected.append(shop(tags, date)) }
  expect check(tags, min(a, b), max(a, b)).sorted() == expected.sorted()
}

// The numbers in a line of the report, so that 1970-01-05 gives three.
fn numbers_in(text: Str) -> List<Int> {
  text.bytes.split_where(byte => not byte.is_digit()).filter_map(digits => digits.to_int())
}

// Reads "on 1970-01-01, and from 1970-01-03 to 1970-01-04".
fn read_dates(text: Str) -> List<Int> {
  var dates = List<Int>()
  for period in text.split(',') {
    numbers = numbers_in(period)
    first = numbers[2]

    // Periods are in order, and two that touch are printed as one.
    expect dates.all(date => date + 1 < first)
    for date in first..=numbers[numbers.size - 1] { dates.push(date) }
  }

  dates
}

// Reads "buying 2", "buying 2 to 5" or "buying 2 or more".
fn read_quantities(text: Str) -> (Int, Int) {
  numbers = numbers_in(text)
  (numbers[0], if text.ends_with("or more") { most_quantity } else { numbers[numbers.size - 1] })
}

fn read_report(text: Str) -> List<Sighting> {
  (_, some(section)) = text.cut_text("Bulk offers dearer than loose items") else return []
  var seen = List<Sighting>(), bulk_line = 0
  lines = section.lines()
  for at, line in lines {
    if line.starts_with("  line ") { bulk_line = numbers_in(line)[0] }
    (buying, some(rest)) = line.cut_text(" costs ") else continue
    (least, most) = read_quantities(buying)
    loose_line = numbers_in(rest).last() else panic("it ends with the looser price's line")
    for date in read_dates(lines[at + 1]) {
      for quantity in least..=most { seen.push((date, quantity, bulk_line, loose_line)) }
    }
  }

  seen
}

fn printed(tags: [Tag], a: Date, b: Date) -> Text {
  report.check(load(tags), default_limits, Period {
    first: min(a, b) - 1,
    last: max(a, b) - 1,
  }).text
}

test "the report prints just what the shopper finds" (tags: Tags, a: Date, b: Date) {
  var expected = List<Sighting>()
  for date in min(a, b)..=max(a, b) { expected.append(shop(tags, date)) }
  expect read_report(printed(tags, a, b)).sorted() == expected.sorted()
}

fn Tag.is_promotion_on(self, date: Int) -> Bool {
  @dates is some((a, b)) and min(a, b) <= date <= max(a, b)
}

// What the report should say of this tag, if it's a promotion that's dearer than its regular price.
fn complaint(tags: [Tag], at: Int, dates: [Int]) -> Text? {
  tag = tags[at]
  regular = try tags.find_where(other => other.competes_with(tag) and other.dates is none)
  lower = tags.filter(other => other.competes_with(tag) and other.centavos() < tag.centavos())
  is_charged = dates.any(date => {
    tag.is_promotion_on(date) and not lower.any(other => other.is_promotion_on(date))
  })

  if not is_charged or tag.centavos() <= tags[regular].centavos() { return none }
  product = "{tag.good.name} (x)"
  against = "R$ {tags[regular].reais()} (line {regular + 1})"
  "  line {at + 1}: {product} at R$ {tag.reais()}, against {against}"
}

test "the dearer promotions are those that the shopper finds" (drawn: Tags, a: Date, b: Date) {
  // Promotions seldom hide each other unless they're crowded onto one product and minimum.
  tags = if each(false, true) {
    drawn.map(tag => Tag { ..tag, good: :can, minimum: 1 })
  } else {
    drawn
  }

  dates = List.filled_by((a - b).abs() + 1, at => min(a, b) + at)
  expected = List.filled_by(tags.size, at => complaint(tags, at, dates)).filter_map(line => line)
  text = printed(tags, a, b)
  section = text.cut_text("Promotions dearer than the regular price ").1 else "(0)"
  expect section.cut_text("\n\n").0 == (["({expected.size})"] + expected).join("\n")
}
