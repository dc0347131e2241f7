// Reads or writes one line of the product file. README.md gives the layout.
import csv
import time
import ./days { Period }
import ./lines { Unreadable }
import ./money { Centavos }

pub type Positive = Int where it >= 1

// A count of 0 is read, so that it can be listed with the other implausible ones.
pub type Count = Int where it >= 0

pub data Item { name: Text, grams: Positive? }

// What each one costs when a customer buys at least `minimum`. A regular price has no dates.
pub data Terms { minimum: Positive, centavos: Centavos, promotion: Period? }

pub type Fact =
  | single(Item)
  | pack(Item, count: Count, inner_code: Text)
  | barcode(Text)
  | price(Terms)

// A fact about the product that has this code.
pub data Record { code: Text, fact: Fact }

table Kind | layout: Str {
  single   | "single;CODE;NAME;GRAMS"
  pack     | "pack;CODE;NAME;GRAMS;COUNT;INNER_CODE"
  barcode  | "barcode;CODE;BARCODE"
  price    | "price;CODE;MINIMUM;PRICE"
  promo    | "promo;CODE;MINIMUM;PRICE;FIRST_DAY;LAST_DAY"
}

// Returns none for a comment or a line with nothing in it.
pub fn parse(bytes: [u8]) -> Record? {
  claim if lines.is_joined_midway(bytes) { fails }

  line = lines.decode(bytes)
  if line.starts_with("#") { return none }
  cells = split_cells(line)
  word = try cells.first()
  kind = Kind.from_name(word.lower_ascii())
    else fail expected("single, pack, barcode, price or promo", word)

  fact: Fact = match (kind, cells[1..]) {
    (:single, [_, name]) => :single(Item { name, grams: none })
    (:single, [_, name, grams]) => :single(parse_item(name, grams))
    (:pack, [_, name, grams, count, inner_code]) =>
      :pack(parse_item(name, grams), parse_count(count), inner_code)
    (:barcode, [_, barcode]) => :barcode(barcode)
    (:price, [_, minimum, price]) => :price(parse_terms(minimum, price, none))
    (:promo, [_, minimum, price, first, last]) =>
      :price(parse_terms(minimum, price, parse_period(first, last)))
    else => fail Unreadable { reason: "expected {kind.layout}" }
  }

  if cells[1].is_empty() { fail Unreadable { reason: "the product's code is missing" } }
  Record { code: cells[1], fact }
}

// Leaves out the empty cells with which a spreadsheet pads a short line.
fn split_cells(line: Str) -> List<Text> {
  leniency = csv.Leniency { quotes: :allow_stray, trim_around_quotes: true }
  rows = csv.rows(csv.repair(line, ';', leniency), ';') catch e {
    fail Unreadable { reason: "{e.kind.message()}" }
  }

  var cells: List<Text> = rows.flat_map(row => row.map(cell => copy cell.trim()))
  while cells.last() is some(cell) and cell.is_empty() { _ = cells.pop() }
  cells
}

fn parse_item(name: Str, weight: Str) -> Item {
  if weight.is_empty() { return Item { name, grams: none } }
  grams = weight.parse_digits(10) else fail expected("a weight in whole grams", weight)
  Item { name, grams: Positive.of(grams) }  // Exports write 0 for a product that wasn't weighed.
}

fn parse_count(cell: Str) -> Count {
  cell.parse_digits(10) else fail expected("a pack count", cell)
}

fn parse_terms(quantity: Str, price: Str, promotion: Period?) -> Terms {
  number = quantity.parse_digits(10) else fail expected("a minimum quantity", quantity)
  minimum = Positive.of(number) else fail expected("a minimum quantity of 1 or more", quantity)
  centavos = money.parse(price) else fail expected("a price such as 1250,90", price)
  Terms { minimum, centavos, promotion }
}

fn parse_period(first_cell: Str, last_cell: Str) -> Period {
  first = parse_day(first_cell)
  last = parse_day(last_cell)
  if last < first {
    fail Unreadable { reason: "the promotion ends before it starts" }
  }

  Period { first, last }
}

fn parse_day(cell: Str) -> days.Day {
  days.parse(cell) else fail expected("a date such as 2027-01-08 or 08/01/2027", cell)
}

fn expected(what: Str, cell: Str) -> Unreadable {
  Unreadable { reason: "expected {what}, but found \"{cell}\"" }
}

pub fn price_line(code: Str, terms: Terms, ending: csv.LineEnding) -> Text {
  kind: Kind = if terms.promotion is none { :price } else { :promo }
  var cells: List<Text> = [kind.name, code, "{terms.minimum}", money.format_plain(terms.centavos)]
  if terms.promotion is some(period) {
    for day in [period.first, period.last] { cells.push("{time.Date.from_day_number(day)}") }
  }

  var line = ""
  csv.add_exact_row(edit line, cells, ';', ending)
  line
}
