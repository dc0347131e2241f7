import ./catalog as catalogs
import ./fixtures { default_limits, january }

const example: [u8] = embed "../examples/store.txt"

// The report on these lines, without its summary.
fn findings(lines: [Str]) -> List<Text> {
  window = Period { first: january(8), last: days.end_of_time }

  report = check(Store(catalogs.parse(lines.join("\n"))), default_limits, window)
  text = report.text.lines()
  text[..text.size - 1].filter(line => not line.is_empty()).map(line => copy line)
}

test "bad and shared barcodes are listed" {
  expect findings([
    "single;CAN;Lata",
    "pack;CASE;Caixa;;24;CAN",
    "barcode;CAN;7891000100103",
    "barcode;CASE;07891000100103",
    "barcode;CAN;96385070",
    "barcode;CAN;123",
    "barcode;CASE;SEM GTIN",
    "price;CAN;1;3,49",
    "price;CASE;1;76,80",
  ])
    == [
      "Bad barcodes (3)",
      "  line 5: 96385070 on CAN (Lata) should have the check digit 4",
      "  line 6: 123 on CAN (Lata) doesn't have 8, 12, 13 or 14 digits",
      "  line 7: SEM GTIN on CASE (Caixa) isn't all digits",
      "Shared barcodes (1)",
      "  7891000100103 rings up more than one product",
      "    line 3: CAN (Lata)",
      "    line 4: CASE (Caixa)",
    ]
}

test "each line with a sound 14-digit barcode from 1 to 8 is listed, if it's on a single" {
  first = each(0..=9)
  barcode = "{first}789000000001{(37 - 3 * first) % 10}"
  lines = "barcode;A;{barcode}\nbarcode;A;{barcode}\nprice;A;1;5"
  expect findings([lines, "pack;A;Caixa;;24;B", "single;B;Lata"]) == []

  found = findings([lines, "single;A;Lata"])
  if first is 0 | 9 {
    expect found == []
  } else {
    expect found == [
      "Case barcodes on singles (2)",
      "  line 1: {barcode} on A (Lata)",
      "  line 2: {barcode} on A (Lata)",
    ]
  }
}

type Digit = Int where 0 <= it <= 9

// A UPC-E is a UPC-A without its run of zeros, which comes after 2 to 5 of the maker's digits.
test "a sound UPC-E that fails is advised as the UPC-A that it shortens" (digits: [Digit; 6]) {
  [a, b, c, d, e, f] = digits
  (long_body, short_body) = match each(2, 3, 4, 5) {
    2 => ("0{a}{b}{c % 3}0000{d}{e}{f}", "0{a}{b}{d}{e}{f}{c % 3}")
    3 => ("0{a}{b}{c}00000{e}{f}", "0{a}{b}{c}{e}{f}3")
    4 => ("0{a}{b}{c}{d}00000{f}", "0{a}{b}{c}{d}{f}4")
    else => ("0{a}{b}{c}{d}{e}0000{5 + f % 5}", "0{a}{b}{c}{d}{e}{5 + f % 5}")
  }

  for digit in 0..=9 {
    (long, short) = ("{long_body}{digit}", "{short_body}{digit}")
    found = findings(["single;A;Cola", "barcode;A;{short}", "price;A;1;5"])
    if passes(short) {
      expect found == []
    } else if passes(long) {
      expect found == [
        "Bad barcodes (1)",
        "  line 2: {short} on A (Cola) looks like a UPC-E, so write it as {long}",
      ]
    } else {
      expect found is [_, advice] and advice.contains("should have the check digit")
    }
  }
}

// From the left, the digits of an EAN-8 or a UPC-A weigh 3, 1, 3 and so on.
fn passes(barcode: Str) -> Bool {
  var sum = 0
  for at, byte in barcode.bytes {
    sum += (Int(byte) - 48) * if at % 2 == 0 { 3 } else { 1 }
  }

  sum % 10 == 0
}

test "packs that can't be reduced are listed with the reason" {
  expect findings([
    "pack;A;Fardo;;6;B",
    "pack;B;Caixa;;4;A",
    "pack;C;Palete;;50;B",
    "pack;D;Fardo;;6;GONE",
    "single;CAN;Lata",
    "pack;E;Fardo;;0;CAN",
  ])
    == [
      "Packs that contain themselves (1)",
      "  line 1: A (Fardo) contains itself, so it isn't priced: A > B > A",
      "Other packs that can't be priced (3)",
      "  line 3: C (Palete) holds B, which can't be priced",
      "  line 4: D (Fardo) holds GONE, which isn't in the file",
      "  line 6: E (Fardo) has a count of 0",
    ]
}

test "a pack that can't be priced isn't listed again for its barcode" {
  expect findings(["pack;D;Fardo;;6;GONE", "barcode;D;96385074"]) == [
    "Other packs that can't be priced (1)",
    "  line 1: D (Fardo) holds GONE, which isn't in the file",
  ]
}

test "implausible counts are listed with the evidence" {
  expect findings([
    "single;CAN;Lata;370",
    "pack;A;Fardo;;1;CAN",
    "pack;B;Fardo;;7891000;CAN",
    "pack;C;Caixa;9000;12;CAN",
    "price;CAN;1;3,49",
    "price;C;1;3,49",
  ])
    == [
      "Implausible pack counts (4)",
      "  line 2: A (Fardo) has a count of 1",
      "  line 3: B (Fardo) has a count of 7891000, which is over 1000",
      "  line 4: C (Caixa) weighs 9000 g, but 12 x CAN weigh 4440 g",
      "  line 4: C (Caixa) holds 12 x CAN, but at R$ 3,49 costs no more than one",
    ]
}

test "a dearer promotion comes between the doubts and the bulk offers, where it may be too" {
  expect findings([
    "single;CAN;Lata",
    "pack;ONE;Fardo;;1;CAN",
    "price;CAN;1;3,49",
    "price;CAN;6;3,20",
    "promo;CAN;6;29,90;2027-01-08;9999-12-31",
  ])
    == [
      "Implausible pack counts (1)",
      "  line 2: ONE (Fardo) has a count of 1",
      "Promotions dearer than the regular price (1)",
      "  line 5: CAN (Lata) at R$ 29,90, against R$ 3,20 (line 4)",
      "Bulk offers dearer than loose items (1)",
      "  line 5: CAN (Lata) at R$ 29,90 for 1 unit",
      "    buying 6 or more costs R$ 29,90 a unit, against R$ 3,49 in 1 x CAN (line 3)",
      "      from 2027-01-08 on",
    ]
}

test "a dearer offer is listed once, with each price that undercuts it" {
  expect findings([
    "single;CAN;Lata",
    "pack;SIX;Fardo;;6;CAN",
    "price;CAN;1;3,49",
    "price;CAN;6;3,60",
    "price;CAN;12;3,20",
    "price;SIX;1;20,95",
    "price;SIX;3;19",
    "promo;SIX;1;19;2027-01-10;2027-01-12",
  ])
    == [
      "Bulk offers dearer than loose items (2)",
      "  line 4: CAN (Lata) at R$ 3,60 for 1 unit",
      "    buying 6 to 11 costs R$ 3,60 a unit, against R$ 3,49 in 1 x CAN (line 3)",
      "      from 2027-01-08 on",
      "  line 6: SIX (Fardo) at R$ 20,95 for 6 units",
      "    buying 1 to 2 costs R$ 3,491... a unit, against R$ 3,49 in 1 x CAN (line 3)",
      "      from 2027-01-08 to 2027-01-09, and from 2027-01-13 on",
      "    buying 2 costs R$ 3,49... a unit, against R$ 3,20 in 12 x CAN (line 5)",
      "      from 2027-01-08 to 2027-01-09, and from 2027-01-13 on",
    ]
}

test "a pack that contains itself is never priced" {
  promotion = "promo;A;1;5;2027-01-08;2027-01-08"
  expect findings(["pack;A;Fardo;;6;A", "price;A;1;3", "price;A;2;4", promotion]) == [
    "Packs that contain themselves (1)",
    "  line 1: A (Fardo) contains itself, so it isn't priced: A > A",
  ]
}

test "every loop and every shared barcode is printed, with all of its lines" {
  expect findings([
    "single;CAN;La\u{1b}ta",
    "pack;A;Fardo;;6;B",
    "pack;B;Caixa;;4;A",
    "pack;C;Palete;;50;C",
    "barcode;CAN;96385074",
    "barcode;A;036000291452",
    "barcode;B;00000096385074",
    "barcode;C;0036000291452",
    "barcode;C;000096385074",
    "price;CAN;1;3,49",
  ])
    == [
      "Shared barcodes (2)",
      "  96385074 rings up more than one product",
      "    line 5: CAN (La\u{fffd}ta)",
      "    line 7: B (Caixa)",
      "    line 9: C (Palete)",
      "  036000291452 rings up more than one product",
      "    line 6: A (Fardo)",
      "    line 8: C (Palete)",
      "Packs that contain themselves (2)",
      "  line 2: A (Fardo) contains itself, so it isn't priced: A > B > A",
      "  line 4: C (Palete) contains itself, so it isn't priced: C > C",
    ]
}

test "a pack with too many units to count says so" {
  expect findings(["single;CAN;Lata", "pack;A;Fardo;;2;CAN", "pack;B;Caixa;;{Int.max_value()};A"])
    == [
      "Other packs that can't be priced (1)",
      "  line 3: B (Caixa) holds more base units than can be counted",
    ]
}

test "a damaged file always gets a report" (changes: List<(u16, u8)>, length: u16) {
  var file = copy example
  for (position, byte) in changes { file[Int(position) % example.size] = byte }
  file.truncate(example.size - Int(length) % example.size)
  report =
    check(Store(catalogs.parse(file)), default_limits, Period { first: 0, last: days.end_of_time })
  expect (report.verdict == :clean) == report.text.ends_with(": 0 problems.\n")
}
