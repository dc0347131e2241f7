// Checks GS1 barcodes: EAN-8, UPC-A, EAN-13, and the GTIN-14 (DUN-14) of a case.
import ./catalog { Barcode }

pub type Fault =
  | not_digits
  | wrong_length
  | wrong_check_digit(expected: Int)
  | upc_e(long_form: [u8; 12])  // It fails as an EAN-8, but would pass as a UPC-E.

// GS1 weighs the digits 1, 3, 1, 3 and so on, starting from the check digit at the right.
spec fn weighted_sum(digits: [u8], size: Int) -> Int {
  last = digits.last() else return 0
  weight = if (size - digits.size) % 2 == 0 { 1 } else { 3 }
  weighted_sum(digits[..digits.size - 1], size) + weight * (Int(last) - 48)
}

spec fn is_digits(text: [u8]) -> Bool { text.all(byte => '0' <= byte <= '9') }

spec fn has_gtin_length(text: [u8]) -> Bool { text.size is 8 | 12 | 13 | 14 }

pub spec fn is_gtin(text: [u8]) -> Bool {
  has_gtin_length(text) and is_digits(text) and weighted_sum(text, text.size) % 10 == 0
}

pub fn fault(text: [u8]) -> Fault? {
  claim (result is none) == is_gtin(text)

  // The reason is true, and the suggested digit is the one ending that makes the barcode pass. A
  // suggested 12-digit form passes too, and keeps the check digit.
  claim match result {
    some(:not_digits) => not is_digits(text)
    some(:wrong_length) => not has_gtin_length(text)
    some(:wrong_check_digit(digit)) => text.size > 0 and 0 <= digit <= 9 and every ending: u8 {
      is_gtin(text[..text.size - 1] + [ending]) == (Int(ending) == Int('0') + digit)
    }
    some(:upc_e(long_form)) =>
      text.size == 8 and text[0] == '0' and is_gtin(long_form) and long_form[11] == text[7]
    none => true
  }

  if not text.all(byte => byte.is_digit()) { return :not_digits }
  if text.size is not 8 | 12 | 13 | 14 { return :wrong_length }
  expected = check_digit(text[..text.size - 1])
  found = Int(text[text.size - 1]) - Int('0')
  if found == expected { return none }
  if expand_upc_e(text) is some(long_form) and found == check_digit(long_form[..11]) {
    return :upc_e(long_form)
  }

  :wrong_check_digit(expected)
}

// A UPC-E is a UPC-A without a run of zeros. Its seventh digit says where they go.
fn expand_upc_e(digits: [u8]) -> [u8; 12]? {
  ['0', a, b, c, d, e, f, check] = digits else return none
  match f {
    '0'..='2' => ['0', a, b, f, '0', '0', '0', '0', c, d, e, check]
    '3' => ['0', a, b, c, '0', '0', '0', '0', '0', d, e, check]
    '4' => ['0', a, b, c, d, '0', '0', '0', '0', '0', e, check]
    else => ['0', a, b, c, d, e, '0', '0', '0', '0', f, check]
  }
}

fn check_digit(body: [u8]) -> Int {
  require body.all(byte => byte.is_digit())
  claim 0 <= result <= 9 and (weighted_sum(body, body.size + 1) + result) % 10 == 0

  var sum = 0
  for at, byte in body {
    digit = Int(byte) - Int('0')
    sum += if (body.size - at) % 2 == 1 { 3 * digit } else { digit }
  }

  (10 - sum % 10) % 10
}

pub proof fn one_typo_never_passes(right: [u8], typed: [u8], at: Size) {
  require typed.size == right.size, at < right.size, typed[at] != right[at]
  require every i in 0..right.size { i == at or typed[i] == right[i] }
  claim if fault(right) is none { fault(typed) is not none }

  typo_shifts_sum(right, typed, at, right.size)
}

proof fn typo_shifts_sum(right: [u8], typed: [u8], at: Size, size: Int) {
  require typed.size == right.size
  require every i in 0..right.size { i == at or typed[i] == right[i] }
  claim weighted_sum(typed, size) - weighted_sum(right, size)
    == if at >= right.size {
      0
    } else if (size - at - 1) % 2 == 0 {
      Int(typed[at]) - Int(right[at])
    } else {
      3 * (Int(typed[at]) - Int(right[at]))
    }

  if right.size > 0 {
    typo_shifts_sum(right[..right.size - 1], typed[..typed.size - 1], at, size)
  }
}

// In 14 digits, a first digit of 0 is padding, and 9 is for goods that are sold by measure.
pub spec fn is_case_gtin(text: [u8]) -> Bool {
  is_gtin(text) and text.size == 14 and text[0] != '0' and text[0] != '9'
}

pub fn is_for_case(text: [u8]) -> Bool {
  claim result == is_case_gtin(text)

  text.size == 14 and text[0] is '1'..='8' and fault(text) is none
}

// Tills pad a barcode to 14 digits, so zeros at the front don't tell two of them apart.
spec fn scan_alike(a: [u8], b: [u8]) -> Bool {
  opaque
  is_padded(a, b) or is_padded(b, a)
}

spec fn is_padded(long: [u8], short: [u8]) -> Bool {
  zeros = long.size - short.size
  zeros >= 0 and long[zeros..] == short and every at in 0..zeros { long[at] == '0' }
}

pub spec fn clash(a: Barcode, b: Barcode) -> Bool {
  a.product != b.product and scan_alike(a.text, b.text)
}

// Returns the lines of each barcode that rings up more than one product.
pub fn shared(barcodes: [Barcode]) -> List<List<Barcode>> {
  // Two lines that clash are listed together.
  claim every a in barcodes {
    every b in barcodes {
      if clash(a, b) {
        any group in result { group.has(a) and group.has(b) }
      }
    }
  }

  // A line is only listed along with one that it clashes with.
  claim every group in result {
    group.size > 0 and every a in group {
      barcodes.has(a) and any b in group { clash(a, b) }
    }
  }

  by_number(barcodes).filter(group => has_several_products(group))
}

fn by_number(barcodes: [Barcode]) -> List<List<Barcode>> {
  claim every a in barcodes {
    every b in barcodes {
      if scan_alike(a.text, b.text) {
        any group in result { group.has(a) and group.has(b) }
      }
    }
  }

  claim every group in result {
    group.size > 0 and every a in group {
      barcodes.has(a) and every b in group { scan_alike(a.text, b.text) }
    }
  }

  groups = barcodes.group_by(barcode => without_padding(barcode.text))
  prove every number, group in groups {
    every a in group { barcodes.has(a) and unpadded(a.text) == number.bytes }
  }

  prove every a in barcodes {
    any number, group in groups { group.has(a) and unpadded(a.text) == number.bytes }
  }

  groups.values()
}

fn has_several_products(group: [Barcode]) -> Bool {
  claim if result {
    every a in group {
      any b in group { a.product != b.product }
    }
  }

  claim if not result {
    every a in group {
      every b in group { a.product == b.product }
    }
  }

  group.any(barcode => barcode.product != group[0].product)
}

fn without_padding(text: Str) -> Text {
  claim result.bytes == unpadded(text)

  text[text.skip(0, "0")..]
}

spec fn unpadded(text: [u8]) -> [u8] {
  claim is_padded(text, result) and result.first() != '0'

  if text.first() == '0' { unpadded(text[1..]) } else { text }
}

proof fn only_padding_is_dropped(a: [u8], b: [u8]) {
  about scan_alike(a, b)
  claim scan_alike(a, b) == (unpadded(a) == unpadded(b))
}
