test "published barcodes of each length pass" {
  expect fault(each("96385074", "036000291452", "7891000100103", "4006381333931", "10614141000415"))
    is none
}

test "a wrong check digit is refused with the right one" {
  expect fault("7891000100104") == :wrong_check_digit(3)
  expect fault("96385070") == :wrong_check_digit(4)
}

test "other lengths and other characters are refused" {
  expect fault(each("", "0", "36000291452", "007891000100103")) == :wrong_length
  expect fault(each("SEM GTIN", "7,891E+12", "789100010010３")) == :not_digits
}

fn shared_lines(rows: [(Size, Str)]) -> List<List<Int>> {
  barcodes =
    List.filled_by(rows.size, at => Barcode { line: at + 1, product: rows[at].0, text: rows[at].1 })
  shared(barcodes).map(group => group.map(barcode => barcode.line))
}

test "a barcode is shared however it's padded" {
  expect shared_lines([(0, "036000291452"), (1, "96385074"), (2, "00036000291452")]) == [[1, 3]]
}

test "a product may repeat its own barcode, and have several" {
  expect shared_lines([(0, "96385074"), (0, "096385074"), (0, "12")]) == []
  expect shared_lines([(0, "12"), (0, "12"), (1, "12")]) == [[1, 2, 3]]
}

test "a UPC-E isn't shared with its 12-digit form" {
  expect shared_lines([(0, "04963406"), (1, "049000006346")]) == []
}

test "zeros at the end do tell barcodes apart" {
  expect shared_lines([(0, "12"), (1, "120")]) == []
}

type Few = Int where 0 <= it <= 3

test "a line is listed just when another product has the same number" (
  rows: List<(Few, Few, Few)>,
) {
  texts = rows.map(((_, zeros, number)) => "0".repeat(zeros) + "{number}")
  listed = shared_lines(List.filled_by(rows.size, at => (Size(rows[at].0), texts[at][..])))
  for at, (product, _, number) in rows {
    is_shared = rows.any(other => other.2 == number and other.0 != product)
    expect listed.count(lines => lines.has(at + 1)) == if is_shared { 1 } else { 0 }
  }
}
