import ./catalog

const products = "single;CAN;Lata\npack;SIX;Fardo;;6;CAN"

// Audits a change from one set of lines to another, for January 8 to 20, 1970.
fn accepts(before: Str, after: Str, left_alone: [Size] = []) -> Bool {
  passes(
    Store(catalog.parse("{products}\n{before}")),
    Store(catalog.parse("{products}\n{after}")),
    Period { first: 7, last: 19 },
    Set.of(left_alone),
  )
}

test "a dearer offer passes only in a family that was left alone" {
  dearer = "price;CAN;1;3\nprice;SIX;1;19"
  expect accepts(dearer, "price;CAN;1;3\nprice;SIX;1;18") and accepts(dearer, dearer, [0])
  expect not accepts(dearer, dearer)
}

test "a price that rises or is lost doesn't pass" {
  expect not accepts("price;CAN;1;3", each("price;CAN;1;3,01", "price;CAN;2;3", "price;SIX;1;3"))
  expect not accepts("price;CAN;1;3", "price;CAN;1;3\nprice;CAN;9;4", [0])
  expect not accepts("price;CAN;1;3", "promo;CAN;1;3;1970-01-08;1970-01-19")
}

test "a rise counts from the first checked day on, even after the last" {
  expect not accepts("price;CAN;1;3", "price;CAN;1;3\npromo;CAN;1;4;1970-01-20;1970-01-31")
  expect not accepts("price;CAN;1;3", "price;CAN;1;3\npromo;CAN;1;4;1970-01-21;1970-01-31")
  expect not accepts("price;CAN;1;3", "price;CAN;1;3\npromo;CAN;1;4;9999-12-31;9999-12-31")
  expect accepts("price;CAN;1;3", "price;CAN;1;3\npromo;CAN;1;4;1970-01-01;1970-01-07")
}

test "a line that doesn't read back, or another product, doesn't pass" {
  expect not accepts("", each("price;CNA;1;3", "single;SALT;Sal"))
}
