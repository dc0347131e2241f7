import ./fixtures { default_limits }

const products = "single;CAN;Lata;370\npack;SIX;Fardo;;6;CAN"

// The default settings, from January 1, 1970.
fn settings_until(last: days.Day) -> Settings {
  Settings {
    limits: default_limits,
    window: Period { first: 0, last },
    max_cut: 30,
    ending: :any_digit,
  }
}

// Reprices these lines, which follow `products`, for January 1970.
fn repriced(
  lines: [Str],
  max_cut: Percent = default_max_cut,
  ending: Ending = :any_digit,
) -> Repriced {
  file = "{products}\n{lines.join("\n")}"
  run(file, Store(catalog.parse(file)), Settings { ..settings_until(30), max_cut, ending })
}

fn Repriced.new_prices(self) -> List<Int> { @file.changes.map(change => change.cut.terms.centavos) }

fn expect_left_alone(new: Repriced, reason: Reason) {
  expect new.left_alone == [LeftAlone { single: 0, reason }] and new.new_prices() == []
}

test "a family with no dearer offer on the checked days is neither touched nor listed" {
  new = repriced([
    "price;CAN;1;3\nprice;SIX;1;19\npromo;SIX;1;18;1970-01-01;1970-01-31",
    each("", "pack;ONE;Doubted;;1;CAN"),
  ])

  expect new.left_alone == [] and new.new_prices() == []
}

test "a doubt about any pack comes first, even one that has no price" {
  new = repriced(["price;CAN;1;3", each("price;SIX;1;19", "price;SIX;1;99"), "pack;X;;9;2;SIX"])
  expect_left_alone(new, :is_doubted)
}

test "a pack that can't be priced isn't in the family" {
  expect repriced(["price;CAN;1;3\nprice;SIX;1;19\npack;X;;;0;CAN"]).new_prices() == [1800]
}

test "a cut may be just as deep as the limit" {
  expect repriced(["price;CAN;1;7\nprice;SIX;1;60"]).new_prices() == [4200]
  expect_left_alone(repriced(["price;CAN;1;7\nprice;SIX;1;60,01"]), :falls_by_over(30))
  expect_left_alone(repriced(["price;CAN;1;7\nprice;SIX;1;42,01"], 0), :falls_by_over(0))
  expect repriced(["price;CAN;1;0\nprice;CAN;2;5"], 100).new_prices() == [0]
}

test "a promotion's cut is measured from the original price, and not the new regular one" {
  new = repriced(["price;CAN;1;8\nprice;SIX;1;60\npromo;CAN;1;6,50;1970-01-05;1970-01-05"])
  expect_left_alone(new, :falls_by_over(30))
}

test "a pack that would be doubted at its new price comes last" {
  // The six-pack would cost as much as one can, or a third of six.
  lines = "price;CAN;1;3\nprice;SIX;1;7\npromo;CAN;1;{each("0,50", "1")};1970-01-05;1970-01-05"
  expect_left_alone(repriced([lines], 60), :would_be_doubted)
  expect_left_alone(repriced([lines], 10), :falls_by_over(10))
}

test "a new price is doubted against the new price of what's inside it" {
  // The case goes down to 24,00 in quantity, which is below the six-pack's old price.
  lines = "pack;CASE;;;4;SIX\nprice;CAN;1;1\nprice;SIX;1;25\nprice;CASE;1;34\nprice;CASE;2;34"
  expect repriced([lines], 100).new_prices() == [600, 2400, 2400]
}

test "the price that ends in 9 is the one whose cut is measured" {
  lines = "price;CAN;1;7\nprice;SIX;1;60"
  expect_left_alone(repriced([lines], 30, :nine), :falls_by_over(30))
  expect repriced([lines], 31, :nine).new_prices() == [4199]
}

test "the price that ends in 9 is the one that's doubted" {
  lines = "price;CAN;1;3\nprice;SIX;1;7\npromo;CAN;1;1,01;1970-01-05;1970-01-05"
  expect repriced([lines]).new_prices() == [606]
  expect_left_alone(repriced([lines], ending: :nine), :would_be_doubted)
}

test "a promotion that's kept after the window counts for the cut, and isn't doubted" {
  lines = "price;CAN;1;3,49\nprice;CAN;12;3,25\nprice;SIX;1;19,80"
  later = "promo;SIX;1;0,18;1970-02-01;9999-12-31"
  expect repriced([lines, later]).new_prices() == [1950, 18]
  expect repriced([lines, later], 50, :nine).new_prices() == [1949, 9]
  expect_left_alone(repriced([lines, later], 49, :nine), :falls_by_over(49))
}

test "a family that's left alone doesn't hold up another" {
  new = repriced(["price;CAN;1;1\nprice;SIX;1;19\nsingle;A;Sal\nprice;A;1;2\nprice;A;2;2,10"])
  expect new.left_alone == [LeftAlone { single: 0, reason: :falls_by_over(30) }]
  expect new.new_prices() == [200]
}

const example: [u8] = embed "../examples/store.txt"

// The audit would panic if a new line didn't read back as it was meant.
test "any bytes in a code are written so that they read back" (code: List<u8>, name: List<u8>) {
  cell = concat([each("", "\""), "X", code, each("", "\"")])
  file = concat(["single;", cell, ";x", name, "\nprice;", cell, ";1;3\nprice;", cell, ";2;4"])
  parsed = catalog.parse(file)
  if not parsed.is_complete() { return }
  expect run(file, Store(parsed), settings_until(0)).new_prices() == [300]
}

test "repricing a repriced file changes nothing more" {
  settings = settings_until(days.end_of_time)
  once = run(example, Store(catalog.parse(example)), settings)
  expect once.new_prices() == [299, 1950, 1740, 6960]
  expect run(once.file.bytes, once.store, settings).file.bytes == once.file.bytes
}
