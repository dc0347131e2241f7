test "an amount has a comma or a point, and up to two decimals" {
  expect parse(each("3,50", "3.50", "3,5", "03,50")) == 350
  expect parse("12") == 1200
  expect parse("0,05") == 5
}

test "anything else is refused, and never rounded" {
  expect parse(
    each("", ",50", "3,", "3,499", "1.250", "1.250,00", "-1", "+1", "1e2", "3,é", "R$ 3")
  ) is none
}

test "the largest amount is read, and the next is refused" {
  expect parse("92233720368547758,07") == Int.max_value()
  expect parse("92233720368547758,08") is none
}

test "every amount reads back" (centavos: Centavos) {
  expect parse("{centavos / 100},{(centavos % 100).zero_pad(2)}") == centavos
}

test "an amount is shown in reais" {
  expect format(5) == "R$ 0,05"
  expect format(125090) == "R$ 1250,90"
}

fn apart(dearer: (Centavos, Int), cheaper: (Centavos, Int)) -> (Text, Text) {
  format_apart(
    UnitPrice { centavos: dearer.0, units: dearer.1 },
    UnitPrice { centavos: cheaper.0, units: cheaper.1 },
  )
}

test "unit prices get as many decimals as it takes to tell them apart" {
  expect apart((2100, 6), (349, 1)) == ("R$ 3,50", "R$ 3,49")
  expect apart((2095, 6), (349, 1)) == ("R$ 3,491...", "R$ 3,49")
  expect apart((3334, 10), (2000, 6)) == ("R$ 3,334", "R$ 3,333...")
  expect apart((349_001, 1000), (349, 1)) == ("R$ 3,49001", "R$ 3,49")
}

test "the closest unit prices are told apart" {
  (high, low) = apart((1, Int.max_value() - 1), (1, Int.max_value()))
  expect high != low
}

// Expects that the digits shown are the price's own, and that "..." marks just a price with more.
fn expect_cut_off(shown: Str, price: (u16, Int)) {
  (whole, some(decimals)) =
    shown.trim_prefix("R$ ").trim_suffix("...").cut(',') else panic("an amount has a comma")
  scaled = Int(price.0) * 10.pow(decimals.size - 2)
  expect "{whole}{decimals}".to_int() == scaled / price.1
  expect shown.ends_with("...") == (scaled % price.1 != 0)
}

type Units = Int where 1 <= it <= 1000

test "any two unit prices are shown apart, and never rounded" (a: (u16, Units), b: (u16, Units)) {
  difference = Int(a.0) * b.1 - Int(b.0) * a.1
  if difference == 0 { return }
  (dearer, cheaper) = if difference > 0 { (a, b) } else { (b, a) }
  (high, low) = apart((dearer.0, dearer.1), (cheaper.0, cheaper.1))
  expect high != low
  expect_cut_off(high, (dearer.0, dearer.1))
  expect_cut_off(low, (cheaper.0, cheaper.1))
}
