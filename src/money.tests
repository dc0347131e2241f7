test "an amount has a comma or a point, and up to two decimals" {
  expect parse(each("3,50", "3.50", "3,5", "03,50")) == 350
  expect parse("12") == 1200
  expect parse("0,05") == 5
}

test "anything else is refused, and never rounded" {
  expect parse(
    each("", ",50", "3,", "3,499", "1.250", "1.250,00", "-1", "+1", "1e2", "3,é", "R$ 3")
  ) is none
}

test "the largest amount is read, and the next is refused" {
  expect parse("92233720368547758,07") == Int.max_value()
  expect parse("92233720368547758,08") is none
}

test "every amount reads back" (centavos: Centavos) {
  expect parse("{centavos / 100},{(centavos % 100).zero_pad(2)}") == centavos
}

test "an amount is shown in reais" {
  expect format(5) == "R$ 0,05"
  expect format(125090) == "R$ 1250,90"
}

fn apart(dearer: (Centavos, Int), cheaper: (Centavos, Int)) -> (Text, Text) {
  format_apart(
    UnitPrice { centavos: dearer.0, units: dearer.1 },
    UnitPrice { centavos: cheaper.0, units: cheaper.1 },
  )
}

test "unit prices get as many decimals as it takes to tell them apart" {
  expect apart((2100, 6), (349, 1)) == ("R$ 3,50", "R$ 3,49")
  expect apart((2095, 6), (349, 1)) == ("R$ 3,491...", "R$ 3,49")
  expect apart((3334, 10), (2000, 6)) == ("R$ 3,334", "R$ 3,333...")
  expect apart((349_001, 1000), (349, 1)) == ("R$ 3,49001", "R$ 3,49")
}

test "the closest unit prices are told apart" {
  (high, low) = apart((1, Int.max_value() - 1), (1, Int.max_value()))
  expect high != low
}
