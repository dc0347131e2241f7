import ./fixtures { offers_of }

const products =
  "single;CAN;Lata\npack;SIX;;;6;CAN\npack;TEN;;;10;CAN\npack;CASE;;;4;SIX\nsingle;SALT;Sal"

// The lines of the bulk and loose prices, and the quantities at which bulk is dearer.
fn dearer(prices: [Str]) -> List<(Int, Int, Int, Int?)> {
  overcharges_on(offers_of(prices, products), 0)
    .map(found => (found.bulk.line, found.loose.line, found.least, found.most))
}

test "a pack is dearer by one centavo, but not at a tie" {
  expect dearer(["price;CAN;1;3,49", "price;SIX;1;20,95"]) == [(2, 1, 1, none)]
  expect dearer(["price;CAN;1;3,49", each("price;SIX;1;20,94", "price;SIX;1;20,93")]) == []
}

test "unit prices that round to the same centavo are told apart" {
  expect dearer(["price;SIX;1;20,00", "price;TEN;1;33,34"]) == [(2, 1, 1, none)]
  expect dearer(["price;SIX;1;20,00", "price;TEN;1;33,33"]) == []
}

test "a case is compared with each smaller way to buy it" {
  expect dearer(["price;CAN;1;3", "price;SIX;1;17", "price;CASE;1;73"])
    == [(3, 1, 1, none), (3, 2, 1, none)]
}

test "a quantity price is dearer until the next one takes over" {
  expect dearer(["price;CAN;1;3", "price;CAN;6;3,10", "price;CAN;12;2,90"]) == [(2, 1, 6, 11)]
}

test "packs become dearer once they hold enough to earn the loose quantity price" {
  prices = "price;CAN;1;3,50\nprice;CAN;13;3,20\nprice;SIX;1;19,80"
  expect dearer([prices]) == [(3, 2, 3, none)]
  expect dearer([prices, "price;SIX;4;19"]) == [(3, 2, 3, 3)]
  expect dearer([prices, "price;SIX;3;19"]) == []
}

test "a case is listed against a loose price that the till wouldn't charge for so many at once" {
  // Twelve cans cost 48,00 in one sale, and 36,00 in sales of five or fewer.
  expect dearer(["price;CAN;1;3", "price;CAN;6;4", "price;DOZEN;1;42", "pack;DOZEN;;;12;CAN"])
    == [(2, 1, 6, none), (3, 1, 1, none)]
}

test "loose items may cost more than packs, and other goods aren't compared" {
  expect dearer(["price;CAN;12;3,40", "price;SIX;1;18", "price;SALT;1;1"]) == []
}

test "the largest prices and quantities are compared exactly" {
  expect dearer([
    "price;CAN;{Int.max_value()};15372286728091293,01",
    "price;SIX;1;92233720368547758,07",
  ]) == [(2, 1, 1537228672809129302, none)]
}
