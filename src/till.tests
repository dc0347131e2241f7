import ./fixtures { january, offers_of }

const products = "single;A;Lata\nsingle;B;Sal\npack;LOOP;;;2;LOOP"

// Each price line that's in force on a day of January 2027, and the most that it's charged for.
fn in_force(prices: [Str], date: Int) -> List<(Int, Int?)> {
  tiers(offers_of(prices, products), january(date)).map(tier => (tier.offer.line, tier.most))
}

test "a price is charged until the same product's next minimum" {
  expect in_force(["price;A;12;3", "price;A;1;4", "price;A;6;5", "price;B;3;1"], 8)
    == [(1, none), (2, 5), (3, 11), (4, none)]
}

test "a promotion replaces the regular price from its first day to its last, even if it's dearer" {
  prices = ["price;A;1;4", "promo;A;1;5;2027-01-08;2027-01-10", "price;A;6;3"]
  expect in_force(prices, each(7, 11)) == [(1, 5), (3, none)]
  expect in_force(prices, each(8, 10)) == [(2, 5), (3, none)]
}

test "a promotion with its own minimum adds a tier while it lasts" {
  prices = ["price;A;1;4", "promo;A;3;2;2027-01-08;2027-01-08"]
  expect in_force(prices, 8) == [(1, 2), (2, none)]
  expect in_force(prices, 9) == [(1, none)]
}

test "of overlapping promotions the lower is charged, and of equal ones the first" {
  prices = [
    "promo;A;1;4;2027-01-01;2027-01-31",
    "promo;A;1;3;2027-01-08;2027-01-08",
    "promo;A;1;4;2027-01-09;2027-01-09",
  ]

  expect in_force(prices, 8) == [(2, none)]
  expect in_force(prices, 9) == [(1, none)]
}

test "a pack that contains itself has no price" { expect in_force(["price;LOOP;1;4"], 8) == [] }
