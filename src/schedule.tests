import ./fixtures { date_in_january, january, offers_of, promo }

const products = "single;CAN;Lata\npack;SIX;;;6;CAN"

// The bulk and loose lines of each overcharge from January 8 to 20, and its days. Lines 1 and 2
// are fair regular prices.
fn dated(promotions: [Str]) -> List<(Int, Int, List<(Int, Int)>)> {
  offers = offers_of(["price;CAN;1;3,50", "price;SIX;1;20", promotions.join("\n")], products)
  overcharges(offers, Period { first: january(8), last: january(20) }).map(
    found => (
      found.overcharge.bulk.line,
      found.overcharge.loose.line,
      found.periods.map(period => (date_in_january(period.first), date_in_january(period.last))),
    )
  )
}

test "promotions that never meet aren't compared" {
  expect dated([promo("CAN;1;3,40", 10, 12), promo("SIX;1;20,90", 13, 15)]) == []
}

test "promotions that share one day are compared on that day" {
  expect dated([promo("CAN;1;3,40", 10, 13), promo("SIX;1;20,90", 13, 15)]) == [(4, 3, [(13, 13)])]
}

test "a pack's promotion splits the days on which its regular price is dearer" {
  expect dated([promo("CAN;1;3", 10, 16), promo("SIX;1;17", 12, 13)])
    == [(2, 3, [(10, 11), (14, 16)])]
}

test "a change that makes no difference doesn't split the days" {
  expect dated([promo("CAN;1;3", 10, 16), promo("CAN;1;3,10", 12, 13)]) == [(2, 3, [(10, 16)])]
}

test "only days in the window count" {
  expect dated([promo("CAN;1;3", 1, 7), promo("CAN;1;3", 21, 31)]) == []
  expect dated([promo("CAN;1;3", 1, 31)]) == [(2, 3, [(8, 20)])]
}

test "overcharges are in the order of their lines, and not of their goods or days" {
  expect dated([
    promo("CAN;1;3,10", 12, 12),
    promo("CAN;1;3", 10, 10),
    "price;SALT;2;2\nprice;SALT;1;1\nsingle;SALT;Sal",
    promo("SIX;1;22", 8, 8),
  ]) == [(2, 3, [(12, 12)]), (2, 4, [(10, 10)]), (5, 6, [(8, 20)]), (8, 1, [(8, 8)])]
}
