import ./fixtures { date_in_january, january, offers_of, promo }

test "the window is split on a promotion's first day, and after its last" {
  prices = ["price;A;1;4", promo("A;1;3", 1, 8), promo("A;1;2", 12, 15), promo("A;1;1", 15, 31)]
  periods = steady_periods(offers_of(prices, "single;A;Sal"), Period {
    first: january(8),
    last: january(20),
  })

  expect periods.map(period => (date_in_january(period.first), date_in_january(period.last)))
    == [(8, 8), (9, 11), (12, 14), (15, 15), (16, 20)]
}
