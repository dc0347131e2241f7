import ./fixtures { date_in_january, january, offers_of, promo, sound_catalog }

const products = """
  single;CAN;Lata
  pack;FOUR;;;4;CAN
  pack;SIX;;;6;CAN
  pack;TWIN;;;6;CAN
  pack;CASE;;;4;SIX
  """

// Describes the cuts to these prices, which are on the file's first lines, from January 8 to 20.
fn cuts_to(prices: [Str], ending: Ending = :any_digit) -> List<Text> {
  window = Period { first: january(8), last: january(20) }
  for_family(offers_of(prices, products), window, ending).map(cut => {
    place = match (cut.replaces, cut.terms.promotion) {
      (some(line), _) => "on line {line}"
      (none, none) => "added"
      (none, some(period)) =>
        "on days {date_in_january(period.first)} to {date_in_january(period.last)}"
    }

    code = sound_catalog([products]).products[cut.product].code
    "{cut.terms.minimum} x {code} from {cut.was} to {cut.terms.centavos} {place}"
  })
}

test "fair prices and ties are left as they are" {
  expect cuts_to(["price;CAN;1;3,49", each("price;SIX;1;20,94", "price;SIX;1;19")]) == []
  expect cuts_to([]) == []
}

test "a pack is lowered from the quantity that earns the loose price" {
  expect cuts_to(["price;CAN;1;3,49", "price;CAN;12;3,25", "price;SIX;1;19,80"])
    == ["2 x SIX from 1980 to 1950 added"]
  expect cuts_to(["price;CAN;1;3,49", "price;CAN;13;3,25", "price;SIX;1;19,80"])
    == ["3 x SIX from 1980 to 1950 added"]
}

test "a price is rounded down, and the next size is measured against that" {
  expect cuts_to(["price;FOUR;1;9,99", "price;SIX;1;15", "price;CASE;1;59,93"])
    == ["1 x SIX from 1500 to 1498 on line 2", "1 x CASE from 5993 to 5992 on line 3"]
}

test "a quantity price is measured against the new price below it" {
  expect cuts_to(["price;CAN;12;3", "price;SIX;1;20", "price;SIX;5;19", "price;SIX;9;17"])
    == ["2 x SIX from 2000 to 1800 added", "5 x SIX from 1900 to 1800 on line 3"]
}

test "a quantity that had no price doesn't get one" {
  expect cuts_to(["price;CAN;1;3", "price;SIX;3;19"]) == ["3 x SIX from 1900 to 1800 on line 2"]
}

test "a pack isn't measured against a larger one, or another of its size" {
  expect cuts_to(["price;SIX;1;20", "price;TWIN;1;18", "price;CASE;1;60"]) == []
}

test "the largest prices and quantities are lowered exactly" {
  most = "92233720368547758,07"
  expect cuts_to(["price;CAN;1;{most}", "price;SIX;1;{most}"]) == []
  expect cuts_to(["price;CAN;{Int.max_value()};15372286728091293,01", "price;SIX;1;{most}"])
    == ["1537228672809129302 x SIX from {Int.max_value()} to {Int.max_value() - 1} added"]
}

test "a promotion on cans brings packs down on its checked days" {
  expect cuts_to(["price;CAN;1;3,50", "price;SIX;1;20", promo("CAN;1;3", 1, 31)])
    == ["1 x SIX from 2000 to 1800 on days 8 to 20"]
  expect cuts_to(["price;CAN;1;3,50", "price;SIX;1;20", promo("CAN;1;3", 21, 31)]) == []
}

test "consecutive days share a promotion, which was the highest price on any of them" {
  expect cuts_to([
    "price;SIX;1;20",
    promo("CAN;1;3", 9, 10),
    promo("CAN;1;3", 11, 12),
    promo("CAN;1;3", 14, 14),
    promo("SIX;1;21", 10, 10),
  ]) == ["1 x SIX from 2100 to 1800 on days 9 to 12", "1 x SIX from 2000 to 1800 on days 14 to 14"]
}

test "a new regular price doesn't take a promotion away from those who buy more" {
  expect cuts_to(["price;CAN;12;3,25", "price;SIX;1;19,80", promo("SIX;1;17,40", 20, 31)])
    == ["2 x SIX from 1980 to 1950 added", "2 x SIX from 1740 to 1740 on days 20 to 31"]
}

test "after the window, only a bill that would rise is mended" {
  expect cuts_to([
    "price;CAN;12;3,25",
    "price;SIX;1;19,80",
    promo("SIX;1;17,40", 21, 25),
    promo("SIX;2;19", 23, 23),
    promo("SIX;1;19,50", 26, 27),
    promo("CAN;1;2", 21, 31),
  ])
    == [
      "2 x SIX from 1980 to 1950 added",
      "2 x SIX from 1740 to 1740 on days 21 to 22",
      "2 x SIX from 1740 to 1740 on days 24 to 25",
    ]
}

test "a regular price is lowered even where a promotion hides it" {
  expect cuts_to(["price;CAN;1;3", "price;SIX;1;19", promo("SIX;1;17", 1, 31)])
    == ["1 x SIX from 1900 to 1800 on line 2"]
}

test "a price moves down to a 9, unless it ends in one or is below 9 centavos" {
  expect highest_within(1950, :nine) == 1949
  expect highest_within(893, :nine) == 889
  expect highest_within(each(1789..=1798), :nine) == 1789
  expect highest_within(each(9..=18), :nine) == 9
  expect highest_within(Int.max_value(), :nine) == Int.max_value() - 8
  for centavos in 0..9 { expect highest_within(centavos, :nine) == centavos }
}

test "a nearer 9 that would be dearer than loose cans isn't taken" {
  // Six cans cost 19,56.
  was = each(57, 58, 59, 80)
  expect cuts_to(["price;CAN;1;3,26", "price;SIX;1;19,{was}"], :nine)
    == ["1 x SIX from 19{was} to 1949 on line 2"]
  expect cuts_to(["price;SIX;1;19,{was}", promo("CAN;1;3,26", 9, 10)], :nine)
    == ["1 x SIX from 19{was} to 1949 on days 9 to 10"]
}

test "a fair price isn't moved to a 9" {
  expect cuts_to(["price;CAN;1;3", "price;SIX;1;18", "price;SIX;5;17,95"], :nine) == []
}

test "a moved price needs no second cut for a looser price that it's already within" {
  expect cuts_to(["price;CAN;1;2,98", "price;CAN;12;2,97", "price;SIX;1;19"], :nine)
    == ["1 x SIX from 1900 to 1779 on line 3"]
  expect cuts_to(["price;CAN;1;2,98", promo("CAN;1;2,97", 9, 10), "price;SIX;1;19"], :nine)
    == ["1 x SIX from 1900 to 1779 on line 3"]
}

test "a promotion that's kept for those who buy more ends in 9 too" {
  expect cuts_to(["price;CAN;12;3,25", "price;SIX;1;19,80", promo("SIX;1;17,40", 20, 31)], :nine)
    == ["2 x SIX from 1980 to 1949 added", "2 x SIX from 1740 to 1739 on days 20 to 31"]
}
