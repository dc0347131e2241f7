import ./catalog as catalogs

fn doubts_in(lines: [Str]) -> List<Doubt> {
  catalog = catalogs.parse(lines.join("\n"))
  limits = Limits { max_count: default_max_count, packaging_percent: default_packaging_percent }
  doubts(catalog, packs.reduce(catalog.products), limits).map(((_, doubt)) => doubt)
}

const can = "single;CAN;Lata;100"

test "a count from 2 to the limit is plausible" {
  expect doubts_in([can, "pack;P;;;{each(2, 1000)};CAN"]) == []
  expect doubts_in([can, "pack;P;;;1;CAN"]) == [:only_one]
  expect doubts_in([can, "pack;P;;;1001;CAN"]) == [:above_limit(1001)]
}

test "a pack may be 5% lighter than its contents, or 25% heavier" {
  expect doubts_in([can, "pack;P;;{each(950, 1000, 1250)};10;CAN"]) == []
  grams = each(949, 1251)
  expect doubts_in([can, "pack;P;;{grams};10;CAN"])
    == [:wrong_weight(Weighing { grams, count: 10, inner: 0, grams_each: 100 })]
}

test "a pack is weighed against the nearest thing in it that has a weight" {
  expect doubts_in([can, "pack;SIX;;;6;CAN", "pack;CASE;;1200;4;SIX"])
    == [:wrong_weight(Weighing { grams: 1200, count: 24, inner: 0, grams_each: 100 })]
  expect doubts_in([can, "pack;SIX;;750;6;CAN", "pack;CASE;;3700;4;SIX"]) == []
  expect doubts_in(["single;CAN;Lata", "pack;SIX;;1;6;CAN"]) == []
}

test "the largest counts and weights don't overflow" {
  most = Int.max_value()
  expect doubts_in(["single;A;;{most}", "pack;P;;{most};{most};A"]).size == 2
}

test "a pack on a loop isn't weighed" {
  expect doubts_in(["pack;OUT;;500;2;A", "pack;A;;;2;A"]) == []
}

test "a pack shouldn't cost the same as one of the things in it, except on promotion" {
  priced = "{can}\npack;SIX;;;6;CAN\nprice;CAN;1;3,50"
  expect doubts_in([priced, "price;SIX;1;3,50"]) == [:priced_as_one(6, 0, 350)]
  expect doubts_in([priced, each("price;SIX;1;3,51", "promo;SIX;1;3,50;2027-01-08;2027-01-08")])
    == []
}
