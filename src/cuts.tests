import ./catalog
import ./packs

const products = """
  single;CAN;Lata
  pack;FOUR;;;4;CAN
  pack;SIX;;;6;CAN
  pack;TWIN;;;6;CAN
  pack;CASE;;;4;SIX
  """

// Describes the cuts to these prices, which are on the first lines of the file.
fn cuts_to(prices: [Str]) -> List<Text> {
  parsed = catalog.parse(prices.join("\n") + "\n" + products)
  expect parsed.bad_lines == []
  for_family(till.offers(parsed, packs.reduce(parsed.products))).map(cut => {
    place = if cut.replaces is some(line) { "on line {line}" } else { "added" }
    code = parsed.products[cut.product].code
    "{cut.terms.minimum} x {code} from {cut.was} to {cut.terms.centavos} {place}"
  })
}

test "fair prices and ties are left as they are" {
  expect cuts_to(["price;CAN;1;3,49", each("price;SIX;1;20,94", "price;SIX;1;19")]) == []
  expect cuts_to([]) == []
}

test "a pack is lowered from the quantity that earns the loose price" {
  expect cuts_to(["price;CAN;1;3,49", "price;CAN;12;3,25", "price;SIX;1;19,80"])
    == ["2 x SIX from 1980 to 1950 added"]
  expect cuts_to(["price;CAN;1;3,49", "price;CAN;13;3,25", "price;SIX;1;19,80"])
    == ["3 x SIX from 1980 to 1950 added"]
}

test "a price is rounded down, and the next size is measured against that" {
  expect cuts_to(["price;FOUR;1;9,99", "price;SIX;1;15", "price;CASE;1;59,93"])
    == ["1 x SIX from 1500 to 1498 on line 2", "1 x CASE from 5993 to 5992 on line 3"]
}

test "a quantity price is measured against the new price below it" {
  expect cuts_to(["price;CAN;12;3", "price;SIX;1;20", "price;SIX;5;19", "price;SIX;9;17"])
    == ["2 x SIX from 2000 to 1800 added", "5 x SIX from 1900 to 1800 on line 3"]
}

test "a quantity that had no price doesn't get one" {
  expect cuts_to(["price;CAN;1;3", "price;SIX;3;19"]) == ["3 x SIX from 1900 to 1800 on line 2"]
}

test "a pack isn't measured against a larger one, or another of its size" {
  expect cuts_to(["price;SIX;1;20", "price;TWIN;1;18", "price;CASE;1;60"]) == []
}

test "the largest prices and quantities are lowered exactly" {
  most = "92233720368547758,07"
  expect cuts_to(["price;CAN;1;{most}", "price;SIX;1;{most}"]) == []
  expect cuts_to(["price;CAN;{Int.max_value()};15372286728091293,01", "price;SIX;1;{most}"])
    == ["1537228672809129302 x SIX from {Int.max_value()} to {Int.max_value() - 1} added"]
}
