test "a line may name a product that's listed further down" {
  catalog = parse("price;CAN;1;3\nbarcode;SIX;12\npack;SIX;Six;;6;CAN\nsingle;CAN;Can")
  expect catalog.bad_lines == []
  expect catalog.products.map(product => copy product.contents) == [:pack(6, 1), :single]
  expect catalog.barcodes == [Barcode { line: 2, product: 0, text: "12" }]
  expect catalog.prices.map(price => (price.line, price.product)) == [(1, 1)]
}

test "a pack of an unlisted product is kept" {
  expect parse("pack;SIX;Six;;6;CAN").products[0].contents == :unknown("CAN")
}

test "bad lines are set aside in order, and the rest are read" {
  catalog =
    parse("single;A;One\nsingle;A;Two\nprice;A\nprice;A;1;3\nprice;A;1;4\nbarcode;a;1\nsingle;B;")
  expect catalog.products.map(product => copy product.item.name) == ["One"]
  expect catalog.prices.map(price => price.terms.centavos) == [300]
  expect catalog.bad_lines.map(bad => "{bad.line}: {bad.reason}") == [
    "2: A is already listed on line 1",
    "3: expected price;CODE;MINIMUM;PRICE",
    "5: A already has a price for that quantity on line 4",
    "6: no single or pack has the code a",
    "7: expected single;CODE;NAME;GRAMS",
  ]
}

test "a byte-order mark, CR LF and Latin-1 are read" {
  catalog = parse(concat(["\u{feff}single;A;Pão\r\n\r\nsingle;B;P", [0xe3], "o\r\n"]))
  expect catalog.products.map(product => (product.line, copy product.item.name))
    == [(1, "Pão"), (3, "Pão")]
}
