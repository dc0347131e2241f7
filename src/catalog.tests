test "a line may name a product that's listed further down" {
  catalog = parse("price;CAN;1;3\nbarcode;SIX;12\npack;SIX;Six;;6;CAN\nsingle;CAN;Can")
  expect catalog.bad_lines == []
  expect catalog.products.map(product => copy product.contents) == [:pack(6, 1), :single]
  expect catalog.barcodes == [Barcode { line: 2, product: 0, text: "12" }]
  expect catalog.prices.map(price => (price.line, price.product)) == [(1, 1)]
}

test "a pack of an unlisted product is kept" {
  expect parse("pack;SIX;Six;;6;CAN").products[0].contents == :unknown("CAN")
}

test "bad lines are set aside in order, and the rest are read" {
  catalog =
    parse("single;A;One\nsingle;A;Two\nprice;A\nprice;A;1;3\nprice;A;1;4\nbarcode;a;1\nsingle;B;")
  expect catalog.products.map(product => copy product.item.name) == ["One"]
  expect catalog.prices.map(price => price.terms.centavos) == [300]
  expect catalog.bad_lines.map(bad => "{bad.line}: {bad.reason}") == [
    "2: A is already listed on line 1",
    "3: expected price;CODE;MINIMUM;PRICE",
    "5: A already has a price for that quantity on line 4",
    "6: no single or pack has the code a",
    "7: expected single;CODE;NAME;GRAMS",
  ]
}

test "a byte-order mark, CR LF and Latin-1 are read" {
  catalog = parse(concat(["\u{feff}single;A;Pão\r\n\r\nsingle;B;P", [0xe3], "o\r\n"]))
  expect catalog.products.map(product => (product.line, copy product.item.name))
    == [(1, "Pão"), (3, "Pão")]
}

test "two exports can be joined, though each begins with a byte-order mark and a comment" {
  catalog = parse("\u{feff}# Products\nsingle;A;Sal\n\u{feff}# Prices\nprice;A;1;3\n")
  expect catalog.bad_lines == []
  expect catalog.prices.map(price => price.line) == [4]
}

fn reasons(file: [u8]) -> List<Text> { parse(file).bad_lines.map(bad => copy bad.reason) }

test "a byte-order mark is refused anywhere past the start of a line" {
  refused: List<Text> = ["a byte-order mark is in the middle of the line"]
  line =
    each("# end^", "^^# end^^single;A;Sal", " ^single;A;Sal", "^ ^", `single;A;"S^al"`, "price^")
  expect reasons(line.replace("^", "\u{feff}") + each("", "\n", "\r\n")) == refused
  expect reasons(concat(["single;A;P", [0xe3], "o\u{feff}"])) == refused
}

test "a stray CR is given as the reason before a byte-order mark" {
  expect reasons(each("# end\r\u{feff}", "# end\u{feff}# prices\rprice;A;1;3"))
    == ["a CR isn't followed by an LF"]
}

test "it takes all three bytes to make a byte-order mark" {
  expect reasons(concat(["single;A;ï»¿\nsingle;B;", [0xef, 0xbb], " ", [0xbb, 0xbf]])) == []
}

test "no product is lost without a warning, however names are quoted and lines end" {
  var file = "", product_count = 0
  for code in 0..2 {
    is_comment = each(false, true)
    name = each("Sal", `"Sal"`, `"Sal`, `Sal"`)
    ending = each("\n", "\r\n", "\r")
    file.add("{if is_comment { "#" } else { "" }}single;{code};{name}{ending}")
    if not is_comment { product_count += 1 }
  }

  catalog = parse(file)
  expect catalog.products.size == product_count or not catalog.bad_lines.is_empty()
}

type Code = a | b | c

type Line =
  | single(Code)
  | pack(Code, inner: Code)
  | barcode(Code)
  | price(Code, is_for_two: Bool)
  | promo(Code)
  | comment
  | blank
  | nonsense

fn Line.text(self) -> Text {
  match self {
    :single(code) => "single;{code};Lata"
    :pack(code, inner) => "pack;{code};Fardo;;6;{inner}"
    :barcode(code) => "barcode;{code};96385074"
    :price(code, is_for_two) => "price;{code};{if is_for_two { 2 } else { 1 }};3"
    :promo(code) => "promo;{code};1;2;2027-01-08;2027-01-09"
    :comment => "# price;a;1;3"
    :blank => ";;"
    :nonsense => "price;a;1"
  }
}

fn lists(lines: [Line], code: Code) -> Bool {
  lines.any(line => line is :single(own) | :pack(own, _) and own == code)
}

test "a line is left out only for a reason, and is otherwise used once" (lines: List<Line>) {
  var used = List<Int>(), left_out = List<Int>()
  for at, line in lines {
    is_sound = match line {
      :single(code) | :pack(code, _) => not lists(lines[..at], code)
      :barcode(code) | :promo(code) => lists(lines, code)
      :price(code, _) => lists(lines, code) and not lines[..at].has(line)
      :comment | :blank => continue
      :nonsense => false
    }

    if is_sound { used.push(at + 1) } else { left_out.push(at + 1) }
  }

  catalog = parse(lines.map(line => line.text()).join("\n"))
  kept = catalog.products.map(product => product.line)
    + catalog.barcodes.map(barcode => barcode.line)
    + catalog.prices.map(price => price.line)
  expect kept.sorted() == used
  expect catalog.bad_lines.map(bad => bad.line) == left_out
}

type Few = Int where 0 <= it <= 4

test "a file reads the same wherever it was joined from exports" (rows: List<(Line, Few)>) {
  var plain = "", joined = ""
  for (line, mark_count) in rows {
    joined.add("\u{feff}".repeat(mark_count))
    joined.add("{line.text()}\n")
    plain.add("{line.text()}\n")
  }

  expect parse(joined) == parse(plain)
}

test "an export that's joined onto any unfinished line makes it a bad one" (
  last: Line,
  more: List<u8>,
  first: Line,
) {
  unfinished = concat([last.text(), more.filter(byte => byte != '\n')])
  catalog = parse(concat(["single;a;Sal\n", unfinished, "\u{feff}", first.text()]))
  expect catalog.bad_lines.map(bad => bad.line) == [2]
}

test "a price is a repeat only at the same minimum" (a: records.Positive, b: records.Positive) {
  catalog = parse("single;A;Sal\nprice;A;{a};3\nprice;A;{b};2")
  expect catalog.bad_lines.map(bad => bad.line) == if a == b { [3] } else { List<Int>() }
}
