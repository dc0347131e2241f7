import ./days { Period }
import ./records { Terms }

fn regular(product: Size, minimum: Int, replaces: Int? = none) -> Cut {
  Cut { product, terms: Terms { minimum, centavos: 125_005, promotion: none }, was: 0, replaces }
}

fn promotion(product: Size, minimum: Int, first: Int) -> Cut {
  terms = Terms { minimum, centavos: 7, promotion: Period { first, last: days.end_of_time } }
  Cut { product, terms, was: 0 }
}

fn rewritten(file: [u8], all_cuts: [Cut]) -> List<u8> {
  with_cuts(file, catalog.parse(file).products, all_cuts).bytes
}

test "with no cuts, the copy is exact" (file: List<u8>) { expect rewritten(file, []) == file }

test "replaced lines stay in place, and added ones go last in order" {
  file = "single;A;Sal\n price ; B;1;9;;\n\n# end\r\nsingle;B;Mel\nprice;A;1;9\n"
  new = with_cuts(file, catalog.parse(file).products, [
    regular(0, 1, replaces: 6),
    regular(1, 3),
    promotion(0, 2, 0),
    promotion(0, 1, 9),
    promotion(0, 1, 4),
    regular(0, 10),
    regular(0, 9),
    regular(1, 1, replaces: 2),
  ])

  expect new.bytes.utf8() == """
    single;A;Sal
    price;B;1;1250,05

    # end\r
    single;B;Mel
    price;A;1;1250,05
    price;A;9;1250,05
    price;A;10;1250,05
    promo;A;1;0,07;1970-01-05;9999-12-31
    promo;A;1;0,07;1970-01-10;9999-12-31
    promo;A;2;0,07;1970-01-01;9999-12-31
    price;B;3;1250,05

    """
  expect new.changes.map(change => change.line) == [2, 6, 7, 8, 9, 10, 11, 12]
}

test "new lines end as the first line does, whatever the last one ends in" {
  (ending, last) = (each("\n", "\r\n"), each("", "\r", "\n", "\r\n"))
  start = "single;A;Sal{ending}"
  file = "{start}price;A;1;9{last}"
  expect rewritten(file, [regular(0, 1, replaces: 2)]) == "{start}price;A;1;1250,05{ending}".bytes

  finished = match last {
    "" => ending
    "\r" => "\r\n"
    else => last
  }

  expect rewritten(file, [regular(0, 2)])
    == "{start}price;A;1;9{finished}price;A;2;1250,05{ending}".bytes
}

test "a replaced line keeps its byte-order marks" {
  marks = "\u{feff}".repeat(each(1, 3))
  expect rewritten("{marks}price;A;1;9\nsingle;A;Sal", [regular(0, 1, replaces: 1)])
    == "{marks}price;A;1;1250,05\nsingle;A;Sal".bytes
}

fn expect_spelling(product_line: [u8], code: [u8]) {
  expect rewritten(product_line, [regular(0, 2)])
    == concat([product_line, "\nprice;", code, ";2;1250,05\n"])
}

test "a code is quoted if it needs to be" {
  expect_spelling(`single; "A B" ;Sal`, "A B")
  expect_spelling(`single;"A;B";Sal`, `"A;B"`)
  expect_spelling(`single;1/2";Tubo`, `"1/2"""`)
}

test "a code is spelled in the encoding of its product's line" {
  latin1: List<u8> = ['P', 0xc3, 'O']
  expect_spelling("single;PÃO;Pão", "PÃO")
  expect_spelling(concat(["single;", latin1, ";Bolo"]), latin1)
}

test "a Latin-1 code that would be misread on its own is written in UTF-8" {
  code: List<u8> = ['C', 'A', 'F', 0xc9, 0xae]
  name: List<u8> = ['C', 'a', 'f', 0xe9]
  expect_spelling(concat(["single;", code, ";", name]), "CAFÉ®")
}
