fn fact_of(line: Str) -> Fact? { parse(line)?.fact }

fn refusal(line: Str) -> Text {
  _ = parse(line) catch e { return e.reason }
  "accepted"
}

test "each kind of line is read" {
  can = Item { name: "Guaraná", grams: 370 }
  expect parse("single;CAN;Guaraná;370") == Record { code: "CAN", fact: :single(can) }
  expect fact_of("pack;SIX;Guaraná;370;6;CAN") == :pack(can, 6, "CAN")
  expect fact_of("barcode;CAN;0123") == :barcode("0123")
  expect fact_of("price;CAN;12;3,20")
    == :price(Terms { minimum: 12, centavos: 320, promotion: none })
  expect fact_of("promo;CAN;1;3;1970-01-02;05/01/1970")
    == :price(Terms { minimum: 1, centavos: 300, promotion: Period { first: 1, last: 4 } })
}

test "a weight that's empty or 0 isn't known" {
  expect fact_of(each("single;A;Rice", "single;A;Rice;", "single;A;Rice;0"))
    == :single(Item { name: "Rice", grams: none })
}

test "padding, capitals and quotes are accepted" {
  expect fact_of(" SINGLE ; A ; \"Salt; fine\" ;;;;")
    == :single(Item { name: "Salt; fine", grams: none })
  expect fact_of("single;A;Pipe 1/2\";9") == :single(Item { name: "Pipe 1/2\"", grams: 9 })
}

test "comments and empty lines hold no record" {
  expect parse(each("", "  ", ";;;", "# \"a comment")) is none
}

test "a line that's wrong is refused with its reason" {
  expect refusal("case;A") == `expected single, pack, barcode, price or promo, but found "case"`
  expect refusal(each("price", "price;A;1", "price;A;1;3;50"))
    == "expected price;CODE;MINIMUM;PRICE"
  expect refusal("single;;Rice") == "the product's code is missing"
  expect refusal("single;A;\"Rice") == "a quote isn't closed"
  expect refusal("single;A;Rice;1.000") == `expected a weight in whole grams, but found "1.000"`
  expect refusal("pack;A;Rice;;-6;B") == `expected a pack count, but found "-6"`
  expect refusal("price;A;x;3") == `expected a minimum quantity, but found "x"`
  expect refusal("price;A;0;3") == `expected a minimum quantity of 1 or more, but found "0"`
  expect refusal("price;A;1;3,499") == `expected a price such as 1250,90, but found "3,499"`
  expect refusal("promo;A;1;3;2027-01-09;2027-01-08") == "the promotion ends before it starts"
  expect refusal("promo;A;1;3;;2027-01-08")
    == `expected a date such as 2027-01-08 or 08/01/2027, but found ""`
}

test "a comment can't hide a record behind a lone CR" {
  expect refusal("# prices\rprice;A;1;3") == "a CR isn't followed by an LF"
}

test "a quoted name can't hide a record behind a lone CR" {
  expect refusal("single;A;\"Arroz\rprice;A;1;3\rprice;A;6;4\rsingle;B;Tubo 1/2\"")
    == "a CR isn't followed by an LF"
}

type Piece = semicolon | quote | space | hash | return_key | word | record

fn Piece.text(self) -> Str {
  match self {
    :semicolon => ";"
    :quote => "\""
    :space => " "
    :hash => "#"
    :return_key => "\r"
    :word => "x"
    :record => "price;A;1;3"
  }
}

test "no short line with a word in it is passed over, unless it's a comment with no CR inside" {
  kinds = Piece.all.size
  for size in 1..=5 {
    for choice in 0..kinds.pow(size) {
      pieces = List.filled_by(size, at => Piece.all[choice / kinds.pow(at) % kinds])
      line = pieces.map(piece => copy piece.text()).join("")
      record = parse(line) catch _ { continue }
      is_comment = pieces.first_where(piece => piece is not :space | :return_key) == :hash
        and not line.trim().has('\r')
      expect record is not none or is_comment or not (pieces.has(:word) or pieces.has(:record))
    }
  }
}

test "any weight, count and terms read back" (grams: Positive, count: Count, terms: Terms) {
  expect fact_of("pack;A;Fardo;{grams};{count};B")
    == :pack(Item { name: "Fardo", grams }, count, "B")
  price = "{terms.minimum};{terms.centavos / 100},{(terms.centavos % 100).zero_pad(2)}"
  expect fact_of("price;A;{price}") == :price(Terms { ..terms, promotion: none })
}

test "a price line that's written reads back" (pieces: List<Piece>, terms: Terms) {
  code = copy pieces.map(piece => copy piece.text()).join("").replace("\r", "\\").trim()
  if code.is_empty() { return }
  expect parse(price_line(code, terms, :lf)) == Record { code, fact: :price(terms) }
}
