// Amounts of money, which are always whole centavos.

pub type Centavos = Int where it >= 0

// Reads reais, with up to two decimals after a comma or a point. A thousands separator is refused,
// since 1.250 could be either of two amounts.
pub fn parse(text: Str) -> Centavos? {
  (whole, decimals) = if text.has(',') { text.cut(',') } else { text.cut('.') }
  fraction = decimals else "00"
  if whole.is_empty() or not 1 <= fraction.size <= 2 { return none }
  "{whole}{fraction.pad_end(2, '0')}".parse_digits(10)
}

pub fn format(centavos: Centavos) -> Text { "R$ {format_plain(centavos)}" }

pub fn format_plain(centavos: Centavos) -> Text {
  "{centavos / 100},{(centavos % 100).zero_pad(2)}"
}

pub data UnitPrice { centavos: Centavos, units: Int } where units >= 1

// Shows two different unit prices with just enough decimals to tell them apart. Digits are cut and
// never rounded, and "..." marks a price that has more.
pub fn format_apart(dearer: UnitPrice, cheaper: UnitPrice) -> (Text, Text) {
  require i128(dearer.centavos) * cheaper.units > i128(cheaper.centavos) * dearer.units

  var high = Division.of(dearer), low = Division.of(cheaper)
  var are_apart = high.shown != low.shown
  while not are_apart { are_apart = high.add_digit() != low.add_digit() }
  (high.finish(), low.finish())
}

// A long division that's under way.
type Division { shown: Text, remainder: i128, divisor: Int }

fn Division.of(price: UnitPrice) -> Division {
  Division {
    shown: format(price.centavos / price.units),
    remainder: price.centavos % price.units,
    divisor: price.units,
  }
}

fn Division.add_digit(edit self) -> i128 {
  if @remainder == 0 { return 0 }
  digit = @remainder * 10 / @divisor
  @remainder = @remainder * 10 % @divisor
  @shown.add("{digit}")
  digit
}

fn Division.finish(self) -> Text {
  if @remainder == 0 { @shown } else { "{@shown}..." }
}
