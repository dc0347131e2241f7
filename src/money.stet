// Amounts of money, which are always whole centavos.

pub type Centavos = Int where it >= 0

// Reads reais, with up to two decimals after a comma or a point. A thousands separator is refused,
// since 1.250 could be either of two amounts.
pub fn parse(text: Str) -> Centavos? {
  (whole, decimals) = if text.has(',') { text.cut(',') } else { text.cut('.') }
  fraction = decimals else "00"
  if whole.is_empty() or not 1 <= fraction.size <= 2 { return none }
  "{whole}{fraction.pad_end(2, '0')}".parse_digits(10)
}

pub fn format(centavos: Centavos) -> Text { "R$ {centavos / 100},{(centavos % 100).zero_pad(2)}" }
