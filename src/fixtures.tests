// What the tests of several modules share.
import ./catalog { Catalog }
import ./days { Day }
import ./doubts { Limits }
import ./stores { Store }
import ./till { Offer }

pub const default_limits = Limits { max_count: 1000, packaging_percent: 25 }

pub fn sound_catalog(lines: [Str]) -> Catalog {
  parsed = catalog.parse(lines.join("\n"))
  expect parsed.bad_lines == []
  parsed
}

// The prices come first in the file, so their lines are numbered from 1.
pub fn offers_of(prices: [Str], products: Str) -> List<Offer> {
  Store(sound_catalog(prices + [products])).offers
}

// A day of January 2027.
pub fn january(date: Int) -> Day {
  days.parse("2027-01-{date.zero_pad(2)}") else panic("that's a date")
}

pub fn date_in_january(day: Day) -> Int { day - january(1) + 1 }

// The line of a promotion in January 2027.
pub fn promo(terms: Str, first: Int, last: Int) -> Text {
  "promo;{terms};2027-01-{first.zero_pad(2)};2027-01-{last.zero_pad(2)}"
}
