// Calendar days, and unbroken runs of them.
import time

pub type Day = time.DayNumber

// Both ends are included.
pub data Period { first: Day, last: Day } where first <= last

// Reads 2027-01-08, or 08/01/2027 as it's written in Brazil.
pub fn parse(text: Str) -> Day? {
  date = match text.split('/').list() {
    [day, month, year] => try time.Date.parse("{year}-{month}-{day}")
    else => try time.Date.parse(text)
  }

  date.day_number()
}

test "a date is written with its year or its day first" {
  expect parse(each("1970-02-01", "01/02/1970")) == 31
  expect parse(each("", "2027-02-29", "01/13/2027", "08/01/27", "2027-01-08 10:00")) is none
}
