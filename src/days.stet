// Calendar days, and unbroken runs of them.
import time

pub type Day = time.DayNumber

// Both ends are included.
pub data Period { first: Day, last: Day } where first <= last

pub spec fn Period.has(self, day: Int) -> Bool { @first <= day <= @last }

pub spec fn is_among(day: Int, periods: [Period]) -> Bool {
  any period in periods { period.has(day) }
}

pub fn Period.overlaps(self, other: Period) -> Bool {
  @first <= other.last and other.first <= @last
}

// Reads 2027-01-08, or 08/01/2027 as it's written in Brazil.
pub fn parse(text: Str) -> Day? {
  date = match text.split('/').list() {
    [day, month, year] => try time.Date.parse("{year}-{month}-{day}")
    else => try time.Date.parse(text)
  }

  date.day_number()
}

// The last day in the calendar, on which a period with no end stops.
pub const end_of_time: Day = time.Date { year: 9999, month: 12, day: 31 }.day_number()

// Every day from its first on, however soon it ends.
pub fn Period.onward(self) -> Period {
  claim result.first == @first and every day: Day { result.has(day) == (day >= @first) }

  Period { first: @first, last: end_of_time }
}

pub fn Period.days_after(self) -> Period? {
  if @last == end_of_time { none } else { Period { first: @last + 1, last: end_of_time } }
}

pub fn Period.describe(self) -> Text {
  first = time.Date.from_day_number(@first)
  if @first == @last { return "on {first}" }
  if @last == end_of_time { return "from {first} on" }
  "from {first} to {time.Date.from_day_number(@last)}"
}

test "a date is written with its year or its day first" {
  expect parse(each("1970-02-01", "01/02/1970")) == 31
  expect parse(each("", "2027-02-29", "01/13/2027", "08/01/27", "2027-01-08 10:00")) is none
}

test "a period is one day, several, or has no end" {
  expect Period { first: 0, last: 0 }.describe() == "on 1970-01-01"
  expect Period { first: 0, last: 1 }.describe() == "from 1970-01-01 to 1970-01-02"
  expect Period { first: 0, last: end_of_time }.describe() == "from 1970-01-01 on"
}
