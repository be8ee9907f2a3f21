// The amounts and times that the yard's files are written in.
import time

pub type Hours = Decimal(2)

// Hours and counts as they come in. The bounds are far beyond any machine's life, and are only here
// to keep totals from overflowing.
pub const max_given = 10_000_000
pub type GivenHours = Hours where 0 <= it <= max_given
pub type GivenCount = Int where 0 <= it <= max_given

pub const hours_per_day = 24

// The most hours that a crane works in a day.
pub type DailyHours = Hours where 0 <= it <= hours_per_day

// Counts the dates from one to another, both included.
pub fn days_through(first: time.Date, last: time.Date) -> Int {
  last.day_number() - first.day_number() + 1
}

// Returns the hours that this many whole days have.
pub fn hours_in(days: Int) -> Hours { Hours(days * hours_per_day) }

const minutes_per_day = hours_per_day * 60

// A time on the yard's own clock, in minutes from 1970. It covers the years 0 to 9999.
pub type Minute = Int where -719_528 * minutes_per_day <= it < 2_932_897 * minutes_per_day

// Reads a time such as "2027-01-05 08:30".
pub fn parse_minute(text: Str) -> Minute? {
  (date_text, some(clock)) = text.cut(' ') else return none
  (hour_text, some(minute_text)) = clock.cut(':') else return none
  date = try time.Date.parse(date_text)
  hour = try hour_text.parse_digits(10)
  minute = try minute_text.parse_digits(10)
  if hour >= 24 or minute >= 60 or minute_text.size != 2 { return none }
  date.day_number() * minutes_per_day + Int(hour) * 60 + Int(minute)
}

pub fn date_of(at: Minute) -> time.Date { time.Date.from_day_number(at.floor_div(minutes_per_day)) }

pub fn minute_text(at: Minute) -> Text {
  of_day = at.floor_mod(minutes_per_day)
  "{date_of(at)} {(of_day / 60).zero_pad(2)}:{(of_day % 60).zero_pad(2)}"
}

pub fn hours_text(hours: Hours) -> Text { hours.text().without_trailing_zeros() }

test "a time reads back as it was printed" (at: Minute) {
  expect parse_minute(minute_text(at)) == at
}

test "a time needs a real date and a time of day" {
  expect parse_minute("1970-01-02 1:01") == 1501
  bad = each("", "2027-01-05", "2027-02-29 08:00", "2027-01-05 24:00", "2027-01-05 08:60")
  expect parse_minute(bad) is none
  expect parse_minute(each("2027-01-05 8:5", "2027-01-05 08:00:00", "2027-01-05 -1:00")) is none
}

expect hours_text(1200) == "1200" and hours_text(7.5) == "7.5" and hours_text(0) == "0"
