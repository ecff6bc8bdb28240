// Times as the station's files write them. They're whole nanoseconds since 1970, because a float
// can't hold today's date to better than a quarter of a microsecond.
import time

pub const second = 1_000_000_000
pub const minute = 60 * second

// A time that a file may give. It ends in the year 2255, which leaves room in an Int to add to it.
pub type Time = Int where 0 <= it < 9_000_000_000 * second

const max_places = 9

// Reads seconds since 1970, such as "1799280000.000001250".
pub fn parse(text: [u8]) -> Time? {
  (whole, fraction) = text.cut('.')
  nanoseconds = if fraction is some(digits) { try parse_fraction(digits) } else { 0 }
  seconds = try whole.parse_digits(10)
  Time.of(try (try seconds.checked_mul(second)).checked_add(nanoseconds))
}

// Digits past the nanosecond are dropped.
fn parse_fraction(digits: [u8]) -> Int? {
  kept = digits.first_items(max_places)
  if not digits[kept.size..].all(digit => digit.is_digit()) { return none }
  (try kept.parse_digits(10)) * 10.pow(max_places - kept.size)
}

// The opposite of `parse`.
pub fn format(at: Int) -> Text { "{at / second}.{(at % second).zero_pad(max_places)}" }

pub fn in_seconds(nanoseconds: Int) -> F64 { F64(nanoseconds) / F64(second) }

// The day in UTC, as in "2027-01-07".
pub fn date(at: Int) -> Text { "{time.date(Moment.from_seconds(at / second))}" }

// The time of day in UTC, as in "03:15:00".
pub fn clock(at: Int) -> Text {
  day = time.time_of_day(Moment.from_seconds(at / second))
  "{day.hour.zero_pad(2)}:{day.minute.zero_pad(2)}:{day.second.zero_pad(2)}"
}

// A length of time in its largest unit, as in "45 s" or "3 h".
pub fn roughly(length: Int) -> Text {
  if length < 100 * second { return "{length / second} s" }
  if length < 100 * minute { "{length / minute} min" } else { "{length / (60 * minute)} h" }
}
