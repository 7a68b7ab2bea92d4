// Dates as an American logbook or payroll report writes them.
import time { Date }

const day_names = ["Monday", "Tuesday", "Wednesday", "Thursday", "Friday", "Saturday", "Sunday"]

// Reads 2026-07-06, 7/6/26, 7/6/2026, Jul 6, 2026 or 6-Jul-26. A day's name may come first.
pub fn read_date(text: Str) -> Date? {
  spaced = text.lower_ascii().replace("/", " ").replace("-", " ").replace(",", " ")
  words = spaced.words().list().filter(word => not day_names.any(name => is_short_for(word, name)))
  [first, second, third] = words else return none
  if month_named(first) is some(month) { return date_from(third, month, second) }
  if month_named(second) is some(month) { return date_from(third, month, first) }
  if first.size == 4 { return date_from(first, try second.parse_digits(10), third) }
  date_from(third, try first.parse_digits(10), second)
}

fn is_short_for(word: Str, name: Str) -> Bool {
  word.size >= 3 and name.lower_ascii().starts_with(word)
}

fn month_named(word: Str) -> Int? {
  (try time.month_names.find_where(name => is_short_for(word, name))) + 1
}

// A year outside this century is taken for a slip of the hand.
fn date_from(year_text: Str, month: Int, day_text: Str) -> Date? {
  year = try year_text.parse_digits(10)
  if year_text.size != 2 and year is not 2000..=2099 { return none }
  Date.of(2000 + year % 100, month, try day_text.parse_digits(10))
}

pub fn days_after(date: Date, days: Int) -> Date {
  date.plus_days(days) else panic("every date that's read is in this century")
}

// The last day of the week that a date is in. As a weekday, 1 is Monday and 7 is Sunday.
pub fn week_ending(date: Date, last_weekday: Int) -> Date {
  days_after(date, (last_weekday - date.weekday()).floor_mod(7))
}

pub fn day_name(date: Date) -> Text { day_names[date.weekday() - 1] }

// As in "Jul 6".
pub fn month_and_day(date: Date) -> Text {
  "{time.month_names[date.month - 1].first_bytes(3)} {date.day}"
}

// As in "Jul 6, 2026".
pub fn date_with_year(date: Date) -> Text { "{month_and_day(date)}, {date.year}" }

// A week goes by its last day.
pub fn week_name(week: Date, with_year: Bool) -> Text {
  if with_year { date_with_year(week) } else { month_and_day(week) }
}

// As in "Mon Jul 6".
pub fn short_date(date: Date) -> Text { "{day_name(date).first_bytes(3)} {month_and_day(date)}" }

// As in "July 6, 2026".
pub fn long_date(date: Date) -> Text {
  "{time.month_names[date.month - 1]} {date.day}, {date.year}"
}
