// Hours are counted in hundredths, as payroll counts them, so that every sum is exact. In the code,
// 7_50 is seven and a half hours.

// The hours of one entry. None covers more than a week.
pub type Hours = Int where 1 <= it <= 168_00

type Figure = Decimal(2)

// Reads "8", "7.5", "7:30" or "7.5 hrs". It never rounds, so "7:20" is none.
pub fn read_hours(text: Str) -> Int? {
  lowered = text.trim().lower_ascii()
  number = without_unit(lowered)
  if number.cut(':') is (whole, some(minutes)) { return read_clock_time(whole, minutes) }
  figure = try Figure.read(if number.starts_with(".") { "0{number}" } else { "{number}" })
  figure.units
}

fn without_unit(text: Str) -> Str {
  for unit in ["hours", "hour", "hrs", "hr", "h"] {
    if text.strip_suffix(unit) is some(number) { return number.trim() }
  }

  text
}

fn read_clock_time(whole_text: Str, minutes_text: Str) -> Int? {
  whole = try whole_text.parse_digits(10)
  minutes = try minutes_text.parse_digits(10)
  if whole > 999 or minutes_text.size != 2 or minutes >= 60 or minutes % 3 != 0 { return none }
  whole * 100 + minutes * 100 / 60
}

// For a column of figures, as in "1,040.50".
pub fn figure(hundredths: Int) -> Text {
  require hundredths >= 0

  "{(hundredths / 100).with_commas()}.{(hundredths % 100).zero_pad(2)}"
}

// The same without the zeros at its end, as in "1,040.5".
pub fn short_figure(hundredths: Int) -> Text {
  text = figure(hundredths)
  text.strip_suffix(".00") else text.strip_suffix("0") else text
}

// For a sentence, as in "1 hour" or "7.5 hours".
pub fn in_words(hundredths: Int) -> Text {
  if hundredths == 1_00 { "1 hour" } else { "{short_figure(hundredths)} hours" }
}
