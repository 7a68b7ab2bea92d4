const monday = Date { year: 2026, month: 7, day: 6 }

test "a date is read in each of the usual forms" {
  expect read_date(each("2026-07-06", "7/6/26", "07/06/2026", "Mon 7/6/26")) == monday
  expect read_date(each("Jul 6, 2026", "Monday, July 6 2026", "6-Jul-26")) == monday
}

test "a date that's impossible or has no year is refused" {
  expect read_date(each("7/6", "2/30/26", "13/1/26", "7/6/206", "9999-12-31", "soon", "")) is none
}

test "a week ends on the employer's day, which may be the date itself" {
  expect short_date(week_ending(monday, 7)) == "Sun Jul 12"
  expect short_date(week_ending(monday, 5)) == "Fri Jul 10"
  expect week_ending(monday, 1) == monday
}

expect long_date(monday) == "July 6, 2026"
