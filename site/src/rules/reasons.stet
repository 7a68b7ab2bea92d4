// Guesses why the open entries of one week disagree. A guess never moves an hour.
import time { Date }
import ./dates { days_after }
import ./entries { Entry, Part, excess_of, figure_of, on_side }
import ./words { words_of }

pub type Reason =
  | agreement
  | paid_leave
  | duplicate
  | slipped_date(day: Entry, to_week: Date)
  | class_time(day: Entry)
  | weekend(day: Entry)
  | no_timesheet
  | lunch_breaks
  | swapped_digits
  | rounding
  | unlogged_day(Date)
  | not_logged
  | unexplained

// `all` is every entry that was pasted, which shows which days she left blank.
pub fn guess_reason(parts: [Part], all: [Entry]) -> Reason {
  excess = excess_of(parts)
  days = on_side(parts, :logbook).map(part => part.entry)
  if excess == 0 { return :agreement }

  suspects = days.filter(day => day.hours == excess)
  if suspects.first_where(is_class) is some(day) { return :class_time(day) }
  if suspects.first_where(it => it.date.weekday() >= 6) is some(day) { return :weekend(day) }
  if figure_of(parts, :timesheets) == 0 { return :no_timesheet }

  day_count = Set.of(days.map(day => day.date)).size
  if day_count > 1 and excess == day_count * 50 { return :lunch_breaks }
  if on_side(parts, :timesheets).any(it => with_digits_swapped(it.hours) == it.hours + excess) {
    return :swapped_digits
  }

  if -excess is 6_00..=10_00 and blank_weekday(parts[0].entry.week_ending, all) is some(date) {
    return :unlogged_day(date)
  }

  if days.is_empty() {
    :not_logged
  } else if excess.abs() <= 1_00 {
    :rounding
  } else {
    :unexplained
  }
}

fn is_class(day: Entry) -> Bool {
  words_of(day.remark).any(word => word is "class" | "course" | "exam")
}

fn with_digits_swapped(hundredths: Int) -> Int? {
  whole = hundredths / 100
  if hundredths % 100 != 0 or whole > 99 { return none }
  (whole % 10 * 10 + whole / 10) * 100
}

// The day from Monday to Friday on which she logged nothing, if the week has just one.
fn blank_weekday(week_ending: Date, all: [Entry]) -> Date? {
  weekdays = days_after(week_ending, -6).through(week_ending).filter(it => it.weekday() <= 5)
  [date] = weekdays.filter(day => not all.any(it => it.side() == :logbook and it.date == day))
    else return none
  date
}
