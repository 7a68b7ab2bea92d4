// Puts a line in its week.
import time { Date }
import ../dates { days_after, week_ending }

// The last day of the week that a date goes with, given the timesheets' dates from the earliest.
// Each covers seven days, and those that are dated from one Monday to its Sunday make one week.
pub fn week_among(date: Date, timesheets: [Date]) -> Date {
  at = timesheets.partition_point(it => it < date)
  next = timesheets.get(at) else return week_ending(date, timesheets.last()?.weekday() else 7)

  if time.days_between(date, next) < 7 {
    sunday = week_ending(next, 7)
    return timesheets[timesheets.partition_point(it => it <= sunday) - 1]
  }

  // No timesheet covers it, so the weeks go on as before, until the next one's days begin.
  before = if at > 0 { timesheets[at - 1] } else { next }
  min(week_ending(date, before.weekday()), days_after(next, -7))
}
