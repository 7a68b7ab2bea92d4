// Three ways in which two weeks can be neighbors, from the narrowest to the widest. A week goes by
// its last day. They agree about two different weeks that end on the same weekday. So they differ
// only where her timesheets end on different days, as after a change of employer.
import time { Date }
import ../entries { Entry }

// This is all that a ledger's own claim asks. It can't be widened, or a file that an earlier
// version saved might no longer open.
pub fn end_within_seven_days(one: Date, other: Date) -> Bool {
  time.days_between(one, other).abs() <= 7
}

// No day lies between the two. This needs `all` of their lines, since a week begins six days before
// its earliest timesheet, and one that has several can be longer than seven days.
pub fn have_days_that_touch(one: Date, other: Date, all: [Entry]) -> Bool {
  end_within_seven_days(one, other) or all.any(line => {
    line.side() == :timesheets
      and line.week_ending == max(one, other)
      and time.days_between(min(one, other), line.date) <= 7
  })
}

// Two different weeks that may touch, for a check that doesn't have their lines. The longest week
// has 13 days, so this also takes in shorter ones that have a few days between them.
pub fn end_1_to_13_days_apart(one: Date, other: Date) -> Bool {
  time.days_between(one, other).abs() is 1..=13
}
