import test_tabs { css }
import ../../helpers as page_helpers { ann, disputes, open_with, total_confirmed }
import ../entries { Entry }
import ../helpers { Weekday, july }
import ./reading { read_records }

test "days fall in the employer's weeks" {
  reading = read_records("7/11/26,wire,4\n7/10/26,wire,8", "7/10/26,Mercy Clinic,8")
  expect reading.entries.map(it => it.week_ending) == [july(10), july(10), july(17)]
}

test "if the timesheets all end on one day of the week, so does every week, or else on Sunday" (
  days: List<u8>,
  weeks: List<u8>,
  weekday: Weekday,
) {
  logbook = days.map(it => "{july(it)},wire,8")
  timesheets = weeks.map(it => "{week_ending(july(it), weekday)},Depot,8")
  found = read_records(logbook.join("\n"), timesheets.join("\n")).entries
  expect found.size == days.size + weeks.size
  for entry in found {
    expect time.days_between(entry.date, entry.week_ending) is 0..=6
    expect entry.week_ending.weekday() == if weeks.is_empty() { 7 } else { weekday }
  }
}

type DayInTenWeeks = Int where 0 <= it < 70

// She logs each of those days, and some on either side, against timesheets with these dates.
fn against_timesheets(dates: [Date]) -> List<Entry> {
  logbook = july(-10).through(july(80)).map(day => "{day},wire,8")
  read_records(logbook.join("\n"), dates.map(date => "{date},Depot,8").join("\n")).entries
}

test "on whatever days the timesheets end, a line is in the week of the earliest that covers it" (
  days: List<DayInTenWeeks>,
) {
  dates = days.map(july)
  for entry in against_timesheets(dates) {
    covering = dates.filter(date => days_after(date, -6).through(date).has(entry.date))
    if covering.min() is some(earliest) {
      expect entry.week_ending == dates.filter(it => it.iso_week() == earliest.iso_week()).max()
    } else {
      expect not dates.has(entry.week_ending)
      expect time.days_between(entry.date, entry.week_ending) is 0..=6
    }
  }
}

// Otherwise a raise that closed one week would close part of another.
test "no line is dated by the end of an earlier week than its own" (days: List<DayInTenWeeks>) {
  found = against_timesheets(days.map(july))
  for week in Set.of(found.map(it => it.week_ending)) {
    expect found.all(it => (it.date <= week) == (it.week_ending <= week))
  }
}

test "later timesheets don't move a week that ended before their days, even one that has none" (
  first: DayInTenWeeks,
  days: List<DayInTenWeeks>,
  later: List<DayInTenWeeks>,
) {
  dates = (days + [first]).map(july)
  before = against_timesheets(dates).filter(it => it.week_ending <= july(76))
  after = against_timesheets(dates + later.map(day => july(83 + day)))
  expect after[..before.size] == before
}

test "after a change of employer, each day is paired with the timesheet that covers it"
    with test_tabs {
  tab = open_with(
    ann(
      ["7/6", "7/13", "7/20", "7/27", "8/3"].map(day => "{day}/26, Wire, 8").join("\n"),
      "7/10/26, A, 8\n7/17/26, A, 8\n7/24/26, A, 8\n8/2/26, B, 8\n8/9/26, B, 8",
    )
  )

  expect total_confirmed(tab) == "40.00" and disputes(tab).is_empty()
}

test "two employers' timesheets in one week make one week, which ends with the later"
    with test_tabs {
  tab = open_with(
    ann([6, 7, 8, 9].map(day => "7/{day}/26, Wire, 8").join("\n"), "7/10/26, A, 16\n7/12/26, B, 16")
  )

  expect total_confirmed(tab) == "32.00" and disputes(tab).is_empty()
  tab.click("All weeks")
  expect tab.texts(css(".between small")) == ["Week ending Jul 12"]
}
