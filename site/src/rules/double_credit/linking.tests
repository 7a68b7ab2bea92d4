import ../dates { days_after, week_ending }
import ../decision { Ruling, Verdict }
import ../helpers { accept, july, logged, paid, whole_parts }
import ../hours { Hours, figure }
import ../ledger { Ledger }
import ../reading { read_records }

type DayInFourYears = Int where 0 <= it <= 1461
type Weekday = Int where 1 <= it <= 7

// A date as it's pasted, with its year this far out.
fn written(date: Date, years_out: Int) -> Text { "{date.month}/{date.day}/{date.year + years_out}" }

test "any pasted date that's a year out is found, whenever the employer's weeks end" (
  day: DayInFourYears,
  last_weekday: Weekday,
  hours: (Hours, Hours),
) {
  week = week_ending(july(day), last_weekday)
  (day_out, week_out) = each((1, 0), (-1, 0), (0, 1), (0, -1))

  // A mistyped timesheet ends on another day of the week than the others.
  others = "{days_after(week, 70)}, Depot, 40\n".repeat(each(0, 2))
  found = read_records(
    "{written(july(day), day_out)}, wire, {figure(hours.0)}",
    "{others}{written(week, week_out)}, Mercy, {figure(hours.1)}",
  )

  if not found.problems.is_empty() {
    expect found.problems[0].message.starts_with("“2/29/")
    return
  }

  var ledger = Ledger(found.entries)
  lines = ledger.open.filter(it => it.entry.job != "Depot")
  (first, second) = each((lines[0], lines[1]), (lines[1], lines[0]))
  ledger.settle([first], accept(first.side()))
  decision = ledger.propose([second], accept(second.side()))
  expect weeks_a_year_out(ledger.decisions, decision) == [first.entry.week_ending]
}

test "no other distance is taken for a mistyped year, and nor is any other ruling" {
  day = Decision(whole_parts([logged(10, :wiring, 8_00)]), accept(:logbook))
  weeks = each(2, 26, 51, 52, 53, 54, 104) * each(1, -1)
  ruling = each(Ruling.accepted(:logbook), Ruling.accepted(:timesheets), Ruling.rejected)
  hours = each(4_00, 12_00)
  parts = whole_parts([logged(10 + weeks * 7, :wiring, 8_00), paid(12 + weeks * 7, hours)])
  is_due = weeks.abs() is 52 | 53 and ruling == :accepted(:timesheets) and hours > 8_00
  expect weeks_a_year_out([day], Decision(parts, Verdict { ruling, note: "Phoned." })).size
    == if is_due { 1 } else { 0 }
}

test "a mistyped year is found at the far end of two years of joined weeks" {
  var earlier = List.filled_by(104, week => {
    lines = [logged(6 + week * 7, :wiring, 8_00), paid(19 + week * 7, 8_00)]
    Decision(whole_parts(lines), Verdict { ruling: :joined })
  })

  earlier.push(Decision(whole_parts([paid(12 + 156 * 7, 8_00)]), accept(:timesheets)))
  day = Decision(whole_parts([logged(7, :alarm, 3_00)]), accept(:logbook))
  expect weeks_a_year_out(earlier, day) == [july(12 + 156 * 7)]
}
