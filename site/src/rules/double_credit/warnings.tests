import time { Date }
import ../dates { days_after, week_ending }
import ../decision { Ruling, Verdict }
import ../drafts { draft_of }
import ../entries { in_week, weeks_of }
import ../helpers { Weekday, accept, july, logged, paid, whole_parts }
import ../hours { Hours, figure }
import ../paste/reading { read_records }
import ../review { Records, Review }

type ChangeDay = Int where 8 <= it <= 20

// She logs 8 hours on each day that she works in July. After `last_day`, her weeks end on another
// day. The first new timesheet may pay all of its seven days, though the old ones paid some.
data Change {
  worked: [Bool; 28],
  from: Weekday,
  to: Weekday,
  last_day: ChangeDay,
  pays_again: Bool,
}

fn Change.days(self) -> List<Date> {
  july(1).through(july(28)).filter(day => @worked[day.day - 1])
}

fn Change.records(self) -> Records {
  last_old = week_ending(july(@last_day), @from)
  first_new = week_ending(july(@last_day + 1), @to)

  // Timesheets in one Monday-to-Sunday week are one week, whose dialog shows what both paid.
  is_paid_again = @pays_again
    and first_new.monday() != last_old.monday()
    and first_new.monday() != days_after(last_old, -7).monday()
  var paid = Map<(Date, Text), Int>()
  for day in @days() {
    is_old = day <= july(@last_day)
    if is_old { paid.get_or_insert((week_ending(day, @from), "A"), 0) += 8 }
    if not is_old or (is_paid_again and week_ending(day, @to) == first_new) {
      paid.get_or_insert((week_ending(day, @to), "B"), 0) += 8
    }
  }

  Records {
    logbook: @days().map(day => "{day}, Wire, 8").join("\n"),
    timesheets: paid.map((sheet, hours) => "{sheet.0}, {sheet.1}, {hours}").join("\n"),
  }
}

// He takes the higher figure for each of these weeks, unless the page refuses it or warns him.
fn settle_in_her_favor(edit ledger: Ledger, closed: [Decision], weeks: [Date]) {
  for week in weeks {
    parts = in_week(ledger.open, week)
    for side in Side.all.sorted_by(side => -figure_of(parts, side)) {
      :ready(made) =
        draft_of(ledger, closed, parts, :accepted(side), :wiring, "Phoned.") else continue
      if not warnings_for(ledger, [], closed + ledger.decisions, made).is_empty() { continue }

      ledger.settle(parts, accept(side, :wiring))
      break
    }
  }
}

fn matched(records: Records, closed_through: Date? = none) -> Ledger {
  Review.of(records, Ledger([]), closed_through: closed_through)?.ledger
    else panic("the records can be read")
}

test "however her weeks change, if he heeds the page she gets no more hours than she worked" (
  change: Change,
) {
  var ledger = matched(change.records())
  weeks = weeks_of(ledger.open)
  settle_in_her_favor(edit ledger, [], each(weeks, weeks.reversed()))
  expect ledger.credit(:total) <= change.days().size * 8_00
}

test "she gets no more hours than she worked if new timesheets are settled before the old come" (
  change: Change,
) {
  records = change.records()
  first = Records {
    logbook: change.days()
      .filter(it => it.day > change.last_day)
      .map(it => "{it}, Wire, 8")
      .join("\n"),
    timesheets: records.timesheets.lines().filter(line => line.contains("B")).join("\n"),
  }

  var earlier = matched(first)
  settle_in_her_favor(edit earlier, [], weeks_of(earlier.open))
  var ledger = Review.of(records, earlier)?.ledger else panic("the records can be read")
  settle_in_her_favor(edit ledger, [], weeks_of(ledger.open))
  expect ledger.credit(:total) <= change.days().size * 8_00
}

test "she gets no more hours than she worked if a raise closed old timesheets before the new came" (
  change: Change,
) {
  records = change.records()
  through = days_after(week_ending(july(change.last_day + 1), change.from), -7)
  old_sheets = records.timesheets.lines().filter(line => line.contains("A")).join("\n")
  var first = matched(Records { ..records, timesheets: old_sheets })
  settle_in_her_favor(edit first, [], weeks_of(first.open).filter(week => week <= through))
  closed = first.decisions.filter(it => it.parts[0].entry.week_ending <= through)

  var later = matched(records, closed_through: through)
  settle_in_her_favor(edit later, closed, weeks_of(later.open))
  expect closed.sum(it => it.figure()) + later.credit(:total) <= change.days().size * 8_00
}

test "a timesheet's word needs a warning just if one of its seven days is credited in another week" {
  (sunday, monday) = (logged(12, :wiring, 8_00), logged(6, :wiring, 8_00))
  (lines, ruling, last_warned) = each(
    ([sunday, paid(12, 8_00)][..], Ruling.paired, 18),
    ([logged(10, :wiring, 8_00), paid(12, 8_00)][..], Ruling.paired, 16),
    ([monday, paid(12, 8_00)][..], Ruling.paired, 12),
    ([monday, paid(12, 9_00)][..], Ruling.accepted(:timesheets), 18),
    ([sunday][..], Ruling.accepted(:logbook), 18),
    ([sunday, paid(12, 8_00)][..], Ruling.rejected, 12),
  )

  earlier = Decision(whole_parts(lines), Verdict { ruling, note: "Phoned." })
  for day in 13..=20 {
    later = Decision(whole_parts([paid(day, 4_00)]), accept(:timesheets))
    expect shares_credited_days([earlier], later) == (day <= last_warned)
    expect shares_credited_days([later], earlier) == (day <= last_warned)
  }
}

type DayInFourYears = Int where 0 <= it <= 1461

// A date as it's pasted, with its year this far out.
fn written(date: Date, years_out: Int) -> Text { "{date.month}/{date.day}/{date.year + years_out}" }

test "any pasted date that's a year out is found, whenever the employer's weeks end" (
  day: DayInFourYears,
  last_weekday: Weekday,
  hours: (Hours, Hours),
) {
  week = week_ending(july(day), last_weekday)
  (day_out, week_out) = each((1, 0), (-1, 0), (0, 1), (0, -1))

  // A mistyped timesheet ends on another day of the week than the others.
  others = "{days_after(week, 70)}, Depot, 40\n".repeat(each(0, 2))
  found = read_records(
    "{written(july(day), day_out)}, wire, {figure(hours.0)}",
    "{others}{written(week, week_out)}, Mercy, {figure(hours.1)}",
  )

  if not found.problems.is_empty() {
    expect found.problems[0].message.starts_with("“2/29/")
    return
  }

  var ledger = Ledger(found.entries)
  lines = ledger.open.filter(it => it.entry.job != "Depot")
  (first, second) = each((lines[0], lines[1]), (lines[1], lines[0]))
  ledger.settle([first], accept(first.side()))
  decision = ledger.propose([second], accept(second.side()))
  expect weeks_a_year_out(ledger.decisions, decision) == [first.entry.week_ending]
}

test "a year is called mistyped only for each record's word, 52 or 53 weeks apart" {
  day = Decision(whole_parts([logged(10, :wiring, 8_00)]), accept(:logbook))
  weeks = each(2, 26, 51, 52, 53, 54, 104) * each(1, -1)
  ruling = each(Ruling.accepted(:logbook), Ruling.accepted(:timesheets), Ruling.rejected)
  hours = each(4_00, 12_00)
  parts = whole_parts([logged(10 + weeks * 7, :wiring, 8_00), paid(12 + weeks * 7, hours)])
  is_due = weeks.abs() is 52 | 53 and ruling == :accepted(:timesheets) and hours > 8_00
  expect weeks_a_year_out([day], Decision(parts, Verdict { ruling, note: "Phoned." })).size
    == if is_due { 1 } else { 0 }
}

test "a mistyped year is found at the far end of two years of joined weeks" {
  var earlier = List.filled_by(104, week => {
    lines = [logged(6 + week * 7, :wiring, 8_00), paid(19 + week * 7, 8_00)]
    Decision(whole_parts(lines), Verdict { ruling: :joined })
  })

  earlier.push(Decision(whole_parts([paid(12 + 156 * 7, 8_00)]), accept(:timesheets)))
  day = Decision(whole_parts([logged(7, :alarm, 3_00)]), accept(:logbook))
  expect weeks_a_year_out(earlier, day) == [july(12 + 156 * 7)]
}
