import time
import ./dates { days_after }
import ./helpers { Move, Shifts, accept, holiday, july, logged, paid, play }
import ./paste/reading { read_records }

fn short_week() -> Ledger {
  Ledger([logged(6, :conduit, 8_00), logged(7, :panels, 6_00), paid(12, 12_00), holiday(12)])
}

test "each side's hours are confirmed, rejected or unresolved" {
  var ledger = short_week()
  expect ledger.credit(:total) == 0
  ledger.settle(copy ledger.open[..3], accept(:timesheets, adjusted: :panels))
  expect ledger.account(:logbook)
    == Account { pasted: 14_00, confirmed: 12_00, rejected: 2_00, unresolved: 0 }
  expect ledger.account(:timesheets)
    == Account { pasted: 20_00, confirmed: 12_00, rejected: 0, unresolved: 8_00 }
  expect ledger.credit(:kind(:panels)) == 4_00
}

test "a part can't be settled twice, or counted twice by picking it twice" {
  var ledger = short_week()
  monday = ledger.open[0]
  ledger.settle([monday, monday], accept(:logbook))
  expect ledger.settle([monday], accept(:logbook)) fails Refusal.not_open
  expect ledger.credit(:total) == 8_00
}

test "a week can't be credited once from each side, in either order" {
  var ledger = short_week()
  (first, second) = each((0, 2), (2, 0))
  (one, other) = (ledger.open[first], ledger.open[second])
  ledger.settle([one], accept(one.side()))
  expect ledger.settle([other], accept(other.side())) fails Refusal.credited_on_other_side
}

test "an earlier decision can be undone, and undoing it again does nothing" {
  var ledger = short_week(), expected = short_week()
  leave = ledger.open[3]
  earlier = ledger.settle(copy ledger.open[..3], accept(:logbook))
  ledger.settle([leave], accept(:logbook))
  expected.settle([leave], accept(:logbook))
  ledger.undo(earlier)
  ledger.undo(earlier)
  expect ledger == expected
}

test "equal halves are settled one at a time, and are put together only when both are open" {
  var ledger = short_week()
  ledger.split(ledger.open[0], 4_00)
  decision = ledger.settle([ledger.open[0]], accept(:logbook))
  expect ledger.credit(:total) == 4_00
  expect ledger.unsplit(ledger.open[0]) fails :not_open
  ledger.undo(decision)
  ledger.unsplit(ledger.open[0])
  expect ledger == short_week()
}

test "a split has to leave hours in both parts" {
  var ledger = short_week()
  expect ledger.split(ledger.open[0], each(-1, 0, 8_00, 9_00)) fails :split_out_of_range
}

test "however a week is cut up, it's never worth more than the higher of its figures" (
  moves: List<Move>,
) {
  var ledger = short_week()
  for move in moves {
    play(edit ledger, move) catch _ { continue }
    expect ledger.credit(:total) <= 14_00
  }

  while ledger.decisions.first() is some(decision) { ledger.undo(decision) }
  while ledger.open.first_where(part => part.is_split()) is some(part) { ledger.unsplit(part) }
  expect ledger == short_week()
}

// Each of these weeks has one day and one timesheet. No two are neighbors.
fn three_weeks(hours: [Int; 6] = [8_00; 6]) -> Ledger {
  Ledger([0, 1, 2].flat_map(week => [
    logged(6 + week * 14, :wiring, hours[week * 2]),
    paid(12 + week * 14, hours[week * 2 + 1]),
  ]))
}

test "joining across two weeks doesn't free their other lines to be credited again, in any order" {
  var ledger = three_weeks()
  lines = copy ledger.open
  steps: List<(List<Part>, Verdict)> = [
    ([lines[0], lines[3]], Verdict { ruling: :joined }),
    ([lines[1]], accept(:timesheets)),
    ([lines[2]], accept(:logbook)),
  ]

  order = each([0, 1, 2], [0, 2, 1], [1, 2, 0])
  for at in order[..2] { ledger.settle(steps[at].0, steps[at].1) }

  (parts, verdict) = steps[order[2]]
  expect ledger.settle(parts, verdict) fails Refusal.credited_on_other_side
  expect ledger.credit(:total) == 16_00
}

test "two weeks are also settled together through a third" {
  var ledger = three_weeks()
  lines = copy ledger.open
  first = ledger.settle([lines[0], lines[3]], Verdict { ruling: :joined })
  ledger.settle([lines[2], lines[5]], Verdict { ruling: :joined })
  ledger.settle([lines[1]], accept(:timesheets))
  expect ledger.settle([lines[4]], accept(:logbook)) fails Refusal.credited_on_other_side
  ledger.undo(first)
  expect ledger.settle([lines[4]], accept(:logbook)) succeeds
}

test "rejecting lines of two weeks at once doesn't tie those weeks together" {
  var ledger = three_weeks()
  lines = copy ledger.open
  ledger.settle([lines[0], lines[3]], Verdict { ruling: :rejected, note: "Someone else's." })
  ledger.settle([lines[1]], accept(:timesheets))
  ledger.settle([lines[2]], accept(:logbook))
  expect ledger.credit(:total) == 16_00
}

type DayInFiveWeeks = Int where 0 <= it < 35

test "as many hours from each record are refused just if their weeks have days that touch" (
  day: DayInFiveWeeks,
  sheet: DayInFiveWeeks,
  others: [DayInFiveWeeks; 3],
) {
  depot = others.map(it => "{july(it)}, Depot, 1\n").join("")
  var ledger = Ledger(read_records("{july(day)}, Wire, 8", "{depot}{july(sheet)}, A, 8").entries)
  lines = ledger.open.filter(it => it.entry.job != "Depot")
  days = lines.map(line => {
    week = line.entry.week_ending
    sheets = ledger.entries.filter(it => it.side() == :timesheets and it.week_ending == week)
    (sheets.map(it => it.date) + [week]).flat_map(last => days_after(last, -6).through(last))
  })

  (first, second) = each((lines[0], lines[1]), (lines[1], lines[0]))
  ledger.settle([first], accept(first.side()))
  if days[0].any(one => days[1].any(other => time.days_between(one, other).abs() <= 1)) {
    expect ledger.settle([second], accept(second.side())) fails Refusal.credited_on_other_side
  } else {
    expect ledger.settle([second], accept(second.side())) succeeds
  }
}

// What a plain model knows of a week. Weeks that were settled together have the same `group`.
data Tally { group: Int, credited: Int = 0, logged: Int = 0, paid: Int = 0 }

test "a decision is refused just if its weeks would get more than either record confirms" (
  shifts: [Shifts; 6],
  choices: [(u8, u8, Side); 8],
) {
  var hours = [0; 6]
  for at, count in shifts { hours[at] = count * 4_00 }

  var ledger = three_weeks(hours: hours), model = [0, 1, 2].map(group => Tally { group })
  for (one, other, side) in choices {
    if ledger.open.is_empty() { break }
    places = [one % ledger.open.size, other % (ledger.open.size * 2)]
    parts = Set.of(places.filter_map(at => copy ledger.open.get(at))).keys()
    in_logbook = parts.filter(it => it.index % 2 == 0).sum(it => it.hours)
    on_payroll = parts.filter(it => it.index % 2 == 1).sum(it => it.hours)
    credited = if side == :logbook { in_logbook } else { on_payroll }

    var next = copy model
    first = parts[0].index / 2
    next[first].credited += credited
    next[first].logged += min(credited, in_logbook)
    next[first].paid += min(credited, on_payroll)
    (group, joined) = (model[first].group, model[parts[parts.size - 1].index / 2].group)
    for edit week in next {
      if credited > 0 and week.group == joined { week.group = group }
    }

    together = next.filter(it => it.group == group)
    is_fair = together.sum(it => it.credited)
      <= max(together.sum(it => it.logged), together.sum(it => it.paid))
    if is_fair {
      ledger.settle(parts, accept(side))
      model = next
    } else {
      expect ledger.settle(parts, accept(side)) fails Refusal.credited_on_other_side
    }

    expect ledger.credit(:total) == model.sum(it => it.credited)
  }
}

test "two years of days that are each a week early can be joined, and then take one word" {
  var ledger = Ledger(
    List
        .filled_by(104, week => [logged(6 + week * 7, :wiring, 8_00), paid(19 + week * 7, 8_00)])
        .flat_map(lines => lines)
      + [logged(7, :alarm, 3_00), paid(19 + 103 * 7, 2_00)]
  )
  for _ in 0..104 {
    ledger.settle(copy ledger.open[..2], Verdict { ruling: :joined })
  }

  ledger.settle([ledger.open[0]], accept(:logbook))
  expect ledger.settle([ledger.open[0]], accept(:timesheets)) fails Refusal.credited_on_other_side
  expect linking.overcredited_weeks(ledger.decisions) is none
}
