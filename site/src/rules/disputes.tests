import ./advice { suggestion }
import ./decision { Decision, Verdict }
import ./drafts { rulings_for }
import ./entries { Entry, Side, figure_of }
import ./helpers { Jotting, holiday, july, logged, paid }
import ./pairing { pair_what_agrees }

fn reasons_for(take all: List<Entry>) -> List<Reason> {
  var ledger = Ledger(all)
  pair_what_agrees(edit ledger)
  find_disputes(ledger).map(dispute => dispute.reason)
}

fn days_of(dates: [Int], hours: Int = 8_00) -> List<Entry> {
  dates.map(day => logged(day, :wiring, hours))
}

const full_week = days_of([6, 7, 8, 9, 10])

test "a day that's logged twice is a duplicate, and so is a timesheet" {
  expect reasons_for(full_week + [logged(7, :wiring, 8_00), paid(12, 40_00)]) == [:duplicate]
  expect reasons_for(full_week + [paid(12, 40_00), paid(12, 40_00)]) == [:duplicate]
}

test "a week that's pasted twice on both sides is all duplicates, and not an agreement" {
  week = [logged(6, :wiring, 8_00), paid(12, 8_00)]
  expect reasons_for(week[..] + week) == [:duplicate, :duplicate]
}

test "repeats are entered twice just if their week is no further from agreeing without them all" {
  (hours, expected): (Int, List<Reason>) = each(
    (16_00, [Reason.duplicate, :duplicate]),
    (24_00, [Reason.duplicate, :duplicate, :unexplained]),
    (24_01, [Reason.unexplained]),
    (31_75, [Reason.rounding]),
    (32_00, [Reason.agreement]),
  )

  expect reasons_for(days_of([6, 6, 7, 7]) + [paid(12, hours)]) == expected
}

test "of three copies, one is left unless another has been credited" {
  var ledger = Ledger(days_of([6, 6, 6]))
  ledger.settle([ledger.open[0]], Verdict { ruling: :rejected, note: "Wrong job." })
  expect find_disputes(ledger).map(it => it.reason) == [:duplicate, :no_timesheet]
  ledger.settle([ledger.open[1]], Verdict { ruling: :accepted(:logbook), note: "Phoned." })
  expect find_disputes(ledger).map(it => it.reason) == [:duplicate]
}

test "a date can slip into the week before or after" {
  early = days_of([6, 7, 6, 14]) + [paid(12, 16_00), paid(19, 16_00)]
  expect reasons_for(early) == [:slipped_date(logged(6, :wiring, 8_00), july(19))]
  late = days_of([9, 13, 14]) + [paid(12, 16_00), paid(19, 8_00)]
  expect reasons_for(late) == [:slipped_date(logged(13, :wiring, 8_00), july(12))]
}

test "weeks that don't touch aren't a slipped date" {
  expect reasons_for([logged(6, :wiring, 8_00), paid(26, 8_00)]) == [:no_timesheet, :not_logged]
}

test "the size of a difference suggests its reason" {
  expect reasons_for(days_of([6, 7, 8], hours: 8_50) + [paid(12, 24_00)]) == [:lunch_breaks]
  expect reasons_for(days_of([6, 7, 8, 9]) + [paid(12, 23_00)]) == [:swapped_digits]
  expect reasons_for(full_week + [paid(12, 39_75)]) == [:rounding]
  expect reasons_for(days_of([6, 7, 9, 10]) + [paid(12, 40_00)]) == [:unlogged_day(july(8))]
  expect reasons_for(full_week + [paid(12, 37_00)]) == [:unexplained]
}

test "a Saturday, a class and a holiday are each recognized" {
  saturday = logged(11, :panels, 6_00)
  lesson = logged(10, :other, 3_00, remark: "Code class")
  expect reasons_for(full_week + [saturday, paid(12, 40_00)]) == [:weekend(saturday)]
  expect reasons_for(full_week + [lesson, paid(12, 40_00)]) == [:class_time(lesson)]
  expect reasons_for([holiday(12)]) == [:paid_leave]
}

test "every open part is in just one dispute" (jottings: List<Jotting>) {
  ledger = Ledger(jottings.map(it => it.entry()))
  parts = find_disputes(ledger).flat_map(dispute => dispute.parts)
  expect parts.sorted_by(part => part.index) == ledger.open
}

test "each dispute offers both its figures, and every suggestion is accepted" (
  jottings: List<(Jotting, Bool)>,
) {
  var ledger = Ledger(jottings.map(((jotting, has_lunch)) => {
    entry = jotting.entry()
    Entry { ..entry, hours: if has_lunch { entry.hours + 50 } else { entry.hours } }
  }))

  if each(true, false) { pair_what_agrees(edit ledger) }
  for dispute in find_disputes(ledger) {
    offered = rulings_for(dispute.parts)
    figures =
      offered.map(ruling => Decision(dispute.parts, Verdict { ruling, note: "Why." }).figure())
    expect Side.all.all(side => figures.has(figure_of(dispute.parts, side)))

    verdict = suggestion(dispute) else Verdict { ruling: :rejected, note: "Nobody knows." }
    expect offered.has(verdict.ruling)
    ledger.settle(dispute.parts, verdict)
  }

  expect ledger.open.is_empty()
}
