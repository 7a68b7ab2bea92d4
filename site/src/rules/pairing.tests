import ./helpers { Jotting, holiday, july, logged, paid }
import ./hours { Hours }

// The places of the entries that are still open after pairing.
fn left_open(take all: List<Entry>) -> List<Int> {
  var ledger = Ledger(all)
  pair_what_agrees(edit ledger)
  ledger.open.map(part => Int(part.index))
}

test "several days are paired with a week on several jobs" {
  days = [logged(6, :conduit, 8_00), logged(7, :wiring, 8_00), logged(12, :wiring, 4_00)]
  expect left_open(days + [paid(12, 15_00), paid(12, 5_00, job: "Depot")]) == []
}

test "figures that are close, or in different weeks, aren't paired" {
  expect left_open([logged(6, :conduit, 8_00), paid(12, 8_01)]) == [0, 1]
  expect left_open([logged(13, :conduit, 8_00), paid(12, 8_00)]) == [0, 1]
}

test "one job can agree while another doesn't" {
  week = [
    logged(6, :conduit, 8_00, remark: "mercy, level 2"),
    logged(7, :wiring, 8_00, remark: "Depot, then the clinic"),
    paid(12, 8_00),
    paid(12, 6_00, job: "Depot"),
  ]

  expect left_open(week) == [1, 3]
}

test "the weekdays are paired without a Saturday that wasn't paid" {
  expect left_open([logged(10, :wiring, 8_00), logged(11, :panels, 8_00), paid(12, 8_00)]) == [1]
}

test "leave and repeated lines are never paired" {
  day = logged(6, :conduit, 8_00)
  expect left_open([day, paid(12, 8_00), holiday(12)]) == [2]
  expect left_open([day, day, paid(12, 8_00), paid(12, 8_00)]) == [1, 3]
  expect left_open([day, day, paid(12, 16_00)]) == [0, 1, 2]
}

test "pasting lines a second time pairs no more hours, and no fewer" (
  jottings: List<(Jotting, Bool)>,
) {
  once = jottings.map(it => it.0.entry())
  again = jottings.filter(it => it.1).map(it => Entry { ..it.0.entry(), remark: "again" })
  var plain = Ledger(once), doubled = Ledger(once + again)
  pair_what_agrees(edit plain)
  pair_what_agrees(edit doubled)
  expect doubled.decisions == plain.decisions
}

test "any days are paired with timesheets that have their totals" (jottings: List<Jotting>) {
  days = Set.of(jottings.map(it => it.entry()).filter(it => it.side() == :logbook)).keys()
  weeks = [12, 19, 26].filter_map(sunday => {
    total = days.filter(it => it.week_ending == july(sunday)).sum(it => it.hours)
    some(paid(sunday, try Hours.of(total)))
  })

  unpaid = days.count(day => not weeks.any(it => it.date == day.week_ending))
  expect left_open(days + weeks).size == unpaid
}
