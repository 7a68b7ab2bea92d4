import ./helpers { accept, logged, paid }

const week: List<Entry> = [logged(13, :wiring, 8_00), paid(19, 12_00)]

// The timesheet is split in three, and its middle part is settled against the day.
fn worked_on() -> Ledger {
  var ledger = Ledger(week)
  ledger.split(ledger.open[1], 9_00)
  ledger.split(ledger.open[1], 2_00)
  ledger.settle([ledger.open[0], ledger.open[2]], accept(:timesheets))
  ledger
}

test "the same records keep every split and decision" {
  expect revise(worked_on(), week) == worked_on()
}

test "a pairing that was undone stays undone" {
  undone = Ledger([logged(6, :wiring, 8_00), paid(12, 8_00)])
  expect revise(undone, undone.entries) == undone
}

test "an earlier week can be added without disturbing a later one" {
  ledger = revise(worked_on(), [logged(6, :alarm, 5_00), paid(12, 5_00)] + week)
  expect (ledger.credit(:kind(:wiring)), ledger.credit(:kind(:alarm))) == (7_00, 5_00)
  expect ledger.open.map(part => Int(part.hours)) == [2_00, 3_00]
}

test "a late timesheet replaces the decision that was made without it" {
  var earlier = Ledger([logged(6, :wiring, 8_00)])
  earlier.settle([earlier.open[0]], accept(:logbook))
  ledger = revise(earlier, earlier.entries + [paid(12, 8_00)])
  expect ledger.decisions.map(it => it.verdict.ruling) == [:paired]
  expect ledger.credit(:total) == 8_00
}

test "a decision across two weeks is dropped whole if either one changes" {
  var earlier = Ledger([logged(10, :wiring, 8_00), paid(19, 6_00)])
  earlier.settle(copy earlier.open, accept(:logbook))
  expect revise(earlier, [logged(10, :wiring, 8_00), paid(19, 7_00)]).decisions == []
}
