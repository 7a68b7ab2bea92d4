import ./helpers { Move, accept, holiday, logged, paid, play }

fn short_week() -> Ledger {
  Ledger([logged(6, :conduit, 8_00), logged(7, :panels, 6_00), paid(12, 12_00), holiday(12)])
}

test "each side's hours are confirmed, rejected or unresolved" {
  var ledger = short_week()
  expect ledger.credit(:total) == 0
  ledger.settle(copy ledger.open[..3], accept(:timesheets, adjusted: :panels))
  expect ledger.account(:logbook)
    == Account { pasted: 14_00, confirmed: 12_00, rejected: 2_00, unresolved: 0 }
  expect ledger.account(:timesheets)
    == Account { pasted: 20_00, confirmed: 12_00, rejected: 0, unresolved: 8_00 }
  expect ledger.credit(:kind(:panels)) == 4_00
}

test "a part can't be settled twice, or counted twice by picking it twice" {
  var ledger = short_week()
  monday = ledger.open[0]
  ledger.settle([monday, monday], accept(:logbook))
  expect ledger.settle([monday], accept(:logbook)) fails Refusal.not_open
  expect ledger.credit(:total) == 8_00
}

test "a week can't be credited once from each side, in either order" {
  var ledger = short_week()
  (first, second) = each((0, 2), (2, 0))
  (one, other) = (ledger.open[first], ledger.open[second])
  ledger.settle([one], accept(one.side()))
  expect ledger.settle([other], accept(other.side())) fails Refusal.credited_on_other_side
}

test "an earlier decision can be undone, and undoing it again does nothing" {
  var ledger = short_week(), expected = short_week()
  leave = ledger.open[3]
  earlier = ledger.settle(copy ledger.open[..3], accept(:logbook))
  ledger.settle([leave], accept(:logbook))
  expected.settle([leave], accept(:logbook))
  ledger.undo(earlier)
  ledger.undo(earlier)
  expect ledger == expected
}

test "equal halves are settled one at a time, and are put together only when both are open" {
  var ledger = short_week()
  ledger.split(ledger.open[0], 4_00)
  decision = ledger.settle([ledger.open[0]], accept(:logbook))
  expect ledger.credit(:total) == 4_00
  expect ledger.unsplit(ledger.open[0]) fails :not_open
  ledger.undo(decision)
  ledger.unsplit(ledger.open[0])
  expect ledger == short_week()
}

test "a split has to leave hours in both parts" {
  var ledger = short_week()
  expect ledger.split(ledger.open[0], each(-1, 0, 8_00, 9_00)) fails :split_out_of_range
}

test "however a week is cut up, it's never worth more than the higher of its figures" (
  moves: List<Move>,
) {
  var ledger = short_week()
  for move in moves {
    play(edit ledger, move) catch _ { continue }
    expect ledger.credit(:total) <= 14_00
  }

  while ledger.decisions.first() is some(decision) { ledger.undo(decision) }
  while ledger.open.first_where(part => part.is_split()) is some(part) { ledger.unsplit(part) }
  expect ledger == short_week()
}
