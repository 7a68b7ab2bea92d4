import json
import ./entries { weeks_of }
import ./helpers { Jotting, Move, accept, after_moves, logged, paid }

const week: List<Entry> = [logged(13, :wiring, 8_00), paid(19, 12_00)]

// The timesheet is split in three, and its middle part is settled against the day.
fn worked_on() -> Ledger {
  var ledger = Ledger(week)
  ledger.split(ledger.open[1], 9_00)
  ledger.split(ledger.open[1], 2_00)
  ledger.settle([ledger.open[0], ledger.open[2]], accept(:timesheets))
  ledger
}

test "the same records keep every split and decision" {
  expect revise(worked_on(), week) == worked_on()
}

test "a pairing that was undone stays undone" {
  undone = Ledger([logged(6, :wiring, 8_00), paid(12, 8_00)])
  expect revise(undone, undone.entries) == undone
}

test "an earlier week can be added without disturbing a later one" {
  ledger = revise(worked_on(), [logged(6, :alarm, 5_00), paid(12, 5_00)] + week)
  expect (ledger.credit(:kind(:wiring)), ledger.credit(:kind(:alarm))) == (7_00, 5_00)
  expect ledger.open.map(part => Int(part.hours)) == [2_00, 3_00]
}

test "a late timesheet replaces the decision that was made without it" {
  var earlier = Ledger([logged(6, :wiring, 8_00)])
  earlier.settle([earlier.open[0]], accept(:logbook))
  ledger = revise(earlier, earlier.entries + [paid(12, 8_00)])
  expect ledger.decisions.map(it => it.verdict.ruling) == [:paired]
  expect ledger.credit(:total) == 8_00
}

test "a decision across two weeks is dropped whole if either one changes" {
  var earlier = Ledger([logged(10, :wiring, 8_00), paid(19, 6_00)])
  earlier.settle(copy earlier.open, accept(:logbook))
  expect revise(earlier, [logged(10, :wiring, 8_00), paid(19, 7_00)]).decisions == []
}

test "a reworded pay code keeps its week, and a reworded note in the logbook doesn't" {
  expect revise(worked_on(), [week[0], paid(19, 12_00, remark: "REG")]).credit(:total) == 7_00
  expect revise(worked_on(), [logged(13, :wiring, 8_00, remark: "class"), week[1]]).decisions == []
}

test "two equal lines keep their own decisions, though other weeks come between them" {
  day = logged(13, :wiring, 8_00)
  var earlier = Ledger([day, day])
  earlier.settle([earlier.open[1]], accept(:timesheets))
  ledger = revise(earlier, [day, paid(12, 3_00), day])
  expect ledger.open.map(it => Int(it.index)) == [0, 1]
  expect ledger.decisions.flat_map(it => it.parts) == [Part.whole(2, day)]
}

test "a saved review whose parts overlap can still be matched again" {
  text = json.encode(worked_on())
  damaged = json.decode<Ledger>(text.replace(`"start":200`, `"start":100`))
  expect damaged != worked_on() and revise(damaged, week) == damaged
}

test "whatever he did, a new line reopens its own week and the decisions that reach into it" (
  jottings: [Jotting; 6],
  moves: [Move; 12],
  added: Jotting,
  place: u8,
) {
  earlier = after_moves(jottings, moves)
  expect revise(earlier, earlier.entries) == earlier

  var all = copy earlier.entries
  at = Int(place % 7)
  all.insert(at, added.entry())
  changed = all[at].week_ending
  var expected = copy earlier
  for decision in earlier.decisions {
    if weeks_of(decision.parts).has(changed) { expected.undo(decision) }
  }

  ledger = revise(earlier, all)
  kept = ledger.decisions.filter(it => weeks_of(it.parts) != [changed])
  expect kept.map(it => (it.verdict, it.parts))
    == expected.decisions.map(it => (it.verdict, shifted(it.parts, at)))
  expect ledger.open.filter(it => it.entry.week_ending != changed)
    == shifted(expected.open.filter(it => it.entry.week_ending != changed), at)
}

fn shifted(parts: [Part], from: Int) -> List<Part> {
  parts.map(it => Part { ..it, index: if it.index < from { it.index } else { it.index + 1 } })
}
