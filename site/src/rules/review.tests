import ./dates { days_after }
import ./helpers { Jotting, Move, play, reviewed }
import ./hours { figure }

// A jotting, one of a few notes or pay codes, and where it stands in the second paste.
data Line { jotting: Jotting, is_noted: Bool, place: u8 }

fn pasted_as(lines: [Line]) -> Records {
  var records = Records {}
  for line in lines {
    entry = line.jotting.entry()
    if entry.kind() is some(kind) {
      note = if line.is_noted { "Mercy" } else { "" }
      records.logbook += "{entry.date}, {kind.label}, {figure(entry.hours)}, {note}\n"
    } else {
      // Some timesheets end on Fridays.
      date = if line.jotting.day % 3 == 0 { days_after(entry.date, -2) } else { entry.date }
      code = if entry.source == :leave { "HOL" } else if line.is_noted { "OT" } else { "REG" }
      records.timesheets += "{date}, Mercy, {figure(entry.hours)}, {code}\n"
    }
  }

  records
}

test "whatever he did, the same lines in any order leave it all as it was" (
  lines: List<Line>,
  moves: List<Move>,
) {
  // Copies that differ only in their notes or pay codes mustn't trade decisions.
  all = lines
    + lines[..lines.size / 2].map(it => Line { ..it, is_noted: not it.is_noted, place: 0 })
  var first = reviewed(pasted_as(all))
  for move in moves {
    play(edit first.ledger, move) catch _ { continue }
  }

  records = pasted_as(all.sorted_by(it => it.place))
  expect Review.of(records, first.ledger)?.ledger == first.ledger
  expect records.read_as(first.ledger.entries)
}
