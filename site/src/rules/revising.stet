// Carries the coordinator's work over to records that have been corrected or added to.
import time { Date }
import ./entries { Entry, Part, in_week, weeks_of }
import ./ledger { Ledger }
import ./pairing { pair_what_agrees }

// A week whose lines are unchanged stays as he left it. Any other is paired afresh, since a late
// timesheet can answer a question that he has already decided without it.
pub fn revise(earlier: Ledger, take all: List<Entry>) -> Ledger {
  var ledger = Ledger(all), kept_weeks = List<Date>(), successors = Map<Size, Part>()
  originals = Ledger(earlier.entries).open
  for week in weeks_of(originals) {
    (before, after) = (in_week(originals, week), in_week(ledger.open, week))
    if substance_of(before) != substance_of(after) { continue }
    kept_weeks.push(week)
    for i, part in before { successors[part.index] = after[i] }
  }

  for part in moved(earlier.open + earlier.decisions.flat_map(it => it.parts), successors) {
    cut_before(edit ledger, part)
  }

  for decision in earlier.decisions {
    parts = moved(decision.parts, successors)
    if parts.size < decision.parts.size { continue }
    ledger.settle(parts, decision.verdict) catch _ { panic("it was allowed the first time") }
  }

  pair_what_agrees(edit ledger, except_weeks: kept_weeks)
  ledger
}

fn substance_of(parts: [Part]) -> List<Entry> { parts.map(it => it.entry.without_pay_code()) }

fn moved(parts: [Part], successors: Map<Size, Part>) -> List<Part> {
  parts.filter_map(part => {
    successor = try successors.get(part.index)
    Part { ..part, index: successor.index, entry: successor.entry }
  })
}

// Splits an entry where this part of it starts, unless that's already an edge.
fn cut_before(edit ledger: Ledger, part: Part) {
  around = ledger.open.first_where(
    it => it.index == part.index and it.start < part.start < it.start + it.hours
  ) else return
  ledger.split(around, part.start - around.start) catch _ { panic("the cut is inside the part") }
}
