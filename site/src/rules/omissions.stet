// The confirmed hours that a new paste would lose, by leaving their weeks out altogether.
import time { Date }
import ./entries { Entry, Part, figure_of, weeks_of }
import ./ledger { Ledger }

pub data Omission { weeks: List<Date>, hours: Int }

// A week is still there if the paste has a line in it, or one on any of its lines' dates, since a
// late timesheet may have made it end on another day.
pub fn omitted_from(pasted: [Entry], earlier: Ledger) -> Omission {
  (ends, dates) = (Set.of(pasted.map(it => it.week_ending)), Set.of(pasted.map(it => it.date)))
  still_there = earlier.entries.filter(it => ends.has(it.week_ending) or dates.has(it.date))
  kept = Set.of(still_there.map(it => it.week_ending))

  var lost = List<Part>(), hours = 0
  for decision in earlier.decisions {
    parts = decision.parts.filter(part => {
      part.entry.source != :leave and not kept.has(part.entry.week_ending)
    })

    // Of a decision that spans weeks, this counts no more than the missing ones show.
    shown = max(figure_of(parts, :logbook), figure_of(parts, :timesheets))
    hours += min(decision.figure(), shown)
    if decision.figure() > 0 { lost.append(parts) }
  }

  Omission { weeks: weeks_of(lost), hours }
}
