// One apprentice's application for a raise, and the coordinator's work on it.
import json { Json }
import ./ledger { Ledger }
import ./program { Step }
import ./reading { read_records }
import ./revising { revise }

// What the coordinator types and pastes.
pub data Records {
  apprentice: Text = "",
  employer: Text = "",
  coordinator: Text = "",
  step: Step = :second,
  logbook: Text = "",
  timesheets: Text = "",
}

pub data Review { records: Records, ledger: Ledger }
pub Review is Json

// Returns none unless every line can be read, since the totals would leave its hours out.
pub fn Review.of(take records: Records, earlier: Ledger) -> Review? {
  found = read_records(records.logbook, records.timesheets)
  if not found.problems.is_empty() { return none }
  Review { records, ledger: revise(earlier, found.entries) }
}
