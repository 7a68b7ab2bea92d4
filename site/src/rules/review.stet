// One apprentice's application for a raise, and the coordinator's work on it.
import json { Json }
import ./entries { Entry, Side }
import ./ledger { Ledger }
import ./linking { takes_one_word }
import ./program { Step }
import ./reading { read_records }
import ./revising { revise }

// What the coordinator types and pastes.
pub data Records {
  apprentice: Text = "",
  employer: Text = "",
  coordinator: Text = "",
  step: Step = :second,
  logbook: Text = "",
  timesheets: Text = "",
}

pub fn Records.text_of(self, side: Side) -> Str {
  if side == :logbook { @logbook } else { @timesheets }
}

// A saved review's entries may have been read by the rules of an earlier version of the page.
pub fn Records.read_as(self, saved: [Entry]) -> Bool {
  found = read_records(@logbook, @timesheets)
  found.problems.is_empty()
    and found.entries.map(it => it.without_pay_code()) == saved.map(it => it.without_pay_code())
}

pub data Review { records: Records, ledger: Ledger }
pub Review is Json

// Returns none unless every line can be read, since the totals would leave its hours out.
pub fn Review.of(take records: Records, earlier: Ledger) -> Review? {
  spec pasted = read_records(old records.logbook, old records.timesheets)
  claim (result is none) == not pasted.problems.is_empty()
  claim if result is some(review) {
    review.ledger.entries == pasted.entries and review.records == old records
  }

  claim if result is some(review) and takes_one_word(earlier.decisions) {
    takes_one_word(review.ledger.decisions)
  }

  found = read_records(records.logbook, records.timesheets)
  if not found.problems.is_empty() { return none }
  Review { records, ledger: revise(earlier, found.entries) }
}
