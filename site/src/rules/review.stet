// One apprentice's application for a raise, and the coordinator's work on it.
import json { Json }
import time { Date }
import ./decision { is_same_decision }
import ./double_credit/linking { takes_one_word }
import ./entries { Entry, Side }
import ./ledger { Account, Ledger, pasted }
import ./ordering { has_same_lines, in_earlier_order, same_lines_each_week }
import ./paste/reading { read_records }
import ./program { Step }
import ./revising { is_unchanged, revise }
import ./sameness { all_read_the_same }

// What the coordinator types and pastes.
pub data Records {
  apprentice: Text = "",
  employer: Text = "",
  coordinator: Text = "",
  step: Step = :second,
  logbook: Text = "",
  timesheets: Text = "",
}

pub fn Records.text_of(self, side: Side) -> Str {
  if side == :logbook { @logbook } else { @timesheets }
}

// A saved review's entries may have been read by the rules of an earlier version of the page.
pub fn Records.read_as(self, saved: [Entry], closed_through: Date? = none) -> Bool {
  found = read_records(@logbook, @timesheets)
  later = found.entries.filter(it => not it.is_closed(closed_through))
  found.problems.is_empty() and all_read_the_same(in_earlier_order(saved, later), saved)
}

// The hours of the lines that a raise has closed. Those are kept out of the ledger, so nothing can
// pair, dispute, settle or credit them.
pub data ClosedHours { logbook: Size = 0, timesheets: Size = 0 }

pub fn ClosedHours.on(self, side: Side) -> Size {
  if side == :logbook { @logbook } else { @timesheets }
}

pub fn ClosedHours.adding(self, lines: [Entry]) -> ClosedHours {
  ClosedHours {
    logbook: @logbook + pasted(lines, :logbook),
    timesheets: @timesheets + pasted(lines, :timesheets),
  }
}

pub data Review { records: Records, ledger: Ledger, closed: ClosedHours = ClosedHours {} }
pub Review is Json

// Returns none unless every line can be read, since the totals would leave its hours out.
pub fn Review.of(take records: Records, earlier: Ledger, closed_through: Date? = none) -> Review? {
  spec paste = read_records(old records.logbook, old records.timesheets)
  spec lines = paste.entries.filter(it => not it.is_closed(closed_through))
  claim (result is none) == not paste.problems.is_empty()
  claim if result is some(review) {
    is_permutation(review.ledger.entries, lines) and review.records == old records
  }

  // With the closed hours, each account has all that was pasted.
  claim if result is some(review) {
    every side: Side {
      review.closed.on(side) + pasted(review.ledger.entries, side) == pasted(paste.entries, side)
    }
  }

  claim if result is some(review) and takes_one_word(earlier.decisions) {
    takes_one_word(review.ledger.decisions)
  }

  // A week with the same lines, in whatever order, is one that `revise` keeps as he left it.
  claim if result is some(review) {
    every week: Date {
      if has_same_lines(week, earlier.entries, lines) {
        is_unchanged(week, earlier.entries, review.ledger.entries)
      }
    }
  }

  // The same lines, in whatever order, change no decision and add none.
  claim if result is some(review) and is_permutation(lines, earlier.entries) {
    review.ledger.decisions.size == earlier.decisions.size
      and every i, decision in earlier.decisions {
        is_same_decision(decision, review.ledger.decisions[i])
      }
  }

  found = read_records(records.logbook, records.timesheets)
  if not found.problems.is_empty() { return none }
  later = found.entries.filter(it => not it.is_closed(closed_through))
  all = in_earlier_order(earlier.entries, later)
  prove every side: Side { pasted(all, side) == pasted(later, side) } by {
    permutation_sum(all, later, entry => if entry.side() == side { entry.hours } else { 0 })
  }

  proof same_lines_each_week(earlier.entries, later)
  Review {
    records,
    ledger: revise(earlier, all),
    closed: ClosedHours {}.adding(found.entries.filter(it => it.is_closed(closed_through))),
  }
}

// Closed hours count as rejected.
pub fn Review.account(self, side: Side) -> Account {
  claim result.confirmed + result.rejected + result.unresolved == result.pasted
  claim result.confirmed >= 0 and result.rejected >= @closed.on(side) and result.unresolved >= 0
  claim result.pasted == @closed.on(side) + pasted(@ledger.entries, side)
  claim result.confirmed == @ledger.account(side).confirmed
  claim result.unresolved == @ledger.account(side).unresolved

  later = @ledger.account(side)
  Account {
    ..later,
    pasted: later.pasted + @closed.on(side),
    rejected: later.rejected + @closed.on(side),
  }
}
