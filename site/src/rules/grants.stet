// A raise that has been granted. It keeps the review that it was granted on, for its statement and
// in case it's withdrawn.
import json { Json }
import time { Date }
import ./carrying { HoursByKind, used_for }
import ./closing { Terms, counts_by, credit_by, is_by, straddles }
import ./decision { Decision }
import ./ledger { Ledger }
import ./program { Goal, Kind, Step }
import ./review { Records, Review }
import ./revising { only_weeks }

pub type Grant {
  pub readonly before: Review,
  pub readonly terms: Terms,
  pub readonly granted: Date,
  pub readonly brought: HoursByKind,
  pub readonly credited: HoursByKind,
  pub readonly used: HoursByKind,
  pub readonly carried: HoursByKind,
}
  // No hour is made up or lost.
  claim every kind in Kind.all {
    @brought.of(kind) + @credited.of(kind) == @used.of(kind) + @carried.of(kind)
  }
  // Only decisions in the closed weeks are credited, and nothing there is unresolved.
  claim every kind in Kind.all {
    @credited.of(kind) == credit_by(@before.ledger, @terms.closed, :kind(kind))
  }
  claim can_close(@before.ledger, @terms.closed)
  claim ends_a_week(@before.ledger, @terms.closed)

pub Grant is Json

pub fn can_close(ledger: Ledger, date: Date) -> Bool {
  not ledger.open.any(part => is_by(part, date))
    and not ledger.decisions.any(it => straddles(it, date))
}

// The lines that are dated by then are just those whose weeks have ended.
fn ends_a_week(ledger: Ledger, date: Date) -> Bool {
  ledger.entries.all(it => it.is_closed(date) == (it.week_ending.day_number() <= date.day_number()))
}

pub fn Grant.new(take before: Review, brought: HoursByKind, terms: Terms, granted: Date) -> Grant {
  proved require can_close(before.ledger, terms.closed)
  require ends_a_week(before.ledger, terms.closed)
  claim identical(result.before, old before) and result.brought == brought
  claim result.terms == terms and result.granted == granted
  claim result.used.toward(:total) == result.step().required(:total)
  claim every kind: Kind { result.used.of(kind) >= result.step().required(:kind(kind)) }

  credited = HoursByKind.each(kind => credit_by(before.ledger, terms.closed, :kind(kind)))
  available = HoursByKind.each(kind => brought.of(kind) + credited.of(kind))
  used = used_for(before.records.step, available)
  carried = HoursByKind.each(kind => available.of(kind) - used.of(kind))
  Grant { before, terms, granted, brought, credited, used, carried }
}

pub fn Grant.step(self) -> Step { @before.records.step }

// The step that she's on afterward. There's none after Step 5, so she stays on that.
pub fn Grant.next_step(self) -> Step { @step().next() else @step() }

pub fn Grant.decisions(self) -> List<Decision> {
  @before.ledger.decisions.filter(it => counts_by(it, @terms.closed))
}

pub fn Grant.closed_weeks(self) -> Ledger { only_weeks(@before.ledger, @weeks(are_closed: true)) }

// Her review as this grant leaves it.
pub fn Grant.after(self) -> Review {
  claim result.records == Records { ..@before.records, step: @next_step() }
  claim result.ledger.entries
    == @before.ledger.entries.filter(it => not it.is_closed(@terms.closed))

  // Each hour that was confirmed is credited either to this raise or toward the next.
  claim every kind: Kind {
    @credited.of(kind) + result.ledger.credit(:kind(kind)) == @before.ledger.credit(:kind(kind))
  }

  Review {
    records: Records { ..@before.records, step: @next_step() },
    ledger: only_weeks(@before.ledger, @weeks(are_closed: false)),
    closed: @before.closed.adding(@before.ledger.entries.filter(it => it.is_closed(@terms.closed))),
  }
}

fn Grant.weeks(self, are_closed: Bool = true) -> List<Date> {
  claim every entry in @before.ledger.entries {
    result.has(entry.week_ending) == (entry.is_closed(@terms.closed) == are_closed)
  }

  @before.ledger.entries
    .filter(it => it.is_closed(@terms.closed) == are_closed)
    .map(it => it.week_ending)
}
