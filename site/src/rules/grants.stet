// A raise that has been granted. It keeps the review that it was granted on, for its statement and
// in case it's withdrawn.
import json { Json }
import time { Date }
import ./carrying { HoursByKind, used_for }
import ./closing { Terms, counts_by, credit_by, is_by, straddles }
import ./counting { adding_in_step }
import ./decision { Decision, is_same_decision, same_decision_same_credit }
import ./entries { Entry }
import ./ledger { Ledger, are_parts_of }
import ./program { Goal, Kind, Step }
import ./review { Records, Review }
import ./revising { only_weeks }

pub type Grant {
  pub readonly before: Review,
  pub readonly terms: Terms,
  pub readonly granted: Date,
  pub readonly brought: HoursByKind,
  pub readonly credited: HoursByKind,
  pub readonly used: HoursByKind,
  pub readonly carried: HoursByKind,
}
  // No hour is made up or lost.
  claim every kind in Kind.all {
    @brought.of(kind) + @credited.of(kind) == @used.of(kind) + @carried.of(kind)
  }
  // Nothing in the closed weeks is unresolved, or settled together with a later week.
  claim can_close(@before.ledger, @terms.closed)
  claim ends_a_week(@before.ledger, @terms.closed)

pub Grant is Json

pub fn can_close(ledger: Ledger, date: Date) -> Bool {
  not ledger.open.any(part => is_by(part, date))
    and not ledger.decisions.any(it => straddles(it, date))
}

// The lines that are dated by then are just those whose weeks have ended.
fn ends_a_week(ledger: Ledger, date: Date) -> Bool {
  ledger.entries.all(it => it.is_closed(date) == (it.week_ending.day_number() <= date.day_number()))
}

pub fn Grant.new(take before: Review, brought: HoursByKind, terms: Terms, granted: Date) -> Grant {
  proved require can_close(before.ledger, terms.closed)
  require ends_a_week(before.ledger, terms.closed)
  claim identical(result.before, old before) and result.brought == brought
  claim result.terms == terms and result.granted == granted
  claim every kind: Kind {
    result.credited.of(kind) == credit_by(result.before.ledger, terms.closed, :kind(kind))
  }

  claim result.used.toward(:total) == result.step().required(:total)
  claim every kind: Kind { result.used.of(kind) >= result.step().required(:kind(kind)) }

  credited = HoursByKind.each(kind => credit_by(before.ledger, terms.closed, :kind(kind)))
  available = HoursByKind.each(kind => brought.of(kind) + credited.of(kind))
  used = used_for(before.records.step, available)
  carried = HoursByKind.each(kind => available.of(kind) - used.of(kind))
  Grant { before, terms, granted, brought, credited, used, carried }
}

pub fn Grant.step(self) -> Step { @before.records.step }

// The step that she's on afterward. There's none after Step 5, so she stays on that.
pub fn Grant.next_step(self) -> Step { @step().next() else @step() }

pub fn Grant.decisions(self) -> List<Decision> {
  @before.ledger.decisions.filter(it => counts_by(it, @terms.closed))
}

pub fn Grant.closed_weeks(self) -> Ledger { only_weeks(@before.ledger, @weeks(are_closed: true)) }

// Her review as this grant leaves it.
pub fn Grant.after(self) -> Review {
  claim result.records == Records { ..@before.records, step: @next_step() }
  claim result.ledger.entries
    == @before.ledger.entries.filter(it => not it.is_closed(@terms.closed))

  // Each hour that was confirmed is credited either to this raise or toward the next.
  claim every kind: Kind {
    credit_by(@before.ledger, @terms.closed, :kind(kind)) + result.ledger.credit(:kind(kind))
      == @before.ledger.credit(:kind(kind))
  }

  weeks = @weeks(are_closed: false)
  ledger = only_weeks(@before.ledger, weeks)
  spec all = @before.ledger.decisions
  prove every it in all {
    it.parts.all(part => weeks.has(part.entry.week_ending)) != counts_by(it, @terms.closed)
  } by {
    on_one_side(it, @before.ledger.entries, weeks, @terms.closed)
  }

  proof filter_same(
    all,
    it => it.parts.all(part => weeks.has(part.entry.week_ending)),
    it => not counts_by(it, @terms.closed),
  )
  prove every kind: Kind {
    all.sum(it => if counts_by(it, @terms.closed) { it.credit(:kind(kind)) } else { 0 })
        + ledger.decisions.sum(it => it.credit(:kind(kind)))
      == all.sum(it => it.credit(:kind(kind)))
  } by {
    parting_credit(all, ledger.decisions, @terms.closed, :kind(kind))
  }

  Review {
    records: Records { ..@before.records, step: @next_step() },
    ledger,
    closed: @before.closed.adding(@before.ledger.entries.filter(it => it.is_closed(@terms.closed))),
  }
}

proof fn on_one_side(decision: Decision, lines: [Entry], later_weeks: [Date], date: Date) {
  require are_parts_of(decision.parts, lines) and not straddles(decision, date)
  require every line in lines {
    later_weeks.has(line.week_ending) == (line.week_ending.day_number() > date.day_number())
  }

  claim decision.parts.all(part => later_weeks.has(part.entry.week_ending))
    != counts_by(decision, date)
}

proof fn parting_credit(all: [Decision], carried: [Decision], date: Date, goal: Goal) {
  spec later = all.filter(it => not counts_by(it, date))

  require later.size == carried.size and every i, it in later { is_same_decision(it, carried[i]) }

  claim all.sum(it => if counts_by(it, date) { it.credit(goal) } else { 0 })
      + carried.sum(it => it.credit(goal))
    == all.sum(it => it.credit(goal))

  prove every i, it in later { it.credit(goal) == carried[i].credit(goal) } by {
    same_decision_same_credit(it, carried[i])
  }

  adding_in_step(later, it => it.credit(goal), carried, it => it.credit(goal))
  adding_in_step(carried, it => it.credit(goal), later, it => it.credit(goal))
}

fn Grant.weeks(self, are_closed: Bool = true) -> List<Date> {
  claim every entry in @before.ledger.entries {
    result.has(entry.week_ending) == (entry.is_closed(@terms.closed) == are_closed)
  }

  @before.ledger.entries
    .filter(it => it.is_closed(@terms.closed) == are_closed)
    .map(it => it.week_ending)
}
