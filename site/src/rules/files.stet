// An apprentice's file: the raises that she has been granted, and her application for the next.
import json { Json }
import time { Date }
import ./carrying { HoursByKind }
import ./closing { Terms, counts_by, credit_by, is_by, terms_of }
import ./decision { Decision }
import ./double_credit/linking { overcredited_weeks }
import ./entries { Part }
import ./grants { Grant }
import ./program { Kind }
import ./review { Records, Review }
import ./standing { Standing, standing_of }

pub type ApprenticeFile { pub readonly review: Review, pub readonly grants: List<Grant> }
  // Each application is for the next step, and has no line that an earlier raise closed.
  claim follows(@review, @grants)
  // allow(slow-guard): There are at most four raises.
  claim every at, grant in @grants { follows(grant.before, @grants[..at]) }
  // Each raise starts from just what the last one left.
  // allow(slow-guard): There are at most four raises.
  claim every at, grant in @grants { grant.brought == left_by(@grants[..at]) }
  // Nothing else changes a statement.
  claim every method except [grant, withdraw] { identical(@grants, old @grants) }

pub ApprenticeFile is Json

fn follows(review: Review, grants: [Grant]) -> Bool {
  last = grants.last() else return true
  review.records.step == last.next_step()
    and grants.all(grant => review.ledger.entries.all(it => not it.is_closed(grant.terms.closed)))
}

fn left_by(grants: [Grant]) -> HoursByKind { grants.last()?.carried else HoursByKind {} }

// No line that a raise credited is among those for a later raise, granted or applied for.
pub proof fn no_line_counts_twice(file: ApprenticeFile, at: Int, decision: Decision, part: Part) {
  require 0 <= at < file.grants.size

  spec grant = file.grants[at]

  require grant.before.ledger.decisions.has(decision) and counts_by(decision, grant.terms.closed)
  require decision.parts.has(part)

  claim every line in file.review.ledger.entries { line.date != part.entry.date }
  claim every later in at + 1..file.grants.size {
    every line in file.grants[later].before.ledger.entries { line.date != part.entry.date }
  }
}

// Every hour that her raises credited was used by one of them, or is still hers.
pub proof fn no_hour_is_lost(file: ApprenticeFile, kind: Kind) {
  claim file.grants.sum(it => it.credited.of(kind))
    == file.grants.sum(it => it.used.of(kind)) + file.brought().of(kind)

  carrying_along(file.grants, kind)
}

proof fn carrying_along(grants: [Grant], kind: Kind) {
  require every at, grant in grants { grant.brought == left_by(grants[..at]) }
  claim grants.sum(it => it.credited.of(kind))
    == grants.sum(it => it.used.of(kind)) + left_by(grants).of(kind)

  if not grants.is_empty() { carrying_along(grants[..grants.size - 1], kind) }
}

pub fn ApprenticeFile.new(take review: Review) -> ApprenticeFile {
  ApprenticeFile { review, grants: [] }
}

pub fn ApprenticeFile.brought(self) -> HoursByKind { left_by(@grants) }

pub fn ApprenticeFile.closed_through(self) -> Date? { @grants.last()?.terms.closed }

pub fn ApprenticeFile.is_complete(self) -> Bool { @grants.last()?.step() == :fifth }

pub fn ApprenticeFile.closed_decisions(self) -> List<Decision> {
  @grants.flat_map(it => it.decisions())
}

pub fn ApprenticeFile.standing(self) -> Standing {
  standing_of(@review.ledger, @review.records.step, @brought())
}

// Returns none unless a raise is earned.
pub fn ApprenticeFile.terms(self) -> Terms? {
  if @is_complete() { return none }
  terms_of(@review.ledger, @review.records.step, @brought(), @closed_through())
}

// Her review as it would be with these records, if they can be read.
pub fn ApprenticeFile.review_of(self, take records: Records) -> Review? {
  if not @grants.is_empty() { records.step = @review.records.step }
  Review.of(records, @review.ledger, closed_through: @closed_through())
}

pub type Closed {}

pub fn ApprenticeFile.set_review(edit self, take review: Review) fails Closed {
  claim if (old self).is_complete() { fails }
  claim if fails { identical(self, old self) } else { identical(@review, old review) }

  if @is_complete() or not follows(review, @grants) { fail Closed {} }
  @review = review
}

// The last two can only be in a review that an earlier version of the page saved.
pub type Hindrance = not_earned | unresolved | credited_twice | misread

pub fn ApprenticeFile.hindrance(self, terms: Terms) -> Hindrance? {
  ledger = @review.ledger
  if ledger.open.any(part => is_by(part, terms.closed)) { return :unresolved }
  if overcredited_weeks(ledger.decisions.filter(it => counts_by(it, terms.closed))) is not none {
    return :credited_twice
  }

  if @review.records.read_as(ledger.entries, closed_through: @closed_through()) {
    none
  } else {
    :misread
  }
}

pub fn ApprenticeFile.grant(edit self, today: Date) fails Hindrance {
  claim succeeds == ((old self).terms() is some(due) and (old self).hindrance(due) is none)
  claim if fails { identical(self, old self) }
  claim if succeeds {
    @grants.last() is some(made)
      and identical(@grants, old @grants + [made])
      and identical(made.before, old @review)
      and made.terms == (old self).terms()
      and made.used.toward(:total) == made.step().required(:total)
      and every kind: Kind { made.used.of(kind) >= made.step().required(:kind(kind)) }
  }

  // It credits just the decisions in the weeks that it closes.
  claim if succeeds and @grants.last() is some(made) {
    every kind: Kind {
      made.credited.of(kind) == credit_by(made.before.ledger, made.terms.closed, :kind(kind))
    }
  }

  // What she has toward her next raise goes down by just what this one uses.
  claim if succeeds and @grants.last() is some(made) {
    every kind: Kind {
      (old self).brought().of(kind) + (old @review).ledger.credit(:kind(kind))
        == made.used.of(kind) + @brought().of(kind) + @review.ledger.credit(:kind(kind))
    }
  }

  terms = @terms() else fail Hindrance.not_earned
  if @hindrance(terms) is some(hindrance) { fail hindrance }
  grant = Grant(@review, @brought(), terms, today)
  @review = grant.after()
  @grants.push(grant)
}

// Takes back the latest grant, if there is one.
pub fn ApprenticeFile.withdraw(edit self) {
  claim if (old @grants).last() is some(latest) {
    identical(@review, latest.before) and identical(@grants + [latest], old @grants)
  } else {
    identical(self, old self)
  }

  latest = @grants.pop() else return
  @review = latest.before
}
