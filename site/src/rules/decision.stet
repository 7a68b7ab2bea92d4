// What it means to settle some entries: how many hours are confirmed, rejected and credited.
import json { Json }
import ./entries { Part, Side, Source, figure_of, hours_from, hours_on }
import ./program { Goal, Kind }
import ./sameness { are_alike }

// The page pairs what agrees. The other rulings are the coordinator's.
pub type Ruling = paired | joined | accepted(Side) | rejected

// If the hours credited aren't the hours logged, the kind `adjusted` gains or loses the difference.
pub data Verdict { ruling: Ruling, adjusted: Kind = :other, note: Text = "" }

pub type Flaw = no_entries | figures_differ | no_note

pub type Decision { pub readonly parts: List<Part>, pub readonly verdict: Verdict }
  claim flaw_in(@parts, @verdict) is none

pub Decision is Json

fn flaw_in(parts: [Part], verdict: Verdict) -> Flaw? {
  if parts.is_empty() { return :no_entries }
  match verdict.ruling {
    :paired | :joined => if figures_agree(parts) { none } else { :figures_differ }
    :accepted(_) | :rejected => if verdict.note.is_blank() { :no_note } else { none }
  }
}

pub fn figures_agree(parts: [Part]) -> Bool {
  logged = figure_of(parts, :logbook)
  logged > 0 and logged == figure_of(parts, :timesheets)
}

pub fn Decision.new(take parts: List<Part>, take verdict: Verdict) -> Decision fails Flaw {
  spec logged = hours_on(old parts, :logbook)
  claim succeeds
    == if old verdict.ruling is :paired | :joined {
      logged > 0 and logged == hours_from(old parts, :worked)
    } else {
      not (old parts).is_empty() and not (old verdict).note.is_blank()
    }

  if flaw_in(parts, verdict) is some(flaw) { fail flaw }
  Decision { parts, verdict }
}

// The hours that this ruling would credit for these parts.
pub fn Ruling.figure(self, parts: [Part]) -> Int {
  match self {
    :paired | :joined => figure_of(parts, :logbook)
    :accepted(side) => figure_of(parts, side)
    :rejected => 0
  }
}

pub fn Decision.figure(self) -> Int {
  // An hour that's in both records is credited once, and not once for each.
  claim 0 <= result <= max(hours_on(@parts, :logbook), hours_from(@parts, :worked))

  // It's the figure that he chose.
  claim match @verdict.ruling {
    :paired | :joined =>
      result == hours_on(@parts, :logbook) and result == hours_from(@parts, :worked)
    :accepted(:logbook) => result == hours_on(@parts, :logbook)
    :accepted(:timesheets) => result == hours_from(@parts, :worked)
    :rejected => result == 0
  }

  @verdict.ruling.figure(@parts)
}

pub fn Decision.confirmed(self, side: Side) -> Int { min(figure_of(@parts, side), @figure()) }

pub fn Decision.rejected(self, side: Side) -> Int {
  claim result >= 0

  // Paid leave is rejected, whatever the ruling.
  claim if side == :timesheets { result >= hours_from(@parts, :leave) }

  hours_on(@parts, side) - @confirmed(side)
}

// The hours that are credited although only this side records them.
pub fn Decision.on_word_of(self, side: Side) -> Int {
  claim result >= 0
  claim if result > 0 { not @verdict.note.is_blank() }

  @figure() - @confirmed(if side == :logbook { :timesheets } else { :logbook })
}

pub fn Decision.credit(self, goal: Goal) -> Int {
  claim result >= 0

  match goal {
    :total => @figure()
    :kind(kind) => @credit_for(kind)
  }
}

// The other kinds are credited as they were logged, for as long as the figure lasts, and the
// adjusted kind gets what's left.
fn Decision.credit_for(self, kind: Kind) -> Int {
  // No kind is credited with more than she logged, apart from hours that only the timesheets have.
  spec added = if kind == @verdict.adjusted { @on_word_of(:timesheets) } else { 0 }
  claim 0 <= result <= hours_from(@parts, :logged(kind)) + added

  if kind == @verdict.adjusted { return @figure() - @credit_before(Kind.all.size) }
  @credit_before(Int(kind) + 1) - @credit_before(Int(kind))
}

// The hours credited to the first `count` kinds, leaving out the adjusted one.
fn Decision.credit_before(self, count: Int) -> Int {
  min(@figure(), logged_before(@parts, count, @verdict.adjusted))
}

fn logged_before(parts: [Part], count: Int, skipped: Kind) -> Int {
  parts.sum(part => match part.entry.source {
    :logged(kind) if kind != skipped and Int(kind) < count => part.hours
    else => 0
  })
}

// Every hour that's credited goes to just one kind of work.
pub proof fn kinds_add_up(decision: Decision) {
  claim Kind.all.sum(kind => decision.credit(:kind(kind))) == decision.credit(:total)
}

pub spec fn is_same_decision(one: Decision, other: Decision) -> Bool {
  one.verdict == other.verdict and are_alike(one.parts, other.parts)
}

// The same decision, about those lines in another paste.
pub fn Decision.about(self, take parts: List<Part>) -> Decision {
  proved require are_alike(@parts, parts)
  claim result.parts == parts and result.verdict == @verdict

  proof alike_parts_add_up_alike(@parts, parts)
  Decision { parts, verdict: @verdict }
}

pub proof fn same_decision_same_credit(one: Decision, other: Decision) {
  require is_same_decision(one, other)
  claim one.figure() == other.figure()
  claim every goal: Goal { one.credit(goal) == other.credit(goal) }
  claim every side: Side { one.on_word_of(side) == other.on_word_of(side) }

  alike_parts_add_up_alike(one.parts, other.parts)
}

proof fn alike_parts_add_up_alike(ones: [Part], others: [Part]) {
  require are_alike(ones, others)
  claim every side: Side { hours_on(ones, side) == hours_on(others, side) }
  claim every source: Source { hours_from(ones, source) == hours_from(others, source) }
  claim every count: Int {
    every kind: Kind {
      logged_before(ones, count, kind) == logged_before(others, count, kind)
    }
  }

  if not ones.is_empty() {
    alike_parts_add_up_alike(ones[..ones.size - 1], others[..others.size - 1])
  }
}
