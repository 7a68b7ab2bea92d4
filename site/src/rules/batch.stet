// The page's suggestions for the routine disputes, to be taken all at once.
import ./advice { suggestion }
import ./decision { Decision }
import ./disputes { Dispute }
import ./double_credit/linking { takes_one_word }
import ./double_credit/refusals { repeats_closed_hours }
import ./double_credit/warnings { warnings_for }
import ./drafts { draft_of }
import ./entries { Part, weeks_of }
import ./files { ApprenticeFile }
import ./ledger { Ledger }
import ./reasons { Reason }
import ./repeats { is_spare_repeat }
import ./review { Review }
import ./standing { Ranked }

pub data Suggestion { reason: Reason, decision: Decision }

// `after` is the ledger of the file `before`, with the suggestions recorded. They're recorded ahead
// of time because each is refused or not according to those before it.
pub type Batch {
  pub readonly before: ApprenticeFile,
  pub readonly suggestions: List<Suggestion>,
  after: Ledger,
}
  // Just what's listed is recorded, in that order, and every earlier decision stands.
  claim @after.entries == @before.review.ledger.entries
  claim @after.decisions == @before.review.ledger.decisions + @suggestions.map(it => it.decision)
  // No hours are credited from each record, in open weeks or beside closed ones.
  claim takes_one_word(@after.decisions) or not takes_one_word(@before.review.ledger.decisions)
  claim every it in @suggestions {
    not repeats_closed_hours(@before.closed_decisions(), it.decision)
  }

spec fn is_routine(part: Part, disputes: [Ranked]) -> Bool {
  any ranked in disputes { ranked.urgency != :phone and ranked.dispute.parts.has(part) }
}

// It settles the whole of this dispute and nothing else, with the answer that its dialog opens on.
spec fn answers(made: Suggestion, dispute: Dispute) -> Bool {
  made.reason == dispute.reason
    and suggestion(dispute) == made.decision.verdict
    and every part: Part { made.decision.parts.has(part) == dispute.parts.has(part) }
}

pub fn Batch.of(file: ApprenticeFile, disputes: [Ranked]) -> Batch {
  claim identical(result.before, file)
  claim every made in result.suggestions {
    any ranked in disputes { ranked.urgency != :phone and answers(made, ranked.dispute) }
  }

  // Whatever only a call is about stays unresolved.
  claim every part in file.review.ledger.open {
    result.after.open.has(part) or is_routine(part, disputes)
  }

  closed = file.closed_decisions()
  var after = copy file.review.ledger, suggestions = List<Suggestion>()
  for dispute in routine_by_week(disputes) {
    // Each suggestion so far answers a routine dispute.
    invariant every it in suggestions {
      any ranked in disputes { ranked.urgency != :phone and answers(it, ranked.dispute) }
    }

    // Nothing else has been settled.
    invariant every part in file.review.ledger.open {
      after.open.has(part) or is_routine(part, disputes)
    }

    verdict = suggestion(dispute) else continue

    // An earlier suggestion may have rejected its other copy, as a class.
    if dispute.reason == :duplicate and not is_spare_repeat(dispute.parts[0], after) { continue }

    // What the dispute's own dialog would refuse is left open.
    draft = draft_of(after, closed, dispute.parts, verdict.ruling, verdict.adjusted, verdict.note)
    :ready(decision) = draft else continue
    made = Suggestion { reason: dispute.reason, decision }
    prove any ranked in disputes { ranked.urgency != :phone and ranked.dispute == dispute }
    after.settle(decision.parts, decision.verdict) catch _ { panic("a ready draft is accepted") }
    suggestions.push(made)
  }

  Batch { before: file, suggestions, after }
}

fn routine_by_week(disputes: [Ranked]) -> List<Dispute> {
  claim every dispute: Dispute {
    result.has(dispute) == any it in disputes { it.urgency != :phone and it.dispute == dispute }
  }

  disputes
    .filter(it => it.urgency != :phone)
    .map(it => it.dispute)
    .sorted_by(it => (weeks_of(it.parts)[0].day_number(), it.parts[0].index))
}

// The decisions that come before the suggestion at this place, those in her closed weeks included.
pub fn Batch.on_record_before(self, at: Int) -> List<Decision> {
  require 0 <= at <= @suggestions.size
  claim every it in @before.closed_decisions() { result.has(it) }
  claim every it in @before.review.ledger.decisions { result.has(it) }
  claim every i in 0..at { result.has(@suggestions[i].decision) }

  earlier = @suggestions[..at].map(it => it.decision)
  @before.closed_decisions() + @before.review.ledger.decisions + earlier
}

// Whether `warned_of` has every one of these decisions that has a warning.
pub fn Batch.is_warned_of(self, warned_of: [Decision]) -> Bool {
  every at, it in @suggestions {
    warned_of.has(it.decision)
      or warnings_for(@before.review.ledger, @before.grants, @on_record_before(at), it.decision)
        .is_empty()
  }
}

// Her review once the suggestions are taken.
pub fn Batch.outcome(self) -> Review {
  claim identical(result, Review { ..@before.review, ledger: @after })
  claim result.ledger.decisions
    == @before.review.ledger.decisions + @suggestions.map(it => it.decision)

  Review { ..@before.review, ledger: @after }
}
