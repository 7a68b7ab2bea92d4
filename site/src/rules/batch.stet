// The page's suggestions for the routine disputes, to be taken all at once.
import ./advice { suggestion }
import ./decision { Decision }
import ./disputes { Dispute }
import ./drafts { draft_of, needs_warning }
import ./entries { weeks_of }
import ./files { ApprenticeFile }
import ./ledger { Ledger }
import ./reasons { Reason }
import ./review { Review }
import ./standing { Ranked }

pub data Suggestion { reason: Reason, decision: Decision }

// `after` is the ledger of the file `before`, with the suggestions recorded. They're recorded ahead
// of time because each is refused or not according to those before it.
pub type Batch {
  pub readonly before: ApprenticeFile,
  pub readonly suggestions: List<Suggestion>,
  after: Ledger,
}

pub fn Batch.of(file: ApprenticeFile, disputes: [Ranked]) -> Batch {
  closed = file.closed_decisions()
  var after = copy file.review.ledger, suggestions = List<Suggestion>()
  for dispute in routine_by_week(disputes) {
    verdict = suggestion(dispute) else continue

    // What the dispute's own dialog would refuse is left open.
    draft = draft_of(after, closed, dispute.parts, verdict.ruling, verdict.adjusted, verdict.note)
    :ready(decision) = draft else continue
    after.settle(decision.parts, decision.verdict) catch _ { panic("a ready draft is accepted") }
    suggestions.push(Suggestion { reason: dispute.reason, decision })
  }

  Batch { before: file, suggestions, after }
}

fn routine_by_week(disputes: [Ranked]) -> List<Dispute> {
  disputes
    .filter(it => it.urgency != :phone)
    .map(it => it.dispute)
    .sorted_by(it => (weeks_of(it.parts)[0].day_number(), it.parts[0].index))
}

// The decisions that come before the suggestion at this place, those in her closed weeks included.
pub fn Batch.on_record_before(self, at: Int) -> List<Decision> {
  earlier = @suggestions[..at].map(it => it.decision)
  @before.closed_decisions() + @before.review.ledger.decisions + earlier
}

// Whether `warned_of` has every one of these decisions that's recorded only with a warning.
pub fn Batch.is_warned_of(self, warned_of: [Decision]) -> Bool {
  every at, it in @suggestions {
    warned_of.has(it.decision)
      or not needs_warning(@before.review.ledger, @on_record_before(at), it.decision)
  }
}

// Her review once the suggestions are taken.
pub fn Batch.outcome(self) -> Review { Review { ..@before.review, ledger: @after } }
