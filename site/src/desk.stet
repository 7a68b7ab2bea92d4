// The review that's on the coordinator's desk. Other files change it only by the functions here.
import ./rules/decision { Decision, Verdict }
import ./rules/entries { Part }
import ./rules/review { Review }
import ./rules/standing { standing_of }
import ./sample/sample { sample_review }

var current = sample_review()

// The open parts that are ticked in the two lists.
pub var picked = List<Part>()

pub live records = @current.records
pub live ledger = @current.ledger
pub live standing = standing_of(@ledger, @records.step)

fn change<E>(make_change: fn(edit Review) fails E) fails E {
  var next = @current
  make_change(edit next)
  @current = next
  clear_picks()
}

pub fn replace_review(review: Review) { change(it => it = copy review) }

pub fn settle(parts: List<Part>, verdict: Verdict) {
  change(it => { it.ledger.settle(parts, verdict) })
}

pub fn undo(decision: Decision) { change(it => it.ledger.undo(decision)) }

pub fn split(part: Part, first: Int) { change(it => it.ledger.split(part, first)) }

pub fn unsplit(part: Part) { change(it => it.ledger.unsplit(part)) }

pub fn set_picked(part: Part, is_picked: Bool) {
  @picked = @ledger.open.filter(it => if it == part { is_picked } else { @picked.has(it) })
}

pub fn clear_picks() { @picked = [] }
