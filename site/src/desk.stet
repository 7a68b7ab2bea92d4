// The review that's on the coordinator's desk. Other files change it only by the functions here.
import ./rules/decision { Decision, Verdict }
import ./rules/entries { Part }
import ./rules/standing { standing_of }
import ./sample/sample { sample_review }

var current = sample_review()

pub live records = @current.records
pub live ledger = @current.ledger
pub live standing = standing_of(@ledger, @records.step)

pub fn settle(parts: List<Part>, verdict: Verdict) { @current.ledger.settle(parts, verdict) }

pub fn undo(decision: Decision) { @current.ledger.undo(decision) }
