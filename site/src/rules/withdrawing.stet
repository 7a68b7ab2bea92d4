// Puts into words the work that withdrawing a raise would lose.
import ./decision { Decision, Verdict }
import ./entries { Side }
import ./review { Records, Review }
import ./sameness { Piece, piece_of }
import ./wording { listed }

// `granted` is her review as the grant left it.
pub fn later_work(granted: Review, now: Review) -> Text {
  var lost = Side.all
    .filter(side => now.records.text_of(side) != granted.records.text_of(side))
    .map(side => "the changes to her {side.name}")
  if names_in(now.records) != names_in(granted.records) { lost.push("the changes to the names") }

  was_decided = granted.ledger.decisions.map(gist_of)
  decisions = now.ledger.decided_by_hand().count(it => not was_decided.has(gist_of(it)))
  if decisions > 0 {
    lost.push("{decisions.with_noun("decision", "decisions")} of yours")
  }

  // A line that was pasted since is already among the changes to its record.
  was_open = granted.ledger.open.map(piece_of)
  opened = now.ledger.open.filter(it => not was_open.has(piece_of(it)))
  splits = Set.of(opened.filter(it => it.is_split()).map(it => it.index)).size
  if splits > 0 { lost.push(splits.with_noun("split", "splits")) }
  if opened.any(it => not it.is_split() and granted.ledger.entries.has(it.entry)) {
    lost.push("the undoing of earlier matches or splits")
  }

  if lost.is_empty() { "No later work will be lost." } else { "You'll lose {listed(lost)}." }
}

fn names_in(records: Records) -> Records { Records { ..records, logbook: "", timesheets: "" } }

fn gist_of(decision: Decision) -> (Verdict, List<Piece>) {
  (decision.verdict, decision.parts.map(piece_of))
}
