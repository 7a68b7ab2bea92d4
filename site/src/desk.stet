// The review that's on the coordinator's desk. Other files change it only by the functions here.
import router
import storage
import extra/undo { History }
import ./rules/decision { Decision }
import ./rules/drafts { relies_on_a_repeat }
import ./rules/entries { Part }
import ./rules/linking { overcredited_weeks, weeks_a_year_out }
import ./rules/review { Review }
import ./rules/standing { standing_of }
import ./sample/sample { sample_review }
import ./warnings

live saved =
  storage.slot("review", sample_review(), area: :unsent, on.outside_change: start_afresh())

var history = History<Review>.new(max_steps: 100)

// The open parts that are ticked in the two lists.
pub var picked = List<Part>()

pub live records = @saved.value.records
pub live ledger = @saved.value.ledger
pub live standing = standing_of(@ledger, @records.step)
pub live doubtful_weeks = overcredited_weeks(@ledger.decisions)
pub live can_step_back = @history.can_undo()
pub live can_step_forward = @history.can_redo()
pub live is_save_unreadable = @saved.is_unreadable
pub live has_save_failed = @saved.has_failed

// This stays the same from one decision to the next, so the records aren't read again for each.
live saved_entries = @ledger.entries
pub live is_save_misread = not @records.read_as(@saved_entries)
pub live spans_years = Set.of(@saved_entries.map(it => it.date.year)).size > 1

task guard_unsaved_work {
  run while @saved.has_failed

  await router.ask_before_leaving("Leave, although this review couldn't be saved?")
}

// After another tab has saved, a step back here would erase its work.
fn start_afresh() {
  @history.clear()
  clear_picks()
}

fn change<E>(make_change: pure fn(edit Review) fails E) fails E {
  before = @saved.change(review => {
    unchanged = copy review
    make_change(edit review)
    unchanged
  })

  if before != @saved.value { @history.record(before) }
  clear_picks()
}

pub fn step_back() {
  var review = copy @saved.value
  if @history.undo(edit review) { @saved.set(review) }
  clear_picks()
}

pub fn step_forward() {
  var review = copy @saved.value
  if @history.redo(edit review) { @saved.set(review) }
  clear_picks()
}

pub fn replace_review(review: Review) { change(it => it = copy review) }

pub fn settle(decision: Decision) {
  // A repeated line is credited only while the warning for this very decision is drawn.
  proved require warnings.warned_of == decision or not relies_on_a_repeat(@ledger, decision)

  // The same goes for taking each record's word in weeks that are a year apart.
  proved require warnings.warned_of == decision
    or weeks_a_year_out(@ledger.decisions, decision).is_empty()

  // So what's recorded has to be this decision, and not another that's made from its parts.
  proved require decision.parts == @ledger.open.filter(part => decision.parts.has(part))

  change(it => { it.ledger.settle(decision.parts, decision.verdict) })
}

pub fn undo_decision(decision: Decision) { change(it => it.ledger.undo(decision)) }

pub fn split(part: Part, first: Int) { change(it => it.ledger.split(part, first)) }

pub fn unsplit(part: Part) { change(it => it.ledger.unsplit(part)) }

pub fn set_picked(part: Part, is_picked: Bool) {
  @picked = @ledger.open.filter(it => if it == part { is_picked } else { @picked.has(it) })
}

pub fn clear_picks() { @picked = [] }
