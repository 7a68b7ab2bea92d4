// The file that's open on the coordinator's desk. Other files change it only by the functions here.
import page
import time { Date }
import extra/undo { History }
import widgets/toasts
import ./cabinet
import ./rules/batch { Batch }
import ./rules/closing { is_by }
import ./rules/decision { Decision }
import ./rules/double_credit/linking { overcredited_weeks }
import ./rules/double_credit/refusals { repeats_closed_hours }
import ./rules/double_credit/warnings as checks {
  relies_on_a_repeat, shares_credited_days, warnings_for, weeks_a_year_out,
}
import ./rules/entries { Part }
import ./rules/files { ApprenticeFile }
import ./rules/ledger { Ledger }
import ./rules/review { Records, Review }
import ./warnings

// If its file is removed, the desk stays empty, so that nothing meant for her lands on someone
// else.
pub var open_key = ""

// The open file as this tab last left it, and the steps that led there.
var left_as: ApprenticeFile? = none
var history = History<Review>.new(max_steps: 100)

// The open parts that are ticked in the two lists.
pub var picked = List<Part>()

live found = cabinet.file_at(@open_key)
pub live is_open = @found is not none

// On an empty desk, it's a blank one.
pub live file: ApprenticeFile =
  @found else ApprenticeFile(Review { records: Records {}, ledger: Ledger([]) })

pub live review = @file.review
pub live records = @review.records
pub live ledger = @review.ledger
pub live grants = @file.grants
pub live closed_through = @file.closed_through()
pub live closed_decisions = @file.closed_decisions()
pub live on_record = @closed_decisions + @ledger.decisions
pub live is_complete = @file.is_complete()
pub live standing = @file.standing()
pub live terms = @file.terms()
pub live hindrance = if @terms is some(due) { @file.hindrance(due) } else { none }

pub live in_the_way = @standing.disputes.filter(it => {
  @terms is some(due) and it.dispute.parts.any(part => is_by(part, due.closed))
})

pub live doubtful_weeks = overcredited_weeks(@ledger.decisions)
pub live can_step_back = @history.can_undo()
pub live can_step_forward = @history.can_redo()
pub live is_save_unreadable = @open_key == cabinet.first_key and cabinet.is_old_review_unreadable

// This stays the same from one decision to the next, so the records aren't read again for each.
live saved_entries = @ledger.entries
pub live is_save_misread = not @records.read_as(@saved_entries, closed_through: @closed_through)
pub live spans_years = Set.of(@saved_entries.map(it => it.date.year)).size > 1

// A reload returns to this tab's file, and a new tab starts on the one that was opened last.
task reopen {
  run while not cabinet.is_loading

  remembered = [Storage.get(:session, "open"), Storage.get(:local, "open")].filter_map(key => key)
  key = (remembered + cabinet.names.keys()).first_where(it => cabinet.names.has(it)) else return
  open(key)
}

pub fn open(key: Str) {
  @open_key = key
  for area in [page.StorageArea.session, :local] { _ = Storage.set(area, "open", key) }

  start_afresh()
}

// After another tab has changed this file, a step back here would erase its work.
task hear_other_tabs {
  restart on @found

  if @found != @left_as { start_afresh() }
}

fn start_afresh() {
  @left_as = @found
  @history.clear()
  clear_picks()
}

pub fn add_apprentice(take first: Review) {
  key = page.uuid()
  if cabinet.save(key, ApprenticeFile(first)) { open(key) }
}

// These two return whether the open file was changed.
fn save(take changed: ApprenticeFile) -> Bool {
  if not @is_open { return false }
  if not cabinet.save(@open_key, changed) {
    name = changed.review.records.apprentice
    toasts.show(
      "That would name her {name}, and another apprentice now has that name.",
      kind: :error,
    )
    return false
  }

  @left_as = changed
  true
}

fn save_review(take next: Review) -> Bool {
  var changed = copy @file
  changed.set_review(next) catch _ { return false }
  save(changed)
}

// His answer to a question was about her file as it was when he was asked.
pub fn say_file_has_changed() {
  toasts.show("Her file was changed in another tab, so nothing was done.", kind: :error)
}

// Undo stops here, since a grant is taken back only after a question.
pub fn grant(today: Date) {
  var changed = copy @file
  changed.grant(today)
  if save(changed) { start_afresh() }
}

pub fn withdraw() {
  var changed = copy @file
  changed.withdraw()
  if save(changed) { start_afresh() }
}

fn change<E>(make_change: pure fn(edit Review) fails E) fails E {
  before = copy @review
  var after = copy before
  make_change(edit after)
  if after != before and save_review(after) { @history.record(before) }
  clear_picks()
}

pub fn step_back() {
  var earlier = copy @review
  if @history.undo(edit earlier) and not save_review(earlier) { @history.redo(edit earlier) }
  clear_picks()
}

pub fn step_forward() {
  var later = copy @review
  if @history.redo(edit later) and not save_review(later) { @history.undo(edit later) }
  clear_picks()
}

pub fn replace_review(next: Review) { change(it => it = copy next) }

pub fn needs_warning(decision: Decision) -> Bool {
  not warnings_for(@ledger, @grants, @on_record, decision).is_empty()
}

pub fn settle(decision: Decision) {
  // A repeated line is credited only while the warning for this very decision is drawn.
  proved require warnings.warned_of.has(decision) or not relies_on_a_repeat(@ledger, decision)

  // The same goes for taking each record's word in weeks that are a year apart.
  proved require warnings.warned_of.has(decision)
    or weeks_a_year_out(@on_record, decision).is_empty()

  // And for crediting two weeks that share a day, on a timesheet's word.
  proved require warnings.warned_of.has(decision) or not shares_credited_days(@on_record, decision)

  // Hours that a raise has had from one record aren't credited again from the other.
  proved require not repeats_closed_hours(@closed_decisions, decision)

  // So what's recorded has to be this decision, and not another that's made from its parts.
  proved require decision.parts == @ledger.open.filter(part => decision.parts.has(part))

  change(it => { it.ledger.settle(decision.parts, decision.verdict) })
}

// This is one change, so one Undo takes back the whole lot.
pub fn settle_all(batch: Batch) {
  // Her file is as it was when he was shown these, and the warnings that `settle` needs are drawn.
  proved require batch.before == @file
  proved require batch.is_warned_of(warnings.warned_of)
  claim never uses ApprenticeFile.grant

  replace_review(batch.outcome())
}

pub fn undo_decision(decision: Decision) { change(it => it.ledger.undo(decision)) }

pub fn split(part: Part, first: Int) { change(it => it.ledger.split(part, first)) }

pub fn unsplit(part: Part) { change(it => it.ledger.unsplit(part)) }

pub fn set_picked(part: Part, is_picked: Bool) {
  @picked = @ledger.open.filter(it => if it == part { is_picked } else { @picked.has(it) })
}

pub fn clear_picks() { @picked = [] }
