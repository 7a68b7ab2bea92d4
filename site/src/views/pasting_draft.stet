// The records that he's editing, what stops them from being matched, and the guards against losing
// them. It's a part of the form's module, since a field can't be tied to another module's var.
part of pasting

// The draft is kept here, so that it outlasts a look at another tab of the page.
var draft: Records = desk.records

// What the draft was before he began to edit it.
var original: Records = desk.records

// The records that the draft is meant to replace. Another tab, or an undo, may change the desk's.
var replaces: Records = desk.records

pub var is_new = false

// A new review adds an apprentice. So do edits to a file that another tab has since removed.
live adds_apprentice = @is_new or not desk.is_open

live has_typing = @draft != @original
pub live is_edited = @is_new or @has_typing

live found = read_records(@draft.logbook, @draft.timesheets)

live proposed = if @adds_apprentice {
  Review.of(@draft, Ledger([]))
} else {
  desk.file.review_of(@draft)
}

live closed_through = if @adds_apprentice { none } else { desk.closed_through }
live is_complete = not @adds_apprentice and desk.is_complete

// Why the draft can't be matched, if it can't.
live obstacle: Text? = if @is_complete {
  "Her file is complete, and takes no more records."
} else if not @found.problems.is_empty() {
  "Correct the lines listed above, so that no hours are left out."
} else if @found.entries.is_empty() {
  "Paste some entries first."
} else if @draft.apprentice.is_blank() or @draft.employer.is_blank() {
  "Name the apprentice and the employer."
} else if cabinet.is_name_taken(@draft.apprentice, if @is_new { none } else { desk.open_key }) {
  "Another apprentice already has that name."
} else {
  none
}

// What matching it would do to her file.
fn consequence() -> Text {
  if @adds_apprentice { return "This adds an apprentice, and replaces nobody." }

  made = desk.ledger.decided_by_hand().size
  lost = made - (@proposed?.ledger.decided_by_hand().size else 0)
  if made == 0 { return "" }
  if lost == 0 { return "Your decisions will be kept." }
  "This drops {lost.with_noun("decision", "decisions")} of yours, where the lines have changed."
}

task follow_the_desk {
  restart on desk.records

  if not @is_edited { discard_edits() }
}

// Edits that are under way follow her to the step that a grant or a withdrawal leaves her on.
task follow_the_raises {
  restart on desk.grants.size

  if @adds_apprentice { return }
  @draft.step = desk.records.step
  @original.step = desk.records.step
  @replaces.step = desk.records.step
}

task guard_the_draft {
  run while @has_typing

  await router.ask_before_leaving("Leave without matching the records?")
}

pub fn discard_edits() {
  @draft = desk.records
  @original = desk.records
  @replaces = desk.records
  @is_new = false
}

pub fn start_new(take records: Records) {
  @draft = records
  @original = records
  @replaces = desk.records
  @is_new = true
}

pub fn may_discard_edits() -> Bool {
  question = "Discard the changes that aren't matched yet?"
  not @has_typing or await dialog.confirm(question, accept: "Discard them", is_destructive: true)
}

action start_over(records: Records) {
  skip if running

  if await may_discard_edits() { start_new(records) }
}
