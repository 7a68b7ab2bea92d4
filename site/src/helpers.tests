// Ways to read and work the page, for its tests.
import test_tabs { BrowserTab, css, open_tab, role }
import ./rules/entries { Side }
import ./rules/helpers as examples { misdated }
import ./rules/program { Kind }
import ./rules/review { Records }

// Each row of a table, with its cells that aren't empty.
pub fn rows_of(tab: BrowserTab, table: Str) -> List<Text> {
  var rows = List<Text>()
  for row in 1..=tab.count(css("{table} tbody tr")) {
    cells = tab.texts(css("{table} tbody tr:nth-child({row}) > *"))
    rows.push(cells.filter(cell => not cell.is_empty()).join(" | "))
  }

  rows
}

// Finishes the dialog that's open.
pub fn record(tab: BrowserTab, choice: Str, note: Str = "Phoned.") {
  tab.click(role(:radio, choice))
  tab.type("Note for the statement", note)
  tab.click("Record decision")
}

// Opens the dialog for the dispute in this row of the two lists, counting from 1.
pub fn open_row(tab: BrowserTab, row: Int) {
  tab.click(css(".matches li:nth-child({row}) .state button"))
}

pub fn open_only_dispute(tab: BrowserTab) { tab.click(css(".matches .open .state button")) }

// In the dialog that's open, chooses one record's figure, and returns the refusal or the warnings.
// The timesheets' has to be the higher figure, and `kind` gets its extra hours.
pub fn choose_figure(tab: BrowserTab, side: Side, kind: Kind = :wiring) -> ignorable List<Text> {
  tab.click(role(:radio, "Accept the {side.name}"))
  if side == :timesheets { tab.type(css("dialog select"), kind.label) }
  tab.texts(css("dialog .alert"))
}

// Chooses that figure and records it, and returns the warnings that were shown.
pub fn record_figure(tab: BrowserTab, side: Side, kind: Kind = :wiring) -> ignorable List<Text> {
  shown = choose_figure(tab, side, kind)
  record(tab, "Accept the {side.name}")
  shown
}

// The confirmed hours for each kind of work, and then their total.
pub fn confirmed(tab: BrowserTab) -> List<Text> { tab.texts(css(".requirements b")) }

pub fn total_confirmed(tab: BrowserTab) -> Text { confirmed(tab)[7] }

// The pasted, confirmed, rejected and unresolved hours of the logbook, and then of the timesheets.
pub fn accounts(tab: BrowserTab) -> List<Text> {
  figures = tab.texts(css(".account dd"))
  [figures[..4].join(" "), figures[4..].join(" ")]
}

pub fn ann(logbook: Str, timesheets: Str) -> Records {
  Records { apprentice: "Ann Lee", employer: "Volt Co.", logbook, timesheets }
}

// A logbook with 8 hours of conduit on each of these dates.
pub fn conduit_on(dates: [Str]) -> Text { dates.map(date => "{date}, Conduit, 8").join("\n") }

// Fills in the form for a new review. The next two go on from there.
pub fn start_review(tab: BrowserTab, records: Records) {
  for target in ["Apprentices", "Start a new review"] { tab.click(target) }

  tab.paste("Apprentice", records.apprentice)
  tab.paste("Employer", records.employer)
  tab.type("Applying for", "Step {records.step.number}")
  tab.paste(role(:field, "Logbook"), records.logbook)
  tab.paste(role(:field, "Timesheets"), records.timesheets)
}

pub fn add_apprentice(tab: BrowserTab, records: Records) {
  start_review(tab, records)
  tab.click("Match the records")
}

// Opens a tab, and matches these records in it.
pub fn open_with(records: Records) -> BrowserTab {
  tab = open_tab("/")
  add_apprentice(tab, records)
  tab
}

pub fn grant(tab: BrowserTab) {
  for target in ["Grant the raise", "Grant it"] { tab.click(target) }
}

// Apprentice A's day of June 15 is dated Saturday the 13th. That's accepted by itself, and Step 2
// is granted.
pub fn granted_with_saturday() -> BrowserTab {
  tab = open_with(misdated("6/15/26", "6/13/26"))
  for target in ["Sat Jun 13, Other site work, 8 hours", "Settle with a note…"] {
    tab.click(target)
  }

  record(tab, "Accept the logbook")
  tab.click("Grant the raise")
  expect tab.is_visible("Grant Step 2, and close her records through June 14, 2026?")
  tab.click("Grant it")
  tab
}

pub fn match_records(tab: BrowserTab, records: Records) {
  replace_records(tab, records.logbook, records.timesheets)
  tab.click("Match the records")
}

// Goes to the list of apprentices, and reads it without its buttons and its badge.
pub fn caseload(tab: BrowserTab) -> List<Text> {
  tab.click("Apprentices")
  rows_of(tab, ".caseload").map(row => row.replace(" | Remove…", "").replace(" Now open |", " |"))
}

// Puts these in place of the open apprentice's records.
pub fn replace_records(tab: BrowserTab, logbook: Str, timesheets: Str) {
  tab.click("Records")
  for (box, text) in [("Logbook", logbook), ("Timesheets", timesheets)] {
    tab.type(role(:field, box), "")
    tab.paste(role(:field, box), text)
  }
}

// Settles a dispute in the way that the page suggests.
pub fn take_suggestion(tab: BrowserTab, dispute: Str) {
  tab.click("Settle: {dispute}")
  tab.click("Record decision")
}

pub fn offer(tab: BrowserTab) -> List<Text> { tab.texts(css(".take-all button")) }

pub fn take_all(tab: BrowserTab) {
  for target in [".take-all button", "dialog .primary"] { tab.click(css(target)) }
}

// The reasons of the open disputes.
pub fn disputes(tab: BrowserTab) -> List<Text> { tab.texts(css(".calls h3, .routine h3")) }

pub const repeat_warning = "This counts a line that repeats another. Check that both were worked."

// The page's toasts, and Stet's own messages, such as the one for a save that failed.
pub fn notices() -> Text { css(".toast, #notices > *") }

pub fn is_under_a_notice(tab: BrowserTab, target: Str) -> Bool {
  box = tab.bounding_box(target)
  tab.is_visible(notices()) and tab.bounding_boxes(notices()).any(it => it.overlaps(box))
}
