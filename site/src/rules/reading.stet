// Reads the two pasted records. A line that can't be read is reported, and never left out quietly.
import time { Date }
import ./columns { BadRow, Columns, cell_at, read_headings, two_columns_of_hours }
import ./dates { days_after, read_date, week_among }
import ./entries { Entry, Side }
import ./hours { Hours, read_hours }
import ./program { Kind, words_for }
import ./quoting { Row, lines_of, rows_of, separators }
import ./words { words_of }

pub data Problem { side: Side, line: Int, message: Text }
pub data Reading { entries: List<Entry> = [], problems: List<Problem> = [] }

// What becomes of one row.
type Fate = entry(Entry) | refused(Problem) | headings(Columns) | skipped

// The entries come out in order of date.
pub fn read_records(logbook: Str, timesheets: Str) -> Reading {
  spec rows = read_record(:logbook, logbook) + read_record(:timesheets, timesheets)

  // Every row's entry or refusal comes out just once, and nothing else does.
  claim is_permutation(
    result.entries.map(it => Entry { ..it, week_ending: it.date }),
    rows.filter_map(it => it.as_entry()).map(it => Entry { ..it, week_ending: it.date }),
  )
  claim result.problems == rows.filter_map(it => it.as_problem())

  fates = read_record(:logbook, logbook) + read_record(:timesheets, timesheets)
  found = fates.filter_map(it => it.as_entry())
  dates = found.filter(it => it.side() == :timesheets).map(it => it.date).sorted()
  var entries = found.map(it => Entry { ..it, week_ending: week_among(it.date, dates) })
  entries.sort_by(entry => entry.date.day_number())
  Reading { entries, problems: fates.filter_map(it => it.as_problem()) }
}

// One record's entries, each with the number of the line that it begins on.
pub fn numbered_entries(side: Side, text: Str) -> List<(Int, Entry)> {
  rows = rows_of(lines_of(text))
  var found = List<(Int, Entry)>()
  for at, fate in read_record(side, text) {
    if fate is :entry(entry) { found.push((rows[at].line, entry)) }
  }

  found
}

fn Fate.as_entry(self) -> Entry? {
  claim result == if self is :entry(found) { some(found) } else { none }

  if self is :entry(entry) { entry } else { none }
}

fn Fate.as_problem(self) -> Problem? {
  claim result == if self is :refused(found) { some(found) } else { none }

  if self is :refused(problem) { problem } else { none }
}

spec fn accounts_for(fate: Fate, row: Row, side: Side, layout: Columns) -> Bool {
  if fate is :refused(problem) {
    last_line = row.line + row.fields.sum(cell => cell.count("\n"))
    return problem.side == side and row.line <= problem.line <= last_line
  }

  not row.is_broken and does_justice(fate, row.cells(), side, layout)
}

spec fn does_justice(fate: Fate, cells: [Text], side: Side, layout: Columns) -> Bool {
  match fate {
    :entry(entry) =>
      entry.side() == side and read_hours(cell_at(cells, layout.hours)) == entry.hours
    :headings(_) => every cell in cells { not cell.bytes.any(byte => byte.is_digit()) }
    :skipped => may_be_skipped(cells, layout)
    :refused(_) => false
  }
}

// A blank line, a total with no date, or a line of 0 hours.
spec fn may_be_skipped(cells: [Text], layout: Columns) -> Bool {
  first = cells.first_where(cell => not cell.is_blank()) else return true
  if first.trim().lower_ascii() is "total" | "totals" | "subtotal" | "grand total" {
    read_date(cell_at(cells, layout.date)) is none
  } else {
    read_hours(cell_at(cells, layout.hours)) == 0
  }
}

// A row is read by the nearest headings above it.
spec fn layout_after(fates: [Fate]) -> Columns {
  match fates.last() {
    some(:headings(found)) => found
    some(_) => layout_after(fates[..fates.size - 1])
    none => Columns {}
  }
}

fn read_record(side: Side, text: Str) -> List<Fate> {
  spec pasted = rows_of(lines_of(text))

  // Each row becomes an entry with the hours that it gives, is refused by one of its own lines'
  // numbers, or is one of those that README.md says are skipped.
  claim result.size == pasted.size and every at, row in pasted {
    accounts_for(result[at], row, side, layout_after(result[..at]))
  }

  lines = lines_of(text)
  rows = rows_of(lines)
  var fates = List<Fate>(), layout = Columns {}
  for done, row in rows {
    invariant fates.size == done and layout == layout_after(fates)
    invariant every at in 0..done {
      accounts_for(fates[at], rows[at], side, layout_after(fates[..at]))
    }

    fate = fate_of(row, side, lines, layout)
    if fate is :headings(found) { layout = found }
    fates.push(fate)
  }

  fates
}

fn fate_of(row: Row, side: Side, lines: [Text], layout: Columns) -> Fate {
  claim accounts_for(result, row, side, layout)

  if row.is_broken {
    message = "A quotation mark is out of place, so the rest can't be read."
    return :refused(Problem { side, line: row.line, message })
  }

  if quotation_over_entry(row, lines, layout) is some(line) {
    message = "A quotation opens here and runs over another entry. Close it or take it out."
    return :refused(Problem { side, line, message })
  }

  read_row(side, row, layout) catch bad {
    :refused(Problem { side, line: row.line, message: bad.message })
  }
}

// If a quoted cell of this row has taken in an entry, returns the line where it opens.
fn quotation_over_entry(row: Row, lines: [Text], layout: Columns) -> Int? {
  claim if result is some(line) {
    row.line <= line <= row.line + row.fields.sum(cell => cell.count("\n"))
  }

  var opens: Int = row.line
  for at, cell in row.fields {
    closes = opens + cell.count("\n")
    spanned = lines[opens - 1..closes]

    // One of these lines has the row's own entry. That's the last, if the notes come first.
    others = if at < min(layout.date, layout.hours) {
      spanned[..spanned.size - 1]
    } else {
      spanned[1..]
    }

    if others.any(line => has_date_and_hours(line, layout)) { return opens }
    opens = closes
  }

  none
}

// This asks less than `read_entry` does, so that an entry with a slip in it, such as an unknown
// kind of work or 7:20 for its hours, doesn't pass for part of a note.
fn has_date_and_hours(line: Str, layout: Columns) -> Bool {
  unquoted = line.replace(`"`, "")
  separators.any(separator => {
    cells = unquoted.split(separator).list().map(cell => "{cell}")
    read_date(cell_at(cells, layout.date)) is not none
      and read_hours(cell_at(cells, layout.hours).replace(":", ".")) is not none | some(0)
  })
}

fn read_row(side: Side, row: Row, layout: Columns) -> Fate {
  claim if succeeds { does_justice(result, row.cells(), side, layout) }

  cells = row.cells()
  first = cells.first_where(cell => not cell.is_blank()) else return :skipped
  if first.trim().lower_ascii() is "total" | "totals" | "subtotal" | "grand total" {
    if read_date(cell_at(cells, layout.date)) is none { return :skipped }
    fail doubtful_total(first)
  }

  if read_headings(cells, side) is some(found) { return :headings(found) }
  if read_entry(side, row, layout) is some(entry) { :entry(entry) } else { :skipped }
}

// Returns none for a line of no hours, such as a day off.
fn read_entry(side: Side, row: Row, layout: Columns) -> Entry? {
  claim if succeeds {
    read_hours(cell_at(row.cells(), layout.hours)) == (result?.hours else 0)
  }

  claim if succeeds and result is some(entry) { entry.side() == side }

  cells = row.cells()
  written = date_in(cell_at(cells, layout.date))
  remark = layout.text_at(cells, layout.remark)
  if layout.more_hours.any(at => looks_like_hours(cell_at(cells, at))) {
    fail two_columns_of_hours()
  }

  if layout.remark < layout.hours
      and layout.pushed_along(cells, layout.hours).any(cell => looks_like_hours(cell)) {
    fail too_many_cells()
  }

  if has_stray_figure(cells, layout) {
    fail BadRow { message: "There are two figures for the hours. Write one, such as 7.5." }
  }

  hours = try hours_in(cell_at(cells, layout.hours))
  if total_label(side, cells, layout) is some(label) { fail doubtful_total(label) }

  subject = cell_at(cells, layout.subject)
  if side == :logbook {
    return Entry {
      source: :logged(kind_in(subject)),
      date: written,
      week_ending: written,
      hours,
      remark,
    }
  }

  date = if layout.dates_start_weeks { days_after(written, 6) } else { written }
  codes = layout.pay_codes.map(at => layout.text_at(cells, at))
  shown = if codes.is_empty() { remark } else { codes.filter(it => not it.is_empty()).join(", ") }
  Entry {
    source: if is_leave(row, layout) { :leave } else { :worked },
    date,
    week_ending: date,
    hours,
    job: if subject.is_empty() { "No job" } else { subject },
    remark: shown,
  }
}

// A subtotal may keep its date, and say what it is in place of the job or the pay code.
fn total_label(side: Side, cells: [Text], layout: Columns) -> Text? {
  subject = cell_at(cells, layout.subject)
  if subject.is_empty() { return copy cells.first_where(cell => names_total(cell)) }
  if names_total(subject) { return subject }

  // A logbook's fourth column is only a note.
  if side == :logbook and layout.hours_heading is none { return none }
  copy layout.pay_codes.map(at => cell_at(cells, at)).first_where(code => names_total(code))
}

// As in "Weekly total", "Total hours" or "Total for Mercy". A job can be at Total Wine.
fn names_total(cell: Str) -> Bool {
  words = words_of(cell)
  at = words.find_where(word => word is "total" | "totals" | "subtotal") else return false
  (words.get(at + 1) else "") is "" | "for" | "hours" | "hrs" | "week" | "this"
}

fn doubtful_total(label: Str) -> BadRow {
  BadRow { message: "This could be a total or an entry. Take it out, or reword “{label.trim()}”." }
}

// A number after the hours, under no heading, may be overtime or the end of "7,5".
fn has_stray_figure(cells: [Text], layout: Columns) -> Bool {
  next = layout.hours + 1
  is_unnamed = next >= layout.count or (next == layout.remark and not layout.has_remark_heading)
  filled =
    cells[min(next, cells.size)..].first_where(it => not it.is_blank() and read_hours(it) != 0)
  is_unnamed and filled is some(cell) and read_hours(cell) is some(1..=99_00)
}

// That includes 7:20, which can't be read exactly.
fn looks_like_hours(cell: Str) -> Bool { read_hours(cell.replace(":", ".")) is some(1..=168_00) }

fn too_many_cells() -> BadRow {
  BadRow {
    message: "This has more cells than there are headings. Take the commas out of its text.",
  }
}

fn date_in(cell: Str) -> Date {
  read_date(cell) else fail BadRow { message: "“{cell}” isn't a date such as 7/6/2026." }
}

fn hours_in(cell: Str) -> Hours? {
  if cell.is_empty() { fail BadRow { message: "The hours are missing." } }
  hundredths = read_hours(cell)
    else fail BadRow { message: "“{cell}” isn't a number of hours such as 7.5 or 7.33." }
  if hundredths == 0 { return none }
  Hours.of(hundredths) else fail BadRow { message: "The hours have to be from 0 to 168." }
}

fn kind_in(cell: Str) -> Kind {
  words = words_of(cell)
  kinds = Kind.all.filter(kind => words_for(kind).words().list().any(word => words.has(word)))

  match kinds {
    [kind] => kind
    [one, another, ..] => fail BadRow {
      message: "“{cell}” could be {one.label} or {another.label}. Name one.",
    }
    else => fail BadRow { message: "“{cell}” isn't one of the program's kinds of work." }
  }
}

const leave_words = [
  "holiday", "hol", "vacation", "vac", "sick", "pto", "leave", "bereavement", "jury", "personal",
]

const work_words = ["reg", "regular", "ot", "overtime", "worked"]

fn is_leave(row: Row, layout: Columns) -> Bool {
  cells = row.cells()
  if names_leave(cell_at(cells, layout.subject)) { return true }
  if layout.hours_heading is some(heading) and names_leave(heading) { return true }
  for at in layout.pay_codes {
    if means_leave(layout.text_at(cells, at)) { return true }

    // After a comma, "worked" may be the rest of the pay code. After a tab, it's another column.
    if not row.is_cut_at_commas() and means_leave(cell_at(cells, at)) { return true }

    // The date and the hours were in their places, so only text after both can have moved it.
    if at > max(layout.date, layout.hours) + 1
        and layout.pushed_along(cells, at).any(cell => means_leave(cell)) {
      fail too_many_cells()
    }
  }

  // Unless it's plain which column has the pay code, it may be in any.
  if layout.has_pay_code_heading
      or layout.pay_codes.any(at => means_work(layout.text_at(cells, at))) {
    return false
  }

  any at in 0..max(layout.count, layout.remark + 1) { names_leave(layout.text_at(cells, at)) }
}

fn means_work(pay_code: Str) -> Bool { words_of(pay_code).any(word => work_words.has(word)) }

fn means_leave(pay_code: Str) -> Bool {
  words_of(pay_code).any(word => leave_words.has(word)) and not means_work(pay_code)
}

// All of a job's name or a note has to be about leave, since a job can be at the Holiday Inn.
fn names_leave(cell: Str) -> Bool {
  words = words_of(cell)
    .filter(word => word is not "paid" | "pay" | "day" | "days" | "time" | "hours" | "hrs")
  not words.is_empty()
    and words.all(word => word is "holiday" | "hol" | "vacation" | "vac" | "sick" | "pto" | "leave")
}
