// Reads the two pasted records. A line that can't be read is reported, and never left out quietly.
import time { Date }
import ../dates { days_after, read_date }
import ../entries { Entry, Side }
import ../hours { Hours, read_hours }
import ./columns { BadRow, Columns, cell_at }
import ./figures { hours_of_row }
import ./headings { read_headings }
import ./kinds { kind_in }
import ./leave { is_leave }
import ./lines { Line }
import ./quoting { Row, lines_of, rows_of, separators }
import ./totals { is_total_row, refuse_subtotal }
import ./weeks { week_among }

pub data Problem { side: Side, line: Int, message: Text }
pub data Reading { entries: List<Entry> = [], problems: List<Problem> = [] }

// What becomes of one row.
type Fate = line(Line) | refused(Problem) | headings(Columns) | skipped

// Each line is put in its week, and the entries come out in order of date.
pub fn read_records(logbook: Str, timesheets: Str) -> Reading {
  spec rows = read_record(:logbook, logbook) + read_record(:timesheets, timesheets)

  // Every row's line or refusal comes out just once, and nothing else does.
  claim is_permutation(result.entries.map(it => Line.of(it)), rows.filter_map(it => it.as_line()))
  claim result.problems == rows.filter_map(it => it.as_problem())

  fates = read_record(:logbook, logbook) + read_record(:timesheets, timesheets)
  found = fates.filter_map(it => it.as_line())
  dates = found.filter(it => it.side() == :timesheets).map(it => it.date).sorted()
  var entries = found.map(it => it.in_week(week_among(it.date, dates)))
  prove entries.map(it => Line.of(it)) == found
  entries.sort_by(entry => entry.date.day_number())
  Reading { entries, problems: fates.filter_map(it => it.as_problem()) }
}

// One record's lines, each with its number in the paste.
pub fn numbered_lines(side: Side, text: Str) -> List<(Int, Line)> {
  rows = rows_of(lines_of(text))
  var found = List<(Int, Line)>()
  for at, fate in read_record(side, text) {
    if fate is :line(line) { found.push((rows[at].line, line)) }
  }

  found
}

fn Fate.as_line(self) -> Line? {
  claim result == if self is :line(found) { some(found) } else { none }

  if self is :line(line) { line } else { none }
}

fn Fate.as_problem(self) -> Problem? {
  claim result == if self is :refused(found) { some(found) } else { none }

  if self is :refused(problem) { problem } else { none }
}

spec fn accounts_for(fate: Fate, row: Row, side: Side, layout: Columns) -> Bool {
  if fate is :refused(problem) {
    last_line = row.line + row.fields.sum(cell => cell.count("\n"))
    return problem.side == side and row.line <= problem.line <= last_line
  }

  not row.is_broken and does_justice(fate, row.cells(), side, layout)
}

spec fn does_justice(fate: Fate, cells: [Text], side: Side, layout: Columns) -> Bool {
  match fate {
    :line(line) => line.side() == side and read_hours(cell_at(cells, layout.hours)) == line.hours
    :headings(_) => every cell in cells { not cell.bytes.any(byte => byte.is_digit()) }
    :skipped => may_be_skipped(cells, layout)
    :refused(_) => false
  }
}

// A blank line, a total with no date, or a line of 0 hours.
spec fn may_be_skipped(cells: [Text], layout: Columns) -> Bool {
  first = cells.first_where(cell => not cell.is_blank()) else return true
  if first.trim().lower_ascii() is "total" | "totals" | "subtotal" | "grand total" {
    read_date(cell_at(cells, layout.date)) is none
  } else {
    read_hours(cell_at(cells, layout.hours)) == 0
  }
}

// A row is read by the nearest headings above it.
spec fn layout_after(fates: [Fate]) -> Columns {
  match fates.last() {
    some(:headings(found)) => found
    some(_) => layout_after(fates[..fates.size - 1])
    none => Columns {}
  }
}

fn read_record(side: Side, text: Str) -> List<Fate> {
  spec pasted = rows_of(lines_of(text))

  // Each row becomes a line with the hours that it gives, is refused by one of its own lines'
  // numbers, or is one of those that README.md says are skipped.
  claim result.size == pasted.size and every at, row in pasted {
    accounts_for(result[at], row, side, layout_after(result[..at]))
  }

  lines = lines_of(text)
  rows = rows_of(lines)
  var fates = List<Fate>(), layout = Columns {}
  for done, row in rows {
    invariant fates.size == done and layout == layout_after(fates)
    invariant every at in 0..done {
      accounts_for(fates[at], rows[at], side, layout_after(fates[..at]))
    }

    fate = fate_of(row, side, lines, layout)
    if fate is :headings(found) { layout = found }
    fates.push(fate)
  }

  fates
}

fn fate_of(row: Row, side: Side, lines: [Text], layout: Columns) -> Fate {
  claim accounts_for(result, row, side, layout)

  if row.is_broken {
    message = "A quotation mark is out of place, so the rest can't be read."
    return :refused(Problem { side, line: row.line, message })
  }

  if quotation_over_entry(row, lines, layout) is some(line) {
    message = "A quotation opens here and runs over another entry. Close it or take it out."
    return :refused(Problem { side, line, message })
  }

  read_row(side, row, layout) catch bad {
    :refused(Problem { side, line: row.line, message: bad.message })
  }
}

// If a quoted cell of this row has taken in an entry, returns the line where it opens.
fn quotation_over_entry(row: Row, lines: [Text], layout: Columns) -> Int? {
  claim if result is some(line) {
    row.line <= line <= row.line + row.fields.sum(cell => cell.count("\n"))
  }

  var opens: Int = row.line
  for at, cell in row.fields {
    closes = opens + cell.count("\n")
    spanned = lines[opens - 1..closes]

    // One of these lines has the row's own entry. That's the last, if the notes come first.
    others = if at < min(layout.date, layout.hours) {
      spanned[..spanned.size - 1]
    } else {
      spanned[1..]
    }

    if others.any(line => has_date_and_hours(line, layout)) { return opens }
    opens = closes
  }

  none
}

// This asks less than `read_line` does, so that an entry with a slip in it, such as an unknown
// kind of work or 7:20 for its hours, doesn't pass for part of a note.
fn has_date_and_hours(line: Str, layout: Columns) -> Bool {
  unquoted = line.replace(`"`, "")
  separators.any(separator => {
    cells = unquoted.split(separator).list().map(cell => "{cell}")
    read_date(cell_at(cells, layout.date)) is not none
      and read_hours(cell_at(cells, layout.hours).replace(":", ".")) is not none | some(0)
  })
}

fn read_row(side: Side, row: Row, layout: Columns) -> Fate {
  claim if succeeds { does_justice(result, row.cells(), side, layout) }

  cells = row.cells()
  first = cells.first_where(cell => not cell.is_blank()) else return :skipped
  if is_total_row(first, cells, layout) { return :skipped }
  if read_headings(cells, side) is some(found) { return :headings(found) }
  if read_line(side, row, layout) is some(line) { :line(line) } else { :skipped }
}

// Returns none for a line of no hours, such as a day off.
fn read_line(side: Side, row: Row, layout: Columns) -> Line? {
  claim if succeeds {
    read_hours(cell_at(row.cells(), layout.hours)) == (result?.hours else 0)
  }

  claim if succeeds and result is some(line) { line.side() == side }

  cells = row.cells()
  date = date_in(cell_at(cells, layout.date))
  hours = try hours_of_row(cells, layout)
  refuse_subtotal(side, cells, layout)
  match side {
    :logbook => logbook_line(cells, layout, date, hours)
    :timesheets => timesheet_line(row, cells, layout, date, hours)
  }
}

fn logbook_line(cells: [Text], layout: Columns, date: Date, hours: Hours) -> Line {
  Line {
    source: :logged(kind_in(cell_at(cells, layout.subject))),
    date,
    hours,
    remark: layout.text_at(cells, layout.remark),
  }
}

// Its remark is its pay codes, or its note if the timesheets have no column for those.
fn timesheet_line(row: Row, cells: [Text], layout: Columns, written: Date, hours: Hours) -> Line {
  job = cell_at(cells, layout.subject)
  codes = layout.pay_codes.map(at => layout.text_at(cells, at))
  Line {
    source: if is_leave(row, cells, layout) { :leave } else { :worked },
    date: if layout.dates_start_weeks { days_after(written, 6) } else { written },
    hours,
    job: if job.is_empty() { "No job" } else { job },
    remark: if codes.is_empty() {
      layout.text_at(cells, layout.remark)
    } else {
      codes.filter(it => not it.is_empty()).join(", ")
    },
  }
}

fn date_in(cell: Str) -> Date {
  read_date(cell) else fail BadRow { message: "“{cell}” isn't a date such as 7/6/2026." }
}
