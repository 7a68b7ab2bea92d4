// Reads the two pasted records. A line that can't be read is reported, and never left out quietly.
import csv
import time { Date }
import ./columns { BadRow, Columns, cell_at, read_headings }
import ./dates { days_after, read_date, week_ending }
import ./entries { Entry, Side }
import ./hours { Hours, read_hours }
import ./program { Kind, words_for }
import ./quoting { lines_of, separators, strict_csv }
import ./words { words_of }

pub data Problem { side: Side, line: Int, message: Text }
pub data Reading { entries: List<Entry> = [], problems: List<Problem> = [] }

// The entries come out in order of date.
pub fn read_records(logbook: Str, timesheets: Str) -> Reading {
  var reading = Reading {}
  reading.add_record(:logbook, logbook)
  reading.add_record(:timesheets, timesheets)

  last_weekday = usual_last_weekday(reading.entries)
  for edit entry in reading.entries { entry.week_ending = week_ending(entry.date, last_weekday) }

  reading.entries.sort_by(entry => entry.date.day_number())
  reading
}

// Employers end their weeks on different days. With no timesheets to go by, it's Sunday.
fn usual_last_weekday(entries: [Entry]) -> Int {
  weekdays = entries.filter(it => it.side() == :timesheets).map(it => it.date.weekday())
  weekdays.max_by(day => weekdays.count(other => other == day)) else 7
}

fn Reading.add_record(edit self, side: Side, text: Str) {
  lines = lines_of(text)
  (strict, separator) = strict_csv(lines)
  var rows = csv.reader(strict, separator), layout = Columns {}
  loop {
    has_row = rows.next() catch error {
      // Text after a quotation is found where that closes, which may be lines below its start.
      line = if error.kind == :text_after_quote { rows.line } else { error.line }
      message = "A quotation mark is out of place, so the rest can't be read."
      return @problems.push(Problem { side, line, message })
    }

    if not has_row { return }
    if quotation_over_entry(rows, lines, layout) is some(line) {
      message = "A quotation opens here and runs over another entry. Close it or take it out."
      @problems.push(Problem { side, line, message })
      continue
    }

    @add_row(side, rows.row, edit layout) catch bad {
      @problems.push(Problem { side, line: rows.line, message: bad.message })
    }
  }
}

// If a quoted cell of the current row has taken in an entry, returns the line where it opens.
fn quotation_over_entry(rows: csv.Reader, lines: [Text], layout: Columns) -> Int? {
  var opens: Int = rows.line
  for at, cell in rows.row {
    closes = opens + cell.count("\n")
    spanned = lines[opens - 1..closes]

    // One of these lines has the row's own entry. That's the last, if the notes come first.
    others = if at < min(layout.date, layout.hours) {
      spanned[..spanned.size - 1]
    } else {
      spanned[1..]
    }

    if others.any(line => has_date_and_hours(line, layout)) { return opens }
    opens = closes
  }

  none
}

// This asks less than `read_entry` does, so that an entry with a slip in it, such as an unknown
// kind of work or 7:20 for its hours, doesn't pass for part of a note.
fn has_date_and_hours(line: Str, layout: Columns) -> Bool {
  unquoted = line.replace(`"`, "")
  separators.any(separator => {
    cells = unquoted.split(separator).list().map(cell => "{cell}")
    read_date(cell_at(cells, layout.date)) is not none
      and read_hours(cell_at(cells, layout.hours).replace(":", ".")) is not none | some(0)
  })
}

fn Reading.add_row(edit self, side: Side, row: [Text], edit layout: Columns) {
  // Tab can't be typed in the box, so a line that's added to a spreadsheet's rows has commas.
  cells: List<Text> = if row is [line] {
    line.split(',').list().map(cell => "{cell}")
  } else {
    copy row
  }

  first = cells.first_where(cell => not cell.is_blank()) else return
  if first.trim().lower_ascii() is "total" | "totals" | "subtotal" | "grand total" {
    if read_date(cell_at(cells, layout.date)) is none { return }
    fail BadRow {
      message: "This could be a total or an entry. Take it out, or reword “{first.trim()}”.",
    }
  }

  if read_headings(cells, side) is some(found) {
    layout = found
  } else if read_entry(side, cells, layout) is some(entry) {
    @entries.push(entry)
  }
}

// Returns none for a line of no hours, such as a day off.
fn read_entry(side: Side, cells: [Text], layout: Columns) -> Entry? {
  written = date_in(cell_at(cells, layout.date))
  remark = layout.text_at(cells, layout.remark)
  if has_stray_figure(cells, layout) {
    fail BadRow { message: "There are two figures for the hours. Write one, such as 7.5." }
  }

  hours = try hours_in(cell_at(cells, layout.hours))
  subject = cell_at(cells, layout.subject)
  if side == :logbook {
    return Entry {
      source: :logged(kind_in(subject)),
      date: written,
      week_ending: written,
      hours,
      remark,
    }
  }

  date = if layout.dates_start_weeks { days_after(written, 6) } else { written }
  codes = layout.pay_codes.map(at => layout.text_at(cells, at))
  shown = if codes.is_empty() { remark } else { codes.filter(it => not it.is_empty()).join(", ") }
  is_leave = codes.any(code => means_leave(code)) or names_leave(subject) or names_leave(shown)
  Entry {
    source: if is_leave { :leave } else { :worked },
    date,
    week_ending: date,
    hours,
    job: if subject.is_empty() { "No job" } else { subject },
    remark: shown,
  }
}

// A number after the hours, under no heading, may be overtime or the end of "7,5".
fn has_stray_figure(cells: [Text], layout: Columns) -> Bool {
  next = layout.hours + 1
  is_unnamed = next >= layout.count or (next == layout.remark and not layout.has_remark_heading)
  is_unnamed and read_hours(cell_at(cells, next)) is some(1..=99_00)
}

fn date_in(cell: Str) -> Date {
  read_date(cell) else fail BadRow { message: "“{cell}” isn't a date such as 7/6/2026." }
}

fn hours_in(cell: Str) -> Hours? {
  if cell.is_empty() { fail BadRow { message: "The hours are missing." } }
  hundredths = read_hours(cell)
    else fail BadRow { message: "“{cell}” isn't a number of hours such as 7.5 or 7.33." }
  if hundredths == 0 { return none }
  Hours.of(hundredths) else fail BadRow { message: "The hours have to be from 0 to 168." }
}

fn kind_in(cell: Str) -> Kind {
  words = words_of(cell)
  kinds = Kind.all.filter(kind => words_for(kind).words().list().any(word => words.has(word)))

  match kinds {
    [kind] => kind
    [one, another, ..] => fail BadRow {
      message: "“{cell}” could be {one.label} or {another.label}. Name one.",
    }
    else => fail BadRow { message: "“{cell}” isn't one of the program's kinds of work." }
  }
}

const leave_words = [
  "holiday", "hol", "vacation", "vac", "sick", "pto", "leave", "bereavement", "jury", "personal",
]

const work_words = ["reg", "regular", "ot", "overtime", "worked"]

fn means_leave(pay_code: Str) -> Bool {
  words = words_of(pay_code)
  words.any(word => leave_words.has(word)) and not words.any(word => work_words.has(word))
}

// All of a job's name or a note has to be about leave, since a job can be at the Holiday Inn.
fn names_leave(cell: Str) -> Bool {
  words = words_of(cell).filter(word => word is not "paid" | "pay" | "day" | "days" | "time")
  not words.is_empty()
    and words.all(word => word is "holiday" | "hol" | "vacation" | "vac" | "sick" | "pto" | "leave")
}
