// Reads the two pasted records. A line that can't be read is reported, and never left out quietly.
import csv
import time { Date }
import ./columns { BadRow, Columns, cell_at, read_headings }
import ./dates { days_after, read_date, week_ending }
import ./entries { Entry, Side, Source }
import ./hours { Hours, read_hours }
import ./program { Kind }

pub data Problem { side: Side, line: Int, message: Text }
pub data Reading { entries: List<Entry> = [], problems: List<Problem> = [] }

// The entries come out in order of date.
pub fn read_records(logbook: Str, timesheets: Str) -> Reading {
  var reading = Reading {}
  reading.add_record(:logbook, logbook)
  reading.add_record(:timesheets, timesheets)

  last_weekday = usual_last_weekday(reading.entries)
  for edit entry in reading.entries { entry.week_ending = week_ending(entry.date, last_weekday) }

  reading.entries.sort_by(entry => entry.date.day_number())
  reading
}

// Employers end their weeks on different days. With no timesheets to go by, it's Sunday.
fn usual_last_weekday(entries: [Entry]) -> Int {
  weekdays = entries.filter(it => it.side() == :timesheets).map(it => it.date.weekday())
  weekdays.max_by(day => weekdays.count(other => other == day)) else 7
}

fn Reading.add_record(edit self, side: Side, text: Str) {
  separator = csv.guess_separator(text)
  repaired =
    csv.repair(text, separator, csv.Leniency { quotes: :allow_bare, trim_around_quotes: true })
  var rows = csv.reader(repaired, separator), layout = Columns {}
  loop {
    has_row = rows.next() catch error {
      message = "A quotation mark is out of place, so the rest can't be read."
      return @problems.push(Problem { side, line: error.line, message })
    }

    if not has_row { return }
    @add_row(side, rows.row, edit layout) catch bad {
      @problems.push(Problem { side, line: rows.line, message: bad.message })
    }
  }
}

fn Reading.add_row(edit self, side: Side, row: [Text], edit layout: Columns) {
  // Tab can't be typed in the box, so a line that's added to a spreadsheet's rows has commas.
  cells: List<Text> = if row is [line] {
    line.split(',').list().map(cell => "{cell}")
  } else {
    copy row
  }

  first = cells.first_where(cell => not cell.is_blank()) else return
  if first.trim().lower_ascii() is "total" | "totals" | "subtotal" | "grand total" { return }

  if read_headings(cells, side) is some(found) {
    layout = found
  } else if read_entry(side, cells, layout) is some(entry) {
    @entries.push(entry)
  }
}

// Returns none for a line of no hours, such as a day off.
fn read_entry(side: Side, cells: [Text], layout: Columns) -> Entry? {
  written = date_in(cell_at(cells, layout.date))
  remark = layout.remark_in(cells)
  if has_stray_figure(cells, layout) {
    fail BadRow { message: "There are two figures for the hours. Write one, such as 7.5." }
  }

  hours = try hours_in(cell_at(cells, layout.hours))
  subject = cell_at(cells, layout.subject)
  if side == :logbook {
    return Entry {
      source: :logged(kind_in(subject)),
      date: written,
      week_ending: written,
      hours,
      remark,
    }
  }

  date = if layout.dates_start_weeks { days_after(written, 6) } else { written }
  source: Source = if names_leave(subject) or names_leave(remark) { :leave } else { :worked }
  Entry {
    source,
    date,
    week_ending: date,
    hours,
    job: if subject.is_empty() { "No job" } else { subject },
    remark,
  }
}

// A number after the hours, under no heading, may be overtime or the end of "7,5".
fn has_stray_figure(cells: [Text], layout: Columns) -> Bool {
  next = layout.hours + 1
  is_unnamed = next >= layout.count or (next == layout.remark and not layout.has_remark_heading)
  is_unnamed and read_hours(cell_at(cells, next)) is some(1..=99_00)
}

fn date_in(cell: Str) -> Date {
  read_date(cell) else fail BadRow { message: "“{cell}” isn't a date such as 7/6/2026." }
}

fn hours_in(cell: Str) -> Hours? {
  if cell.is_empty() { fail BadRow { message: "The hours are missing." } }
  hundredths = read_hours(cell)
    else fail BadRow { message: "“{cell}” isn't a number of hours such as 7.5 or 7.33." }
  if hundredths == 0 { return none }
  Hours.of(hundredths) else fail BadRow { message: "The hours have to be from 0 to 168." }
}

fn kind_in(cell: Str) -> Kind {
  words = words_of(cell)
  kinds = Kind.all.filter(kind => {
    kind.stems.words().list().any(stem => words.any(word => word.starts_with(stem)))
  })

  match kinds {
    [kind] => kind
    [one, another, ..] => fail BadRow {
      message: "“{cell}” could be {one.label} or {another.label}. Name one.",
    }
    else => fail BadRow { message: "“{cell}” isn't one of the program's kinds of work." }
  }
}

// The whole cell has to be about leave, since a job can be at the Holiday Inn.
fn names_leave(cell: Str) -> Bool {
  words = words_of(cell).filter(word => word is not "paid" | "pay" | "day" | "days" | "time")
  not words.is_empty()
    and words.all(word => word is "holiday" | "hol" | "vacation" | "vac" | "sick" | "pto" | "leave")
}

// The runs of letters in a text, in lower case.
pub fn words_of(text: Str) -> List<Text> {
  var spaced = ""
  for letter in text.lower_ascii().chars {
    spaced.push_char(if letter is 'a'..='z' { letter } else { ' ' })
  }

  spaced.words().list().map(word => "{word}")
}
