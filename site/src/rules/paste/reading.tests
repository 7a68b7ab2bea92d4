import ../helpers as examples { SampleDay, july, logged }
import ../hours { figure }
import ../program { Kind }
import ./helpers { problems_in }

test "a logbook is read from a spreadsheet or a CSV file, with or without headings" {
  text = each(
    "7/6/26, EMT, 7.5, ran 3/4\" pipe, level 2",
    "Mon 7/6/26\tConduit and raceway\t7:30\tran 3/4\" pipe, level 2\r\n\t\t\t\r\nTotal\t\t7.5",
    "Hours,Notes,Date,Kind of work\n7.5,\"ran 3/4\"\" pipe, level 2\",2026-07-06,conduit",
    "Date\tKind\tHours\n7/5/26\toff\t0\n7/6/26, pipe, 7.5, ran 3/4\" pipe, level 2",
  )

  expected = logged(6, :conduit, 7_50, remark: "ran 3/4\" pipe, level 2")
  expect read_records(text, "") == Reading { entries: [expected] }
}

test "every bad line is reported by its number" {
  text = "7/6,wire,8\n\n7/7/26,lunch,8\n7/8/26,wire,-8\n7/9/26,wire\n7/9/26,wire,7:20\n7/10/26,control wiring,8"
  expect problems_in(text) == [
    "1: “7/6” isn't a date such as 7/6/2026.",
    "3: “lunch” isn't one of the program's kinds of work.",
    "4: The hours have to be from 0 to 168.",
    "5: The hours are missing.",
    "6: “7:20” isn't a number of hours such as 7.5 or 7.33.",
    "7: “control wiring” could be Wire and cable or Motors and controls. Name one.",
  ]
}

test "the hours that are read add up to those that were written" (days: List<(u8, Kind, Hours)>) {
  lines = days.map(((day, kind, hours)) => "{july(day)}\t{kind.label}\t{figure(hours)}")
  reading = read_records(lines.join("\n"), "")
  expect reading.problems.is_empty()
  for kind in Kind.all {
    found = reading.entries.filter(it => it.source == :logged(kind)).sum(it => it.hours)
    expect found == days.filter(it => it.1 == kind).sum(it => it.2)
  }
}

test "no text makes the reader panic" (logbook: Text, timesheets: Text) {
  _ = read_records(logbook, timesheets)
}

type Outcome = read | refused | skipped

// Each of these can be in either record. A slash stands for the separator.
table PastedRow | cells: Str                          | outcome: Outcome {
  plain         | "DAY/wire/HOURS"                    | :read
  ditto         | `DAY/wire/HOURS/"`                  | :read
  long_note     | "DAY/wire/HOURS/\"total\n\nhours\"" | :read
  total_note    | "DAY/wire/HOURS/total"              | :read
  blank         | ""                                  | :skipped
  spaces        | "  "                                | :skipped
  empty_cells   | "///"                               | :skipped
  headings      | "Date/Job type/Hours/Notes"         | :skipped
  total         | "Total//HOURS"                      | :skipped
  subtotal      | "/SUBTOTAL/HOURS"                   | :skipped
  grand_total   | "Grand total/wire/HOURS"            | :skipped
  day_off       | "DAY/off/0"                         | :skipped
  no_date       | "/wire/HOURS"                       | :refused
  no_hours      | "DAY/wire/"                         | :refused
  too_many      | "DAY/wire/169"                      | :refused
  two_figures   | "DAY/wire/HOURS HOURS"              | :refused
  dittos        | `"/other work/"/regular day`        | :refused
  prose         | "See the other side"                | :refused
}

test "in any mix of lines, each is an entry, is refused by its number, or is rightly skipped" (
  side: Side,
  rows: List<(PastedRow, SampleDay, Hours)>,
) {
  separator = each(",", ", ", "\t", ";", "|")
  var text = "", read = List<(Date, Hours)>(), refused = List<Int>(), has_notes = side == :logbook
  for (row, day, hours) in rows {
    // Until it's headed Notes, a timesheet's fourth column is its pay code.
    if row == :headings { has_notes = true }
    outcome = if not has_notes and row is :total_note | :long_note {
      Outcome.refused
    } else {
      row.outcome
    }

    if outcome == :read { read.push((july(day), hours)) }
    if outcome == :refused { refused.push(text.count("\n") + 1) }
    written = row.cells.replace("DAY", "{july(day)}").replace("HOURS", figure(hours))
    text += "{written.replace("/", separator)}\n"
  }

  found = if side == :logbook { read_records(text, "") } else { read_records("", text) }
  expect found.problems.map(it => (it.side, it.line)) == refused.map(line => (side, line))
  expect found.entries.map(it => (it.date, it.hours)) == read.sorted_by(it => it.0.day_number())
}

// Random text seldom gets past the first cell.
const scraps: List<Text> = [
  ",",
  ",",
  "\t",
  ";",
  "\n",
  "\r",
  `"`,
  `""`,
  " ",
  "7/6/26",
  "wire",
  "8",
  "0",
  "HOL",
  "Total",
  "é",
  "\u{feff}",
  "7/6/26,wire,8,",
  "\nDate,Job type,Notes,Hours\n",
  "\nDate,Job,OT,Notes,Pay code,St\n",
]

test "no jumble of cells, headings and quotation marks makes the reader panic" (picks: List<u8>) {
  text = picks.map(it => scraps[it % scraps.size]).join("")
  lines = read_records(text, text).problems.map(it => (it.side, it.line))

  // The form lists the problems by their lines.
  expect Set.of(lines).size == lines.size
}
