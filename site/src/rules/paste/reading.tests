import ../dates { week_ending }
import ../entries { Source }
import ../helpers { SampleDay, holiday, july, logged, paid }
import ../hours { figure }
import ../program { Kind }

fn problems_in(logbook: Str, timesheets: Str = "") -> List<Text> {
  read_records(logbook, timesheets).problems.map(it => "{it.line}: {it.message}")
}

test "a logbook is read from a spreadsheet or a CSV file, with or without headings" {
  text = each(
    "7/6/26, EMT, 7.5, ran 3/4\" pipe, level 2",
    "Mon 7/6/26\tConduit and raceway\t7:30\tran 3/4\" pipe, level 2\r\n\t\t\t\r\nTotal\t\t7.5",
    "Hours,Notes,Date,Kind of work\n7.5,\"ran 3/4\"\" pipe, level 2\",2026-07-06,conduit",
    "Date\tKind\tHours\n7/5/26\toff\t0\n7/6/26, pipe, 7.5, ran 3/4\" pipe, level 2",
  )

  expected = logged(6, :conduit, 7_50, remark: "ran 3/4\" pipe, level 2")
  expect read_records(text, "") == Reading { entries: [expected] }
}

test "days fall in the employer's weeks" {
  reading = read_records("7/11/26,wire,4\n7/10/26,wire,8", "7/10/26,Mercy Clinic,8")
  expect reading.entries.map(it => it.week_ending) == [july(10), july(10), july(17)]
}

test "a timesheet can be dated by the start of its week" {
  expect read_records("", "Week of,Job,Hours\n7/6/26,Mercy Clinic,40").entries == [paid(12, 40_00)]
}

test "holiday pay is leave, and the Holiday Inn is a job" {
  reading = read_records("", "7/12/26,Holiday,8\n7/12/26,Holiday Inn,8\n7/12/26,Depot,8,Sick pay")
  expect reading.entries[0] == holiday(12)
  expect reading.entries.map(it => it.source) == [:leave, :worked, :leave]
}

test "every bad line is reported by its number" {
  text = "7/6,wire,8\n\n7/7/26,lunch,8\n7/8/26,wire,-8\n7/9/26,wire\n7/9/26,wire,7:20\n7/10/26,control wiring,8"
  expect problems_in(text) == [
    "1: “7/6” isn't a date such as 7/6/2026.",
    "3: “lunch” isn't one of the program's kinds of work.",
    "4: The hours have to be from 0 to 168.",
    "5: The hours are missing.",
    "6: “7:20” isn't a number of hours such as 7.5 or 7.33.",
    "7: “control wiring” could be Wire and cable or Motors and controls. Name one.",
  ]
}

test "hours are never dropped from a second column, a decimal comma or an open quote" {
  expect problems_in("", timesheets: "Week ending,Job,Reg,OT\n7/12/26,Depot,40,6").size == 2
  expect problems_in("7/6/26,wire,7,5").size == 1
  expect problems_in("7/6/26,wire,8,\"level 2\n7/7/26,wire,8").size == 1
}

test "the hours that are read add up to those that were written" (days: List<(u8, Kind, Hours)>) {
  lines = days.map(((day, kind, hours)) => "{july(day)}\t{kind.label}\t{figure(hours)}")
  reading = read_records(lines.join("\n"), "")
  expect reading.problems.is_empty()
  for kind in Kind.all {
    found = reading.entries.filter(it => it.source == :logged(kind)).sum(it => it.hours)
    expect found == days.filter(it => it.1 == kind).sum(it => it.2)
  }
}

test "no text makes the reader panic" (logbook: Text, timesheets: Text) {
  _ = read_records(logbook, timesheets)
}

test "a payroll report may have numbers for pay codes, and a code for the job too" {
  found =
    read_records("", "W/E,Job code,Hours,Pay type\n7/12/26,2417,32,01\n7/12/26,2417,8,Holiday")
  expect found.entries.map(it => it.source) == [:worked, :leave]
}

// The ways in which a quotation mark gets into a note.
table Note   | written: Str                | meant: Str {
  plain      | "level 2"                   | "level 2"
  ditto      | `"`                         | `"`
  inches     | `bent 2"`                   | `bent 2"`
  pipe_size  | `3/4" EMT`                  | `3/4" EMT`
  quoted     | `"3/4"" EMT, "", level 2,"` | `3/4" EMT, ", level 2,`
  two_lines  | "\"level 2,\neast wing\""   | "level 2,\neast wing"
  ends_alone | "\"level 2\n\""             | "level 2"
  left_open  | `"big room`                 | ""
}

type NoteColumn = Int where 0 <= it <= 3

test "whatever the notes, every entry is read, or the quotation that's left open is named" (
  side: Side,
  days: List<(SampleDay, Hours, Note)>,
  note_column: NoteColumn,
) {
  separator = each(",", ", ", "\t", ";")
  var headings: List<Text> = ["Date", if side == :logbook { "Kind" } else { "Job" }, "Hours"]
  headings.insert(note_column, "Notes")
  var text = if note_column == 3 { "" } else { "{headings.join(separator)}\n" }
  var left_open = List<Int>()
  for (day, hours, note) in days {
    if note == :left_open { left_open.push(text.count("\n") + 1) }
    var cells: List<Text> = ["{july(day)}", "Conduit", figure(hours)]
    cells.insert(note_column, note.written)
    text += "{cells.join(separator)}\n"
  }

  text = text.replace("\n", each("\n", "\r\n", "\r"))
  found = if side == :logbook { read_records(text, "") } else { read_records("", text) }
  expect found.problems.first()?.line == left_open.first()
  if left_open.is_empty() {
    expect found.entries.map(it => (it.date, it.hours, it.remark))
      == days.sorted_by(it => it.0).map(((day, hours, note)) => (july(day), hours, "{note.meant}"))
  }
}

test "a quotation can't hide an entry that has a slip in it, or that's separated another way" {
  first = each(
    `7/6/26, wire, 8, "big`,
    `7/6/26, off, 0, "big`,
    `Total, , 8, "big`,
    "7/6/26\twire\t8\t\"big",
  )
  later = each(
    `7/7/26, lunch, 8, 2"`,
    `7/7/26, wire, 7:20, "`,
    `7/7/26, wire, 8"`,
    "7/7/26\twire\t8\t2\"",
  )
  expect problems_in("{first}\n{later}")
    == ["1: A quotation opens here and runs over another entry. Close it or take it out."]
}

test "the line that's named is the quotation's, and not its row's" {
  text = "7/6/26, wire, 8, \"level 2,\neast\", \"big\n7/7/26, wire, 8{each("", `, 2"`)}"
  expect read_records(text, "").problems.map(it => it.line) == [2]
}

test "a quoted note may have dates and numbers in it, and may begin with a comma" {
  note = each(
    "rooms\n101, 102, 103",
    "failed\n7/7/26, wire, 2nd try",
    "then\n7/7/26, off, 0",
    ", level 2",
  )
  expect read_records("7/6/26, wire, 8, \"{note}\"", "")
    == Reading { entries: [logged(6, :wiring, 8_00, remark: note)] }
}

test "ditto marks side by side are two cells" {
  text = "Date,Job,Notes,Kind,Hours\n7/6/26,\",\",wire,8".replace(",", each(",", ", ", "\t"))
  expect read_records(text, "") == Reading { entries: [logged(6, :wiring, 8_00, remark: `"`)] }
}

type Sense = leave | work | neither

table CodeWord | sense: Sense {
  holiday      | :leave
  hol          | :leave
  vacation     | :leave
  vac          | :leave
  sick         | :leave
  pto          | :leave
  leave        | :leave
  bereavement  | :leave
  jury         | :leave
  personal     | :leave
  reg          | :work
  regular      | :work
  ot           | :work
  overtime     | :work
  worked       | :work
  day          | :neither
  hvac         | :neither
  injury       | :neither
  holdover     | :neither
  other        | :neither
  region       | :neither
}

table PayHeading | text: Str {
  code           | "Pay code"
  kind           | "PAY TYPE"
  earning        | "Earning Code"
}

// Columns that could be taken for the pay code.
table Decoy | heading: Str {
  cost      | "Cost code"
  work      | "Work type"
  code      | "Code"
  notes     | "Notes"
}

type Code = List<CodeWord> where it.size <= 3

test "a line is leave just if its pay code says so, in any column and beside any others" (
  code: Code,
  heading: PayHeading,
  decoys: List<(u8, Decoy, CodeWord)>,
  places: [u8; 4],
) {
  names = code.map(it => it.name).join(each(" ", " - ", "/"))
  written = each(names, names.upper_ascii())
  var columns: List<(u8, Text, Text)> = [
    (places[0], "Week ending", "7/12/26"),
    (places[1], "Job", "Holiday Inn"),
    (places[2], "Hours", "8"),
    (places[3], heading.text, written),
  ]
  for (place, decoy, word) in decoys { columns.push((place, decoy.heading, word.name)) }
  columns.sort_by(it => it.0)

  headed = "{columns.map(it => it.1).join(",")}\n{columns.map(it => it.2).join(",")}"
  found = read_records("", each(headed, "7/12/26, Holiday Inn, 8, {written}"))
  senses = code.map(it => it.sense)
  expected: Source = if senses.has(:leave) and not senses.has(:work) { :leave } else { :worked }
  expect found.entries.map(it => (it.source, it.remark)) == [(expected, written)]
}

fn sources_under(headings: Str, cells: Str) -> List<Source> {
  text = "Week ending,Job,Hours,{headings}\n7/12/26,Mercy,8,{cells}"
  read_records("", text).entries.map(it => it.source)
}

test "with two columns of pay codes, either one can mean leave" {
  headings = each("Pay type,Earning code", "Earning code,Pay type", "PayCode,Pay_type:")
  expect sources_under(headings, each("Regular,HOL", "HOL,Regular")) == [:leave]
}

test "a vaguer heading gives the pay code, but a note or a code for the job doesn't" {
  expect sources_under("Cost code,{each("Code", "Type", "Earning")}", "16-100,Jury duty")
    == [:leave]
  heading = each("Notes", "Cost code", "Job type")
  expect sources_under(heading, "Jury room") == [:worked]
  expect sources_under(heading, "Holiday") == [:leave]
}

// The words that README.md lists. They're written out again, so that a slip in the code shows.
table listed_words(kind: Kind) -> Str {
  :conduit  => "conduit conduits raceway raceways pipe pipes piped piping emt tray trays"
  :wiring   => "wire wires wired wiring cable cables cabled cabling"
  :lighting => "light lights lighting device devices fixture fixtures"
  :panels   => "panel panels panelboard panelboards gear switchgear distribution"
  :controls => "motor motors control controls controller controllers ctrl"
  :alarm    => "alarm alarms"
  :other    => "other general material materials cleanup"
}

type Spelling = whole | capitals | longer | prefixed | just_fire
type Mentions = List<(Kind, u8, Spelling)> where it.size <= 3

test "a line is credited to a kind just if its whole words name that kind alone" (
  mentions: Mentions,
) {
  var cell = "", named = Set<Kind>()
  for (kind, choice, spelling) in mentions {
    words = listed_words(kind).words().list()
    word = words[choice % words.size]
    if spelling is :whole | :capitals { named.add(kind) }
    cell += match spelling {
      :whole => "{word} "
      :capitals => "{word.upper_ascii()}/"
      :longer => "{word}way "
      :prefixed => "sky{word} "
      :just_fire => "fire "
    }
  }

  found = read_records("7/6/26, {cell}, 8", "")
  outcome = (found.entries.filter_map(it => it.kind()), found.problems.map(it => it.line))
  expect outcome == if named.size == 1 { (named.keys(), []) } else { ([], [1]) }
}

test "a ditto mark and an inch mark in the next column don't shift the pay code" {
  notes = each(`",bent 2"`, `", bent 2"`, `", level 2",east`)
  expect sources_under("Memo,Notes,Pay code,Foreman", "{notes},HOL,Ray") == [:leave]
}

test "a line that begins with Total is refused if it has a date of its own, and else is skipped" {
  expect problems_in("", timesheets: "Job,Week ending,Hours\nTotal,7/12/26,40\nTotal,,40")
    == ["2: This could be a total or an entry. Take it out, or reword “Total”."]
  expect problems_in("Notes,Date,Kind,Hours\ntotal,7/6/26,wire,8").size == 1
}

test "a line of ditto marks isn't taken for headings because of its note" {
  expect problems_in("7/6/26, wire, 8\n\", Other work, \", regular day")
    == ["2: “\"” isn't a date such as 7/6/2026."]
}

test "headings with no column for the kind of work or the job are refused" {
  expect problems_in("Date,Hours", timesheets: "Week ending,Hours")
    == ["1: One of the headings has to be “kind”.", "1: One of the headings has to be “job”."]
}

type Outcome = read | refused | skipped

// Each of these can be in either record. A slash stands for the separator.
table PastedRow | cells: Str                          | outcome: Outcome {
  plain         | "DAY/wire/HOURS"                    | :read
  ditto         | `DAY/wire/HOURS/"`                  | :read
  long_note     | "DAY/wire/HOURS/\"total\n\nhours\"" | :read
  total_note    | "DAY/wire/HOURS/total"              | :read
  blank         | ""                                  | :skipped
  spaces        | "  "                                | :skipped
  empty_cells   | "///"                               | :skipped
  headings      | "Date/Job type/Hours/Notes"         | :skipped
  total         | "Total//HOURS"                      | :skipped
  subtotal      | "/SUBTOTAL/HOURS"                   | :skipped
  grand_total   | "Grand total/wire/HOURS"            | :skipped
  day_off       | "DAY/off/0"                         | :skipped
  no_date       | "/wire/HOURS"                       | :refused
  no_hours      | "DAY/wire/"                         | :refused
  too_many      | "DAY/wire/169"                      | :refused
  two_figures   | "DAY/wire/HOURS HOURS"              | :refused
  dittos        | `"/other work/"/regular day`        | :refused
  prose         | "See the other side"                | :refused
}

test "in any mix of lines, each is an entry, is refused by its number, or is rightly skipped" (
  side: Side,
  rows: List<(PastedRow, SampleDay, Hours)>,
) {
  separator = each(",", ", ", "\t", ";", "|")
  var text = "", read = List<(Date, Hours)>(), refused = List<Int>(), has_notes = side == :logbook
  for (row, day, hours) in rows {
    // Until it's headed Notes, a timesheet's fourth column is its pay code.
    if row == :headings { has_notes = true }
    outcome = if not has_notes and row is :total_note | :long_note {
      Outcome.refused
    } else {
      row.outcome
    }

    if outcome == :read { read.push((july(day), hours)) }
    if outcome == :refused { refused.push(text.count("\n") + 1) }
    written = row.cells.replace("DAY", "{july(day)}").replace("HOURS", figure(hours))
    text += "{written.replace("/", separator)}\n"
  }

  found = if side == :logbook { read_records(text, "") } else { read_records("", text) }
  expect found.problems.map(it => (it.side, it.line)) == refused.map(line => (side, line))
  expect found.entries.map(it => (it.date, it.hours)) == read.sorted_by(it => it.0.day_number())
}

type Weekday = Int where 1 <= it <= 7

test "if the timesheets all end on one day of the week, so does every week, or else on Sunday" (
  days: List<u8>,
  weeks: List<u8>,
  weekday: Weekday,
) {
  logbook = days.map(it => "{july(it)},wire,8")
  timesheets = weeks.map(it => "{week_ending(july(it), weekday)},Depot,8")
  found = read_records(logbook.join("\n"), timesheets.join("\n")).entries
  expect found.size == days.size + weeks.size
  for entry in found {
    expect time.days_between(entry.date, entry.week_ending) is 0..=6
    expect entry.week_ending.weekday() == if weeks.is_empty() { 7 } else { weekday }
  }
}

type DayInTenWeeks = Int where 0 <= it < 70

// She logs each of those days, and some on either side, against timesheets with these dates.
fn against_timesheets(dates: [Date]) -> List<Entry> {
  logbook = july(-10).through(july(80)).map(day => "{day},wire,8")
  read_records(logbook.join("\n"), dates.map(date => "{date},Depot,8").join("\n")).entries
}

test "on whatever days the timesheets end, a line is in the week of the earliest that covers it" (
  days: List<DayInTenWeeks>,
) {
  dates = days.map(july)
  for entry in against_timesheets(dates) {
    covering = dates.filter(date => days_after(date, -6).through(date).has(entry.date))
    if covering.min() is some(earliest) {
      expect entry.week_ending == dates.filter(it => it.iso_week() == earliest.iso_week()).max()
    } else {
      expect not dates.has(entry.week_ending)
      expect time.days_between(entry.date, entry.week_ending) is 0..=6
    }
  }
}

// Otherwise a raise that closed one week would close part of another.
test "no line is dated by the end of an earlier week than its own" (days: List<DayInTenWeeks>) {
  found = against_timesheets(days.map(july))
  for week in Set.of(found.map(it => it.week_ending)) {
    expect found.all(it => (it.date <= week) == (it.week_ending <= week))
  }
}

test "later timesheets don't move a week that ended before their days, even one that has none" (
  first: DayInTenWeeks,
  days: List<DayInTenWeeks>,
  later: List<DayInTenWeeks>,
) {
  dates = (days + [first]).map(july)
  before = against_timesheets(dates).filter(it => it.week_ending <= july(76))
  after = against_timesheets(dates + later.map(day => july(83 + day)))
  expect after[..before.size] == before
}

test "a title or a line of spaces above a spreadsheet's rows doesn't get them refused" {
  expect problems_in("  \n7/6/26\twire\t8") == []
  expect problems_in("Logbook\n7/6/26\twire\t8") == ["1: “Logbook” isn't a date such as 7/6/2026."]
}

test "a week's subtotal isn't read as a third job" {
  expect problems_in("", timesheets: "7/12/26,Mercy,24\n7/12/26,Depot,16\n7/12/26,Total,40")
    == ["3: This could be a total or an entry. Take it out, or reword “Total”."]
}

// The job and the pay code of a line that adds up others.
table Subtotal | job: Str             | code: Str {
  plain        | "Total"              | ""
  colon        | "TOTALS:"            | ""
  hyphen       | "Sub-total"          | ""
  weekly       | "Weekly total"       | "REG"
  hours        | "Total hours"        | ""
  of_week      | "Total for the week" | ""
  of_job       | "Mercy subtotal"     | ""
  for_job      | "Total for Mercy"    | ""
  no_job       | ""                   | "Total"
  of_codes     | "Mercy"              | "Total"
}

test "a dated subtotal never adds to the hours, however it's worded and wherever it stands" (
  subtotal: Subtotal,
  places: [u8; 4],
) {
  columns: List<(u8, List<Text>)> = [
    (places[0], ["Week ending", "7/12/26", "7/12/26"]),
    (places[1], ["Job", each("Mercy", "Total Wine"), subtotal.job]),
    (places[2], ["Hours", "8", "8"]),
    (places[3], [each("Pay code", "Earnings", "Type"), "REG", subtotal.code]),
  ]

  found = read_records("", pasted_from(columns))
  expect (found.entries.sum(it => it.hours), found.problems.map(it => it.line)) == (8_00, [3])
}

test "a line in the usual order is read the same with headings and without" (
  subtotal: Subtotal,
  other: Subtotal,
) {
  last = each(other.job, other.code, "OT", "HOL", "200 ft total", "Total Wine")
  separator = each(",", "\t")
  day = ["7/6/26", "wire", "8", last].join(separator)
  week = ["7/12/26", each("Mercy", subtotal.job), "8", last].join(separator)
  bare = read_records("\n{day}", "\n{week}")
  expect bare.entries.any(it => it.side() == :logbook)
  expect bare == read_records(
    "Date,Kind,Hours,Notes\n".replace(",", separator) + day,
    "Week ending,Job,Hours,Pay code\n".replace(",", separator) + week,
  )
}

// Lays out columns, each with its heading first, in the order of their places.
fn pasted_from(columns: [(u8, List<Text>)], separator: Str = ",") -> Text {
  ordered = columns.sorted_by(it => it.0)
  List.filled_by(columns[0].1.size, row => ordered.map(it => it.1[row]).join(separator)).join("\n")
}

test "straight time isn't dropped in favor of overtime" {
  expect problems_in(
    "",
    timesheets: "Week ending,Job,ST,OT\n7/12/26,Mercy,40,6\n7/19/26,Mercy,40,0",
  ).size == 2
}

test "a room's number in a note isn't taken for the hours" {
  expect problems_in("Date,Kind,Notes,Hours\n7/6/26,wire,rooms 4, 5, and 6,8").size == 1
}

const hours_headings: List<Text> = [
  "Hours", "Hrs.", "Hours:", "Reg", "Reg.", "ST", "S/T", "Straight time", "OT", "O/T", "O.T.",
  "Overtime", "Over-time", "OT_Hours", "DT", "Double time", "Holiday", "PTO", "Vac.",
]

// Columns that hold no hours, each with a cell.
const other_columns: List<(Text, Text)> = [
  ("Rate", "24.50"), ("Rate/hr", "24.50"), ("$/hr", "24"), ("ST rate", "24"), ("Emp #", "17"),
  ("St", "PA"), ("Holiday?", "no"), ("Floor", "2"), ("DT", "0"),
]

test "a line with hours in two columns is refused, however they're headed" (
  headings: (u8, u8),
  hours: (Hours, Hours),
  places: [u8; 4],
) {
  columns: List<(u8, List<Text>)> = [
    (places[0], ["Week ending", "7/12/26"]),
    (places[1], ["Job", "Mercy"]),
    (places[2], [hours_headings[headings.0 % hours_headings.size], figure(hours.0)]),
    (places[3], [hours_headings[headings.1 % hours_headings.size], figure(hours.1)]),
  ]

  expect problems_in("", timesheets: pasted_from(columns)) != []
}

test "overtime is never read as all of a line's hours, whatever the rest are called" {
  text = "Week ending,Job,{each("Normal", "Base", "")},OT\n7/12/26,Mercy,40,{each(0, 6)}"
  expect problems_in("", timesheets: text).size == 1
}

test "a figure that isn't hours doesn't get its line refused" (places: [u8; 4]) {
  (heading, cell) = other_columns[each(0..other_columns.size)]
  columns: List<(u8, List<Text>)> = [
    (places[0], ["Week ending", "7/12/26"]),
    (places[1], ["Job", "Mercy Clinic"]),
    (places[2], ["Hours", "40"]),
    (places[3], [heading, cell]),
  ]

  expect read_records("", pasted_from(columns)) == Reading { entries: [paid(12, 40_00)] }
}

test "a second figure under no heading is refused, even after empty cells or zeros" (
  are_zeros: List<Bool>,
) {
  between = are_zeros.map(is_zero => if is_zero { "0," } else { "," }).join("")
  expect problems_in("", timesheets: "7/12/26,Mercy,40,{between}6").size == 1
}

test "whatever commas and numbers a note has before the hours, they're read right or refused" (
  rooms: List<u8?>,
) {
  note = rooms.map(room => if room is some(number) { "{number}" } else { "hall" }).join(", ")
  found = read_records("Date,Kind,Notes,Hours\n7/6/26,wire,{note},7.5", "")
  expect found.entries.map(it => Int(it.hours)) == [7_50]
    or (rooms.size > 1 and found.problems.size == 1)
}

test "a holiday isn't taken for work under the heading Earnings" {
  expect sources_under("Earnings", "HOL") == [:leave]
}

test "a note in a spreadsheet's fifth column doesn't turn a holiday into work" {
  found = read_records("", "7/12/26\tMercy\t8\tHOL\tpaid at regular rate")
  expect found.entries.map(it => it.source) == [:leave]
}

test "a line that says it's leave is leave, whatever that column is called" (places: [u8; 5]) {
  (heading, code) = each(
    ("Earnings", "Jury duty"),
    ("Pay codes", "Bereavement"),
    ("Earn_Code", "Personal day"),
    ("EarnType", "Holiday - Labor Day"),
    ("Payroll item", "Holiday pay"),
    ("Description", "VAC"),
    ("", "PTO"),
  )

  columns: List<(u8, List<Text>)> = [
    (places[0], ["Week ending", "7/12/26", "7/12/26"]),
    (places[1], ["Job", "Holiday Inn", "Holiday Inn"]),
    (places[2], ["Hours", "32", "8"]),
    (places[3], [heading, "Hourly", code]),
    (places[4], [each("Union code", "Notes", "Local"), "L5", "L5"]),
  ]

  expect read_records("", pasted_from(columns)).entries.map(it => it.source) == [:worked, :leave]
}

test "hours are leave if that's all their heading says" {
  (heading, source) = each(
    ("Holiday hours", Source.leave),
    ("PTO hrs", Source.leave),
    ("Hours less holiday", Source.worked),
  )
  found = read_records("", "Week ending,Job,{heading}\n7/12/26,Mercy,8")
  expect found.entries.map(it => it.source) == [source]
}

test "no note in another column turns leave into work, or work into leave" (note: Code) {
  (code, source) = each(("HOL", Source.leave), ("Jury duty", Source.leave), ("REG", Source.worked))
  words = note.map(it => it.name).join(", ")
  found = read_records(
    "",
    each(
      "7/12/26\tMercy\t8\t{code}\t{words}",
      "Week ending\tJob\tHours\tPay code\n7/12/26\tMercy\t8\t{code}\t{words}",
      "Week ending,Job,Hours,Pay code,Notes\n7/12/26,Mercy,8,{code},{words}",
    ),
  )
  expect found.entries.map(it => it.source) == [source]
}

test "leave is never taken for work when a note's commas push its pay code along" (note: Code) {
  (heading, cell) = each(("", ""), (",Foreman", ",Ray"))
  cells = "{note.map(it => it.name).join(", ")},{each("HOL", "Jury duty")}{cell}"
  found = sources_under("Notes,Pay code{heading}", cells)
  expect found == [:leave] or (note.size > 1 and found == [])
}

test "a timesheet isn't dated by its pay day" {
  text = "Pay date,Period end,Job,Hours\n7/17/26,7/12/26,Mercy Clinic,40"
  expect read_records("", text).entries == [paid(12, 40_00)]
}

test "conduit on a light commercial job isn't credited as lighting" {
  text = "Date,Hours,Type of job,Type of work\n7/6/26,8,Light commercial,Conduit"
  expect read_records(text, "").entries.map(it => it.source) == [:logged(:conduit)]
}

test "a timesheet is in its own week, whatever other dates are beside it" (places: [u8; 4]) {
  (heading, date) = each(
    ("Week ending", 12),
    ("W/E", 12),
    ("W.E.", 12),
    ("Period end", 12),
    ("End date", 12),
    ("To date", 12),
    ("Date", 12),
    ("Week ending (starts Monday)", 12),
    ("Week of", 6),
    ("Week commencing", 6),
    ("Week begin", 6),
    ("Begin date", 6),
    ("From date", 6),
    ("Start date", 6),
    ("Period start", 6),
  )

  columns: List<(u8, List<Text>)> = [
    (places[0], [each("Pay date", "Check date", "Date paid"), "7/17/26"]),
    (places[1], [heading, "{july(date)}"]),
    (places[2], ["Job", "Mercy Clinic"]),
    (places[3], ["Hours", "40"]),
  ]

  expect read_records("", pasted_from(columns)) == Reading { entries: [paid(12, 40_00)] }
}

// Headings for a timesheet's date, from the best to the worst, and whether each starts its week.
const date_headings: List<(List<Text>, Bool)> = [
  (["Week ending", "W/E", "W.E.", "Week end date", "Pay week ending", "Wk ending"], false),
  (["Week of", "Week starting", "Week start date", "Week commencing"], true),
  (["End date", "Ending date", "To date", "Date to", "Thru date"], false),
  (["Start date", "Begin date", "From date", "Date from"], true),
  (["Pay period ending", "Period end", "Pay period end date", "Period to"], false),
  (["Pay period start", "Period beginning", "Period start date"], true),
  (["Pay date", "Check date", "Payment date", "Date submitted"], false),
]

test "of any date columns in any order, the best gives a timesheet's week" (
  first: (u8, u8, u8),
  others: List<(u8, u8, u8)>,
  places: [u8; 2],
) {
  var columns: List<(u8, List<Text>)> = [(places[0], ["Job", "Mercy"]), (places[1], ["Hours", "8"])]
  var ranks = List<Int>()
  for (choice, wording, place) in [first] + others {
    rank = Int(choice) % date_headings.size
    (headings, is_start) = date_headings[rank]
    ranks.push(rank)

    // Each rank has a week of its own.
    date = july(12 + rank * 7 - if is_start { 6 } else { 0 })
    columns.push((place, [headings[wording % headings.size], "{date}"]))
  }

  best = ranks.min() else never
  expect read_records("", pasted_from(columns))
    == Reading { entries: [paid(12 + best * 7, 8_00, job: "Mercy")] }
}

test "a column that's about the week, and has no date, doesn't win" (places: [u8; 3]) {
  (heading, cell) = each(("Week no.", "28"), ("Week #", "28"), ("Day of week", "Sun"))
  columns: List<(u8, List<Text>)> = [
    (places[0], [heading, cell]),
    (places[1], ["Period ending", "7/12/26"]),
    (places[2], ["Job", "Mercy Clinic"]),
    (places[2], [each("Hours", "Week total", "Hours to date"), "40"]),
  ]

  expect read_records("", pasted_from(columns)) == Reading { entries: [paid(12, 40_00)] }
}

test "a day has its own date and kind of work, whatever columns are beside them" (places: [u8; 4]) {
  (decoy, cell) = each(
    ("Job type", "Light commercial"),
    ("Kind of project", "Distribution center"),
    ("Work site", "General Hospital"),
    ("Date signed", "7/31/26"),
  )

  columns: List<(u8, List<Text>)> = [
    (places[0], [decoy, cell]),
    (places[1], [each("Date", "Work date"), "7/6/26"]),
    (places[2], [each("Kind of work", "Type of work", "Work"), "Conduit"]),
    (places[3], [each("Hours", "Work hours"), "8"]),
  ]

  expect read_records(pasted_from(columns), "").entries.map(it => (it.date, it.source))
    == [(july(6), :logged(:conduit))]
}

// Random text seldom gets past the first cell.
const scraps: List<Text> = [
  ",",
  ",",
  "\t",
  ";",
  "\n",
  "\r",
  `"`,
  `""`,
  " ",
  "7/6/26",
  "wire",
  "8",
  "0",
  "HOL",
  "Total",
  "é",
  "\u{feff}",
  "7/6/26,wire,8,",
  "\nDate,Job type,Notes,Hours\n",
  "\nDate,Job,OT,Notes,Pay code,St\n",
]

test "no jumble of cells, headings and quotation marks makes the reader panic" (picks: List<u8>) {
  text = picks.map(it => scraps[it % scraps.size]).join("")
  lines = read_records(text, text).problems.map(it => (it.side, it.line))

  // The form lists the problems by their lines.
  expect Set.of(lines).size == lines.size
}

test "the limits that README.md gives for leave and for unread columns" {
  expect sources_under("Pay code", each("Holiday - not worked", "HOL, regular rate")) == [:worked]
  expect sources_under("Pay code,Description", "03,Holiday") == [:worked]
  expect sources_under("Pay code", "HOL\n7/12/26,Depot,8,\"") == [:leave, :worked]
  expect read_records("7/6/26,wire,80", "") == Reading { entries: [logged(6, :wiring, 80_00)] }
  expect read_records(
    "Date,Kind,Hours,Notes\n7/6/26,wire,7,5",
    "Week,Job,Hours,Extra\n7/12/26,A,40,6",
  ) == Reading { entries: [logged(6, :wiring, 7_00, remark: "5"), paid(12, 40_00, job: "A")] }
}
