import test_tabs { css }
import ../../helpers as page_helpers { accounts, ann, disputes, open_with, total_confirmed }
import ../entries { Source }
import ../helpers as examples { holiday }
import ./helpers { pasted_from, sources_under }
import ./reading { read_records }

test "holiday pay is leave, and the Holiday Inn is a job" {
  reading = read_records("", "7/12/26,Holiday,8\n7/12/26,Holiday Inn,8\n7/12/26,Depot,8,Sick pay")
  expect reading.entries[0] == holiday(12)
  expect reading.entries.map(it => it.source) == [:leave, :worked, :leave]
}

test "a payroll report may have numbers for pay codes, and a code for the job too" {
  found =
    read_records("", "W/E,Job code,Hours,Pay type\n7/12/26,2417,32,01\n7/12/26,2417,8,Holiday")
  expect found.entries.map(it => it.source) == [:worked, :leave]
}

type Sense = leave | work | neither

table CodeWord | sense: Sense {
  holiday      | :leave
  hol          | :leave
  vacation     | :leave
  vac          | :leave
  sick         | :leave
  pto          | :leave
  leave        | :leave
  bereavement  | :leave
  jury         | :leave
  personal     | :leave
  reg          | :work
  regular      | :work
  ot           | :work
  overtime     | :work
  worked       | :work
  day          | :neither
  hvac         | :neither
  injury       | :neither
  holdover     | :neither
  other        | :neither
  region       | :neither
}

table PayHeading | text: Str {
  code           | "Pay code"
  kind           | "PAY TYPE"
  earning        | "Earning Code"
}

// Columns that could be taken for the pay code.
table Decoy | heading: Str {
  cost      | "Cost code"
  work      | "Work type"
  code      | "Code"
  notes     | "Notes"
}

type Code = List<CodeWord> where it.size <= 3

test "a line is leave just if its pay code says so, in any column and beside any others" (
  code: Code,
  heading: PayHeading,
  decoys: List<(u8, Decoy, CodeWord)>,
  places: [u8; 4],
) {
  names = code.map(it => it.name).join(each(" ", " - ", "/"))
  written = each(names, names.upper_ascii())
  var columns: List<(u8, Text, Text)> = [
    (places[0], "Week ending", "7/12/26"),
    (places[1], "Job", "Holiday Inn"),
    (places[2], "Hours", "8"),
    (places[3], heading.text, written),
  ]
  for (place, decoy, word) in decoys { columns.push((place, decoy.heading, word.name)) }
  columns.sort_by(it => it.0)

  headed = "{columns.map(it => it.1).join(",")}\n{columns.map(it => it.2).join(",")}"
  found = read_records("", each(headed, "7/12/26, Holiday Inn, 8, {written}"))
  senses = code.map(it => it.sense)
  expected: Source = if senses.has(:leave) and not senses.has(:work) { :leave } else { :worked }
  expect found.entries.map(it => (it.source, it.remark)) == [(expected, written)]
}

test "with two columns of pay codes, either one can mean leave" {
  headings = each("Pay type,Earning code", "Earning code,Pay type", "PayCode,Pay_type:")
  expect sources_under(headings, each("Regular,HOL", "HOL,Regular")) == [:leave]
}

test "a vaguer heading gives the pay code, but a note or a code for the job doesn't" {
  expect sources_under("Cost code,{each("Code", "Type", "Earning")}", "16-100,Jury duty")
    == [:leave]
  heading = each("Notes", "Cost code", "Job type")
  expect sources_under(heading, "Jury room") == [:worked]
  expect sources_under(heading, "Holiday") == [:leave]
}

test "a holiday isn't taken for work under the heading Earnings" {
  expect sources_under("Earnings", "HOL") == [:leave]
}

test "a note in a spreadsheet's fifth column doesn't turn a holiday into work" {
  found = read_records("", "7/12/26\tMercy\t8\tHOL\tpaid at regular rate")
  expect found.entries.map(it => it.source) == [:leave]
}

test "a line that says it's leave is leave, whatever that column is called" (places: [u8; 5]) {
  (heading, code) = each(
    ("Earnings", "Jury duty"),
    ("Pay codes", "Bereavement"),
    ("Earn_Code", "Personal day"),
    ("EarnType", "Holiday - Labor Day"),
    ("Payroll item", "Holiday pay"),
    ("Description", "VAC"),
    ("", "PTO"),
  )

  columns: List<(u8, List<Text>)> = [
    (places[0], ["Week ending", "7/12/26", "7/12/26"]),
    (places[1], ["Job", "Holiday Inn", "Holiday Inn"]),
    (places[2], ["Hours", "32", "8"]),
    (places[3], [heading, "Hourly", code]),
    (places[4], [each("Union code", "Notes", "Local"), "L5", "L5"]),
  ]

  expect read_records("", pasted_from(columns)).entries.map(it => it.source) == [:worked, :leave]
}

test "hours are leave if that's all their heading says" {
  (heading, source) = each(
    ("Holiday hours", Source.leave),
    ("PTO hrs", Source.leave),
    ("Hours less holiday", Source.worked),
  )
  found = read_records("", "Week ending,Job,{heading}\n7/12/26,Mercy,8")
  expect found.entries.map(it => it.source) == [source]
}

test "no note in another column turns leave into work, or work into leave" (note: Code) {
  (code, source) = each(("HOL", Source.leave), ("Jury duty", Source.leave), ("REG", Source.worked))
  words = note.map(it => it.name).join(", ")
  found = read_records(
    "",
    each(
      "7/12/26\tMercy\t8\t{code}\t{words}",
      "Week ending\tJob\tHours\tPay code\n7/12/26\tMercy\t8\t{code}\t{words}",
      "Week ending,Job,Hours,Pay code,Notes\n7/12/26,Mercy,8,{code},{words}",
    ),
  )
  expect found.entries.map(it => it.source) == [source]
}

test "leave is never taken for work when a note's commas push its pay code along" (note: Code) {
  (heading, cell) = each(("", ""), (",Foreman", ",Ray"))
  cells = "{note.map(it => it.name).join(", ")},{each("HOL", "Jury duty")}{cell}"
  found = sources_under("Notes,Pay code{heading}", cells)
  expect found == [:leave] or (note.size > 1 and found == [])
}

test "leave is taken for work in the cases that README.md gives as limits" {
  expect sources_under("Pay code", each("Holiday - not worked", "HOL, regular rate")) == [:worked]
  expect sources_under("Pay code,Description", "03,Holiday") == [:worked]
  expect sources_under("Pay code", "HOL\n7/12/26,Depot,8,\"") == [:leave, :worked]
}

// She logs 8 hours a day, up to Friday, September 11.
fn labor_day_week(first_day: Int = 7) -> Text {
  List.filled_by(12 - first_day, at => "9/{first_day + at}/26, Conduit, 8\n").join("")
}

fn with_cost_codes(heading: Str) -> Text {
  """
    Week ending, Job, Cost code, Hours, {heading}
    9/13/26, Mercy, 16-100, 32, REG
    9/13/26, Mercy, 16-100, 8, HOL
    """
}

fn with_second_code(code: Str) -> Text { "9/13/26, Mercy, 32, REG\n9/13/26, Mercy, 8, {code}" }

test "a day of leave isn't paired with a day that she logged" with test_tabs {
  timesheets = each(
    with_cost_codes("Pay code"),
    with_cost_codes("Pay type"),
    with_second_code("Holiday - Labor Day"),
    with_second_code("HOL, Labor Day"),
    with_second_code("Bereavement leave"),
    with_second_code("Jury duty"),
    with_second_code("Personal day"),
  )

  tab = open_with(ann(labor_day_week(), timesheets))
  expect accounts(tab) == ["40.00 0.00 0.00 40.00", "40.00 0.00 0.00 40.00"]
  expect tab.texts(css(".sums")) == ["40 ≠ 32", "0 ≠ 8"]
  expect tab.texts(css(".state span")) == ["No clear reason", "Paid leave"]
}

test "leave that she didn't log is the only dispute" with test_tabs {
  tab = open_with(ann(labor_day_week(first_day: 8), with_cost_codes(each("Pay code", "Pay type"))))
  expect accounts(tab) == ["32.00 32.00 0.00 0.00", "40.00 32.00 0.00 8.00"]
  expect tab.texts(css(".state span")) == ["Paired", "Paid leave"]
  expect tab.texts(css(".timesheets .what")) == ["Mercy REG", "Mercy HOL"]
}

test "work on a holiday is credited, and so is work at the Holiday Inn" with test_tabs {
  timesheets = each(
    with_second_code("Holiday worked"),
    with_second_code("Holiday OT"),
    "9/13/26, Holiday Inn, 40, REG",
  )

  tab = open_with(ann(labor_day_week(), timesheets))
  expect accounts(tab) == ["40.00 40.00 0.00 0.00", "40.00 40.00 0.00 0.00"]
}

test "Jury duty and Personal mean leave as pay codes but not as jobs, and Sick day does as a job"
    with test_tabs {
  (line, total, reasons): (Str, Text, List<Text>) = each(
    ("Jury duty, 8", "8.00", []),
    ("Personal, 8", "8.00", []),
    ("Mercy, 8, Jury duty", "0.00", ["Missing timesheet", "Paid leave"]),
    ("Sick day, 8, REG", "0.00", ["Missing timesheet", "Paid leave"]),
  )

  tab = open_with(ann("7/6/26, Wire, 8", "7/12/26, {line}"))
  expect total_confirmed(tab) == total and disputes(tab) == reasons
}
