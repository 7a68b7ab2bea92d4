import test_tabs { css, open_tab }
import ../../helpers as page_helpers { ann, open_with, start_review, total_confirmed }
import ../helpers as examples { logged, paid }
import ../hours { figure }
import ./helpers { pasted_from, problems_in }
import ./reading { Reading, read_records }

test "hours are never dropped from a second column, a decimal comma or an open quote" {
  expect problems_in("", timesheets: "Week ending,Job,Reg,OT\n7/12/26,Depot,40,6").size == 2
  expect problems_in("7/6/26,wire,7,5").size == 1
  expect problems_in("7/6/26,wire,8,\"level 2\n7/7/26,wire,8").size == 1
}

test "straight time isn't dropped in favor of overtime" {
  expect problems_in(
    "",
    timesheets: "Week ending,Job,ST,OT\n7/12/26,Mercy,40,6\n7/19/26,Mercy,40,0",
  ).size == 2
}

test "a room's number in a note isn't taken for the hours" {
  expect problems_in("Date,Kind,Notes,Hours\n7/6/26,wire,rooms 4, 5, and 6,8").size == 1
}

const hours_headings: List<Text> = [
  "Hours", "Hrs.", "Hours:", "Reg", "Reg.", "ST", "S/T", "Straight time", "OT", "O/T", "O.T.",
  "Overtime", "Over-time", "OT_Hours", "DT", "Double time", "Holiday", "PTO", "Vac.",
]

// Columns that hold no hours, each with a cell.
const other_columns: List<(Text, Text)> = [
  ("Rate", "24.50"), ("Rate/hr", "24.50"), ("$/hr", "24"), ("ST rate", "24"), ("Emp #", "17"),
  ("St", "PA"), ("Holiday?", "no"), ("Floor", "2"), ("DT", "0"),
]

test "a line with hours in two columns is refused, however they're headed" (
  headings: (u8, u8),
  hours: (Hours, Hours),
  places: [u8; 4],
) {
  columns: List<(u8, List<Text>)> = [
    (places[0], ["Week ending", "7/12/26"]),
    (places[1], ["Job", "Mercy"]),
    (places[2], [hours_headings[headings.0 % hours_headings.size], figure(hours.0)]),
    (places[3], [hours_headings[headings.1 % hours_headings.size], figure(hours.1)]),
  ]

  expect problems_in("", timesheets: pasted_from(columns)) != []
}

test "overtime is never read as all of a line's hours, whatever the rest are called" {
  text = "Week ending,Job,{each("Normal", "Base", "")},OT\n7/12/26,Mercy,40,{each(0, 6)}"
  expect problems_in("", timesheets: text).size == 1
}

test "a figure that isn't hours doesn't get its line refused" (places: [u8; 4]) {
  (heading, cell) = other_columns[each(0..other_columns.size)]
  columns: List<(u8, List<Text>)> = [
    (places[0], ["Week ending", "7/12/26"]),
    (places[1], ["Job", "Mercy Clinic"]),
    (places[2], ["Hours", "40"]),
    (places[3], [heading, cell]),
  ]

  expect read_records("", pasted_from(columns)) == Reading { entries: [paid(12, 40_00)] }
}

test "a second figure under no heading is refused, even after empty cells or zeros" (
  are_zeros: List<Bool>,
) {
  between = are_zeros.map(is_zero => if is_zero { "0," } else { "," }).join("")
  expect problems_in("", timesheets: "7/12/26,Mercy,40,{between}6").size == 1
}

test "whatever commas and numbers a note has before the hours, they're read right or refused" (
  rooms: List<u8?>,
) {
  note = rooms.map(room => if room is some(number) { "{number}" } else { "hall" }).join(", ")
  found = read_records("Date,Kind,Notes,Hours\n7/6/26,wire,{note},7.5", "")
  expect found.entries.map(it => Int(it.hours)) == [7_50]
    or (rooms.size > 1 and found.problems.size == 1)
}

test "a long day passes, and figures in other columns are missed, as README.md says" {
  expect read_records("7/6/26,wire,80", "") == Reading { entries: [logged(6, :wiring, 80_00)] }
  expect read_records(
    "Date,Kind,Hours,Notes\n7/6/26,wire,7,5",
    "Week,Job,Hours,Extra\n7/12/26,A,40,6",
  ) == Reading { entries: [logged(6, :wiring, 7_00, remark: "5"), paid(12, 40_00, job: "A")] }
}

test "a line of up to 168 hours is confirmed with no warning" with test_tabs {
  hours = each(80, 168)
  tab = open_with(ann("7/6/26, Wire, {hours}", "7/12/26, Mercy, {hours}"))
  expect total_confirmed(tab) == "{hours}.00" and not tab.is_visible(css(".alert"))
}

test "a line of more than 168 hours is refused, in either record" with test_tabs {
  tab = open_tab("/")
  start_review(tab, ann("7/6/26, Wire, 168.01", "7/12/26, Mercy, 168.01"))
  expect tab.texts(css(".problems li"))
    == List.filled(2, "Line 1: The hours have to be from 0 to 168.")
}
