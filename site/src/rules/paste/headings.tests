import test_tabs { css, open_tab }
import ../../helpers as page_helpers { ann, disputes, open_with, start_review, total_confirmed }
import ../helpers as examples { every_weekday, july, paid }
import ./helpers { pasted_from, problems_in }
import ./reading { Reading, read_records }

test "headings with no column for the kind of work or the job are refused" {
  expect problems_in("Date,Hours", timesheets: "Week ending,Hours")
    == ["1: One of the headings has to be “kind”.", "1: One of the headings has to be “job”."]
}

test "a line of ditto marks isn't taken for headings because of its note" {
  expect problems_in("7/6/26, wire, 8\n\", Other work, \", regular day")
    == ["2: “\"” isn't a date such as 7/6/2026."]
}

test "a timesheet can be dated by the start of its week" {
  expect read_records("", "Week of,Job,Hours\n7/6/26,Mercy Clinic,40").entries == [paid(12, 40_00)]
}

test "a timesheet isn't dated by its pay day" {
  text = "Pay date,Period end,Job,Hours\n7/17/26,7/12/26,Mercy Clinic,40"
  expect read_records("", text).entries == [paid(12, 40_00)]
}

test "a timesheet is in its own week, whatever other dates are beside it" (places: [u8; 4]) {
  (heading, date) = each(
    ("Week ending", 12),
    ("W/E", 12),
    ("W.E.", 12),
    ("Period end", 12),
    ("End date", 12),
    ("To date", 12),
    ("Date", 12),
    ("Week ending (starts Monday)", 12),
    ("Week of", 6),
    ("Week commencing", 6),
    ("Week begin", 6),
    ("Begin date", 6),
    ("From date", 6),
    ("Start date", 6),
    ("Period start", 6),
  )

  columns: List<(u8, List<Text>)> = [
    (places[0], [each("Pay date", "Check date", "Date paid"), "7/17/26"]),
    (places[1], [heading, "{july(date)}"]),
    (places[2], ["Job", "Mercy Clinic"]),
    (places[3], ["Hours", "40"]),
  ]

  expect read_records("", pasted_from(columns)) == Reading { entries: [paid(12, 40_00)] }
}

// Headings for a timesheet's date, from the best to the worst, and whether each starts its week.
const date_headings: List<(List<Text>, Bool)> = [
  (["Week ending", "W/E", "W.E.", "Week end date", "Pay week ending", "Wk ending"], false),
  (["Week of", "Week starting", "Week start date", "Week commencing"], true),
  (["End date", "Ending date", "To date", "Date to", "Thru date"], false),
  (["Start date", "Begin date", "From date", "Date from"], true),
  (["Pay period ending", "Period end", "Pay period end date", "Period to"], false),
  (["Pay period start", "Period beginning", "Period start date"], true),
  (["Pay date", "Check date", "Payment date", "Date submitted"], false),
]

test "of any date columns in any order, the best gives a timesheet's week" (
  first: (u8, u8, u8),
  others: List<(u8, u8, u8)>,
  places: [u8; 2],
) {
  var columns: List<(u8, List<Text>)> = [(places[0], ["Job", "Mercy"]), (places[1], ["Hours", "8"])]
  var ranks = List<Int>()
  for (choice, wording, place) in [first] + others {
    rank = Int(choice) % date_headings.size
    (headings, is_start) = date_headings[rank]
    ranks.push(rank)

    // Each rank has a week of its own.
    date = july(12 + rank * 7 - if is_start { 6 } else { 0 })
    columns.push((place, [headings[wording % headings.size], "{date}"]))
  }

  best = ranks.min() else never
  expect read_records("", pasted_from(columns))
    == Reading { entries: [paid(12 + best * 7, 8_00, job: "Mercy")] }
}

test "a column that's about the week, and has no date, doesn't win" (places: [u8; 3]) {
  (heading, cell) = each(("Week no.", "28"), ("Week #", "28"), ("Day of week", "Sun"))
  columns: List<(u8, List<Text>)> = [
    (places[0], [heading, cell]),
    (places[1], ["Period ending", "7/12/26"]),
    (places[2], ["Job", "Mercy Clinic"]),
    (places[2], [each("Hours", "Week total", "Hours to date"), "40"]),
  ]

  expect read_records("", pasted_from(columns)) == Reading { entries: [paid(12, 40_00)] }
}

test "conduit on a light commercial job isn't credited as lighting" {
  text = "Date,Hours,Type of job,Type of work\n7/6/26,8,Light commercial,Conduit"
  expect read_records(text, "").entries.map(it => it.source) == [:logged(:conduit)]
}

test "a day has its own date and kind of work, whatever columns are beside them" (places: [u8; 4]) {
  (decoy, cell) = each(
    ("Job type", "Light commercial"),
    ("Kind of project", "Distribution center"),
    ("Work site", "General Hospital"),
    ("Date signed", "7/31/26"),
  )

  columns: List<(u8, List<Text>)> = [
    (places[0], [decoy, cell]),
    (places[1], [each("Date", "Work date"), "7/6/26"]),
    (places[2], [each("Kind of work", "Type of work", "Work"), "Conduit"]),
    (places[3], [each("Hours", "Work hours"), "8"]),
  ]

  expect read_records(pasted_from(columns), "").entries.map(it => (it.date, it.source))
    == [(july(6), :logged(:conduit))]
}

test "a timesheet with two dates is in its own week, whichever of them comes first" with test_tabs {
  rows: List<Text> = each(
    [
      "Pay period ending, Week ending, Job, Hours",
      "7/19/26, 7/12/26, Mercy, 40",
      "7/19/26, 7/19/26, Mercy, 40",
    ][..],
    [
      "Start date, End date, Job, Hours",
      "7/6/26, 7/7/26, Mercy, 16",
      "7/8/26, 7/10/26, Lincoln, 24",
      "7/13/26, 7/17/26, Lincoln, 40",
    ][..],
  ).map(row => "{row}")

  swapped = rows.map(row => {
    cells = row.split_text(", ").list()
    [cells[1], cells[0], cells[2], cells[3]].join(", ")
  })

  tab = open_with(ann(every_weekday("Conduit", july(6), july(17)), each(rows, swapped).join("\n")))
  expect total_confirmed(tab) == "80.00" and disputes(tab).is_empty()
}

test "Hrs heads the hours, but with a period after it the row isn't taken for headings"
    with test_tabs {
  (heading, problems): (Str, List<Text>) =
    each(("Hrs", []), ("Hrs.", ["Line 1: “Date” isn't a date such as 7/6/2026."]))
  tab = open_tab("/")
  start_review(tab, ann("Date, Kind, {heading}\n7/6/26, Wire, 8", ""))
  expect tab.texts(css(".problems li")) == problems
  expect tab.texts(css(".tally"))[0] == "1 entry, 8 hours"
}
