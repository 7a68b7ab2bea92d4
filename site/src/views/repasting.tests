// What a new paste keeps of his work, and what the form says that it would lose.
import test_tabs { css, open_tab, role }
import ../helpers {
  accounts, ann, disputes, grant, match_records, open_with, record, replace_records, take_all,
  take_suggestion, total_confirmed,
}
import ../rules/helpers as examples { apprentice_a, every_weekday, june }
import ../sample/sample { sample_records }

with test_tabs

test "a late timesheet reopens only its own week" {
  tab = open_tab("/")
  take_suggestion(tab, "Entered twice, Week ending Jul 19")
  tab.click("Settle: Missing timesheet, Week ending Dec 6")
  record(tab, "Reject these hours")
  tab.click("Records")
  expect tab.is_visible("Your decisions will be kept.")
  tab.paste(role(:field, "Timesheets"), "12/6/26, Alder Lofts, 16\n")
  expect tab.is_visible("This drops 1 decision of yours, where the lines have changed.")
  tab.click("Match the records")
  expect accounts(tab) == ["1,006.75 779.00 8.00 219.75", "1,003.00 779.00 0.00 224.00"]
}

test "a new employer's timesheets drop no decision about the last one's" {
  (logbook, timesheets) =
    ("7/6/26, Conduit, 8.25\n7/13/26, Conduit, 8.25\n", "7/12/26, A, 8\n7/19/26, A, 8\n")
  tab = open_with(ann(logbook, timesheets))
  take_all(tab)
  replace_records(
    tab,
    "{logbook}7/20/26, Wire, 8\n7/27/26, Wire, 8\n8/3/26, Wire, 8",
    "{timesheets}7/24/26, B, 8\n7/31/26, B, 8\n8/7/26, B, 8",
  )
  expect tab.is_visible("Your decisions will be kept.")
  tab.click("Match the records")
  expect total_confirmed(tab) == "40.00" and disputes(tab).is_empty()
  expect tab.count(css(".note")) == 2
}

fn newest_first(text: Str) -> Text {
  (text.lines()[..1] + text.lines()[1..].reversed()).join("\n")
}

test "sorting the sample newest first keeps every decision and its note" {
  tab = open_tab("/")
  take_all(tab)
  before = tab.texts(css(".matches li"))
  replace_records(
    tab,
    newest_first(sample_records.logbook),
    newest_first(sample_records.timesheets),
  )
  expect tab.is_visible("Your decisions will be kept.")
  tab.click("Match the records")
  expect total_confirmed(tab) == "907.00" and tab.count(css(".note")) == 8
  tab.reload()
  expect tab.texts(css(".matches li")) == before and not tab.is_visible(role(:alert))
}

test "a week that he rejected stays rejected when its two jobs change places" {
  logbook = "7/6/26, Conduit, 8\n7/7/26, Wire, 6"
  tab = open_with(ann(logbook, "7/12/26, Mercy, 8\n7/12/26, Alder, 6"))
  for target in [
    "All weeks",
    "Undo: Paired, Week ending Jul 12",
    "Settle: The totals agree, Week ending Jul 12",
  ] {
    tab.click(target)
  }

  record(tab, "Reject these hours", note: "She was in class.")
  match_records(tab, ann(logbook, "7/12/26, Alder, 6\n7/12/26, Mercy, 8"))
  expect total_confirmed(tab) == "0.00"
  tab.click("Statement")
  expect tab.texts(css(".decisions i")) == ["She was in class."]
}

test "a paste that leaves out an open week with confirmed hours says so, and names no closed one" {
  tab = open_with(apprentice_a())
  grant(tab)
  (logbook, timesheets, said, total): (Text, Text, List<Text>, Text) = each(
    ("", "", ["This leaves out the week ending Jun 21, with 40 confirmed hours."], "28.00"),
    (every_weekday("Other", june(15), june(19)), "6/21/26, Mercy, 40\n", [], "68.00"),
  )

  replace_records(tab, "{logbook}6/22/26, Wire, 8", "{timesheets}6/28/26, Mercy, 8")
  expect tab.texts(css(".left-out")) == said
  tab.click("Match the records")
  expect total_confirmed(tab) == total
}

// Each week's name, lines and confirmed hours. One is paired, one is settled by the button, one is
// rejected by it, and one has no timesheet and stays unresolved.
const mixed_weeks: List<(Text, Text, Text, Int)> = [
  ("Jul 12", "7/6/26, Wire, 5\n", "7/12/26, Mercy, 5\n", 5),
  ("Jul 19", "7/13/26, Wire, 7.25\n", "7/19/26, Mercy, 7\n", 7),
  ("Jul 26", "", "7/26/26, Holiday, 8\n", 0),
  ("Aug 2", "7/27/26, Wire, 3\n", "", 0),
]

test "whichever weeks are left out, he's first told of all the confirmed hours that go with them" {
  set_time_limit(120s)
  are_kept = [each(true, false), each(true, false), each(true, false), each(true, false)]
  var kept = ann("8/3/26, Wire, 1\n", ""), whole = copy kept, names = List<Text>(), lost = 0
  for at, (name, logbook, timesheets, hours) in mixed_weeks {
    whole = ann(whole.logbook + logbook, whole.timesheets + timesheets)
    if are_kept[at] {
      kept = ann(kept.logbook + logbook, kept.timesheets + timesheets)
    } else if hours > 0 {
      names.push(name)
      lost += hours
    }
  }

  tab = open_with(whole)
  take_all(tab)
  replace_records(tab, kept.logbook, kept.timesheets)
  weeks = "{if names.size == 1 { "week" } else { "weeks" }} ending {names.join(" and ")}"
  expect tab.texts(css(".left-out")).join("")
    == if lost == 0 { "" } else { "This leaves out the {weeks}, with {lost} confirmed hours." }
  tab.click("Match the records")
  expect total_confirmed(tab) == "{12 - lost}.00"
}

test "the weeks that a paste leaves out have their years if those differ, and 1 hour is singular" {
  (day, week) = ("1/4/27, Wire, 8", "1/10/27, Mercy, 8")
  tab = open_with(
    ann(
      "12/21/26, Wire, 0.5\n12/28/26, Wire, 0.5\n{day}",
      "12/27/26, Mercy, 0.5\n1/3/27, Mercy, 0.5\n{week}",
    )
  )

  replace_records(tab, day, week)
  expect tab.texts(css(".left-out"))
    == ["This leaves out the weeks ending Dec 27, 2026 and Jan 3, 2027, with 1 confirmed hour."]
}
