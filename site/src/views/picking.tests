import test_tabs { BrowserTab, css, open_tab, role }
import ../helpers {
  accounts, ann, confirmed, open_with, record, record_figure, repeat_warning, total_confirmed,
}
import ../rules/entries { Side }

with test_tabs

const monday = "Mon Nov 2, Motors and controls, 8 hours"
const tuesday = "Tue Nov 3, Motors and controls, 8 hours"

fn timesheet(hours: Int) -> Text { "Week to Nov 8, 2452 Eastside Waterworks, {hours} hours" }

fn ask_to_split(tab: BrowserTab, first: Str) {
  tab.click(timesheet(24))
  tab.click("Split…")
  tab.type("Hours in the first part", first)
}

test "a timesheet is split, and the part that agrees is joined to its days" {
  tab = open_tab("/")
  ask_to_split(tab, "16")
  expect tab.is_visible("That leaves 8 hours in the second part.")
  tab.click("Split")
  expect tab.texts(css(".deciding .timesheets .hours")) == ["16.00 of 24", "8.00 of 24"]
  expect accounts(tab)[1] == "987.00 763.00 0.00 224.00"

  tab.click(timesheet(16))
  tab.click(monday)
  expect tab.texts(css(".pick-bar span"))
    == ["Logbook 8.00", "Timesheets 16.00", "They differ by 8 hours."]
  expect tab.is_disabled("Join")
  tab.click(tuesday)
  tab.click("Join")
  expect confirmed(tab)[4] == "74.00"
  expect accounts(tab) == ["1,006.75 779.00 0.00 227.75", "987.00 779.00 0.00 208.00"]

  tab.click("Undo: Joined, Week ending Nov 8")
  expect not tab.is_checked(monday)
}

test "a split can be undone" {
  tab = open_tab("/")
  before = tab.texts(css("main"))
  ask_to_split(tab, "4")
  tab.click("Split")
  tab.click(timesheet(20))
  tab.click("Undo split")
  expect tab.texts(css("main")) == before
}

test "a split that would leave a part empty isn't offered" {
  tab = open_tab("/")
  ask_to_split(tab, each("", "0", "24", "-3", "half"))
  expect tab.is_disabled("Split") and tab.is_visible("Enter more than 0 and less than 24.")
}

test "accepting the days and then their timesheet doesn't credit them twice" {
  tab = open_tab("/")
  for target in [monday, tuesday, "Settle with a note…"] { tab.click(target) }

  record(tab, "Accept the logbook")
  tab.click(timesheet(24))
  tab.click("Settle with a note…")
  tab.click(role(:radio, "Accept the timesheets"))
  expect tab.has_text(css("dialog .alert"), "That might credit the same hours twice.")
  expect tab.is_disabled("Record decision")
  tab.click("Cancel")
  expect total_confirmed(tab) == "779.00"
}

test "repeated lines are joined only after a warning, which can be cancelled" {
  tab = open_with(ann("7/6/26, Conduit, 8\n".repeat(2), "7/12/26, Mercy, 8, REG\n".repeat(2)))
  before: List<Text> = ["16.00 8.00 0.00 8.00", "16.00 8.00 0.00 8.00"]
  for target in [
    "Mon Jul 6, Conduit and raceway, 8 hours",
    "Week to Jul 12, Mercy, 8 hours",
    "Join",
  ] {
    tab.click(target)
  }

  expect accounts(tab) == before and tab.is_visible(repeat_warning)
  tab.click("Cancel")
  expect accounts(tab) == before
  tab.click("Join")
  tab.click("Record decision")
  expect accounts(tab) == ["16.00 16.00 0.00 0.00", "16.00 16.00 0.00 0.00"]
}

test "a join that would credit two weeks more than either record has is refused, and says why" {
  tab = open_with(ann("7/6/26, wire, 8\n7/7/26, wire, 5", "7/26/26, Depot, 8\n7/26/26, Mercy, 4"))
  for (line, side) in [
    ("Tue Jul 7, Wire and cable, 5 hours", Side.logbook),
    ("Week to Jul 26, Mercy, 4 hours", Side.timesheets),
  ] {
    for target in [line, "Settle with a note…"] { tab.click(target) }

    record_figure(tab, side, :alarm)
  }

  for target in ["Mon Jul 6, Wire and cable, 8 hours", "Week to Jul 26, Depot, 8 hours", "Join"] {
    tab.click(target)
  }

  expect tab.has_text(css("dialog .alert"), "That might credit the same hours twice.")
  expect tab.is_disabled("Record decision")
  tab.click("Cancel")
  expect total_confirmed(tab) == "9.00"
}
