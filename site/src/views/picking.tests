import test_tabs { BrowserTab, css, open_tab }
import ../helpers { accounts, confirmed }

with test_tabs

const monday = "Mon Nov 2, Motors and controls, 8 hours"
const tuesday = "Tue Nov 3, Motors and controls, 8 hours"

fn timesheet(hours: Int) -> Text { "Week to Nov 8, 2452 Eastside Waterworks, {hours} hours" }

fn ask_to_split(tab: BrowserTab, first: Str) {
  tab.click(timesheet(24))
  tab.click("Split…")
  tab.type("Hours in the first part", first)
}

test "a timesheet is split, and the part that agrees is joined to its days" {
  tab = open_tab("/")
  ask_to_split(tab, "16")
  expect tab.is_visible("That leaves 8 hours in the second part.")
  tab.click("Split")
  expect tab.texts(css(".deciding .timesheets .hours")) == ["16.00 of 24", "8.00 of 24"]
  expect accounts(tab)[1] == "987.00 763.00 0.00 224.00"

  tab.click(timesheet(16))
  tab.click(monday)
  expect tab.texts(css(".pick-bar span"))
    == ["Logbook 8.00", "Timesheets 16.00", "They differ by 8 hours."]
  expect tab.is_disabled("Join")
  tab.click(tuesday)
  tab.click("Join")
  expect confirmed(tab)[4] == "74.00"
  expect accounts(tab) == ["1,006.75 779.00 0.00 227.75", "987.00 779.00 0.00 208.00"]

  tab.click("Undo: Joined, Week ending Nov 8")
  expect not tab.is_checked(monday)
}

test "a split can be undone" {
  tab = open_tab("/")
  before = tab.texts(css("main"))
  ask_to_split(tab, "4")
  tab.click("Split")
  tab.click(timesheet(20))
  tab.click("Undo split")
  expect tab.texts(css("main")) == before
}

test "a split that would leave a part empty isn't offered" {
  tab = open_tab("/")
  ask_to_split(tab, each("", "0", "24", "-3", "half"))
  expect tab.is_disabled("Split") and tab.is_visible("Enter more than 0 and less than 24.")
}
