import test_tabs { css, open_tab, role }
import ../helpers {
  ann, choose_figure, confirmed, is_under_a_notice, open_with, record, take_suggestion,
  total_confirmed,
}

with test_tabs

test "a figure is accepted only with a note, and has the effect that was shown" {
  tab = open_tab("/")
  tab.click("Settle: Swapped digits, Week ending Aug 2")
  tab.click("Record decision")
  expect tab.is_visible("Choose which figure to credit.")
  tab.click(role(:radio, "Accept the timesheets"))
  expect tab.texts(css(".effect p")) == [
    "Credits 24 hours to conduit and raceway.",
    "Logbook: 24 confirmed, 18 rejected.",
    "Timesheets: 24 confirmed, 0 rejected.",
  ]

  record(tab, "Accept the timesheets", note: "  ")
  expect tab.is_visible("Write a note that says why.")
  record(tab, "Accept the timesheets")
  expect (confirmed(tab)[0], total_confirmed(tab)) == ("247.00", "787.00")
}

test "unlogged hours need a kind of work, and one answer can make another call needless" {
  tab = open_tab("/")
  tab.click("Settle: Day not logged, Week ending Nov 8")
  record(tab, "Accept the timesheets")
  expect tab.is_visible("Choose the kind of work for the extra hours.")
  tab.type("Kind of work for the extra 8 hours", "Motors and controls")
  tab.click("Record decision")
  expect confirmed(tab)[4] == "82.00"
  expect tab.texts(css(".calls h3")) == ["Missing timesheet"]
}

test "three answers against her put the raise out of reach" {
  tab = open_tab("/")
  for dispute in ["Missing timesheet, Week ending Dec 6", "Weekend not paid, Week ending Oct 25"] {
    expect tab.is_visible("Step 3 is not yet confirmed.")
    tab.click("Settle: {dispute}")
    record(tab, "Reject these hours")
  }

  // August 17 is blank, and that's only guessed to be a slipped date.
  expect tab.is_visible("Step 3 is not yet confirmed.")
  expect tab.texts(css(".calls .eyebrow")) == ["Week ending Aug 23", "Week ending Nov 8"]
  tab.click("Settle: Day not logged, Week ending Aug 23")
  record(tab, "Accept the logbook")
  expect tab.is_visible("Step 3 is not earned.") and tab.count(css(".calls")) == 0
}

test "a suggested note goes with its ruling, and his own note stays" {
  tab = open_tab("/")
  tab.click("Settle: Rounding, Week ending Oct 18")
  expect tab.value("Note for the statement") == "The difference is rounding."
  tab.click(role(:radio, "Accept the logbook"))
  expect tab.value("Note for the statement") == ""
  tab.type("Note for the statement", "Ray says so.")
  tab.click(role(:radio, "Accept the timesheets"))
  expect tab.value("Note for the statement") == "Ray says so."
}

test "a dialog that's abandoned changes nothing, and leaves nothing for the next" {
  tab = open_tab("/")
  tab.click("Settle: Missing timesheet, Week ending Dec 6")
  tab.click(role(:radio, "Accept the logbook"))
  tab.type("Note for the statement", "On hold")
  tab.press("escape")
  expect total_confirmed(tab) == "763.00"
  tab.click("Settle: Weekend not paid, Week ending Oct 25")
  expect tab.value("Note for the statement") == ""
  expect not tab.is_checked(role(:radio, "Accept the logbook"))
}

test "he chooses which kind of work loses the rejected hours" {
  tab = open_with(ann("7/6/26, pipe, 8\n7/7/26, wire, 6", "7/12/26, Depot, 11"))
  tab.click("Settle: No clear reason, Week ending Jul 12")
  tab.click(role(:radio, "Accept the timesheets"))
  tab.type("Take the 3 hours first from", "Wire and cable")
  record(tab, "Accept the timesheets")
  expect confirmed(tab)[..2] == ["8.00", "3.00"]
}

test "class time is taken from its own kind of work, and not from the week's largest" {
  tab = open_with(ann("7/6/26, pipe, 8\n7/7/26, wire, 3, code class", "7/12/26, Depot, 8"))
  take_suggestion(tab, "Class logged as work, Week ending Jul 12")
  expect confirmed(tab)[..2] == ["8.00", "0.00"]
}

test "the notices of two decisions don't hide the buttons for a third" {
  tab = open_tab("/")
  tab.resize(1280, 800)
  for dispute in ["Missing timesheet, Week ending Dec 6", "Weekend not paid, Week ending Oct 25"] {
    tab.click("Settle: {dispute}")
    record(tab, "Accept the logbook")
  }

  expect tab.bounding_boxes(css(".toast")).size == 2
  tab.click("Settle: Day not logged, Week ending Nov 8")
  choose_figure(tab, :timesheets, :controls)
  for name in ["Record decision", "Cancel"] {
    button = tab.bounding_box(name)
    expect button.y + button.height <= 800.0
    expect not is_under_a_notice(tab, name)
  }

  record(tab, "Accept the timesheets")
  expect (confirmed(tab)[4], total_confirmed(tab)) == ("89.00", "810.00")
}
