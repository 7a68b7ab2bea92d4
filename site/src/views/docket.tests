import test_tabs { css, open_tab }
import ../helpers { ann, conduit_on, open_with }

with test_tabs

test "the three calls come first, each with its figures, its stake and a question" {
  tab = open_tab("/")
  expect tab.texts(css(".calls h3")) == ["Missing timesheet", "Day not logged", "Weekend not paid"]
  expect tab.texts(css(".calls .eyebrow"))
    == ["Week ending Dec 6", "Week ending Nov 8", "Week ending Oct 25"]
  expect tab.texts(css(".calls dd")) == ["16", "0", "16", "24", "7", "0"]
  expect tab.texts(css(".decides span"))
    == ["Fire alarm", "Motors and controls", "Fire alarm", "Motors and controls"]
  expect tab.texts(css(".question")) == [
    "Ask payroll how many hours were worked on Nov 30 and Dec 1.",
    "Ask the foreman at 2452 Eastside Waterworks what kind of work was done on Nov 4.",
    "Ask payroll how many hours were worked on Oct 24.",
  ]
}

test "the largest difference needs no call, since she has enough conduit either way" {
  tab = open_tab("/")
  expect tab.texts(css(".to-close h3"))
    == ["Swapped digits", "Slipped date", "Lunch breaks logged", "Rounding"]
  expect tab.is_visible("The difference is only 0.25 hours, so one side probably rounded.")
  expect tab.texts(css(".to-close dd")) == ["42", "24", "80", "80", "42.5", "40", "24.25", "24"]
  expect tab.is_visible(
    "Both weeks would agree if the 8 hours dated Mon Aug 10 moved to the week ending Aug 23."
  )
  expect tab.texts(css(".can-wait h3"))
    == ["Paid leave", "Entered twice", "Paid leave", "Class logged as work", "Paid leave"]
}

test "each call explains its difference in hours and dates" {
  expect open_tab("/").texts(css(".calls .why")) == [
    "No timesheet line is left to cover these days. One may not have been sent.",
    "The employer paid 8 hours more than was logged, and the logbook is blank for Wed Nov 4.",
    "The logbook has 7 hours on Saturday, Oct 24. Payroll may have missed a call-out.",
  ]
}

test "the disputes have their years just when the records aren't all in one" {
  (stray, first, second) = each(
    ("7/10/25", "Week ending Jul 13, 2025", "Week ending Jul 12, 2026"),
    ("5/8/26", "Week ending May 10", "Week ending Jul 12"),
  )

  tab = open_with(
    ann(conduit_on(["7/6/26", "7/7/26", "7/8/26", "7/9/26", stray]), "7/12/26, Mercy, 40")
  )
  expect tab.texts(css(".can-wait small")) == [first, second]
}
