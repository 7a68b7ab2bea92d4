import test_tabs { css, open_tab, wait }
import time { Date }
import ../helpers {
  ann, conduit_on, confirmed, grant, match_records, open_with, record, rows_of, take_suggestion,
  total_confirmed,
}
import ../rules/dates { days_after }
import ../rules/helpers as examples { apprentice_a, for_step_five, full_weeks, summer }
import ../rules/review { Records }

with test_tabs

test "three calls and three closed disputes earn the raise, and the statement says how" {
  tab = open_tab("/")
  for dispute in ["Missing timesheet, Week ending Dec 6", "Weekend not paid, Week ending Oct 25"] {
    tab.click("Settle: {dispute}")
    record(tab, "Accept the logbook", note: "Payroll agrees.")
  }

  expect tab.is_visible(
    "It will be earned once the open disputes are settled, whichever side is right."
  )
  take_suggestion(tab, "Slipped date, Weeks ending Aug 16 and Aug 23")
  take_suggestion(tab, "Rounding, Week ending Oct 18")
  expect tab.is_visible(
    "The confirmed hours fall short by 15 hours in motors and controls and 10 hours in all work."
  )
  take_suggestion(tab, "Lunch breaks logged, Week ending Sep 20")
  tab.click("Settle: Day not logged, Week ending Nov 8")
  record(tab, "Accept the timesheets", note: "She was in the shop.")
  tab.type("Kind of work for the extra 8 hours", "Other site work")
  tab.click("Record decision")

  tab.click("Statement")
  expect tab.texts(css(".finding")) == [
    "Step 3 is earned. The confirmed hours meet every requirement. The date earned, for back pay, is December 13, 2026. The unresolved hours are not counted, and are not needed.",
  ]

  expect rows_of(tab, ".requirements")[7] == "All work | 954.00 | 900 | 58.00 | Met"
  expect rows_of(tab, ".two-records")
    == ["Logbook | 946.00 | 2.75 | 58.00 | 1,006.75", "Timesheets | 931.00 | 0.00 | 56.00 | 987.00"]

  expect tab.texts(css(".sources")) == [
    "Of the 954 hours credited, both records show 923, the logbook alone 23, and the timesheets alone 8.",
  ]

  expect tab.texts(css(".decisions li")) == [
    "Weeks ending Aug 16, 2026 and Aug 23, 2026. Hours at issue: 80 logged, 80 paid. Joined. Credits 8 hours to conduit and raceway, 32 hours to wire and cable, and 40 hours to lighting and devices. One day is dated in the wrong week.",
    "Week ending Sep 20, 2026. Hours at issue: 42.5 logged, 40 paid. Timesheets accepted. Credits 40 hours to lighting and devices. Unpaid lunch breaks were logged as work.",
    "Week ending Oct 18, 2026. Hours at issue: 24.25 logged, 24 paid. Timesheets accepted. Credits 24 hours to panels and gear. The difference is rounding.",
    "Week ending Oct 25, 2026. Hours at issue: 7 logged, 0 paid. Logbook accepted. Credits 7 hours to motors and controls. Payroll agrees.",
    "Week ending Nov 8, 2026. Hours at issue: 16 logged, 24 paid. Timesheets accepted. Credits 16 hours to motors and controls and 8 hours to other site work. She was in the shop.",
    "Week ending Dec 6, 2026. Hours at issue: 16 logged, 0 paid. Logbook accepted. Credits 16 hours to fire alarm. Payroll agrees.",
  ]

  expect tab.count(css(".unresolved li")) == 6
}

test "an early statement says who it's for, and what could still decide the raise" {
  tab = open_tab("/")
  tab.click("Statement")
  expect tab.texts(css(".particulars dd"))[..4] == [
    "Marisol Vega",
    "Harlan & Pike Electric",
    "Step 3, at 55% of journey rate",
    "June 22, 2026 to December 20, 2026",
  ]

  expect tab.texts(css(".unresolved li"))[0]
    == "Week ending Dec 6, 2026. Hours at issue: 16 logged, 0 paid. Apparent reason: missing timesheet. This could decide the raise."
  expect tab.count(css(".unresolved i")) == 3
}

test "a printout has the statement with all of its columns, and none of the page's controls" {
  tab = open_tab("/")
  tab.click("Statement")
  tab.resize(640, 900)
  tab.set_printing(true)
  expect not tab.is_visible("Reconcile") and not tab.is_visible(css(".print-bar"))
  expect rows_of(tab, ".requirements")[5] == "Fire alarm | 52.00 | 60 | 16.00 | In doubt"
}

test "the statement gives each week's year, though the records are all in one" {
  tab = open_with(
    ann(conduit_on(["7/6/26", "7/7/26", "7/8/26", "7/9/26", "5/8/26"]), "7/12/26, Mercy, 40")
  )
  tab.click("Statement")
  expect tab.texts(css(".unresolved b"))
    == ["Week ending May 10, 2026.", "Week ending Jul 12, 2026."]
}

test "a refusal that no one row explains says which kinds the unlogged hours can't fill" {
  kinds = [
    ("Conduit", 34), ("Wire", 29), ("Lighting", 20), ("Panels", 5), ("Other", each(26, 25)),
  ].flat_map(((kind, days)) => List.filled(days, "{kind}"))
  logbook = List.filled_by(kinds.size, at => "{day(at / 5, at % 5)}, {kinds[at]}, 8")
  tab = open_with(
    ann(logbook.join("\n"), List.filled_by(23, week => "{day(week, 6)}, Mercy, 40").join("\n"))
  )
  expect confirmed(tab)[..2] == ["272.00", "232.00"] and total_confirmed(tab) == "880.00"

  is_refused = kinds.size == 114
  shortfalls = "The confirmed hours fall short by 8 hours in conduit and raceway, 8 hours in wire and cable, and 20 hours in all work."
  finding: List<Text> = if is_refused {
    [
      "Step 2 is not earned.",
      "{shortfalls} Even with their unresolved hours credited, conduit and raceway (8) and wire and cable (8) would still lack 16 hours between them, while only 8 paid but unlogged hours are in dispute.",
      "The open disputes can't make that up, even at their higher figures.",
    ]
  } else {
    ["Step 2 is not yet confirmed.", shortfalls, "1 dispute could decide it."]
  }

  expect tab.texts(css(".finding > *"))[1..] == finding
  expect tab.count(css(".calls li")) == if is_refused { 0 } else { 1 }
  tab.click("Statement")
  expect tab.texts(css(".finding")) == [finding.join(" ")]
  expect tab.texts(css(".outlook"))[..2] == ["In doubt", "In doubt"]
}

// Weeks count from Monday, July 6, 2026, and days from Monday.
fn day(week: Int, weekday: Int) -> Date {
  days_after(Date { year: 2026, month: 7, day: 6 }, week * 7 + weekday)
}

const step_two = "Step 2, granted Mar 1, 2027"

test "a grant's statement has just the weeks that it closed, and stays as it was" {
  tab = open_with(apprentice_a())
  grant(tab)
  tab.click("Statement")
  expect tab.texts(css(".raises li")) == [step_two, "Step 3, under review"]
  expect rows_of(tab, ".two-records")[0] == "Logbook | 40.00 | 920.00 | 0.00 | 960.00"
  expect tab.texts(css(".closed")) == [
    "Of the rejected hours, 920 in the logbook and 920 in the timesheets are closed by an earlier raise.",
  ]

  tab.click(step_two)
  expect tab.texts(css(".particulars div"))[3..] == [
    "Records dated January 5, 2026 to June 14, 2026",
    "Earned June 14, 2026",
    "Closed through June 14, 2026",
    "Granted March 1, 2027",
  ]

  expect rows_of(tab, ".shares") == [
    "Conduit and raceway | 0.00 | 320.00 | 320.00 | 0.00",
    "Wire and cable | 0.00 | 240.00 | 240.00 | 0.00",
    "Lighting and devices | 0.00 | 160.00 | 160.00 | 0.00",
    "Panels and gear | 0.00 | 80.00 | 60.00 | 20.00",
    "Motors and controls | 0.00 | 0.00 | 0.00 | 0.00",
    "Fire alarm | 0.00 | 0.00 | 0.00 | 0.00",
    "Other site work | 0.00 | 120.00 | 120.00 | 0.00",
    "All work | 0.00 | 920.00 | 900.00 | 20.00",
  ]

  expect rows_of(tab, ".two-records")
    == ["Logbook | 920.00 | 0.00 | 0.00 | 920.00", "Timesheets | 920.00 | 0.00 | 0.00 | 920.00"]

  printed = tab.texts(css(".statement"))
  var later = summer(is_whole: each(true, false))
  later.logbook += "3/7/26, Conduit, 6"
  match_records(tab, later)
  tab.click("Records")
  for field in ["Apprentice", "Employer", "Training coordinator"] { tab.type(field, "Bo") }

  tab.click("Match the records")
  wait(48h)
  tab.reload()
  for target in ["Statement", step_two] { tab.click(target) }

  expect tab.texts(css(".statement")) == printed
}

test "a second grant's statement starts from what the first one left" {
  tab = open_with(apprentice_a())
  grant(tab)
  runs = [
    ("Conduit", 30), ("Wire", 25), ("Lighting", 20), ("Panels", 10), ("Controls", 10),
    ("Alarm", 15),
  ]
  (old_part, new_part) = (apprentice_a(), full_weeks(runs, first_week: 24))
  match_records(tab, Records {
    logbook: old_part.logbook + new_part.logbook,
    timesheets: old_part.timesheets + new_part.timesheets,
  })

  grant(tab)
  for target in ["Statement", "Step 3, granted Mar 1, 2027"] { tab.click(target) }

  expect tab.texts(css(".particulars dd"))[3] == "June 15, 2026 to November 15, 2026"
  expect rows_of(tab, ".shares")[3] == "Panels and gear | 20.00 | 80.00 | 100.00 | 0.00"
  expect rows_of(tab, ".shares")[7] == "All work | 20.00 | 880.00 | 900.00 | 0.00"
  expect rows_of(tab, ".two-records")[0] == "Logbook | 880.00 | 0.00 | 0.00 | 880.00"
}

test "a complete file's statement can still be printed" {
  tab = open_with(for_step_five())
  grant(tab)
  tab.click("Statement")
  expect tab.texts(css(".raises li")) == ["Step 5, granted Mar 1, 2027"]
  expect tab.is_enabled("Print or save as PDF")
  tab.set_printing(true)
  expect not tab.is_visible(css(".raises"))
  expect rows_of(tab, ".shares")[5] == "Fire alarm | 0.00 | 240.00 | 230.00 | 10.00"
  expect rows_of(tab, ".shares")[7] == "All work | 0.00 | 960.00 | 950.00 | 10.00"
}
