import test_tabs { BrowserTab, css, open_tab, role, wait }
import ../helpers {
  accounts, add_apprentice, caseload, confirmed, disputes, grant, match_records, open_with, record,
  rows_of, take_suggestion, total_confirmed,
}
import ../rules/helpers as examples {
  apprentice_a, every_weekday, for_step_five, july, june, misdated, paid_weekly, summer, underpaid,
}
import ../rules/review { Records }

with test_tabs

fn earned_on(date: Str) -> Text { "The date earned, for back pay, is {date}." }

test "granting closes her records, and she starts on the next step with what's left" {
  tab = open_with(apprentice_a())
  expect total_confirmed(tab) == "960.00" and tab.is_visible(earned_on("June 14, 2026"))
  expect not tab.is_visible("Brought forward")
  tab.click("Grant the raise")
  expect tab.is_visible("Grant Step 2, and close her records through June 14, 2026?")
  tab.click("Cancel")
  expect tab.is_visible("Step 2 is earned.")

  grant(tab)
  expect tab.is_visible("Step 3 is not earned.") and tab.is_visible("Brought forward")
  rows = rows_of(tab, ".requirements")
  expect [rows[3], rows[6], rows[7]] == [
    "Panels and gear | 20.00 | 0.00 | 20.00 | 100 | 0.00 | Short",
    "Other site work | 0.00 | 40.00 | 40.00 | 0 | 0.00 | No minimum",
    "All work | 20.00 | 40.00 | 60.00 | 900 | 0.00 | Short",
  ]

  expect accounts(tab) == ["960.00 40.00 920.00 0.00", "960.00 40.00 920.00 0.00"]
  expect tab.texts(css(".account .closed"))
    == List.filled(2, "920.00 of the rejected hours are closed, through June 14, 2026.")
  tab.click("All weeks")
  expect tab.texts(css(".between small")) == ["Week ending Jun 21"]
  expect not tab.is_visible(role(:alert))
  tab.click("Records")
  expect tab.is_disabled("Applying for") and tab.value("Applying for") == "third"
}

test "her whole logbook, or only the new part, gives the same hours toward the next step" {
  is_whole = each(true, false)
  tab = open_with(apprentice_a())
  grant(tab)
  match_records(tab, summer(is_whole: is_whole))
  expect tab.is_visible("Step 3 is not earned.")
  expect confirmed(tab) == ["0.00", "0.00", "0.00", "60.00", "80.00", "80.00", "40.00", "260.00"]
  account = if is_whole { "1,160.00 240.00 920.00 0.00" } else { "240.00 240.00 0.00 0.00" }
  expect accounts(tab) == [account, account]
}

test "a whole paste and the new part agree when closed weeks end on Fridays, and new on Sundays" {
  first = Records {
    ..apprentice_a(),
    logbook: apprentice_a().logbook.cut_text("6/15/26").0,
    timesheets: paid_weekly("Mercy", june(12 - 22 * 7), 23),
  }

  tab = open_with(first)
  grant(tab)
  kept = each(first, Records {})
  match_records(tab, Records {
    logbook: kept.logbook + every_weekday("Other", june(15), july(10)),
    timesheets: kept.timesheets + paid_weekly("Depot", june(21), 4),
  })

  expect total_confirmed(tab) == "180.00" and disputes(tab).is_empty()
}

test "granting is refused while a week that it would close is in dispute, and names it" {
  var records = underpaid(apprentice_a())
  records.logbook += "7/6/26, Wire, 8"
  tab = open_with(records)
  expect total_confirmed(tab) == "920.00" and tab.is_visible(earned_on("June 21, 2026"))
  expect tab.is_disabled("Grant the raise")
  expect tab.texts(css(".offer li")) == ["Week ending Jan 11: No clear reason"]
  expect tab.texts(css(".to-grant small")) == ["Week ending Jan 11"]
  expect tab.texts(css(".can-wait small")) == ["Week ending Jul 12"]

  tab.click("Settle: No clear reason, Week ending Jan 11")
  record(tab, "Accept the timesheets")
  expect tab.is_visible(earned_on("June 14, 2026"))
  grant(tab)
  expect confirmed(tab)[3] == "12.00" and tab.is_disabled("Undo the last change")
  expect tab.texts(css(".can-wait small")) == ["Week ending Jul 12"]
}

test "a joined slip puts off the closing date, and may put off the date earned" {
  (day, slipped, earned) =
    each(("6/15/26", "6/13/26", "June 14, 2026"), ("6/12/26", "6/20/26", "June 21, 2026"))
  tab = open_with(misdated(day, slipped))
  take_suggestion(tab, "Slipped date, Weeks ending Jun 14 and Jun 21")
  expect tab.is_visible(earned_on(earned))
  tab.click("Grant the raise")
  expect tab.is_visible("Grant Step 2, and close her records through June 21, 2026?")
  tab.click("Grant it")
  expect confirmed(tab) == ["20.00", "0.00", "0.00", "40.00", "0.00", "0.00", "0.00", "60.00"]
  expect tab.is_visible("Nothing has been pasted since her last raise.")
}

test "after Step 5 her file is complete, and takes no more records" {
  tab = open_with(for_step_five())
  expect tab.is_visible(earned_on("June 21, 2026"))
  grant(tab)
  expect tab.is_visible("Her file is complete.")
  expect caseload(tab)[1] == "Apprentice A | Volt Co. | Step 5 | Complete | 0"
  tab.click("Records")
  expect tab.is_disabled("Match the records") and not tab.is_visible(css("textarea"))
  tab.click("Start a new review")
  expect tab.is_visible(css("textarea")) and tab.is_enabled("Applying for")
}

test "two tabs each keep to their own apprentice, however often Undo is pressed" {
  (one, other) = (open_tab("/"), open_tab("/"))
  add_apprentice(other, apprentice_a())
  take_suggestion(one, "Rounding, Week ending Oct 18")
  grant(other)
  for target in ["All weeks", "Undo: Paired, Week ending Jun 21"] { other.click(target) }

  while other.is_enabled("Undo the last change") { other.click("Undo the last change") }

  wait(1s)
  third = open_tab("/")
  expect third.is_visible("Step 3 is not earned.") and total_confirmed(third) == "60.00"
  for target in ["Apprentices", "Open Marisol Vega"] { third.click(target) }

  expect total_confirmed(third) == "787.00" and total_confirmed(one) == "787.00"
}

test "a raise isn't granted if another tab changes her file while he's being asked" {
  one = open_with(apprentice_a())
  other = open_tab("/")
  one.click("Grant the raise")
  for target in ["All weeks", "Undo: Paired, Week ending Jun 21"] { other.click(target) }

  wait(1s)
  one.click("Grant it")
  expect one.is_visible("Step 2 is earned.") and one.has_text(css(".toast"), "nothing was done")
}

test "two tabs that grant the same raise at once grant it just once" {
  one = open_with(apprentice_a())
  other = open_tab("/")
  for target in ["Grant the raise", "Grant it"] {
    for tab in [one, other] { tab.click(target) }
  }

  wait(1s)
  for tab in [one, other] {
    tab.click("Statement")
    expect tab.texts(css(".raises li")) == ["Step 2, granted Mar 1, 2027", "Step 3, under review"]
    expect total_confirmed(tab) == "60.00"
  }
}

test "edits that were begun before a grant are matched toward the next step" {
  tab = open_with(apprentice_a())
  tab.click("Records")
  tab.type("Training coordinator", "Bo")
  tab.click("Reconcile")
  grant(tab)
  tab.click(css("[role=tab]", showing: "Records"))
  tab.click("Match the records")
  expect tab.is_visible("Step 3 is not earned.") and total_confirmed(tab) == "60.00"
}

fn ask_to_withdraw_step(tab: BrowserTab, step: Int) {
  for target in ["Statement", "Withdraw Step {step}…"] { tab.click(target) }
}

test "withdrawing says what will be lost, and leaves her file as it was before the grant" {
  tab = open_with(underpaid(apprentice_a()))
  tab.click("Settle: No clear reason, Week ending Jan 11")
  record(tab, "Accept the timesheets", note: "Payroll is sure.")
  tab.reload()
  before = tab.screen()
  grant(tab)
  tab.reload()
  match_records(tab, underpaid(summer()))
  ask_to_withdraw_step(tab, 2)
  expect tab.has_text(
    css("dialog"),
    "You'll lose the changes to her logbook and the changes to her timesheets.",
  )
  tab.click("Cancel")
  expect total_confirmed(tab) == "252.00"

  for target in ["Withdraw Step 2…", "Withdraw it", "Reconcile"] { tab.click(target) }

  expect tab.screen() == before and total_confirmed(tab) == "952.00"
  expect tab.texts(css(".note")) == ["Credits 32 hours to conduit and raceway. Payroll is sure."]
  tab.click("Records")
  expect tab.value("Applying for") == "second" and tab.is_enabled("Applying for")
  expect tab.value(role(:field, "Logbook")) == apprentice_a().logbook
}

test "Step 5 can be withdrawn, though it made her file complete" {
  tab = open_with(for_step_five())
  grant(tab)
  ask_to_withdraw_step(tab, 5)
  expect tab.has_text(css("dialog"), "No later work will be lost.")
  tab.click("Withdraw it")
  expect caseload(tab)[1] == "Apprentice A | Volt Co. | Step 5 | Earned | 0"
}

test "a raise isn't withdrawn if another tab does more work while he's being asked" {
  one = open_with(apprentice_a())
  grant(one)
  other = open_tab("/")
  ask_to_withdraw_step(one, 2)
  match_records(other, summer())
  wait(1s)
  one.click("Withdraw it")
  expect total_confirmed(one) == "260.00" and one.has_text(css(".toast"), "nothing was done")
}

test "a raise isn't withdrawn while someone else has the name that she had then" {
  tab = open_with(apprentice_a())
  grant(tab)
  tab.click("Records")
  tab.type("Apprentice", "Bo")
  tab.click("Match the records")
  add_apprentice(tab, for_step_five())
  for target in ["Apprentices", "Open Bo"] { tab.click(target) }

  ask_to_withdraw_step(tab, 2)
  tab.click("Withdraw it")
  expect tab.has_text(css(".toast"), "another apprentice now has that name")
  expect caseload(tab)[2] == "Bo | Volt Co. | Step 3 | Not earned | 0"
}

test "the column for hours brought forward pushes no other out of sight" {
  set_time_limit(120s)
  tab = open_with(apprentice_a())
  grant(tab)
  match_records(tab, Records { logbook: "6/22/26, Alarm, 70", timesheets: "6/28/26, Depot, 69" })
  expect tab.is_visible("Met once settled")
  for screen in ["Reconcile", "Statement"] {
    tab.click(screen)
    for width in [360, 780, 1100, 1280] {
      tab.resize(width, 800)
      expect not tab.overflows_horizontally(css("html, .requirements"))
    }
  }

  tab.resize(640, 900)
  tab.set_printing(true)

  // On paper, a table's empty padding hangs into the margin, so this measures the table itself.
  table = tab.bounding_box(css(".requirements table"))
  expect table.x >= 0.0 and table.x + table.width <= 640.0
}
