import test_tabs { BrowserTab, css, open_tab, wait }
import ../helpers {
  accounts, ann, confirmed, disputes, grant, offer, open_with, record, repeat_warning, rows_of,
  take_all, take_suggestion, total_confirmed,
}
import ../rules/helpers as examples { apprentice_a, full_weeks }
import ../rules/review { Records }

with test_tabs

// Apprentice A, with one week paid short and a holiday in another.
fn paid_short(week: Str, hours: Str, holiday: Str) -> Records {
  timesheets = apprentice_a().timesheets.replace("{week}, Mercy, 40", "{week}, Mercy, {hours}")
  Records { ..apprentice_a(), timesheets: "{timesheets}{holiday}, Holiday, 8, HOL" }
}

test "the sample's eight suggestions are listed, and Cancel or Escape changes nothing" {
  tab = open_tab("/")
  before = tab.screen()
  tab.click("Take 8 suggestions…")
  expect tab.texts(css("dialog li > *")).chunks(3).map(it => it.join(" | ")) == [
    "Paid leave | Week ending Jul 5 | Credits no hours. Paid leave is not training.",
    "Entered twice | Week ending Jul 19 | Credits no hours. Entered twice.",
    "Slipped date | Weeks ending Aug 16 and Aug 23 | Credits 8 hours to conduit and raceway, 32 hours to wire and cable, and 40 hours to lighting and devices. One day is dated in the wrong week.",
    "Paid leave | Week ending Sep 13 | Credits no hours. Paid leave is not training.",
    "Lunch breaks logged | Week ending Sep 20 | Credits 40 hours to lighting and devices. Unpaid lunch breaks were logged as work.",
    "Class logged as work | Week ending Oct 11 | Credits no hours. Class time is not work on the job.",
    "Rounding | Week ending Oct 18 | Credits 24 hours to panels and gear. The difference is rounding.",
    "Paid leave | Week ending Nov 29 | Credits no hours. Paid leave is not training.",
  ]

  if each(true, false) { tab.click("Cancel") } else { tab.press("escape") }
  expect tab.screen() == before and total_confirmed(tab) == "763.00"
  expect tab.is_disabled("Undo the last change")
}

test "taking the sample's suggestions records just what was listed, and leaves four disputes" {
  tab = open_tab("/")
  tab.click("Take 8 suggestions…")
  listed = tab.texts(css("dialog li p"))
  tab.click("Record them")
  expect not tab.is_visible(css("dialog")) and offer(tab).is_empty()
  expect tab.has_text(css(".toast"), "8 disputes were settled, and 4 remain.")
  expect confirmed(tab)[..4] == ["231.00", "229.50", "200.50", "120.00"]
  expect total_confirmed(tab) == "907.00"
  expect accounts(tab) == ["1,006.75 907.00 18.75 81.00", "987.00 907.00 32.00 48.00"]
  expect tab.texts(css(".calls h3")) == ["Missing timesheet", "Day not logged", "Weekend not paid"]
  expect tab.texts(css(".routine h3, .routine small")) == ["Swapped digits", "Week ending Aug 2"]

  tab.click("Statement")
  lines = tab.texts(css(".decisions li"))
  expect lines.size == 8 and every at, line in lines { line.ends_with(listed[at]) }
}

test "the Undo at the top takes back all the suggestions, and each has an Undo of its own" {
  tab = open_tab("/")
  take_all(tab)
  tab.click("Undo the last change")
  expect total_confirmed(tab) == "763.00" and disputes(tab).size == 12
  expect tab.is_disabled("Undo the last change")
  tab.click("Redo")
  expect total_confirmed(tab) == "907.00"
  tab.reload()
  expect total_confirmed(tab) == "907.00"
  tab.click("Undo: Timesheets accepted, Week ending Oct 18")
  expect total_confirmed(tab) == "883.00" and tab.count(css(".note")) == 7
  expect offer(tab) == ["Take 1 suggestion…"]
}

test "taking the suggestions clears the way for a raise, and doesn't grant it" {
  var records = paid_short("1/11/26", "39.5", "5/31/26")
  records.logbook += "2/3/26, Conduit, 8"
  tab = open_with(records)
  expect tab.is_visible("The date earned, for back pay, is June 21, 2026.")
  expect tab.is_disabled("Grant the raise") and offer(tab) == ["Take 3 suggestions…"]
  take_all(tab)
  expect tab.has_text(css(".toast"), "3 disputes were settled, and 0 remain.")
  expect total_confirmed(tab) == "959.50" and disputes(tab).is_empty()
  expect tab.is_visible("Step 2 is earned.")
  expect tab.is_visible("The date earned, for back pay, is June 14, 2026.")
  grant(tab)
  expect rows_of(tab, ".requirements")[3]
    == "Panels and gear | 19.50 | 0.00 | 19.50 | 100 | 0.00 | Short"
}

test "rounding that could decide the raise is left for a call" {
  tab = open_with(paid_short("3/8/26", "39.5", "5/31/26"))
  tab.click("Take 1 suggestion…")
  expect tab.texts(css("dialog h3")) == ["Paid leave"]
  tab.click("Record it")
  expect tab.has_text(css(".toast"), "1 dispute was settled, and 1 remains.")
  expect total_confirmed(tab) == "920.00" and offer(tab).is_empty()
  expect tab.texts(css(".calls h3")) == ["Rounding"]
}

test "the button picks a kind for the hours that rounding adds, though a dispute's dialog asks" {
  (logbook, hours, conduit, wire) = each(
    ("7/6/26, Conduit, 7.5\n7/7/26, Wire, 8\n7/8/26, Wire, 8", "24", "7.5", "16.5"),
    ("7/6/26, Wire, 8\n7/7/26, Conduit, 8", "16.5", "8", "8.5"),
  )

  tab = open_with(ann(logbook, "7/12/26, Mercy, {hours}"))
  take_suggestion(tab, "Rounding, Week ending Jul 12")
  expect tab.is_visible("Choose the kind of work for the extra hours.")
  for target in ["Cancel", "Take 1 suggestion…", "Record it"] { tab.click(target) }

  expect tab.texts(css(".note")) == [
    "Credits {conduit} hours to conduit and raceway and {wire} hours to wire and cable. The difference is rounding.",
  ]
}

fn step_two_statement(tab: BrowserTab) -> List<Text> {
  for target in ["Statement", "Step 2, granted Mar 1, 2027"] { tab.click(target) }

  lines = tab.texts(css(".statement"))
  tab.click("Reconcile")
  lines
}

test "suggestions taken after a grant count toward the next step, and leave its statement alone" {
  tab = open_with(paid_short("6/21/26", "39.75", "6/21/26"))
  grant(tab)
  before = step_two_statement(tab)
  for target in ["Take 2 suggestions…", "Record them"] { tab.click(target) }

  expect tab.is_visible("Step 3 is not earned.") and total_confirmed(tab) == "59.75"
  expect before[0].contains("Step 2 is granted.") and step_two_statement(tab) == before
}

test "no suggestion is taken if another tab changes her file while he's being asked" {
  (one, other) = (open_tab("/"), open_tab("/"))
  one.click("Take 8 suggestions…")
  take_suggestion(other, "Paid leave, Week ending Jul 5")
  wait(1s)
  expect one.count(css("dialog li")) == 8
  one.click("Record them")
  expect one.has_text(css(".toast"), "Her file was changed in another tab, so nothing was done.")
  wait(1s)
  for tab in [one, other] {
    expect total_confirmed(tab) == "763.00" and offer(tab) == ["Take 7 suggestions…"]
  }
}

test "two tabs that take the suggestions at once record each decision just once" {
  (one, other) = (open_tab("/"), open_tab("/"))
  for target in ["Take 8 suggestions…", "Record them"] {
    for tab in [one, other] { tab.click(target) }
  }

  wait(1s)
  for tab in [one, other] {
    expect total_confirmed(tab) == "907.00" and tab.count(css(".note")) == 8
  }
}

test "no suggestion is taken if another tab grants her raise, or removes her, while he's asked" {
  one = open_with(paid_short("6/21/26", "39.75", "6/21/26"))
  other = open_tab("/")
  one.click("Take 2 suggestions…")
  is_removed = each(false, true)
  if is_removed {
    for target in ["Apprentices", "Remove Apprentice A", "Remove her file"] { other.click(target) }
  } else {
    grant(other)
  }

  wait(1s)
  one.click("Record them")
  expect one.has_text(css(".toast"), "nothing was done")
  expect if is_removed { one.is_visible("1 apprentice") } else { total_confirmed(one) == "20.00" }
}

test "another tab's work on someone else doesn't stop the suggestions from being taken" {
  one = open_tab("/")
  one.click("Take 8 suggestions…")
  other = open_with(paid_short("3/8/26", "39.5", "5/31/26"))
  take_all(other)
  wait(1s)
  one.click("Record them")
  expect total_confirmed(one) == "907.00" and total_confirmed(other) == "920.00"
}

test "each join of a repeated line has its warning in the list, however often he's asked" {
  tab = open_with(
    ann(
      "7/6/26, Wire, 8\n7/6/26, Wire, 8\n7/13/26, Wire, 8.25\n7/20/26, Alarm, 4\n7/20/26, Alarm, 4",
      "7/12/26, Mercy, 16\n7/19/26, Mercy, 8\n7/26/26, Mercy, 8",
    )
  )

  for answer in ["Cancel", "Record them"] {
    tab.click("Take 3 suggestions…")
    expect tab.texts(css("dialog h3, dialog .alert"))
      == ["The totals agree", repeat_warning, "Rounding", "The totals agree", repeat_warning]
    tab.click(answer)
  }

  expect total_confirmed(tab) == "32.00"
}

fn after_rejecting_the_wrong_job(paid: Str) -> BrowserTab {
  tab = open_with(
    ann(
      "7/6/26, Conduit, 8, wrong job\n7/6/26, Conduit, 8, Mercy\n7/7/26, Wire, 7.75",
      "7/12/26, Mercy, {paid}",
    )
  )

  for target in [css(".pickable", showing: "wrong job"), "Settle with a note…"] {
    tab.click(target)
  }

  record(tab, "Reject these hours")
  tab
}

test "once one copy of a doubled line is rejected, the button doesn't reject the other" {
  tab = after_rejecting_the_wrong_job("16")
  expect disputes(tab) == ["Rounding"]
  take_all(tab)
  expect confirmed(tab)[..2] == ["8.25", "7.75"]
}

test "a line's last copy isn't called entered twice, though its week agrees without it" {
  tab = after_rejecting_the_wrong_job("7.75")
  expect tab.texts(css(".open .sums")) == ["15.75 ≠ 7.75"] and offer(tab).is_empty()
}

test "an afternoon that equals her morning isn't taken for a doubled line" {
  tab = open_with(
    ann(
      "7/6/26, Wire, 4, morning\n7/6/26, Wire, 4, afternoon\n7/7/26, Wire, 7.75",
      "7/12/26, Mercy, 16",
    )
  )

  tab.click(css(".take-all button"))
  expect tab.texts(css("dialog h3, dialog .alert")) == ["Rounding", repeat_warning]
  tab.click("Record it")
  expect total_confirmed(tab) == "16.00"
}

test "overtime that equals her regular hours isn't taken for a doubled line" {
  tab = open_with(
    ann("7/10/26, Wire, 8\n7/11/26, Wire, 8.25", "7/12/26, Mercy, 8, REG\n7/12/26, Mercy, 8, OT")
  )

  take_all(tab)
  expect accounts(tab) == ["16.25 16.00 0.25 0.00", "16.00 16.00 0.00 0.00"]
}

test "a doubled line in each record loses one copy from each" {
  tab = open_with(ann("7/6/26, Wire, 8\n".repeat(2), "7/12/26, Mercy, 8\n".repeat(2)))
  expect disputes(tab) == ["Entered twice", "Entered twice"]
  take_all(tab)
  expect accounts(tab) == ["16.00 8.00 8.00 0.00", "16.00 8.00 8.00 0.00"]
}

test "rounding up is warned of, or left out, where the logbook's word was taken for another week" {
  set_time_limit(120s)
  (line, week, warning) = each(
    ("7/10/25, Alarm, 8.25", "7/13/25", some("A year may be mistyped")),
    (
      "7/2/26, Alarm, 8.25",
      "7/5/26",
      "The other record's word was already taken for a neighboring",
    ),
    ("7/2/26, Alarm, 8.5", "7/5/26", none),
  )

  tab = open_with(ann("{line}\n7/6/26, Wire, 7.5", "{week}, Depot, 8\n7/12/26, Mercy, 8"))
  expect offer(tab) == ["Take 2 suggestions…"]
  tab.click(css(".can-wait li:first-child button"))
  record(tab, "Accept the logbook")
  if warning is some(words) {
    tab.click("Take 1 suggestion…")
    expect tab.has_text(css("dialog .alert"), words)
    tab.click("Record it")
    expect total_confirmed(tab) == "16.25"
  } else {
    expect offer(tab).is_empty() and disputes(tab) == ["Rounding"]
  }
}

test "a long list of suggestions opens at its top on a phone, and its buttons are past its end" {
  tab = open_tab("/")
  tab.resize(360, 500)
  tab.click("Take 8 suggestions…")
  expect tab.bounding_box(css("dialog h2")).y > 0.0
    and not tab.overflows_horizontally(css("dialog"))
  expect tab.bounding_box("Record them").y > tab.bounding_box(css("dialog li:last-child")).y
}

test "five years of suggestions are taken at once" {
  set_time_limit(120s)
  weeks = full_weeks([("Wire", 260 * 5)])
  tab = open_with(Records { ..weeks, timesheets: weeks.timesheets.replace(", 40", ", 40.25") })
  for target in ["Take 260 suggestions…", "Record them"] { tab.click(target) }

  expect total_confirmed(tab) == "10,465.00" and disputes(tab).is_empty()
}
