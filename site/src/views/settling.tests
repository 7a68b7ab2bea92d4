import test_tabs { css, open_tab, role, wait }
import ../helpers {
  ann, choose_figure, conduit_on, confirmed, is_under_a_notice, open_row, open_with, record,
  record_figure, repeat_warning, take_suggestion, total_confirmed,
}
import ../rules/entries { Side }

with test_tabs

test "a figure is accepted only with a note, and has the effect that was shown" {
  tab = open_tab("/")
  tab.click("Settle: Swapped digits, Week ending Aug 2")
  tab.click("Record decision")
  expect tab.is_visible("Choose which figure to credit.")
  tab.click(role(:radio, "Accept the timesheets"))
  expect tab.texts(css(".effect p")) == [
    "Credits 24 hours to conduit and raceway.",
    "Logbook: 24 confirmed, 18 rejected.",
    "Timesheets: 24 confirmed, 0 rejected.",
  ]

  record(tab, "Accept the timesheets", note: "  ")
  expect tab.is_visible("Write a note that says why.")
  record(tab, "Accept the timesheets")
  expect (confirmed(tab)[0], total_confirmed(tab)) == ("247.00", "787.00")
}

test "unlogged hours need a kind of work, and one answer can make another call needless" {
  tab = open_tab("/")
  tab.click("Settle: Day not logged, Week ending Nov 8")
  record(tab, "Accept the timesheets")
  expect tab.is_visible("Choose the kind of work for the extra hours.")
  tab.type("Kind of work for the extra 8 hours", "Motors and controls")
  tab.click("Record decision")
  expect confirmed(tab)[4] == "82.00"
  expect tab.texts(css(".calls h3")) == ["Missing timesheet"]
}

test "three answers against her put the raise out of reach" {
  tab = open_tab("/")
  for dispute in ["Missing timesheet, Week ending Dec 6", "Weekend not paid, Week ending Oct 25"] {
    expect tab.is_visible("Step 3 is not yet confirmed.")
    tab.click("Settle: {dispute}")
    record(tab, "Reject these hours")
  }

  // August 17 is blank, and that's only guessed to be a slipped date.
  expect tab.is_visible("Step 3 is not yet confirmed.")
  expect tab.texts(css(".calls .eyebrow")) == ["Week ending Aug 23", "Week ending Nov 8"]
  tab.click("Settle: Day not logged, Week ending Aug 23")
  record(tab, "Accept the logbook")
  expect tab.is_visible("Step 3 is not earned.") and tab.count(css(".calls")) == 0
}

test "a suggested note goes with its ruling, and his own note stays" {
  tab = open_tab("/")
  tab.click("Settle: Rounding, Week ending Oct 18")
  expect tab.value("Note for the statement") == "The difference is rounding."
  tab.click(role(:radio, "Accept the logbook"))
  expect tab.value("Note for the statement") == ""
  tab.type("Note for the statement", "Ray says so.")
  tab.click(role(:radio, "Accept the timesheets"))
  expect tab.value("Note for the statement") == "Ray says so."
}

test "a dialog that's abandoned changes nothing, and leaves nothing for the next" {
  tab = open_tab("/")
  tab.click("Settle: Missing timesheet, Week ending Dec 6")
  tab.click(role(:radio, "Accept the logbook"))
  tab.type("Note for the statement", "On hold")
  tab.press("escape")
  expect total_confirmed(tab) == "763.00"
  tab.click("Settle: Weekend not paid, Week ending Oct 25")
  expect tab.value("Note for the statement") == ""
  expect not tab.is_checked(role(:radio, "Accept the logbook"))
}

test "crediting a repeated line comes with a warning" {
  tab = open_tab("/")
  tab.click("Settle: Entered twice, Week ending Jul 19")
  expect not tab.is_visible(repeat_warning)
  tab.click(role(:radio, "Accept the logbook"))
  expect tab.is_visible(repeat_warning)
}

test "a repeated line can be credited after he rewords the note, changes his mind or takes days" {
  tab = open_tab("/")
  tab.click("Settle: Entered twice, Week ending Jul 19")
  for choice in ["Accept the logbook", "Reject these hours", "Accept the logbook"] {
    tab.click(role(:radio, choice))
  }

  tab.type("Note for the statement", "Two shifts.")
  wait(each(0s, 50h))
  expect tab.is_visible(repeat_warning)
  tab.click("Record decision")
  expect total_confirmed(tab) == "771.00"
}

test "he chooses which kind of work loses the rejected hours" {
  tab = open_with(ann("7/6/26, pipe, 8\n7/7/26, wire, 6", "7/12/26, Depot, 11"))
  tab.click("Settle: No clear reason, Week ending Jul 12")
  tab.click(role(:radio, "Accept the timesheets"))
  tab.type("Take the 3 hours first from", "Wire and cable")
  record(tab, "Accept the timesheets")
  expect confirmed(tab)[..2] == ["8.00", "3.00"]
}

test "class time is taken from its own kind of work, and not from the week's largest" {
  tab = open_with(ann("7/6/26, pipe, 8\n7/7/26, wire, 3, code class", "7/12/26, Depot, 8"))
  take_suggestion(tab, "Class logged as work, Week ending Jul 12")
  expect confirmed(tab)[..2] == ["8.00", "0.00"]
}

test "there's a warning if another kind of work loses hours in place of a repeated line" {
  tab = open_with(ann("7/6/26, alarm, 8\n7/6/26, alarm, 8\n7/7/26, wire, 8", "7/12/26, Depot, 15"))
  for line in [
    "0-0 .logbook :nth-child(1)",
    "0-0 .logbook :nth-child(2)",
    "0-0 .timesheets",
    "1-0",
  ] {
    tab.click(css("#match-{line} input"))
  }

  tab.click("Settle with a note…")
  tab.click(role(:radio, "Accept the timesheets"))
  expect not tab.is_visible(repeat_warning)
  tab.type("Take the 9 hours first from", "Wire and cable")
  expect tab.is_visible("Credits 15 hours to fire alarm.")
  expect tab.is_visible(repeat_warning)
}

test "the notices of two decisions don't hide the buttons for a third" {
  tab = open_tab("/")
  tab.resize(1280, 800)
  for dispute in ["Missing timesheet, Week ending Dec 6", "Weekend not paid, Week ending Oct 25"] {
    tab.click("Settle: {dispute}")
    record(tab, "Accept the logbook")
  }

  expect tab.bounding_boxes(css(".toast")).size == 2
  tab.click("Settle: Day not logged, Week ending Nov 8")
  choose_figure(tab, :timesheets, :controls)
  for name in ["Record decision", "Cancel"] {
    button = tab.bounding_box(name)
    expect button.y + button.height <= 800.0
    expect not is_under_a_notice(tab, name)
  }

  record(tab, "Accept the timesheets")
  expect (confirmed(tab)[4], total_confirmed(tab)) == ("89.00", "810.00")
}

test "a slipped day isn't credited from each record without a word, though the figures differ" {
  warning = "The other record's word was already taken for a neighboring week. Check that these aren't the same hours."
  tab = open_with(ann("7/10/26, wire, 8.25", "7/19/26, Depot, 8"))
  tab.click("Settle: Missing timesheet, Week ending Jul 12")
  expect record_figure(tab, :logbook) == []
  tab.click("Settle: Hours not logged, Week ending Jul 19")
  expect record_figure(tab, :timesheets) == [warning]
  expect total_confirmed(tab) == "16.25"
}

test "a week that two employers paid touches the one before, though they end nine days apart" {
  tab = open_with(ann(conduit_on(["7/3/26"]), "7/10/26, A, 4\n7/12/26, B, 4"))
  open_row(tab, 1)
  expect record_figure(tab, :logbook) == []
  tab.click("Settle: Hours not logged, Week ending Jul 12")
  tab.click(role(:radio, "Accept the timesheets"))
  expect tab.is_disabled("Record decision") and tab.has_text(css("dialog"), "the same hours twice")
}

// The hours of the logbook's lines, and of the timesheets'.
const cuts: List<(List<Int>, List<Int>)> = [
  ([4], [4]),
  ([2], [3]),
  ([2, 2], [4]),
  ([5], [2, 3]),
  ([3, 3], [2, 4]),
]

test "however neighboring weeks are cut up, the second record's word is refused or warned of" {
  set_time_limit(120s)
  (logged, paid) = cuts[each(0..cuts.size)]
  sunday = each(5, 19)
  var logbook = "", timesheets = "", lines = List<(Side, Text)>()
  for at, hours in logged {
    logbook += "7/{6 + at}/26, wire, {hours}\n"
    lines.push((:logbook, "{["Mon", "Tue"][at]} Jul {6 + at}, Wire and cable, {hours} hours"))
  }

  for at, hours in paid {
    timesheets += "7/{sunday}/26, Job {at}, {hours}\n"
    lines.push((:timesheets, "Week to Jul {sunday}, Job {at}, {hours} hours"))
  }

  if each(false, true) { lines.reverse() }
  tab = open_with(ann(logbook, timesheets))
  for (side, line) in lines {
    tab.click(line)
    tab.click("Settle with a note…")
    choose_figure(tab, side)
    expect tab.is_visible(css("dialog .alert")) == (side != lines[0].0)
    if tab.is_disabled("Record decision") { return }
    record(tab, "Accept the {side.name}")
  }
}

fn year_warning(week: Str) -> Text {
  "A year may be mistyped, and these hours already credited from the other record in the week ending {week}. Check that they aren't the same hours."
}

test "a day with last year's date is credited from both records only after a warning" {
  tab = open_with(
    ann(conduit_on(["7/6/26", "7/7/26", "7/8/26", "7/9/26", "7/10/25"]), "7/12/26, Mercy, 40")
  )
  open_row(tab, 1)
  expect record_figure(tab, :logbook) == []
  if each(true, false) {
    open_row(tab, 2)
    expect record_figure(tab, :timesheets) == [year_warning("Jul 13, 2025")]
    expect total_confirmed(tab) == "48.00"
  } else {
    open_row(tab, 2)
    expect record_figure(tab, :logbook) == []
    expect total_confirmed(tab) == "40.00"
  }
}

test "a mistyped year is warned of in the other order too, for unequal hours 53 weeks apart" {
  tab = open_with(
    ann(conduit_on(["7/13/25", "7/14/26", "7/15/26", "7/16/26", "7/17/26"]), "7/19/26, Mercy, 40.5")
  )
  open_row(tab, 2)
  expect record_figure(tab, :timesheets) == []
  open_row(tab, 1)
  expect record_figure(tab, :logbook) == [year_warning("Jul 19, 2026")]
}

test "a day that's two months from the rest gets no warning" {
  tab = open_with(
    ann(conduit_on(["7/6/26", "7/7/26", "7/8/26", "7/9/26", "5/8/26"]), "7/12/26, Mercy, 40")
  )
  open_row(tab, 1)
  expect record_figure(tab, :logbook) == []
  open_row(tab, 2)
  expect record_figure(tab, :timesheets) == []
  expect total_confirmed(tab) == "48.00"
}

// A day and the end of its week, with one of them a year out. These are 52 and 53 weeks apart, in
// each direction and in each record, and some cross February 29 or New Year.
const mistyped: List<(Str, Str)> = [
  ("7/6/25", "7/12/26"),
  ("7/12/27", "7/12/26"),
  ("12/31/27", "1/3/27"),
  ("7/7/27", "7/9/28"),
  ("7/10/26", "7/12/25"),
  ("7/5/27", "7/11/28"),
]

test "whichever date is a year out, the second record's word is warned of, and the first isn't" {
  set_time_limit(120s)
  (day, week) = mistyped[each(0..mistyped.size)]
  tab = open_with(ann(conduit_on([day]), "{week}, Mercy, 8"))
  sides = each([Side.logbook, :timesheets], [Side.timesheets, :logbook])
  for side in sides {
    row = if tab.is_visible(css(".matches li:first-child .{side.name} .entry")) { 1 } else { 2 }
    open_row(tab, row)
    warnings = record_figure(tab, side)
    expect warnings.any(it => it.starts_with("A year may be mistyped")) == (side != sides[0])
  }

  expect total_confirmed(tab) == "16.00"
}

test "joining a mistyped day to another week doesn't get around the warning, whatever comes last" {
  set_time_limit(120s)
  tab = open_with(
    ann("7/10/25, pipe, 8\n7/25/25, wire, 8.25", "7/27/25, Depot, 8\n7/12/26, Mercy, 8")
  )
  for at, line in each(
    ["Depot", "Wire", "Mercy"],
    ["Mercy", "Depot", "Wire"],
    ["Wire", "Mercy", "Depot"],
  ) {
    tab.click(css("input[aria-label*={line}]"))
    if line == "Depot" {
      tab.click(css("input[aria-label*=Conduit]"))
      tab.click("Join")
    } else {
      tab.click("Settle with a note…")
      choose_figure(tab, if line == "Mercy" { :timesheets } else { :logbook })
      tab.type("Note for the statement", "Phoned.")
    }

    expect tab.screen().contains("A year may be mistyped") == (at == 2)
    if tab.is_visible("Record decision") { tab.click("Record decision") }
  }

  // That's 8 more than either record has.
  expect total_confirmed(tab) == "24.25"
}

test "the warning about a year reaches a dialog that's already open in another tab" {
  one = open_with(ann(conduit_on(["7/10/25"]), "7/12/26, Mercy, 8"))
  other = open_tab("/")
  one.click("Settle: Missing timesheet, Week ending Jul 13, 2025")
  one.click(role(:radio, "Accept the logbook"))
  open_row(other, 2)
  expect record_figure(other, :timesheets) == []
  wait(1s)
  expect one.texts(css("dialog .alert")) == [year_warning("Jul 12, 2026")]
  record(one, "Accept the logbook")
  expect total_confirmed(one) == "16.00"
}
