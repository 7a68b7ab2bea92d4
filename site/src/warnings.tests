import test_tabs { css, open_tab, role, wait }
import ./helpers {
  accounts, ann, choose_figure, conduit_on, disputes, grant, granted_with_saturday, match_records,
  open_only_dispute, open_row, open_with, record, record_figure, repeat_warning, total_confirmed,
}
import ./rules/entries { Side }
import ./rules/helpers as examples { apprentice_a, every_weekday, june }
import ./rules/review { Records }

with test_tabs

const neighbor_warning = "The other record's word was already taken for a neighboring week. Check that these aren't the same hours."

const raise_warning =
  "This week includes days that Step 2 credited. Check that these aren't the same hours."

fn year_warning(week: Str) -> Text {
  "A year may be mistyped, and these hours already credited from the other record in the week ending {week}. Check that they aren't the same hours."
}

test "crediting a repeated line comes with a warning" {
  tab = open_tab("/")
  tab.click("Settle: Entered twice, Week ending Jul 19")
  expect not tab.is_visible(repeat_warning)
  tab.click(role(:radio, "Accept the logbook"))
  expect tab.is_visible(repeat_warning)
}

test "a repeated line can be credited after he rewords the note, changes his mind or takes days" {
  tab = open_tab("/")
  tab.click("Settle: Entered twice, Week ending Jul 19")
  for choice in ["Accept the logbook", "Reject these hours", "Accept the logbook"] {
    tab.click(role(:radio, choice))
  }

  tab.type("Note for the statement", "Two shifts.")
  wait(each(0s, 50h))
  expect tab.is_visible(repeat_warning)
  tab.click("Record decision")
  expect total_confirmed(tab) == "771.00"
}

test "there's a warning if another kind of work loses hours in place of a repeated line" {
  tab = open_with(ann("7/6/26, alarm, 8\n7/6/26, alarm, 8\n7/7/26, wire, 8", "7/12/26, Depot, 15"))
  for line in [
    "0-0 .logbook :nth-child(1)",
    "0-0 .logbook :nth-child(2)",
    "0-0 .timesheets",
    "1-0",
  ] {
    tab.click(css("#match-{line} input"))
  }

  tab.click("Settle with a note…")
  tab.click(role(:radio, "Accept the timesheets"))
  expect not tab.is_visible(repeat_warning)
  tab.type("Take the 9 hours first from", "Wire and cable")
  expect tab.is_visible("Credits 15 hours to fire alarm.")
  expect tab.is_visible(repeat_warning)
}

test "repeated lines are joined only after a warning, which can be cancelled" {
  tab = open_with(ann("7/6/26, Conduit, 8\n".repeat(2), "7/12/26, Mercy, 8, REG\n".repeat(2)))
  before: List<Text> = ["16.00 8.00 0.00 8.00", "16.00 8.00 0.00 8.00"]
  for target in [
    "Mon Jul 6, Conduit and raceway, 8 hours",
    "Week to Jul 12, Mercy, 8 hours",
    "Join",
  ] {
    tab.click(target)
  }

  expect accounts(tab) == before and tab.is_visible(repeat_warning)
  tab.click("Cancel")
  expect accounts(tab) == before
  tab.click("Join")
  tab.click("Record decision")
  expect accounts(tab) == ["16.00 16.00 0.00 0.00", "16.00 16.00 0.00 0.00"]
}

test "a timesheet whose days a raise credited is taken at its word only after a warning" {
  tab = open_with(apprentice_a())
  grant(tab)
  match_records(tab, Records {
    logbook: every_weekday("Other", june(11), june(17)),
    timesheets: "6/17/26, Depot, 40",
  })

  expect tab.texts(css(".sums")) == ["24 ≠ 40"]
  open_only_dispute(tab)
  expect choose_figure(tab, :timesheets) == [raise_warning]
  (choice, alerts, total) =
    each(("Accept the timesheets", 1, "60.00"), ("Accept the logbook", 0, "44.00"))
  tab.click(role(:radio, choice))
  expect tab.count(css("dialog .alert")) == alerts
  record(tab, choice)
  expect total_confirmed(tab) == total
}

test "a timesheet that covers an open week's credited days is taken at its word only after a warning" {
  tab = open_with(Records {
    ..apprentice_a(),
    logbook: apprentice_a().logbook.cut_text("6/18/26").0,
    timesheets: apprentice_a().timesheets.replace("6/21/26, Mercy", "6/17/26, Depot"),
  })

  open_only_dispute(tab)
  expect choose_figure(tab, :timesheets) == [
    "A timesheet covers days that are in another week, and both would be credited. Check that these aren't the same hours.",
  ]
  record(tab, "Accept the timesheets")
  expect total_confirmed(tab) == "960.00"
}

test "a corrected timesheet doesn't pair days that another week's was accepted for" {
  logbook = every_weekday("Other", june(8), june(17))
  tab = open_with(Records {
    ..apprentice_a(),
    logbook,
    timesheets: "6/14/26, Mercy, 30\n6/17/26, Depot, 40",
  })

  tab.click("Settle: No clear reason, Week ending Jun 17")
  record_figure(tab, :timesheets, :other)
  match_records(tab, Records { logbook, timesheets: "6/14/26, Mercy, 40\n6/17/26, Depot, 40" })
  expect total_confirmed(tab) == "40.00"
  tab.click("Settle: The totals agree, Week ending Jun 14")
  expect tab.has_text(css("dialog .alert"), "A timesheet covers days that are in another week")
  tab.click("Record decision")
  expect total_confirmed(tab) == "80.00"
}

test "two weeks that share a day are joined with no dialog, since no record's word is taken" {
  tab = open_with(
    ann("7/6/26, Wire, 8\n7/10/26, Wire, 8\n7/13/26, Wire, 8", "7/12/26, A, 8\n7/15/26, B, 16")
  )

  expect tab.texts(css(".sums")) == ["16 ≠ 8", "8 ≠ 16"]
  expect disputes(tab) == ["No clear reason", "No clear reason"]
  for line in ["Mon Jul 6", "Fri Jul 10", "Mon Jul 13", "Week to Jul 12", "Week to Jul 15"] {
    tab.click(css("input[aria-label^='{line},']"))
  }

  tab.click("Join")
  expect total_confirmed(tab) == "24.00" and not tab.is_visible(css("dialog"))
}

test "a day with last year's date is credited from both records only after a warning" {
  tab = open_with(
    ann(conduit_on(["7/6/26", "7/7/26", "7/8/26", "7/9/26", "7/10/25"]), "7/12/26, Mercy, 40")
  )
  open_row(tab, 1)
  expect record_figure(tab, :logbook) == []
  if each(true, false) {
    open_row(tab, 2)
    expect record_figure(tab, :timesheets) == [year_warning("Jul 13, 2025")]
    expect total_confirmed(tab) == "48.00"
  } else {
    open_row(tab, 2)
    expect record_figure(tab, :logbook) == []
    expect total_confirmed(tab) == "40.00"
  }
}

test "a mistyped year is warned of when the logbook's word comes second, for unequal hours 53 weeks apart" {
  tab = open_with(
    ann(conduit_on(["7/13/25", "7/14/26", "7/15/26", "7/16/26", "7/17/26"]), "7/19/26, Mercy, 40.5")
  )
  open_row(tab, 2)
  expect record_figure(tab, :timesheets) == []
  open_row(tab, 1)
  expect record_figure(tab, :logbook) == [year_warning("Jul 19, 2026")]
}

test "a day that's two months from the rest gets no warning" {
  tab = open_with(
    ann(conduit_on(["7/6/26", "7/7/26", "7/8/26", "7/9/26", "5/8/26"]), "7/12/26, Mercy, 40")
  )
  open_row(tab, 1)
  expect record_figure(tab, :logbook) == []
  open_row(tab, 2)
  expect record_figure(tab, :timesheets) == []
  expect total_confirmed(tab) == "48.00"
}

// A day and the end of its week, with one of them a year out. These are 52 and 53 weeks apart, in
// each direction and in each record, and some cross February 29 or New Year.
const mistyped: List<(Str, Str)> = [
  ("7/6/25", "7/12/26"),
  ("7/12/27", "7/12/26"),
  ("12/31/27", "1/3/27"),
  ("7/7/27", "7/9/28"),
  ("7/10/26", "7/12/25"),
  ("7/5/27", "7/11/28"),
]

test "whichever date is a year out, the second record's word is warned of, and the first isn't" {
  set_time_limit(120s)
  (day, week) = mistyped[each(0..mistyped.size)]
  tab = open_with(ann(conduit_on([day]), "{week}, Mercy, 8"))
  sides = each([Side.logbook, :timesheets], [Side.timesheets, :logbook])
  for side in sides {
    row = if tab.is_visible(css(".matches li:first-child .{side.name} .entry")) { 1 } else { 2 }
    open_row(tab, row)
    warnings = record_figure(tab, side)
    expect warnings.any(it => it.starts_with("A year may be mistyped")) == (side != sides[0])
  }

  expect total_confirmed(tab) == "16.00"
}

test "joining a mistyped day to another week doesn't get around the warning, whatever comes last" {
  set_time_limit(120s)
  tab = open_with(
    ann("7/10/25, pipe, 8\n7/25/25, wire, 8.25", "7/27/25, Depot, 8\n7/12/26, Mercy, 8")
  )
  for at, line in each(
    ["Depot", "Wire", "Mercy"],
    ["Mercy", "Depot", "Wire"],
    ["Wire", "Mercy", "Depot"],
  ) {
    tab.click(css("input[aria-label*={line}]"))
    if line == "Depot" {
      tab.click(css("input[aria-label*=Conduit]"))
      tab.click("Join")
    } else {
      tab.click("Settle with a note…")
      choose_figure(tab, if line == "Mercy" { :timesheets } else { :logbook })
      tab.type("Note for the statement", "Phoned.")
    }

    expect tab.screen().contains("A year may be mistyped") == (at == 2)
    if tab.is_visible("Record decision") { tab.click("Record decision") }
  }

  // That's 8 more than either record has.
  expect total_confirmed(tab) == "24.25"
}

test "the warning about a year reaches a dialog that's already open in another tab" {
  one = open_with(ann(conduit_on(["7/10/25"]), "7/12/26, Mercy, 8"))
  other = open_tab("/")
  one.click("Settle: Missing timesheet, Week ending Jul 13, 2025")
  one.click(role(:radio, "Accept the logbook"))
  open_row(other, 2)
  expect record_figure(other, :timesheets) == []
  wait(1s)
  expect one.texts(css("dialog .alert")) == [year_warning("Jul 12, 2026")]
  record(one, "Accept the logbook")
  expect total_confirmed(one) == "16.00"
}

test "a slipped day isn't credited from each record without a word, though the figures differ" {
  tab = open_with(ann("7/10/26, wire, 8.25", "7/19/26, Depot, 8"))
  tab.click("Settle: Missing timesheet, Week ending Jul 12")
  expect record_figure(tab, :logbook) == []
  tab.click("Settle: Hours not logged, Week ending Jul 19")
  expect record_figure(tab, :timesheets) == [neighbor_warning]
  expect total_confirmed(tab) == "16.25"
}

// The hours of the logbook's lines, and of the timesheets'.
const cuts: List<(List<Int>, List<Int>)> = [
  ([4], [4]),
  ([2], [3]),
  ([2, 2], [4]),
  ([5], [2, 3]),
  ([3, 3], [2, 4]),
]

test "however neighboring weeks are cut up, the second record's word is refused or warned of" {
  set_time_limit(120s)
  (logged, paid) = cuts[each(0..cuts.size)]
  sunday = each(5, 19)
  var logbook = "", timesheets = "", lines = List<(Side, Text)>()
  for at, hours in logged {
    logbook += "7/{6 + at}/26, wire, {hours}\n"
    lines.push((:logbook, "{["Mon", "Tue"][at]} Jul {6 + at}, Wire and cable, {hours} hours"))
  }

  for at, hours in paid {
    timesheets += "7/{sunday}/26, Job {at}, {hours}\n"
    lines.push((:timesheets, "Week to Jul {sunday}, Job {at}, {hours} hours"))
  }

  if each(false, true) { lines.reverse() }
  tab = open_with(ann(logbook, timesheets))
  for (side, line) in lines {
    tab.click(line)
    tab.click("Settle with a note…")
    choose_figure(tab, side)
    expect tab.is_visible(css("dialog .alert")) == (side != lines[0].0)
    if tab.is_disabled("Record decision") { return }
    record(tab, "Accept the {side.name}")
  }
}

test "as many hours from each record only get a warning if two days lie between their open weeks" {
  tab = open_with(ann("7/20/26, Wire, 8\n7/21/26, Wire, 8", "7/24/26, A, 8\n8/2/26, B, 8"))
  open_row(tab, 1)
  expect record_figure(tab, :logbook) == []
  open_row(tab, 2)
  expect record_figure(tab, :timesheets) == [neighbor_warning]
  expect total_confirmed(tab) == "24.00"
}

test "the refusal and the warnings look at closed weeks, though weeks now end on another day" {
  set_time_limit(120s)
  neighbor = "The other record's word was already taken for a neighboring week."
  year = "A year may be mistyped, and these hours already credited from the other record in the week ending Jun 14, 2026."
  (line, expected): (Str, List<Text>) = each(
    ("6/20/26, Depot, 8", ["That might credit the same hours twice."]),
    ("6/21/26, Depot, 7", [neighbor]),
    ("6/20/26, Depot, 7", [neighbor]),
    ("6/19/26, Depot, 7", [raise_warning, neighbor]),
    ("6/13/27, Depot, 7", [year]),
    ("6/12/27, Depot, 8", [year]),
    ("6/28/26, Depot, 8", []),
  )

  tab = granted_with_saturday()
  match_records(tab, Records { timesheets: line })
  open_only_dispute(tab)
  found = choose_figure(tab, :timesheets)
  expect found.size == expected.size and every at, it in expected { found[at].starts_with(it) }
  expect tab.is_disabled("Record decision") == expected.any(it => it.starts_with("That"))
}

test "several warnings come in order, and shared days get none beside a neighboring week's" {
  tab = open_with(
    ann(
      "7/16/25, Wire, 3\n7/10/26, Wire, 8\n7/13/26, Wire, 8\n7/14/26, Wire, 5",
      "7/12/26, A, 6\n7/15/26, B, 8\n7/15/26, B, 8",
    )
  )

  for row in [1, 2] {
    open_row(tab, row)
    record_figure(tab, :logbook)
  }

  open_row(tab, 3)
  expect record_figure(tab, :timesheets)
    == [repeat_warning, year_warning("Jul 20, 2025"), neighbor_warning]
  expect total_confirmed(tab) == "27.00"
}

test "days that a raise credited are warned of after a repeated line, and before a mistyped year" {
  tab = open_with(Records { ..apprentice_a(), logbook: "{apprentice_a().logbook}6/18/25, Wire, 3" })
  open_only_dispute(tab)
  record_figure(tab, :logbook)
  grant(tab)
  match_records(tab, ann("6/15/26, Wire, 8\n6/16/26, Wire, 5", "6/17/26, B, 8\n".repeat(2)))
  open_only_dispute(tab)
  expect record_figure(tab, :timesheets)
    == [repeat_warning, raise_warning, year_warning("Jun 22, 2025")]
  expect total_confirmed(tab) == "39.00"
}
