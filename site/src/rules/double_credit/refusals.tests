import test_tabs { css, open_tab, role }
import ../../helpers as page_helpers {
  ann, choose_figure, conduit_on, confirmed, grant, granted_with_saturday, open_only_dispute,
  open_row, open_with, record, record_figure, total_confirmed,
}
import ../dates { days_after, short_date }
import ../decision { Verdict }
import ../entries { Part, Side }
import ../helpers {
  Shifts, accept, apprentice_a, july, june, logged, misdated, paid, paid_weekly, whole_parts,
}
import ../ledger { Ledger, Refusal }
import ../paste/reading { read_records }
import ../review { Records }
import ./linking { overcredited_weeks }

test "each record's word clashes in one week, or for equal hours a week apart" {
  day = Decision(whole_parts([logged(10, :wiring, 8_00)]), accept(:logbook))
  (sunday, hours, expected) =
    each((12, 3_00, true), (5, 8_00, true), (19, 8_00, true), (19, 6_00, false), (26, 8_00, false))

  week = Decision(whole_parts([paid(sunday, hours)]), accept(:timesheets))
  expect clash(day, week) == expected
}

// Each of these weeks has one day and one timesheet. No two are neighbors.
fn three_weeks(hours: [Int; 6] = [8_00; 6]) -> Ledger {
  Ledger([0, 1, 2].flat_map(week => [
    logged(6 + week * 14, :wiring, hours[week * 2]),
    paid(12 + week * 14, hours[week * 2 + 1]),
  ]))
}

test "joining across two weeks doesn't free their other lines to be credited again, in any order" {
  var ledger = three_weeks()
  lines = copy ledger.open
  steps: List<(List<Part>, Verdict)> = [
    ([lines[0], lines[3]], Verdict { ruling: :joined }),
    ([lines[1]], accept(:timesheets)),
    ([lines[2]], accept(:logbook)),
  ]

  order = each([0, 1, 2], [0, 2, 1], [1, 2, 0])
  for at in order[..2] { ledger.settle(steps[at].0, steps[at].1) }

  (parts, verdict) = steps[order[2]]
  expect ledger.settle(parts, verdict) fails Refusal.credited_on_other_side
  expect ledger.credit(:total) == 16_00
}

test "each record's word is refused in two weeks that are settled together through a third" {
  var ledger = three_weeks()
  lines = copy ledger.open
  first = ledger.settle([lines[0], lines[3]], Verdict { ruling: :joined })
  ledger.settle([lines[2], lines[5]], Verdict { ruling: :joined })
  ledger.settle([lines[1]], accept(:timesheets))
  expect ledger.settle([lines[4]], accept(:logbook)) fails Refusal.credited_on_other_side
  ledger.undo(first)
  expect ledger.settle([lines[4]], accept(:logbook)) succeeds
}

test "rejecting lines of two weeks at once doesn't tie those weeks together" {
  var ledger = three_weeks()
  lines = copy ledger.open
  ledger.settle([lines[0], lines[3]], Verdict { ruling: :rejected, note: "Someone else's." })
  ledger.settle([lines[1]], accept(:timesheets))
  ledger.settle([lines[2]], accept(:logbook))
  expect ledger.credit(:total) == 16_00
}

type DayInFiveWeeks = Int where 0 <= it < 35

test "as many hours from each record are refused just if their weeks have days that touch" (
  day: DayInFiveWeeks,
  sheet: DayInFiveWeeks,
  others: [DayInFiveWeeks; 3],
) {
  depot = others.map(it => "{july(it)}, Depot, 1\n").join("")
  var ledger = Ledger(read_records("{july(day)}, Wire, 8", "{depot}{july(sheet)}, A, 8").entries)
  lines = ledger.open.filter(it => it.entry.job != "Depot")
  days = lines.map(line => {
    week = line.entry.week_ending
    sheets = ledger.entries.filter(it => it.side() == :timesheets and it.week_ending == week)
    (sheets.map(it => it.date) + [week]).flat_map(last => days_after(last, -6).through(last))
  })

  (first, second) = each((lines[0], lines[1]), (lines[1], lines[0]))
  ledger.settle([first], accept(first.side()))
  if days[0].any(one => days[1].any(other => time.days_between(one, other).abs() <= 1)) {
    expect ledger.settle([second], accept(second.side())) fails Refusal.credited_on_other_side
  } else {
    expect ledger.settle([second], accept(second.side())) succeeds
  }
}

// What a plain model knows of a week. Weeks that were settled together have the same `group`.
data Tally { group: Int, credited: Int = 0, logged: Int = 0, paid: Int = 0 }

test "a decision is refused just if its weeks would get more than either record confirms" (
  shifts: [Shifts; 6],
  choices: [(u8, u8, Side); 8],
) {
  var hours = [0; 6]
  for at, count in shifts { hours[at] = count * 4_00 }

  var ledger = three_weeks(hours: hours), model = [0, 1, 2].map(group => Tally { group })
  for (one, other, side) in choices {
    if ledger.open.is_empty() { break }
    places = [one % ledger.open.size, other % (ledger.open.size * 2)]
    parts = Set.of(places.filter_map(at => copy ledger.open.get(at))).keys()
    in_logbook = parts.filter(it => it.index % 2 == 0).sum(it => it.hours)
    on_payroll = parts.filter(it => it.index % 2 == 1).sum(it => it.hours)
    credited = if side == :logbook { in_logbook } else { on_payroll }

    var next = copy model
    first = parts[0].index / 2
    next[first].credited += credited
    next[first].logged += min(credited, in_logbook)
    next[first].paid += min(credited, on_payroll)
    (group, joined) = (model[first].group, model[parts[parts.size - 1].index / 2].group)
    for edit week in next {
      if credited > 0 and week.group == joined { week.group = group }
    }

    together = next.filter(it => it.group == group)
    is_fair = together.sum(it => it.credited)
      <= max(together.sum(it => it.logged), together.sum(it => it.paid))
    if is_fair {
      ledger.settle(parts, accept(side))
      model = next
    } else {
      expect ledger.settle(parts, accept(side)) fails Refusal.credited_on_other_side
    }

    expect ledger.credit(:total) == model.sum(it => it.credited)
  }
}

test "two years of days that are each a week early can be joined, and then take one word" {
  var ledger = Ledger(
    List
        .filled_by(104, week => [logged(6 + week * 7, :wiring, 8_00), paid(19 + week * 7, 8_00)])
        .flat_map(lines => lines)
      + [logged(7, :alarm, 3_00), paid(19 + 103 * 7, 2_00)]
  )
  for _ in 0..104 {
    ledger.settle(copy ledger.open[..2], Verdict { ruling: :joined })
  }

  ledger.settle([ledger.open[0]], accept(:logbook))
  expect ledger.settle([ledger.open[0]], accept(:timesheets)) fails Refusal.credited_on_other_side
  expect overcredited_weeks(ledger.decisions) is none
}

test "accepting the days and then their timesheet doesn't credit them twice" with test_tabs {
  tab = open_tab("/")
  for target in [
    "Mon Nov 2, Motors and controls, 8 hours",
    "Tue Nov 3, Motors and controls, 8 hours",
    "Settle with a note…",
  ] {
    tab.click(target)
  }

  record(tab, "Accept the logbook")
  tab.click("Week to Nov 8, 2452 Eastside Waterworks, 24 hours")
  tab.click("Settle with a note…")
  tab.click(role(:radio, "Accept the timesheets"))
  expect tab.has_text(css("dialog .alert"), "That might credit the same hours twice.")
  expect tab.is_disabled("Record decision")
  tab.click("Cancel")
  expect total_confirmed(tab) == "779.00"
}

test "a join that would credit two weeks more than either record has is refused, and says why"
    with test_tabs {
  tab = open_with(ann("7/6/26, wire, 8\n7/7/26, wire, 5", "7/26/26, Depot, 8\n7/26/26, Mercy, 4"))
  for (line, side) in [
    ("Tue Jul 7, Wire and cable, 5 hours", Side.logbook),
    ("Week to Jul 26, Mercy, 4 hours", Side.timesheets),
  ] {
    for target in [line, "Settle with a note…"] { tab.click(target) }

    record_figure(tab, side, :alarm)
  }

  for target in ["Mon Jul 6, Wire and cable, 8 hours", "Week to Jul 26, Depot, 8 hours", "Join"] {
    tab.click(target)
  }

  expect tab.has_text(css("dialog .alert"), "That might credit the same hours twice.")
  expect tab.is_disabled("Record decision")
  tab.click("Cancel")
  expect total_confirmed(tab) == "9.00"
}

test "a week that two employers paid touches the one before, though they end nine days apart"
    with test_tabs {
  tab = open_with(ann(conduit_on(["7/3/26"]), "7/10/26, A, 4\n7/12/26, B, 4"))
  open_row(tab, 1)
  expect record_figure(tab, :logbook) == []
  tab.click("Settle: Hours not logged, Week ending Jul 12")
  tab.click(role(:radio, "Accept the timesheets"))
  expect tab.is_disabled("Record decision") and tab.has_text(css("dialog"), "the same hours twice")
}

test "hours that a raise had from the logbook can't be had again from the next week's timesheet"
    with test_tabs {
  tab = granted_with_saturday()
  expect confirmed(tab)[3] == "28.00" and tab.texts(css(".sums")) == ["32 ≠ 40"]
  open_only_dispute(tab)
  expect choose_figure(tab, :timesheets)[0].starts_with("That might credit the same hours twice.")
  expect tab.is_disabled("Record decision")
  record(tab, "Accept the logbook")
  expect total_confirmed(tab) == "60.00"
}

test "hours that a raise had from the timesheets can't be had again from the next week's logbook"
    with test_tabs {
  tab = open_with(misdated("6/12/26", "6/20/26"))
  for target in ["Week to Jun 14, Mercy, 40 hours"]
      + [8, 9, 10, 11].map(day => "{short_date(june(day))}, Other site work, 8 hours") {
    tab.click(target)
  }

  tab.click("Settle with a note…")
  record_figure(tab, :timesheets, :other)
  grant(tab)
  open_only_dispute(tab)
  tab.click(role(:radio, "Accept the logbook"))
  expect tab.is_disabled("Record decision") and tab.has_text(css("dialog"), "the same hours twice")
}

test "as many hours from each record are refused across two days if a raise closed the first week"
    with test_tabs {
  fridays = paid_weekly("Mercy", june(12 - 22 * 7), 22)
  tab = open_with(Records {
    ..apprentice_a(),
    logbook: apprentice_a().logbook.cut_text("6/15/26").0,
    timesheets: "{fridays}6/12/26, Mercy, 32\n6/21/26, B, 8",
  })

  open_row(tab, 1)
  record_figure(tab, :logbook)
  grant(tab)
  open_only_dispute(tab)
  expect choose_figure(tab, :timesheets)[0].starts_with("That might credit the same hours twice.")
  expect tab.is_disabled("Record decision")
}
