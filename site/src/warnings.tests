import test_tabs { css }
import ./helpers {
  ann, choose_figure, disputes, grant, match_records, open_only_dispute, open_row, open_with,
  record_figure, repeat_warning, total_confirmed,
}
import ./rules/helpers as examples { apprentice_a, june, paid_weekly }
import ./rules/review { Records }

with test_tabs

const neighbor_warning = "The other record's word was already taken for a neighboring week. Check that these aren't the same hours."

const raise_warning =
  "This week includes days that Step 2 credited. Check that these aren't the same hours."

fn year_warning(week: Str) -> Text {
  "A year may be mistyped, and these hours already credited from the other record in the week ending {week}. Check that they aren't the same hours."
}

test "as many hours from each record only get a warning if two days lie between their open weeks" {
  tab = open_with(ann("7/20/26, Wire, 8\n7/21/26, Wire, 8", "7/24/26, A, 8\n8/2/26, B, 8"))
  open_row(tab, 1)
  expect record_figure(tab, :logbook) == []
  open_row(tab, 2)
  expect record_figure(tab, :timesheets) == [neighbor_warning]
  expect total_confirmed(tab) == "24.00"
}

test "as many hours from each record are refused across two days if a raise closed the first week" {
  fridays = paid_weekly("Mercy", june(12 - 22 * 7), 22)
  tab = open_with(Records {
    ..apprentice_a(),
    logbook: apprentice_a().logbook.cut_text("6/15/26").0,
    timesheets: "{fridays}6/12/26, Mercy, 32\n6/21/26, B, 8",
  })

  open_row(tab, 1)
  record_figure(tab, :logbook)
  grant(tab)
  open_only_dispute(tab)
  expect choose_figure(tab, :timesheets)[0].starts_with("That might credit the same hours twice.")
  expect tab.is_disabled("Record decision")
}

test "two weeks that share a day are joined with no dialog, since no record's word is taken" {
  tab = open_with(
    ann("7/6/26, Wire, 8\n7/10/26, Wire, 8\n7/13/26, Wire, 8", "7/12/26, A, 8\n7/15/26, B, 16")
  )

  expect tab.texts(css(".sums")) == ["16 ≠ 8", "8 ≠ 16"]
  expect disputes(tab) == ["No clear reason", "No clear reason"]
  for line in ["Mon Jul 6", "Fri Jul 10", "Mon Jul 13", "Week to Jul 12", "Week to Jul 15"] {
    tab.click(css("input[aria-label^='{line},']"))
  }

  tab.click("Join")
  expect total_confirmed(tab) == "24.00" and not tab.is_visible(css("dialog"))
}

test "several warnings come in order, and a neighboring week's stands in for shared days'" {
  tab = open_with(
    ann(
      "7/16/25, Wire, 3\n7/10/26, Wire, 8\n7/13/26, Wire, 8\n7/14/26, Wire, 5",
      "7/12/26, A, 6\n7/15/26, B, 8\n7/15/26, B, 8",
    )
  )

  for row in [1, 2] {
    open_row(tab, row)
    record_figure(tab, :logbook)
  }

  open_row(tab, 3)
  expect record_figure(tab, :timesheets)
    == [repeat_warning, year_warning("Jul 20, 2025"), neighbor_warning]
  expect total_confirmed(tab) == "27.00"
}

test "days that a raise credited are warned of after a repeated line, and before a mistyped year" {
  tab = open_with(Records { ..apprentice_a(), logbook: "{apprentice_a().logbook}6/18/25, Wire, 3" })
  open_only_dispute(tab)
  record_figure(tab, :logbook)
  grant(tab)
  match_records(tab, ann("6/15/26, Wire, 8\n6/16/26, Wire, 5", "6/17/26, B, 8\n".repeat(2)))
  open_only_dispute(tab)
  expect record_figure(tab, :timesheets)
    == [repeat_warning, raise_warning, year_warning("Jun 22, 2025")]
  expect total_confirmed(tab) == "39.00"
}
