import test_tabs { css, role }
import ../helpers {
  accounts, grant, granted_with_saturday, open_only_dispute, open_with, record, record_figure,
  replace_records, total_confirmed,
}
import ../rules/helpers as examples { apprentice_a, misdated, summer }
import ../rules/review { Records }

with test_tabs

// A record's lines, from the one that has this date.
fn from(date: Str, text: Str) -> Text { "{date}{text.cut_text(date).1 else ""}" }

test "a Saturday that's added to a closed week is pointed out, and isn't credited" {
  (is_whole, line, account) =
    each((true, 146, "1,166.00 240.00 926.00 0.00"), (false, 31, "246.00 240.00 6.00 0.00"))
  records = summer(is_whole: is_whole)
  notice = "Dated in closed weeks, but no raise had it, and none can: Line {line}"
  tab = open_with(apprentice_a())
  grant(tab)
  expect not tab.is_visible(css(".late"))
  replace_records(tab, "{records.logbook}3/7/26, Conduit, 6", records.timesheets)
  expect tab.texts(css(".late")) == [notice]
  tab.click("Match the records")
  expect tab.texts(css(".late")) == [notice]
  expect total_confirmed(tab) == "260.00" and accounts(tab)[0] == account
  expect tab.is_visible("The two records agree in every week.")
}

test "correcting a day that a raise had on her word is warned of, unless the paste starts partway" {
  set_time_limit(120s)
  (day, named) =
    each(("6/15/25", "Jun 15, 2025"), ("1/3/26", "Jan 3, 2026"), ("3/7/26", "Mar 7, 2026"))
  tab = open_with(misdated("6/15/26", day))
  tab.click(css(".to-grant button"))
  record(tab, "Accept the logbook")
  grant(tab)

  whole = apprentice_a().logbook
  is_whole = each(true, false)
  logbook = if is_whole { whole } else { from("6/8/26", whole) }
  replace_records(tab, logbook, apprentice_a().timesheets)
  for next in ["Match the records", "Records"] {
    expect tab.texts(role(:alert))
        .map(it => it.starts_with("This no longer has 8 hours dated {named},"))
      == if is_whole { [true][..] } else { [] }
    tab.click(next)
  }
}

test "a first week that had no timesheet is missed just by a paste that starts right after it" {
  whole = apprentice_a()
  tab = open_with(Records { ..whole, timesheets: from("1/18/26", whole.timesheets) })
  open_only_dispute(tab)
  record_figure(tab, :logbook)
  grant(tab)

  replace_records(tab, from("1/12/26", whole.logbook), from("1/18/26", whole.timesheets))
  days = [5, 6, 7, 8].map(day => "8 hours dated Jan {day}, 2026, ").join("")
  expect tab.texts(role(:alert)) == [
    "This no longer has {days}and 8 hours dated Jan 9, 2026, which a raise credited on its word alone. If those hours were moved to a later date, withdraw that raise first, or they'll count twice.",
  ]

  tab.click("Discard changes")
  replace_records(tab, from("1/19/26", whole.logbook), from("1/25/26", whole.timesheets))
  expect not tab.is_visible(role(:alert))
}

test "he's warned if the day that a raise had is moved to the week after, where it would be paired" {
  warning =
    "This no longer has 8 hours dated Jun 13, 2026, which a raise credited on its word alone."
  tab = granted_with_saturday()
  replace_records(tab, apprentice_a().logbook, apprentice_a().timesheets)
  expect tab.has_text(role(:alert), warning)
  tab.click("Match the records")
  expect tab.has_text(role(:alert), warning)
}
