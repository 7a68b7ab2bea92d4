import test_tabs { css, open_tab, role }
import time { Date }
import ./helpers {
  disputes, is_under_a_notice, notices, record, rows_of, take_suggestion, total_confirmed,
}
import ./rules/dates { days_after, month_and_day }

with test_tabs

test "the sample's confirmed hours stand against step 3's requirements" {
  tab = open_tab("/")
  expect tab.texts(css(".finding > *")) == [
    "Raise to 55% of journey rate",
    "Step 3 is not yet confirmed.",
    "The confirmed hours fall short by 19.5 hours in lighting and devices, 4 hours in panels and gear, 22 hours in motors and controls, 8 hours in fire alarm, and 137 hours in all work.",
    "3 disputes could decide it.",
  ]

  expect rows_of(tab, ".requirements") == [
    "Conduit and raceway | 223.00 | 220 | 58.00 | Met",
    "Wire and cable | 197.50 | 180 | 32.00 | Met",
    "Lighting and devices | 120.50 | 140 | 82.50 | Met once settled",
    "Panels and gear | 96.00 | 100 | 24.25 | Met once settled",
    "Motors and controls | 58.00 | 80 | 23.00 | In doubt",
    "Fire alarm | 52.00 | 60 | 16.00 | In doubt",
    "Other site work | 16.00 | 0 | 8.00 | No minimum",
    "All work | 763.00 | 900 | 243.75 | Met once settled",
  ]
}

const readme: Str = embed "../../README.md"

// Whether README.md quotes this, however its lines are broken.
fn is_quoted(said: Str) -> Bool { readme.words().list().join(" ").contains("“{said}”") }

test "README.md's example runs as shown, and the page says what it quotes" {
  blocks = readme.split_text("```").list()
  tab = open_tab("/")
  tab.click("Paste your own")
  tab.type("Apprentice", "Ann Lee")
  tab.type("Employer", "Volt Co.")
  tab.paste(role(:field, "Logbook"), blocks[3])
  tab.paste(role(:field, "Timesheets"), blocks[5])
  tab.click("Match the records")
  expect total_confirmed(tab) == "16.00" and not tab.is_visible(css(".calls"))
  said = tab.texts(css(".finding h2")) + disputes(tab)
  expect said == ["Step 2 is not earned.", "Rounding", "Missing timesheet"]
  expect said.all(it => is_quoted(it))

  for target in ["Take 1 suggestion…", "Record it"] { tab.click(target) }

  expect total_confirmed(tab) == "24.00"
  tab.click("Settle: Missing timesheet, Week ending Jul 26")
  record(tab, "Accept the logbook")
  tab.click("Statement")
  expect is_quoted(tab.texts(css(".sources"))[0])
}

test "fire alarm's bar stops short of the line, and its unresolved hours cross it" {
  tab = open_tab("/")
  (part, style) =
    each(("confirmed", "width: 60%"), ("minimum", "left: 70%"), ("unresolved", "width: 79%"))
  expect tab.attribute(css("tr:nth-child(6) .bar-cell .{part}"), "style")?.contains(style) == true
}

test "every screen fits a phone" {
  tab = open_tab("/")
  tab.resize(360, 800)
  for name in ["Apprentices", "Records", "Reconcile", "Statement"] {
    tab.click(name)
    expect not tab.overflows_horizontally(css("html"))
  }

  expect tab.texts(css(".summary"))[5] == "52 of 60, 16 unresolved"
}

test "no notice covers a dialog's fields or buttons, in a window of any size" {
  set_time_limit(120s)
  tab = open_tab("/")
  tab.set_storage_full(true)
  take_suggestion(tab, "Rounding, Week ending Oct 18")
  expect tab.bounding_boxes(notices()).size == 2

  tab.click("Mon Nov 2, Motors and controls, 8 hours")
  tab.click(each("Settle with a note…", "Split…"))
  for (width, height) in [(1280, 800), (1024, 600), (360, 640), (640, 360)] {
    tab.resize(width, height)
    expect not is_under_a_notice(tab, css("dialog form"))
  }

  // He still has to learn that his work wasn't saved.
  tab.click("Cancel")
  expect tab.bounding_boxes(notices()).size == 2
  expect tab.has_text(role(:alert), "couldn't be saved")
}

test "the notices are hidden under each of the dialogs that ask a question, until it closes" {
  set_time_limit(120s)
  tab = open_tab("/")
  tab.set_storage_full(true)
  take_suggestion(tab, "Rounding, Week ending Oct 18")
  expect tab.bounding_boxes(notices()).size == 2
  for target in each(["Reconcile", "Take 7 suggestions…"], ["Apprentices", "Remove Marisol Vega"]) {
    tab.click(target)
  }

  expect not tab.is_visible(notices())
  tab.click("Cancel")
  expect tab.bounding_boxes(notices()).size == 2
}

// For each time that a text names one of the sample's weeks, whether the year follows. They end on
// Sundays, when she never worked.
fn years_given(text: Str) -> Set<Bool> {
  var found = Set<Bool>()
  for week in 0..26 {
    sunday = days_after(Date { year: 2026, month: 6, day: 28 }, week * 7)
    for rest in text.split_text(month_and_day(sunday)).list()[1..] {
      if rest.is_empty() or not rest[0].is_digit() { found.add(rest.starts_with(", 2026")) }
    }
  }

  found
}

test "wherever a week is named, it has its year just if there are several, or on the statement" {
  set_time_limit(120s)
  tab = open_tab("/")
  take_suggestion(tab, "Rounding, Week ending Oct 18")

  // The last of these is dated in 2026, though its week ends in 2027.
  (box, line, has_years) = each(
    ("Logbook", "7/10/25, wire, 8\n", true),
    ("Timesheets", "1/3/27, Depot, 8\n", true),
    ("Logbook", "12/31/26, wire, 8\n", false),
  )

  tab.click("Records")
  tab.paste(role(:field, box), line)
  for target in ["Match the records", "All weeks"] { tab.click(target) }

  expect years_given(tab.screen()).keys() == [has_years]
  tab.click(css("input[aria-label^='Week to Nov 8']"))
  for opener in ["Settle with a note…", "Split…"] {
    tab.click(opener)
    expect years_given(tab.texts(css("dialog .eyebrow, dialog .when")).join("|")).keys()
      == [has_years]
    tab.click("Cancel")
  }

  tab.click("Statement")
  expect years_given(tab.screen()).keys() == [true]
}

test "clicking and typing at random never breaks the page" {
  set_time_limit(480s)
  tab = open_tab("/")
  tab.run_random_steps(150)
}
