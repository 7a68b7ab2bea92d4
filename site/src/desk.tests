import json
import test_tabs { css, open_tab, role, wait }
import time
import ./helpers {
  ann, disputes, open_with, record, replace_records, take_suggestion, total_confirmed,
}
import ./rules/dates { days_after }
import ./rules/helpers as examples { full_weeks }
import ./sample/sample { sample_review }

with test_tabs

const rounding = "Rounding, Week ending Oct 18"

test "the work is still there after a reload" {
  tab = open_tab("/")
  take_suggestion(tab, rounding)
  tab.reload()
  expect total_confirmed(tab) == "787.00"
}

test "any change can be taken back and made again, even a new paste" {
  tab = open_tab("/")
  take_suggestion(tab, rounding)
  replace_records(tab, "7/6/26, wire, 8", "7/12/26, Depot, 8")
  tab.click("Match the records")
  expect total_confirmed(tab) == "8.00" and tab.is_visible("The two records agree in every week.")
  tab.click("Undo the last change")
  expect total_confirmed(tab) == "787.00"
  tab.click("Undo the last change")
  expect total_confirmed(tab) == "763.00" and tab.is_disabled("Undo the last change")
  tab.click("Redo")
  expect total_confirmed(tab) == "787.00"
}

test "two tabs can't both credit one dispute, or undo each other's work" {
  (one, other) = (open_tab("/"), open_tab("/"))
  take_suggestion(one, "Entered twice, Week ending Jul 19")
  one.click("Settle: {rounding}")
  take_suggestion(other, rounding)
  wait(1s)
  expect one.is_visible("These entries have been changed in another tab.")
  expect one.is_disabled("Record decision")
  one.click("Cancel")
  expect total_confirmed(one) == "787.00" and one.is_disabled("Undo the last change")
}

test "a saved review whose hours don't add up isn't loaded" {
  text = json.encode(sample_review())
  expect json.try_decode<Review>(text) == sample_review()
  damaged = text.replace(`"start":0,"hours":700`, `"start":0,"hours":900`)
  expect damaged != text and json.try_decode<Review>(damaged) is none

  tab = open_tab("/")
  tab.store(:unsent, "review", damaged)
  expect tab.has_text(role(:alert), "can't be read")
}

test "five years of records can be pasted, settled and reloaded" {
  set_time_limit(120s)
  monday = time.Date { year: 2026, month: 7, day: 6 }
  var days = "", weeks = ""
  for week in 0..260 {
    for day in 0..5 { days += "{days_after(monday, week * 7 + day)}, wire, 8\n" }

    weeks += "{days_after(monday, week * 7 + 6)}, Depot, {if week == 0 { 39 } else if week % 4 == 0 { 37 } else { 40 }}\n"
  }

  tab = open_with(ann(days, weeks))
  take_suggestion(tab, "Rounding, Week ending Jul 12, 2026")
  tab.reload()
  expect total_confirmed(tab) == "7,839.00"
}

// An earlier version of the page saved this. It has one decision of the coordinator's, in July, and
// a September in which Fire watch was read as fire alarm, and paired with a holiday.
const earlier_review: Str = embed "earlier_review.json"

test "a review that an earlier version saved opens with its decisions" {
  tab = open_tab("/")
  tab.store(:unsent, "review", earlier_review)
  tab.reload()
  expect total_confirmed(tab) == "16.00"
  expect tab.texts(css(".note"))
    == ["Credits 8 hours to conduit and raceway. The difference is rounding."]
}

test "a review that was misread says so, and matching it again reopens only the misread week" {
  tab = open_tab("/")
  expect not tab.is_visible(role(:alert))
  tab.store(:unsent, "review", earlier_review)
  tab.click("Statement")
  expect tab.has_text(role(:alert), "its figures may be wrong")
  tab.click("Records")
  expect tab.texts(css(".problems button")) == ["Line 2"]
  tab.type(role(:field, "Logbook"), "7/6/26, Conduit, 8.5\n9/7/26, Other, 8")
  tab.click("Match the records")
  expect total_confirmed(tab) == "8.00" and not tab.is_visible(role(:alert))
  expect tab.texts(css(".state span")) == ["Timesheets accepted", "Missing timesheet", "Paid leave"]
}

test "saved entries are misread if a line has become leave, or is now refused" {
  saved = json.decode<Review>(earlier_review.replace("Fire watch", "Fire alarm"))
  var mended = saved.records
  expect not mended.read_as(saved.ledger.entries)
  mended.timesheets = mended.timesheets.replace("HOL", "REG")
  expect mended.read_as(saved.ledger.entries)
  mended.logbook += "\n9/8/26, Wireway, 8"
  expect not mended.read_as(saved.ledger.entries)
}

// The page at commit 86f4916 saved this. It ended every week on Friday, though job B's end on
// Sunday.
const mixed_weekdays_file: Str = embed "mixed_weekdays_file.json"

test "a file that was saved with days in the wrong weeks opens as it was, until it's matched again" {
  tab = open_tab("/")
  tab.store_file("apprentices/first", mixed_weekdays_file.bytes)
  tab.reload()
  expect total_confirmed(tab) == "32.00" and disputes(tab).size == 2
  expect tab.has_text(role(:alert), "Some lines are read differently")
  for target in ["Records", "Match the records"] { tab.click(target) }

  expect total_confirmed(tab) == "40.00" and disputes(tab).is_empty()
  expect not tab.is_visible(role(:alert))
}

// An earlier version saved this too. Each record has 16 hours in two weeks, and 24 are credited.
const overcredited_review: Str = embed "overcredited_review.json"

test "a review that was saved with hours credited twice opens, and says so until one is undone" {
  tab = open_tab("/")
  tab.store(:unsent, "review", overcredited_review)
  tab.reload()
  for target in ["Statement", "Records", "Match the records"] {
    tab.click(target)
    expect tab.has_text(role(:alert), "The weeks ending Jul 12 and Jul 26 are settled together")
  }

  expect total_confirmed(tab) == "24.00"
  tab.click("Undo: Logbook accepted, Week ending Jul 26")
  expect total_confirmed(tab) == "16.00" and not tab.is_visible(role(:alert))
}

test "the weeks that were credited twice have their years, if those differ" {
  tab = open_tab("/")
  moved =
    overcredited_review.replace("2026-07-20", "2027-07-19").replace("2026-07-26", "2027-07-25")
  tab.store(:unsent, "review", moved.replace("7/20/26", "7/19/27").replace("7/26/26", "7/25/27"))
  tab.reload()
  expect tab.has_text(role(:alert), "The weeks ending Jul 12, 2026 and Jul 25, 2027 are settled")
}

test "a raise isn't granted over weeks that were credited twice, until that's undone" {
  saved = json.decode<Review>(overcredited_review)
  more =
    full_weeks([("Conduit", 40), ("Wire", 30), ("Lighting", 20), ("Panels", 25)], first_week: 30)
  tab = open_tab("/")
  tab.store(:unsent, "review", overcredited_review)
  tab.reload()
  replace_records(
    tab,
    "{saved.records.logbook}\n{more.logbook}",
    "{saved.records.timesheets}\n{more.timesheets}",
  )
  tab.click("Match the records")
  expect tab.is_disabled("Grant the raise")
  expect tab.is_visible("It can't be granted while hours may be credited twice.")
  tab.click("Undo: Logbook accepted, Week ending Jul 26, 2026")
  tab.click(css(".to-grant button"))
  record(tab, "Reject these hours")
  expect tab.is_enabled("Grant the raise")
}
