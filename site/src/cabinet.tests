import json
import test_tabs { BrowserTab, css, open_tab, role, wait }
import ./helpers {
  add_apprentice, ann, conduit_on, grant, open_with, start_review, take_suggestion, total_confirmed,
}
import ./rules/helpers as examples { full_weeks, july, reviewed }
import ./rules/review { Records }

with test_tabs

fn rename(tab: BrowserTab, name: Str) {
  tab.click(css("[role=tab]", showing: "Records"))
  tab.type("Apprentice", name)
  tab.click("Match the records")
}

test "a new review replaces nobody, and each tab's reload returns to its own apprentice" {
  one = open_tab("/")
  take_suggestion(one, "Rounding, Week ending Oct 18")
  other = open_with(ann(conduit_on(["7/6/26"]), "7/12/26, Mercy, 8"))
  expect other.is_disabled("Undo the last change")
  wait(1s)
  for tab in [one, other] { tab.reload() }

  expect (one.texts(css("h1")), total_confirmed(one)) == (["Marisol Vega"], "787.00")
  expect (other.texts(css("h1")), total_confirmed(other)) == (["Ann Lee"], "8.00")
}

test "a new tab starts on the apprentice who was opened last" {
  _ = open_with(ann(conduit_on(["7/6/26"]), "7/12/26, Mercy, 8"))
  expect open_tab("/").texts(css("h1")) == ["Ann Lee"]
}

test "a name that another tab has just taken can't be matched" {
  (one, other) = (open_tab("/"), open_tab("/"))
  start_review(one, ann("7/6/26, wire, 8", ""))
  expect one.is_visible("This adds an apprentice, and replaces nobody.")
  rename(other, "ANN LEE ")
  wait(1s)
  expect one.is_visible("Another apprentice already has that name.")
  expect one.is_disabled("Match the records")
}

test "another tab's work on someone else leaves Undo alone, but Undo can't take her name" {
  (one, other) = (open_tab("/"), open_tab("/"))
  start_review(other, ann("7/6/26, wire, 8", ""))
  rename(one, "Bo")
  take_suggestion(one, "Rounding, Week ending Oct 18")
  wait(1s)
  rename(other, "marisol vega")
  wait(1s)
  for _ in 0..2 { one.click("Undo the last change") }

  expect (one.texts(css("h1")), total_confirmed(one)) == (["Bo"], "763.00")
  expect one.has_text(css(".toast"), "another apprentice now has that name")
  rename(other, "Cy")
  wait(1s)
  one.click("Undo the last change")
  expect one.texts(css("h1")) == ["Marisol Vega"]
}

test "a file that can't be read is reported, and the sample doesn't take its place" {
  tab = open_tab("/")
  tab.store_file("apprentices/first", "\{".bytes)
  tab.reload()
  expect tab.has_text(role(:alert), "1 saved file can't be read")
  expect not tab.screen().contains("Marisol Vega")
}

// These earn all four raises. Each day has a note, as a real logbook's does.
fn two_years() -> Records {
  half_year: List<(Str, Int)> = [
    ("Conduit", 35), ("Wire", 30), ("Lighting", 20), ("Panels", 15), ("Controls", 15),
    ("Alarm", 10), ("Other", 5),
  ]
  var records = full_weeks(half_year + half_year + half_year + half_year)
  records.logbook = records.logbook.replace("\n", ", Mercy Clinic second floor east wing\n")
  records
}

test "there's room for sixty apprentices, each with two years of records" {
  set_time_limit(300s)
  var file = ApprenticeFile(reviewed(two_years()))
  for _ in 0..3 { file.grant(july(1)) }

  saved = json.encode(Folder { file })
  tab = open_tab("/")

  // Asking about the layout moves this test to Chromium, whose storage has real limits.
  expect not tab.overflows_horizontally(css("html"))
  for number in 1..60 {
    tab.store_file("apprentices/{number}", saved.replace("Apprentice A", "Number {number}").bytes)
  }

  tab.reload()
  add_apprentice(tab, two_years())
  grant(tab)
  tab.reload()
  expect tab.texts(css("h1")) == ["Apprentice A"] and tab.is_visible("Step 3 is earned.")
  tab.click("Apprentices")
  expect tab.count(css(".caseload tbody tr")) == 61
  expect tab.count(css(".caseload tbody tr"), showing: "Step 5") == 59
  expect not tab.is_visible(role(:alert))
}
