import test_tabs { BrowserTab, css, open_tab, role, wait }
import ./helpers { conduit_review, paste_records, take_suggestion, total_confirmed }

with test_tabs

fn rename(tab: BrowserTab, name: Str) {
  tab.click(css("[role=tab]", showing: "Records"))
  tab.type("Apprentice", name)
  tab.click("Match the records")
}

test "a new review replaces nobody, and each tab's reload returns to its own apprentice" {
  one = open_tab("/")
  take_suggestion(one, "Rounding, Week ending Oct 18")
  other = conduit_review(["7/6/26"], "7/12/26, Mercy, 8")
  expect other.is_disabled("Undo the last change")
  wait(1s)
  for tab in [one, other] { tab.reload() }

  expect (one.texts(css("h1")), total_confirmed(one)) == (["Marisol Vega"], "787.00")
  expect (other.texts(css("h1")), total_confirmed(other)) == (["Ann Lee"], "8.00")
}

test "a new tab starts on the apprentice who was opened last" {
  _ = conduit_review(["7/6/26"], "7/12/26, Mercy, 8")
  expect open_tab("/").texts(css("h1")) == ["Ann Lee"]
}

test "a name that another tab has just taken can't be matched" {
  (one, other) = (open_tab("/"), open_tab("/"))
  paste_records(one, "7/6/26, wire, 8", "")
  expect one.is_visible("This adds an apprentice, and replaces nobody.")
  rename(other, "ANN LEE ")
  wait(1s)
  expect one.is_visible("Another apprentice already has that name.")
  expect one.is_disabled("Match the records")
}

test "another tab's work on someone else leaves Undo alone, but Undo can't take her name" {
  (one, other) = (open_tab("/"), open_tab("/"))
  paste_records(other, "7/6/26, wire, 8", "")
  rename(one, "Bo")
  take_suggestion(one, "Rounding, Week ending Oct 18")
  wait(1s)
  rename(other, "marisol vega")
  wait(1s)
  for _ in 0..2 { one.click("Undo the last change") }

  expect (one.texts(css("h1")), total_confirmed(one)) == (["Bo"], "763.00")
  expect one.has_text(css(".toast"), "another apprentice now has that name")
  rename(other, "Cy")
  wait(1s)
  one.click("Undo the last change")
  expect one.texts(css("h1")) == ["Marisol Vega"]
}

test "a file that can't be read is reported, and the sample doesn't take its place" {
  tab = open_tab("/")
  tab.store_file("apprentices/first", "\{".bytes)
  tab.reload()
  expect tab.has_text(role(:alert), "1 saved file can't be read")
  expect not tab.screen().contains("Marisol Vega")
}
