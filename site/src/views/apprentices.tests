import json
import test_tabs { css, open_tab, role, wait }
import ../helpers {
  accounts, add_apprentice, ann, caseload, conduit_on, open_with, total_confirmed,
}
import ../rules/decision { Verdict }
import ../rules/helpers as examples { apprentice_a, july }
import ../sample/sample { sample_review }

with test_tabs

const marisol = "Marisol Vega | Harlan & Pike Electric | Step 3 | Not yet confirmed | 3"
const ann_lee = "Ann Lee | Volt Co. | Step 2 | Not earned | 0"

// The sample with the week ending Jul 5 rejected, as the page saved it when it kept one review.
fn saved_sample() -> Text {
  var review = sample_review()
  parts = review.ledger.open.filter(it => it.entry.week_ending == july(5))
  review.ledger.settle(parts, Verdict { ruling: :rejected, note: "A holiday." })
  (older_fields, _) = json.encode(review).cut_text(`,"closed":`)
  "{older_fields}}"
}

test "the saved review is the first file, and a second is added, kept apart and removed" {
  tab = open_tab("/")
  tab.store(:unsent, "review", saved_sample())
  tab.reload()
  expect total_confirmed(tab) == "763.00"
  expect tab.texts(css(".note")) == ["Credits no hours. A holiday."]
  before = tab.screen()

  add_apprentice(tab, apprentice_a())
  both: List<Text> = [marisol, "Apprentice A | Volt Co. | Step 2 | Earned | 0"]
  expect caseload(tab) == both

  tab.click("Start a new review")
  tab.type("Apprentice", " apprentice a ")
  tab.type("Employer", "Volt Co.")
  tab.paste(role(:field, "Logbook"), "7/6/26, wire, 8")
  expect tab.is_visible("Another apprentice already has that name.")
  expect tab.is_disabled("Match the records")
  for target in ["Apprentices", "Open Marisol Vega", "Discard them", "Records"] {
    tab.click(target)
  }

  tab.type("Apprentice", " apprentice a ")
  expect tab.is_disabled("Match the records")
  for target in ["Discard changes", "Apprentices", "Remove Apprentice A", "Cancel"] {
    tab.click(target)
  }

  expect caseload(tab) == both
  for target in ["Remove Apprentice A", "Remove her file"] { tab.click(target) }

  expect caseload(tab) == [marisol]
  tab.reload()
  expect tab.screen() == before
}

test "opening another apprentice asks before it discards edits, and Undo starts afresh" {
  tab = open_with(ann(conduit_on(["7/6/26"]), "7/12/26, Mercy, 8"))
  for target in ["All weeks", "Undo: Paired, Week ending Jul 12", "Records"] { tab.click(target) }

  tab.type("Employer", "Amp Inc.")
  for target in ["Apprentices", "Open Ann Lee", "Apprentices", "Open Marisol Vega", "Cancel"] {
    tab.click(target)
  }

  expect tab.texts(css("h1")) == ["Ann Lee"] and tab.is_visible("Not matched yet")
  for target in ["Open Marisol Vega", "Discard them"] { tab.click(target) }

  expect total_confirmed(tab) == "763.00" and tab.is_disabled("Undo the last change")
  tab.click("Records")
  expect tab.value("Employer") == "Harlan & Pike Electric"
  tab.reload()
  expect tab.texts(css("h1")) == ["Marisol Vega"]
}

test "once the first file is removed, it doesn't come back" {
  tab = open_tab("/")
  if each(false, true) { tab.store(:unsent, "review", saved_sample()) }
  tab.reload()
  for target in ["Apprentices", "Remove Marisol Vega", "Remove her file"] { tab.click(target) }

  tab.reload()
  expect tab.is_visible("0 apprentices") and tab.is_visible("No file is open")
  expect tab.stored(:unsent, "review") is none
  for target in ["Records", "Load the sample", "Match the records"] { tab.click(target) }

  expect caseload(tab) == [marisol]
}

test "edits to someone whom another tab removes never land on anyone else" {
  one = open_with(ann(conduit_on(["7/6/26"]), "7/12/26, Mercy, 8"))
  one.click("Records")
  one.type("Training coordinator", "Bo")
  other = open_tab("/")
  for target in ["Apprentices", "Remove Ann Lee", "Remove her file"] { other.click(target) }

  wait(1s)
  expect one.is_visible("This adds an apprentice, and replaces nobody.")
  one.click("Match the records")
  expect accounts(one) == ["8.00 8.00 0.00 0.00", "8.00 8.00 0.00 0.00"]
  wait(1s)
  expect caseload(other) == [marisol, ann_lee]
}
