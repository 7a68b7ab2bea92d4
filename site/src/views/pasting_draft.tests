import test_tabs { open_tab, role, wait }
import ../helpers { ann, start_review, total_confirmed }

with test_tabs

test "a draft outlasts a look at the review, which it leaves alone" {
  tab = open_tab("/")
  start_review(tab, ann("7/6/26, wire, 8", ""))
  tab.click("Reconcile")
  expect total_confirmed(tab) == "763.00" and tab.is_visible("Not matched yet")
  tab.click("Paste your own")
  expect tab.value("Apprentice") == "Ann Lee"
  tab.click("Discard changes")
  expect tab.value("Apprentice") == "Marisol Vega" and not tab.is_visible("Not matched yet")
}

test "the form follows an undone paste, unless it has edits that would be lost" {
  tab = open_tab("/")
  tab.click("Records")
  tab.type("Apprentice", "Ann Lee")
  for target in ["Match the records", "Records", "Undo the last change"] { tab.click(target) }

  expect tab.value("Apprentice") == "Marisol Vega"
  tab.type("Apprentice", "Bo")
  tab.click("Redo")
  expect tab.value("Apprentice") == "Bo"
}

test "he's asked before a reload throws away records that aren't matched yet" {
  tab = open_tab("/")
  start_review(tab, ann("7/6/26, wire, 8", ""))
  tab.reload()
  expect tab.browser_messages() == ["Leave site?"]
}

test "he's asked before leaving just while something that he typed isn't saved" {
  set_time_limit(120s)
  tab = open_tab("/")
  (opener, field, saver) = each(
    ("Records", "Apprentice", "Match the records"),
    ("Records", "Logbook", "Match the records"),
    ("Records", "Timesheets", "Match the records"),
    ("Settle: Rounding, Week ending Oct 18", "Note for the statement", "Record decision"),
  )

  (is_typed, is_saved) = each((false, false), (true, false), (true, true))
  is_full = is_saved and each(false, true)
  tab.set_storage_full(is_full)
  tab.click(opener)
  if is_typed { tab.type(role(:field, field), "7/6/26, wire, 8") }
  if is_saved { tab.click(saver) }
  tab.reload()
  expect tab.browser_messages().has("Leave site?") == (is_typed and (is_full or not is_saved))
}

test "no button but Discard changes throws away his edits without asking" {
  tab = open_tab("/")
  field = role(:field, each("Apprentice", "Logbook"))
  tab.click(each("Records", "Paste your own"))
  tab.type(field, "7/6/26, wire, 8")
  button = each("Start a new review", "Load the sample")
  tab.click(button)
  tab.click("Cancel")
  expect tab.value(field) == "7/6/26, wire, 8"
  tab.click(button)
  tab.click("Discard them")
  expect tab.value(field) != "7/6/26, wire, 8"
  tab.click(button)
  expect not tab.is_visible("Discard them")
}

test "a name that's corrected in one tab doesn't erase a timesheet that was added in another" {
  (one, other) = (open_tab("/"), open_tab("/"))
  one.click("Records")
  one.type("Training coordinator", "Bo")
  other.click("Records")
  other.paste(role(:field, "Timesheets"), "12/6/26, Alder Lofts, 16\n")
  other.click("Match the records")
  wait(1s)
  one.click("Match the records")
  wait(1s)
  expect total_confirmed(other) == "779.00"
}

test "records that were matched while he was editing are replaced only if he says so" {
  (one, other) = (open_tab("/"), open_tab("/"))
  one.click("Records")
  one.type("Employer", "Volt Co.")
  other.click("Records")
  field = role(:field, each("Apprentice", "Logbook"))
  other.type(field, "7/6/26, wire, 8")
  for target in ["Match the records", "Records"] { other.click(target) }

  for answer in ["Cancel", "Replace them"] {
    wait(1s)
    one.click("Match the records")
    one.click(answer)
    wait(1s)
    expect (other.value(field) == "7/6/26, wire, 8") == (answer == "Cancel")
  }
}
