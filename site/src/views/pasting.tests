import test_tabs { BrowserTab, css, open_tab, role, wait }
import ../helpers {
  accounts, ann, caseload, conduit_on, rows_of, start_review, take_suggestion, total_confirmed,
}

with test_tabs

test "his own records open in place of the sample, and stand against the step that he chose" {
  tab = open_tab("/")
  start_review(
    tab,
    ann("7/6/26\tEMT\t8\n7/7/26\twire\t7.5\n7/13/26\twire\t4", "7/11/26\tDepot\t15.5"),
  )
  tab.type("Applying for", "Step 4")
  expect tab.texts(css(".tally")) == ["3 entries, 19.5 hours", "1 entry, 15.5 hours"]
  tab.click("Match the records")
  expect tab.is_visible("Ann Lee") and tab.is_visible("Step 4 is not earned.")
  expect accounts(tab) == ["19.50 15.50 0.00 4.00", "15.50 15.50 0.00 0.00"]
  expect rows_of(tab, ".requirements")[1] == "Wire and cable | 7.50 | 140 | 4.00 | Short"
}

test "Paste your own starts a blank review, which adds an apprentice" {
  tab = open_tab("/")
  tab.click("Paste your own")
  for (field, text) in [
    ("Apprentice", "Bo"), ("Employer", "Volt Co."), ("Logbook", "7/6/26, wire, 8"),
  ] {
    expect tab.value(role(:field, field)) == ""
    tab.type(role(:field, field), text)
  }

  tab.click("Match the records")
  expect caseload(tab).size == 2 and tab.texts(css("h1")) == ["Bo"]
}

test "nothing is matched while a line can't be read, or the form is half filled" {
  tab = open_tab("/")
  start_review(tab, ann("", ""))
  expect tab.is_visible("Paste some entries first.") and tab.is_disabled("Match the records")
  tab.type(role(:field, "Logbook"), "7/6/26, wire, 8\n7/7/26, wire")
  expect tab.texts(css(".problems li")) == ["Line 2: The hours are missing."]
  expect tab.is_disabled("Match the records")
  tab.type(role(:field, "Logbook"), "7/6/26, wire, 8")
  tab.type("Employer", "")
  expect tab.is_visible("Name the apprentice and the employer.")
}

test "loading the sample starts it afresh, as an apprentice with a name of her own" {
  tab = open_tab("/")
  take_suggestion(tab, "Rounding, Week ending Oct 18")
  for target in ["Records", "Load the sample"] { tab.click(target) }

  expect tab.is_disabled("Match the records")
  tab.type("Apprentice", "Bo")
  tab.click("Match the records")
  expect total_confirmed(tab) == "763.00"
}

test "a bad line's number leads to that line" {
  tab = open_tab("/")
  start_review(tab, ann("7/6/26, wire\n7/7/26, wire, 8", ""))
  tab.click("Line 1")
  for key in [",", "4"] { tab.press(key) }

  expect tab.texts(css(".tally"))[0] == "2 entries, 12 hours"
}

test "a record can be opened from a file" {
  tab = open_tab("/")
  tab.click("Paste your own")
  tab.add_file("pay.csv", "text/csv", "7/12/26,Depot,40".bytes)
  tab.type(css(".timesheets input[type=file]"), "pay.csv")
  expect tab.texts(css(".tally")) == ["0 entries, 0 hours", "1 entry, 40 hours"]
}

test "a CSV file in Windows' own encoding is refused with advice that works" {
  tab = open_tab("/")
  tab.click("Paste your own")
  tab.add_file("pay.csv", "text/csv", concat(["7/12/26,Caf", [0xe9], ",40"]))
  tab.type(css(".timesheets input[type=file]"), "pay.csv")
  expect tab.has_text(css(".toast"), "CSV UTF-8")
}

const payroll = "7/12/26, Mercy, 40"

fn open_payroll(tab: BrowserTab, side: Side) {
  tab.add_file("pay.csv", "text/csv", payroll.bytes)
  tab.type(css(".{side.name} input[type=file]"), "pay.csv")
}

test "a file replaces five pasted days only if he says so" {
  days = conduit_on(["7/6/26", "7/7/26", "7/8/26", "7/9/26", "7/10/26"])
  tab = open_tab("/")
  start_review(tab, ann(days, ""))
  open_payroll(tab, :logbook)
  expect tab.value(css("#pasted-logbook")) == days
  tab.click("Cancel")
  expect tab.value(role(:field, "Logbook")) == days
  open_payroll(tab, :logbook)
  tab.click("Replace it")
  expect tab.value(role(:field, "Logbook")) == payroll
  open_payroll(tab, :timesheets)
  expect not tab.is_visible("Replace it") and tab.value(role(:field, "Timesheets")) == payroll
}

// How a box came by what it holds, and whether that's text which isn't saved.
table Filling             | is_unsaved: Bool {
  untouched               | false
  blanked                 | false
  beside_an_edit          | false
  retyped                 | false
  matched                 | false
  added_to                | true
  from_the_other_box      | true
  from_a_file             | true
  matched_with_no_room    | true
  replaced_in_another_tab | true
}

fn fill(tab: BrowserTab, side: Side, how: Filling) {
  (box, other_box) = (role(:field, side.label), role(:field, Side.all[1 - Int(side)].label))
  line = "7/6/26, wire, 8"
  match how {
    :untouched => {}
    :blanked => tab.type(box, " \n")
    :beside_an_edit => tab.type(other_box, line)
    :retyped => {
      saved = tab.value(box)
      tab.click("Start a new review")
      tab.paste(box, saved)
    }
    :matched | :matched_with_no_room => {
      tab.set_storage_full(how == :matched_with_no_room)
      tab.type(box, line)
      for target in ["Match the records", "Records"] { tab.click(target) }
    }
    :added_to => tab.paste(box, line)
    :from_the_other_box => {
      tab.type(box, "")
      tab.paste(box, tab.value(other_box))
    }
    :from_a_file => {
      tab.add_file("first.csv", "text/csv", line.bytes)
      tab.type(css(".{side.name} input[type=file]"), "first.csv")
    }
    :replaced_in_another_tab => {
      tab.type("Apprentice", "Bo")
      other = open_tab("/")
      other.click("Records")
      fill(other, side, :matched)
      wait(1s)
    }
  }
}

test "opening a file asks first just if its box has unsaved text, however that got there" {
  set_time_limit(120s)
  (side, how) = (each(Side.logbook, Side.timesheets), Filling.all[each(0..Filling.all.size)])
  box = css("#pasted-{side.name}")
  tab = open_tab("/")
  tab.click("Records")
  fill(tab, side, how)
  before = tab.value(box)
  open_payroll(tab, side)
  if how.is_unsaved {
    tab.press("escape")
    expect tab.value(box) == before
    open_payroll(tab, side)
    tab.click("Replace it")
  }

  expect tab.value(box) == payroll
}
