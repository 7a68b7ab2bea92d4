import test_tabs { BrowserTab, css, open_tab, role, wait }
import ../helpers {
  accounts, ann, caseload, confirmed, disputes, grant, match_records, open_with, record,
  replace_records, rows_of, start_review, take_all, take_suggestion, total_confirmed,
}
import ../rules/helpers as examples { apprentice_a, every_weekday, july, june }
import ../sample/sample { sample_records }

with test_tabs

test "his own records open in place of the sample, and stand against the step that he chose" {
  tab = open_tab("/")
  start_review(
    tab,
    ann("7/6/26\tEMT\t8\n7/7/26\twire\t7.5\n7/13/26\twire\t4", "7/11/26\tDepot\t15.5"),
  )
  tab.type("Applying for", "Step 4")
  expect tab.texts(css(".tally")) == ["3 entries, 19.5 hours", "1 entry, 15.5 hours"]
  tab.click("Match the records")
  expect tab.is_visible("Ann Lee") and tab.is_visible("Step 4 is not earned.")
  expect accounts(tab) == ["19.50 15.50 0.00 4.00", "15.50 15.50 0.00 0.00"]
  expect rows_of(tab, ".requirements")[1] == "Wire and cable | 7.50 | 140 | 4.00 | Short"
}

test "Paste your own starts a blank review, which adds an apprentice" {
  tab = open_tab("/")
  tab.click("Paste your own")
  for (field, text) in [
    ("Apprentice", "Bo"), ("Employer", "Volt Co."), ("Logbook", "7/6/26, wire, 8"),
  ] {
    expect tab.value(role(:field, field)) == ""
    tab.type(role(:field, field), text)
  }

  tab.click("Match the records")
  expect caseload(tab).size == 2 and tab.texts(css("h1")) == ["Bo"]
}

test "nothing is matched while a line can't be read, or the form is half filled" {
  tab = open_tab("/")
  start_review(tab, ann("", ""))
  expect tab.is_visible("Paste some entries first.") and tab.is_disabled("Match the records")
  tab.type(role(:field, "Logbook"), "7/6/26, wire, 8\n7/7/26, wire")
  expect tab.texts(css(".problems li")) == ["Line 2: The hours are missing."]
  expect tab.is_disabled("Match the records")
  tab.type(role(:field, "Logbook"), "7/6/26, wire, 8")
  tab.type("Employer", "")
  expect tab.is_visible("Name the apprentice and the employer.")
}

test "a draft outlasts a look at the review, which it leaves alone" {
  tab = open_tab("/")
  start_review(tab, ann("7/6/26, wire, 8", ""))
  tab.click("Reconcile")
  expect total_confirmed(tab) == "763.00" and tab.is_visible("Not matched yet")
  tab.click("Paste your own")
  expect tab.value("Apprentice") == "Ann Lee"
  tab.click("Discard changes")
  expect tab.value("Apprentice") == "Marisol Vega" and not tab.is_visible("Not matched yet")
}

test "a late timesheet reopens only its own week" {
  tab = open_tab("/")
  take_suggestion(tab, "Entered twice, Week ending Jul 19")
  tab.click("Settle: Missing timesheet, Week ending Dec 6")
  record(tab, "Reject these hours")
  tab.click("Records")
  expect tab.is_visible("Your decisions will be kept.")
  tab.paste(role(:field, "Timesheets"), "12/6/26, Alder Lofts, 16\n")
  expect tab.is_visible("This drops 1 decision of yours, where the lines have changed.")
  tab.click("Match the records")
  expect accounts(tab) == ["1,006.75 779.00 8.00 219.75", "1,003.00 779.00 0.00 224.00"]
}

test "loading the sample starts it afresh, as an apprentice with a name of her own" {
  tab = open_tab("/")
  take_suggestion(tab, "Rounding, Week ending Oct 18")
  for target in ["Records", "Load the sample"] { tab.click(target) }

  expect tab.is_disabled("Match the records")
  tab.type("Apprentice", "Bo")
  tab.click("Match the records")
  expect total_confirmed(tab) == "763.00"
}

test "a record can be opened from a file" {
  tab = open_tab("/")
  tab.click("Paste your own")
  tab.add_file("pay.csv", "text/csv", "7/12/26,Depot,40".bytes)
  tab.type(css(".timesheets input[type=file]"), "pay.csv")
  expect tab.texts(css(".tally")) == ["0 entries, 0 hours", "1 entry, 40 hours"]
}

test "a bad line's number leads to that line" {
  tab = open_tab("/")
  start_review(tab, ann("7/6/26, wire\n7/7/26, wire, 8", ""))
  tab.click("Line 1")
  for key in [",", "4"] { tab.press(key) }

  expect tab.texts(css(".tally"))[0] == "2 entries, 12 hours"
}

test "the form follows an undone paste, unless it has edits that would be lost" {
  tab = open_tab("/")
  tab.click("Records")
  tab.type("Apprentice", "Ann Lee")
  for target in ["Match the records", "Records", "Undo the last change"] { tab.click(target) }

  expect tab.value("Apprentice") == "Marisol Vega"
  tab.type("Apprentice", "Bo")
  tab.click("Redo")
  expect tab.value("Apprentice") == "Bo"
}

test "a ditto mark for a note loses no day" {
  days = """
    7/6/26, Conduit, 8, Mercy second floor
    7/7/26, Conduit, 8, "
    7/8/26, Conduit, 8, "
    7/9/26, Conduit, 8, "
    7/10/26, Conduit, 8
    """
  logbook = "{days}{each(`, "`, "")}".replace(", ", each(", ", "\t"))
  tab = open_tab("/")
  start_review(tab, ann(logbook, "7/12/26, Mercy, 40, REG"))
  expect tab.texts(css(".tally"))[0] == "5 entries, 40 hours"
  tab.click("Match the records")
  expect accounts(tab) == ["40.00 40.00 0.00 0.00", "40.00 40.00 0.00 0.00"]
}

test "a quoted note may run over several lines, but not over an entry" {
  tab = open_tab("/")
  start_review(
    tab,
    ann("7/6/26, Conduit, 8, \"Second floor,\neast wing\"\n7/7/26, Conduit, 8, 3/4\" EMT", ""),
  )
  expect tab.texts(css(".tally"))[0] == "2 entries, 16 hours"
  expect tab.is_enabled("Match the records")
  tab.type(role(:field, "Logbook"), "7/6/26, Conduit, 8, \"big room\n7/7/26, Conduit, 8, bent 2\"")
  expect tab.texts(css(".problems button")) == ["Line 1"]
  expect tab.is_disabled("Match the records")
}

// She logs 8 hours a day, up to Friday, September 11.
fn labor_day_week(first_day: Int = 7) -> Text {
  List.filled_by(12 - first_day, at => "9/{first_day + at}/26, Conduit, 8\n").join("")
}

fn with_cost_codes(heading: Str) -> Text {
  """
    Week ending, Job, Cost code, Hours, {heading}
    9/13/26, Mercy, 16-100, 32, REG
    9/13/26, Mercy, 16-100, 8, HOL
    """
}

fn with_second_code(code: Str) -> Text { "9/13/26, Mercy, 32, REG\n9/13/26, Mercy, 8, {code}" }

test "a day of leave isn't paired with a day that she logged" {
  timesheets = each(
    with_cost_codes("Pay code"),
    with_cost_codes("Pay type"),
    with_second_code("Holiday - Labor Day"),
    with_second_code("HOL, Labor Day"),
    with_second_code("Bereavement leave"),
    with_second_code("Jury duty"),
    with_second_code("Personal day"),
  )

  tab = open_with(ann(labor_day_week(), timesheets))
  expect accounts(tab) == ["40.00 0.00 0.00 40.00", "40.00 0.00 0.00 40.00"]
  expect tab.texts(css(".sums")) == ["40 ≠ 32", "0 ≠ 8"]
  expect tab.texts(css(".state span")) == ["No clear reason", "Paid leave"]
}

test "leave that she didn't log is the only dispute" {
  tab = open_with(ann(labor_day_week(first_day: 8), with_cost_codes(each("Pay code", "Pay type"))))
  expect accounts(tab) == ["32.00 32.00 0.00 0.00", "40.00 32.00 0.00 8.00"]
  expect tab.texts(css(".state span")) == ["Paired", "Paid leave"]
  expect tab.texts(css(".timesheets .what")) == ["Mercy REG", "Mercy HOL"]
}

test "work on a holiday is credited, and so is work at the Holiday Inn" {
  timesheets = each(
    with_second_code("Holiday worked"),
    with_second_code("Holiday OT"),
    "9/13/26, Holiday Inn, 40, REG",
  )

  tab = open_with(ann(labor_day_week(), timesheets))
  expect accounts(tab) == ["40.00 40.00 0.00 0.00", "40.00 40.00 0.00 0.00"]
}

test "work that only sounds like a kind is refused, and plain forms of its name are credited" {
  tab = open_tab("/")
  start_review(
    tab,
    ann(
      july_week(["Firestopping", "Fire caulk", "Fire watch", "Lightning protection", "Wireway"]),
      "7/12/26, Mercy, 40, REG",
    ),
  )
  expect tab.texts(css(".problems button")) == ["Line 1", "Line 2", "Line 3", "Line 4", "Line 5"]
  tab.type(
    role(:field, "Logbook"),
    july_week(["Fire alarm", "Wire pull", "lights", "Bending conduit", "panel work"]),
  )
  tab.click("Match the records")
  expect confirmed(tab) == ["8.00", "8.00", "8.00", "8.00", "0.00", "8.00", "0.00", "40.00"]
}

// A logbook with 8 hours a day, from July 6.
fn july_week(kinds: [Str]) -> Text {
  List.filled_by(kinds.size, i => "7/{6 + i}/26, {kinds[i]}, 8").join("\n")
}

test "he's asked before a reload throws away records that aren't matched yet" {
  tab = open_tab("/")
  start_review(tab, ann("7/6/26, wire, 8", ""))
  tab.reload()
  expect tab.browser_messages() == ["Leave site?"]
}

test "a name that's corrected in one tab doesn't erase a timesheet that was added in another" {
  (one, other) = (open_tab("/"), open_tab("/"))
  one.click("Records")
  one.type("Training coordinator", "Bo")
  other.click("Records")
  other.paste(role(:field, "Timesheets"), "12/6/26, Alder Lofts, 16\n")
  other.click("Match the records")
  wait(1s)
  one.click("Match the records")
  wait(1s)
  expect total_confirmed(other) == "779.00"
}

test "he's asked before leaving just while something that he typed isn't saved" {
  set_time_limit(120s)
  tab = open_tab("/")
  (opener, field, saver) = each(
    ("Records", "Apprentice", "Match the records"),
    ("Records", "Logbook", "Match the records"),
    ("Records", "Timesheets", "Match the records"),
    ("Settle: Rounding, Week ending Oct 18", "Note for the statement", "Record decision"),
  )

  (is_typed, is_saved) = each((false, false), (true, false), (true, true))
  is_full = is_saved and each(false, true)
  tab.set_storage_full(is_full)
  tab.click(opener)
  if is_typed { tab.type(role(:field, field), "7/6/26, wire, 8") }
  if is_saved { tab.click(saver) }
  tab.reload()
  expect tab.browser_messages().has("Leave site?") == (is_typed and (is_full or not is_saved))
}

test "no button but Discard changes throws away his edits without asking" {
  tab = open_tab("/")
  field = role(:field, each("Apprentice", "Logbook"))
  tab.click(each("Records", "Paste your own"))
  tab.type(field, "7/6/26, wire, 8")
  button = each("Start a new review", "Load the sample")
  tab.click(button)
  tab.click("Cancel")
  expect tab.value(field) == "7/6/26, wire, 8"
  tab.click(button)
  tab.click("Discard them")
  expect tab.value(field) != "7/6/26, wire, 8"
  tab.click(button)
  expect not tab.is_visible("Discard them")
}

test "records that were matched while he was editing are replaced only if he says so" {
  (one, other) = (open_tab("/"), open_tab("/"))
  one.click("Records")
  one.type("Employer", "Volt Co.")
  other.click("Records")
  field = role(:field, each("Apprentice", "Logbook"))
  other.type(field, "7/6/26, wire, 8")
  for target in ["Match the records", "Records"] { other.click(target) }

  for answer in ["Cancel", "Replace them"] {
    wait(1s)
    one.click("Match the records")
    one.click(answer)
    wait(1s)
    expect (other.value(field) == "7/6/26, wire, 8") == (answer == "Cancel")
  }
}

test "a CSV file in Windows' own encoding is refused with advice that works" {
  tab = open_tab("/")
  tab.click("Paste your own")
  tab.add_file("pay.csv", "text/csv", concat(["7/12/26,Caf", [0xe9], ",40"]))
  tab.type(css(".timesheets input[type=file]"), "pay.csv")
  expect tab.has_text(css(".toast"), "CSV UTF-8")
}

test "a subtotal in the pay code's place is refused, though there are no headings" {
  tab = open_tab("/")
  start_review(
    tab,
    ann("", "7/12/26, Mercy, 40, REG\n7/12/26, Mercy, 6, OT\n7/12/26, Mercy, 46, Total"),
  )
  expect tab.texts(css(".problems li"))
    == ["Line 3: This could be a total or an entry. Take it out, or reword “Total”."]
  expect tab.is_disabled("Match the records")
}

test "a total in a logbook's note is only a note, and Total Wine is a job" {
  tab = open_with(ann("7/6/26, Conduit, 8, 200 ft total", "7/12/26, Total Wine, 8, REG"))
  expect accounts(tab) == ["8.00 8.00 0.00 0.00", "8.00 8.00 0.00 0.00"]
}

const payroll = "7/12/26, Mercy, 40"

fn open_payroll(tab: BrowserTab, side: Side) {
  tab.add_file("pay.csv", "text/csv", payroll.bytes)
  tab.type(css(".{side.name} input[type=file]"), "pay.csv")
}

test "a file replaces five pasted days only if he says so" {
  days = july_week(["Conduit"; 5])
  tab = open_tab("/")
  start_review(tab, ann(days, ""))
  open_payroll(tab, :logbook)
  expect tab.value(css("#pasted-logbook")) == days
  tab.click("Cancel")
  expect tab.value(role(:field, "Logbook")) == days
  open_payroll(tab, :logbook)
  tab.click("Replace it")
  expect tab.value(role(:field, "Logbook")) == payroll
  open_payroll(tab, :timesheets)
  expect not tab.is_visible("Replace it") and tab.value(role(:field, "Timesheets")) == payroll
}

// How a box came by what it holds, and whether that's text which isn't saved.
table Filling             | is_unsaved: Bool {
  untouched               | false
  blanked                 | false
  beside_an_edit          | false
  retyped                 | false
  matched                 | false
  added_to                | true
  from_the_other_box      | true
  from_a_file             | true
  matched_with_no_room    | true
  replaced_in_another_tab | true
}

fn fill(tab: BrowserTab, side: Side, how: Filling) {
  (box, other_box) = (role(:field, side.label), role(:field, Side.all[1 - Int(side)].label))
  line = "7/6/26, wire, 8"
  match how {
    :untouched => {}
    :blanked => tab.type(box, " \n")
    :beside_an_edit => tab.type(other_box, line)
    :retyped => {
      saved = tab.value(box)
      tab.click("Start a new review")
      tab.paste(box, saved)
    }
    :matched | :matched_with_no_room => {
      tab.set_storage_full(how == :matched_with_no_room)
      tab.type(box, line)
      for target in ["Match the records", "Records"] { tab.click(target) }
    }
    :added_to => tab.paste(box, line)
    :from_the_other_box => {
      tab.type(box, "")
      tab.paste(box, tab.value(other_box))
    }
    :from_a_file => {
      tab.add_file("first.csv", "text/csv", line.bytes)
      tab.type(css(".{side.name} input[type=file]"), "first.csv")
    }
    :replaced_in_another_tab => {
      tab.type("Apprentice", "Bo")
      other = open_tab("/")
      other.click("Records")
      fill(other, side, :matched)
      wait(1s)
    }
  }
}

test "a file is asked about just if its box has text that isn't saved, however that got there" {
  set_time_limit(120s)
  (side, how) = (each(Side.logbook, Side.timesheets), Filling.all[each(0..Filling.all.size)])
  box = css("#pasted-{side.name}")
  tab = open_tab("/")
  tab.click("Records")
  fill(tab, side, how)
  before = tab.value(box)
  open_payroll(tab, side)
  if how.is_unsaved {
    tab.press("escape")
    expect tab.value(box) == before
    open_payroll(tab, side)
    tab.click("Replace it")
  }

  expect tab.value(box) == payroll
}

test "after a change of employer, each day is paired with the timesheet that covers it" {
  tab = open_with(
    ann(
      ["7/6", "7/13", "7/20", "7/27", "8/3"].map(day => "{day}/26, Wire, 8").join("\n"),
      "7/10/26, A, 8\n7/17/26, A, 8\n7/24/26, A, 8\n8/2/26, B, 8\n8/9/26, B, 8",
    )
  )

  expect total_confirmed(tab) == "40.00" and disputes(tab).is_empty()
}

test "two employers' timesheets in one week make one week, which ends with the later" {
  tab = open_with(
    ann([6, 7, 8, 9].map(day => "7/{day}/26, Wire, 8").join("\n"), "7/10/26, A, 16\n7/12/26, B, 16")
  )

  expect total_confirmed(tab) == "32.00" and disputes(tab).is_empty()
  tab.click("All weeks")
  expect tab.texts(css(".between small")) == ["Week ending Jul 12"]
}

test "a new employer's timesheets drop no decision about the last one's" {
  (logbook, timesheets) =
    ("7/6/26, Conduit, 8.25\n7/13/26, Conduit, 8.25\n", "7/12/26, A, 8\n7/19/26, A, 8\n")
  tab = open_with(ann(logbook, timesheets))
  take_all(tab)
  replace_records(
    tab,
    "{logbook}7/20/26, Wire, 8\n7/27/26, Wire, 8\n8/3/26, Wire, 8",
    "{timesheets}7/24/26, B, 8\n7/31/26, B, 8\n8/7/26, B, 8",
  )
  expect tab.is_visible("Your decisions will be kept.")
  tab.click("Match the records")
  expect total_confirmed(tab) == "40.00" and disputes(tab).is_empty()
  expect tab.count(css(".note")) == 2
}

fn newest_first(text: Str) -> Text {
  (text.lines()[..1] + text.lines()[1..].reversed()).join("\n")
}

test "sorting the sample newest first keeps every decision and its note" {
  tab = open_tab("/")
  take_all(tab)
  before = tab.texts(css(".matches li"))
  replace_records(
    tab,
    newest_first(sample_records.logbook),
    newest_first(sample_records.timesheets),
  )
  expect tab.is_visible("Your decisions will be kept.")
  tab.click("Match the records")
  expect total_confirmed(tab) == "907.00" and tab.count(css(".note")) == 8
  tab.reload()
  expect tab.texts(css(".matches li")) == before and not tab.is_visible(role(:alert))
}

test "a week that he rejected stays rejected when its two jobs change places" {
  logbook = "7/6/26, Conduit, 8\n7/7/26, Wire, 6"
  tab = open_with(ann(logbook, "7/12/26, Mercy, 8\n7/12/26, Alder, 6"))
  for target in [
    "All weeks",
    "Undo: Paired, Week ending Jul 12",
    "Settle: The totals agree, Week ending Jul 12",
  ] {
    tab.click(target)
  }

  record(tab, "Reject these hours", note: "She was in class.")
  match_records(tab, ann(logbook, "7/12/26, Alder, 6\n7/12/26, Mercy, 8"))
  expect total_confirmed(tab) == "0.00"
  tab.click("Statement")
  expect tab.texts(css(".decisions i")) == ["She was in class."]
}

test "a paste that leaves out an open week with confirmed hours says so, and names no closed one" {
  tab = open_with(apprentice_a())
  grant(tab)
  (logbook, timesheets, said, total): (Text, Text, List<Text>, Text) = each(
    ("", "", ["This leaves out the week ending Jun 21, with 40 confirmed hours."], "28.00"),
    (every_weekday("Other", june(15), june(19)), "6/21/26, Mercy, 40\n", [], "68.00"),
  )

  replace_records(tab, "{logbook}6/22/26, Wire, 8", "{timesheets}6/28/26, Mercy, 8")
  expect tab.texts(css(".left-out")) == said
  tab.click("Match the records")
  expect total_confirmed(tab) == total
}

// Each week's name, lines and confirmed hours. One is paired, one is settled by the button, one is
// rejected by it, and one has no timesheet and stays unresolved.
const mixed_weeks: List<(Text, Text, Text, Int)> = [
  ("Jul 12", "7/6/26, Wire, 5\n", "7/12/26, Mercy, 5\n", 5),
  ("Jul 19", "7/13/26, Wire, 7.25\n", "7/19/26, Mercy, 7\n", 7),
  ("Jul 26", "", "7/26/26, Holiday, 8\n", 0),
  ("Aug 2", "7/27/26, Wire, 3\n", "", 0),
]

test "whichever weeks are left out, he's first told of all the confirmed hours that go with them" {
  set_time_limit(120s)
  are_kept = [each(true, false), each(true, false), each(true, false), each(true, false)]
  var kept = ann("8/3/26, Wire, 1\n", ""), whole = copy kept, names = List<Text>(), lost = 0
  for at, (name, logbook, timesheets, hours) in mixed_weeks {
    whole = ann(whole.logbook + logbook, whole.timesheets + timesheets)
    if are_kept[at] {
      kept = ann(kept.logbook + logbook, kept.timesheets + timesheets)
    } else if hours > 0 {
      names.push(name)
      lost += hours
    }
  }

  tab = open_with(whole)
  take_all(tab)
  replace_records(tab, kept.logbook, kept.timesheets)
  weeks = "{if names.size == 1 { "week" } else { "weeks" }} ending {names.join(" and ")}"
  expect tab.texts(css(".left-out")).join("")
    == if lost == 0 { "" } else { "This leaves out the {weeks}, with {lost} confirmed hours." }
  tab.click("Match the records")
  expect total_confirmed(tab) == "{12 - lost}.00"
}

test "a timesheet with two dates is in its own week, whichever of them comes first" {
  rows: List<Text> = each(
    [
      "Pay period ending, Week ending, Job, Hours",
      "7/19/26, 7/12/26, Mercy, 40",
      "7/19/26, 7/19/26, Mercy, 40",
    ][..],
    [
      "Start date, End date, Job, Hours",
      "7/6/26, 7/7/26, Mercy, 16",
      "7/8/26, 7/10/26, Lincoln, 24",
      "7/13/26, 7/17/26, Lincoln, 40",
    ][..],
  ).map(row => "{row}")

  swapped = rows.map(row => {
    cells = row.split_text(", ").list()
    [cells[1], cells[0], cells[2], cells[3]].join(", ")
  })

  tab = open_with(ann(every_weekday("Conduit", july(6), july(17)), each(rows, swapped).join("\n")))
  expect total_confirmed(tab) == "80.00" and disputes(tab).is_empty()
}

test "Jury duty and Personal mean leave as pay codes but not as jobs, and Sick day does as a job" {
  (line, total, reasons): (Str, Text, List<Text>) = each(
    ("Jury duty, 8", "8.00", []),
    ("Personal, 8", "8.00", []),
    ("Mercy, 8, Jury duty", "0.00", ["Missing timesheet", "Paid leave"]),
    ("Sick day, 8, REG", "0.00", ["Missing timesheet", "Paid leave"]),
  )

  tab = open_with(ann("7/6/26, Wire, 8", "7/12/26, {line}"))
  expect total_confirmed(tab) == total and disputes(tab) == reasons
}

test "Hrs heads the hours, but with a period after it the row isn't taken for headings" {
  (heading, problems): (Str, List<Text>) =
    each(("Hrs", []), ("Hrs.", ["Line 1: “Date” isn't a date such as 7/6/2026."]))
  tab = open_tab("/")
  start_review(tab, ann("Date, Kind, {heading}\n7/6/26, Wire, 8", ""))
  expect tab.texts(css(".problems li")) == problems
  expect tab.texts(css(".tally"))[0] == "1 entry, 8 hours"
}

test "a line of up to 168 hours is confirmed with no warning" {
  hours = each(80, 168)
  tab = open_with(ann("7/6/26, Wire, {hours}", "7/12/26, Mercy, {hours}"))
  expect total_confirmed(tab) == "{hours}.00" and not tab.is_visible(css(".alert"))
}

test "a line of more than 168 hours is refused, in either record" {
  tab = open_tab("/")
  start_review(tab, ann("7/6/26, Wire, 168.01", "7/12/26, Mercy, 168.01"))
  expect tab.texts(css(".problems li"))
    == List.filled(2, "Line 1: The hours have to be from 0 to 168.")
}

test "the weeks that a paste leaves out have their years if those differ, and 1 hour is singular" {
  (day, week) = ("1/4/27, Wire, 8", "1/10/27, Mercy, 8")
  tab = open_with(
    ann(
      "12/21/26, Wire, 0.5\n12/28/26, Wire, 0.5\n{day}",
      "12/27/26, Mercy, 0.5\n1/3/27, Mercy, 0.5\n{week}",
    )
  )

  replace_records(tab, day, week)
  expect tab.texts(css(".left-out"))
    == ["This leaves out the weeks ending Dec 27, 2026 and Jan 3, 2027, with 1 confirmed hour."]
}
