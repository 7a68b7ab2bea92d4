import test_tabs { css, open_tab }
import ../helpers { accounts, add_apprentice, ann, record, total_confirmed }

with test_tabs

test "each side's hours add up before and after a decision, and Undo puts it all back" {
  tab = open_tab("/")
  before = tab.texts(css("main"))
  expect accounts(tab) == ["1,006.75 763.00 0.00 243.75", "987.00 763.00 0.00 224.00"]
  tab.click("Settle: Lunch breaks logged, Week ending Sep 20")
  record(tab, "Accept the timesheets", note: "Lunch.")
  expect accounts(tab) == ["1,006.75 803.00 2.50 201.25", "987.00 803.00 0.00 184.00"]
  expect tab.texts(css(".matches .note")) == ["Credits 40 hours to lighting and devices. Lunch."]
  tab.click("Undo: Timesheets accepted, Week ending Sep 20")
  expect tab.texts(css("main")) == before
}

test "the lists start with the disputed weeks, and can show every line that was pasted" {
  tab = open_tab("/")
  expect tab.texts(css(".sums"))[..5] == ["32 = 32", "0 ≠ 8", "39.5 = 39.5", "8 ≠ 0", "42 ≠ 24"]
  tab.click("All weeks")
  expect (tab.count(css(".logbook .entry")), tab.count(css(".timesheets .entry"))) == (131, 36)
  expect tab.texts(css(".matches li:first-child .hours"))
    == ["4.00", "4.00", "8.00", "8.00", "8.00", "8.00", "40.00"]
}

test "the strip marks the weeks that matter, and leads to a pairing that can be undone" {
  tab = open_tab("/")
  expect tab.texts(css(".weeks .deciding")) == ["Oct 25", "Nov 8", "Dec 6"]
  expect (tab.count(css(".weeks .open")), tab.count(css(".weeks .paired"))) == (10, 13)
  tab.click("Jun 28: Paired")
  tab.click("Undo: Paired, Week ending Jun 28")
  expect total_confirmed(tab) == "723.00"
  tab.click("Settle these entries: The totals agree, Week ending Jun 28")
  tab.click("Record decision")
  expect total_confirmed(tab) == "763.00"
}

test "an account's labels stay apart and on the screen, however small or large its figures" {
  tab = open_tab("/")
  if each(true, false) { add_apprentice(tab, ann("7/6/26, wire, 8", "")) }

  for width in [1280, 360] {
    tab.resize(width, 800)
    labels = tab.bounding_boxes(css(".account:first-child dt"))
    for at in 1..4 {
      expect labels[at].x >= labels[at - 1].x + labels[at - 1].width + 4.0
    }

    expect not tab.overflows_horizontally(css("html"))
  }
}

test "a reload far down all the weeks comes back to the same place, and can be scrolled from it" {
  tab = open_tab("/")
  see = "See the week: Day not logged, Week ending Nov 8"
  for target in ["All weeks", see] { tab.click(target) }

  before = (tab.bounding_box(see), tab.count(css(".matches li")))
  tab.reload()
  expect (tab.bounding_box(see), tab.count(css(".matches li"))) == before
  for target in [see, "Disputed weeks"] { tab.click(target) }

  tab.reload()
  expect tab.attribute("Disputed weeks", "aria-pressed") == "true"
}
