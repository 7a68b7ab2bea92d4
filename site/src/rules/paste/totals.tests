import test_tabs { css, open_tab }
import ../../helpers as page_helpers { accounts, ann, open_with, start_review }
import ./helpers { pasted_from, problems_in }
import ./reading { read_records }

test "a line that begins with Total is refused if it has a date of its own, and else is skipped" {
  expect problems_in("", timesheets: "Job,Week ending,Hours\nTotal,7/12/26,40\nTotal,,40")
    == ["2: This could be a total or an entry. Take it out, or reword “Total”."]
  expect problems_in("Notes,Date,Kind,Hours\ntotal,7/6/26,wire,8").size == 1
}

test "a week's subtotal isn't read as a third job" {
  expect problems_in("", timesheets: "7/12/26,Mercy,24\n7/12/26,Depot,16\n7/12/26,Total,40")
    == ["3: This could be a total or an entry. Take it out, or reword “Total”."]
}

// The job and the pay code of a line that adds up others.
table Subtotal | job: Str             | code: Str {
  plain        | "Total"              | ""
  colon        | "TOTALS:"            | ""
  hyphen       | "Sub-total"          | ""
  weekly       | "Weekly total"       | "REG"
  hours        | "Total hours"        | ""
  of_week      | "Total for the week" | ""
  of_job       | "Mercy subtotal"     | ""
  for_job      | "Total for Mercy"    | ""
  no_job       | ""                   | "Total"
  of_codes     | "Mercy"              | "Total"
}

test "a dated subtotal never adds to the hours, however it's worded and wherever it stands" (
  subtotal: Subtotal,
  places: [u8; 4],
) {
  columns: List<(u8, List<Text>)> = [
    (places[0], ["Week ending", "7/12/26", "7/12/26"]),
    (places[1], ["Job", each("Mercy", "Total Wine"), subtotal.job]),
    (places[2], ["Hours", "8", "8"]),
    (places[3], [each("Pay code", "Earnings", "Type"), "REG", subtotal.code]),
  ]

  found = read_records("", pasted_from(columns))
  expect (found.entries.sum(it => it.hours), found.problems.map(it => it.line)) == (8_00, [3])
}

test "a line in the usual order is read the same with headings and without" (
  subtotal: Subtotal,
  other: Subtotal,
) {
  last = each(other.job, other.code, "OT", "HOL", "200 ft total", "Total Wine")
  separator = each(",", "\t")
  day = ["7/6/26", "wire", "8", last].join(separator)
  week = ["7/12/26", each("Mercy", subtotal.job), "8", last].join(separator)
  bare = read_records("\n{day}", "\n{week}")
  expect bare.entries.any(it => it.side() == :logbook)
  expect bare == read_records(
    "Date,Kind,Hours,Notes\n".replace(",", separator) + day,
    "Week ending,Job,Hours,Pay code\n".replace(",", separator) + week,
  )
}

test "a subtotal in the pay code's place is refused, though there are no headings" with test_tabs {
  tab = open_tab("/")
  start_review(
    tab,
    ann("", "7/12/26, Mercy, 40, REG\n7/12/26, Mercy, 6, OT\n7/12/26, Mercy, 46, Total"),
  )
  expect tab.texts(css(".problems li"))
    == ["Line 3: This could be a total or an entry. Take it out, or reword “Total”."]
  expect tab.is_disabled("Match the records")
}

test "a total in a logbook's note is only a note, and Total Wine is a job" with test_tabs {
  tab = open_with(ann("7/6/26, Conduit, 8, 200 ft total", "7/12/26, Total Wine, 8, REG"))
  expect accounts(tab) == ["8.00 8.00 0.00 0.00", "8.00 8.00 0.00 0.00"]
}
