// The ways in which a quotation mark gets into a note.
import test_tabs { css, open_tab, role }
import ../../helpers as page_helpers { accounts, ann, start_review }
import ../entries { Side }
import ../helpers as examples { SampleDay, july, logged }
import ../hours { Hours, figure }
import ./helpers { problems_in, sources_under }
import ./reading { Reading, read_records }

table Note   | written: Str                | meant: Str {
  plain      | "level 2"                   | "level 2"
  ditto      | `"`                         | `"`
  inches     | `bent 2"`                   | `bent 2"`
  pipe_size  | `3/4" EMT`                  | `3/4" EMT`
  quoted     | `"3/4"" EMT, "", level 2,"` | `3/4" EMT, ", level 2,`
  two_lines  | "\"level 2,\neast wing\""   | "level 2,\neast wing"
  ends_alone | "\"level 2\n\""             | "level 2"
  left_open  | `"big room`                 | ""
}

type NoteColumn = Int where 0 <= it <= 3

test "whatever the notes, every entry is read, or the quotation that's left open is named" (
  side: Side,
  days: List<(SampleDay, Hours, Note)>,
  note_column: NoteColumn,
) {
  separator = each(",", ", ", "\t", ";")
  var headings: List<Text> = ["Date", if side == :logbook { "Kind" } else { "Job" }, "Hours"]
  headings.insert(note_column, "Notes")
  var text = if note_column == 3 { "" } else { "{headings.join(separator)}\n" }
  var left_open = List<Int>()
  for (day, hours, note) in days {
    if note == :left_open { left_open.push(text.count("\n") + 1) }
    var cells: List<Text> = ["{july(day)}", "Conduit", figure(hours)]
    cells.insert(note_column, note.written)
    text += "{cells.join(separator)}\n"
  }

  text = text.replace("\n", each("\n", "\r\n", "\r"))
  found = if side == :logbook { read_records(text, "") } else { read_records("", text) }
  expect found.problems.first()?.line == left_open.first()
  if left_open.is_empty() {
    expect found.entries.map(it => (it.date, it.hours, it.remark))
      == days.sorted_by(it => it.0).map(((day, hours, note)) => (july(day), hours, "{note.meant}"))
  }
}

test "a quotation can't hide an entry that has a slip in it, or that's separated another way" {
  first = each(
    `7/6/26, wire, 8, "big`,
    `7/6/26, off, 0, "big`,
    `Total, , 8, "big`,
    "7/6/26\twire\t8\t\"big",
  )
  later = each(
    `7/7/26, lunch, 8, 2"`,
    `7/7/26, wire, 7:20, "`,
    `7/7/26, wire, 8"`,
    "7/7/26\twire\t8\t2\"",
  )
  expect problems_in("{first}\n{later}")
    == ["1: A quotation opens here and runs over another entry. Close it or take it out."]
}

test "a quotation that's left open is refused by its own line, and not by its row's" {
  text = "7/6/26, wire, 8, \"level 2,\neast\", \"big\n7/7/26, wire, 8{each("", `, 2"`)}"
  expect read_records(text, "").problems.map(it => it.line) == [2]
}

test "a quoted note may have dates and numbers in it, and may begin with a comma" {
  note = each(
    "rooms\n101, 102, 103",
    "failed\n7/7/26, wire, 2nd try",
    "then\n7/7/26, off, 0",
    ", level 2",
  )
  expect read_records("7/6/26, wire, 8, \"{note}\"", "")
    == Reading { entries: [logged(6, :wiring, 8_00, remark: note)] }
}

test "ditto marks side by side are two cells" {
  text = "Date,Job,Notes,Kind,Hours\n7/6/26,\",\",wire,8".replace(",", each(",", ", ", "\t"))
  expect read_records(text, "") == Reading { entries: [logged(6, :wiring, 8_00, remark: `"`)] }
}

test "a ditto mark and an inch mark in the next column don't shift the pay code" {
  notes = each(`",bent 2"`, `", bent 2"`, `", level 2",east`)
  expect sources_under("Memo,Notes,Pay code,Foreman", "{notes},HOL,Ray") == [:leave]
}

test "a title or a line of spaces above a spreadsheet's rows doesn't get them refused" {
  expect problems_in("  \n7/6/26\twire\t8") == []
  expect problems_in("Logbook\n7/6/26\twire\t8") == ["1: “Logbook” isn't a date such as 7/6/2026."]
}

test "a ditto mark for a note loses no day" with test_tabs {
  days = """
    7/6/26, Conduit, 8, Mercy second floor
    7/7/26, Conduit, 8, "
    7/8/26, Conduit, 8, "
    7/9/26, Conduit, 8, "
    7/10/26, Conduit, 8
    """
  logbook = "{days}{each(`, "`, "")}".replace(", ", each(", ", "\t"))
  tab = open_tab("/")
  start_review(tab, ann(logbook, "7/12/26, Mercy, 40, REG"))
  expect tab.texts(css(".tally"))[0] == "5 entries, 40 hours"
  tab.click("Match the records")
  expect accounts(tab) == ["40.00 40.00 0.00 0.00", "40.00 40.00 0.00 0.00"]
}

test "a quoted note may run over several lines, but not over an entry" with test_tabs {
  tab = open_tab("/")
  start_review(
    tab,
    ann("7/6/26, Conduit, 8, \"Second floor,\neast wing\"\n7/7/26, Conduit, 8, 3/4\" EMT", ""),
  )
  expect tab.texts(css(".tally"))[0] == "2 entries, 16 hours"
  expect tab.is_enabled("Match the records")
  tab.type(role(:field, "Logbook"), "7/6/26, Conduit, 8, \"big room\n7/7/26, Conduit, 8, bent 2\"")
  expect tab.texts(css(".problems button")) == ["Line 1"]
  expect tab.is_disabled("Match the records")
}
