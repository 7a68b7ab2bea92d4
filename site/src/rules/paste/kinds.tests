// The words that README.md lists. They're written out again, so that a slip in the code shows.
import test_tabs { css, open_tab, role }
import ../../helpers { ann, confirmed, start_review }
import ./reading { read_records }

table listed_words(kind: Kind) -> Str {
  :conduit  => "conduit conduits raceway raceways pipe pipes piped piping emt tray trays"
  :wiring   => "wire wires wired wiring cable cables cabled cabling"
  :lighting => "light lights lighting device devices fixture fixtures"
  :panels   => "panel panels panelboard panelboards gear switchgear distribution"
  :controls => "motor motors control controls controller controllers ctrl"
  :alarm    => "alarm alarms"
  :other    => "other general material materials cleanup"
}

type Spelling = whole | capitals | longer | prefixed | just_fire
type Mentions = List<(Kind, u8, Spelling)> where it.size <= 3

test "a line is credited to a kind just if its whole words name that kind alone" (
  mentions: Mentions,
) {
  var cell = "", named = Set<Kind>()
  for (kind, choice, spelling) in mentions {
    words = listed_words(kind).words().list()
    word = words[choice % words.size]
    if spelling is :whole | :capitals { named.add(kind) }
    cell += match spelling {
      :whole => "{word} "
      :capitals => "{word.upper_ascii()}/"
      :longer => "{word}way "
      :prefixed => "sky{word} "
      :just_fire => "fire "
    }
  }

  found = read_records("7/6/26, {cell}, 8", "")
  outcome = (found.entries.filter_map(it => it.kind()), found.problems.map(it => it.line))
  expect outcome == if named.size == 1 { (named.keys(), []) } else { ([], [1]) }
}

// A logbook with 8 hours a day, from July 6.
fn july_week(kinds: [Str]) -> Text {
  List.filled_by(kinds.size, i => "7/{6 + i}/26, {kinds[i]}, 8").join("\n")
}

test "work that only sounds like a kind is refused, and plain forms of its name are credited"
    with test_tabs {
  tab = open_tab("/")
  start_review(
    tab,
    ann(
      july_week(["Firestopping", "Fire caulk", "Fire watch", "Lightning protection", "Wireway"]),
      "7/12/26, Mercy, 40, REG",
    ),
  )
  expect tab.texts(css(".problems button")) == ["Line 1", "Line 2", "Line 3", "Line 4", "Line 5"]
  tab.type(
    role(:field, "Logbook"),
    july_week(["Fire alarm", "Wire pull", "lights", "Bending conduit", "panel work"]),
  )
  tab.click("Match the records")
  expect confirmed(tab) == ["8.00", "8.00", "8.00", "8.00", "0.00", "8.00", "0.00", "40.00"]
}
