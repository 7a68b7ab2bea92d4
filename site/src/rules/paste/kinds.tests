// The words that README.md lists. They're written out again, so that a slip in the code shows.
import ./reading { read_records }

table listed_words(kind: Kind) -> Str {
  :conduit  => "conduit conduits raceway raceways pipe pipes piped piping emt tray trays"
  :wiring   => "wire wires wired wiring cable cables cabled cabling"
  :lighting => "light lights lighting device devices fixture fixtures"
  :panels   => "panel panels panelboard panelboards gear switchgear distribution"
  :controls => "motor motors control controls controller controllers ctrl"
  :alarm    => "alarm alarms"
  :other    => "other general material materials cleanup"
}

type Spelling = whole | capitals | longer | prefixed | just_fire
type Mentions = List<(Kind, u8, Spelling)> where it.size <= 3

test "a line is credited to a kind just if its whole words name that kind alone" (
  mentions: Mentions,
) {
  var cell = "", named = Set<Kind>()
  for (kind, choice, spelling) in mentions {
    words = listed_words(kind).words().list()
    word = words[choice % words.size]
    if spelling is :whole | :capitals { named.add(kind) }
    cell += match spelling {
      :whole => "{word} "
      :capitals => "{word.upper_ascii()}/"
      :longer => "{word}way "
      :prefixed => "sky{word} "
      :just_fire => "fire "
    }
  }

  found = read_records("7/6/26, {cell}, 8", "")
  outcome = (found.entries.filter_map(it => it.kind()), found.problems.map(it => it.line))
  expect outcome == if named.size == 1 { (named.keys(), []) } else { ([], [1]) }
}
