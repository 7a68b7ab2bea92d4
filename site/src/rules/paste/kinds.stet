// Reads the kind of work that a logbook's line names.
import ../program { Kind }
import ../words { words_of }
import ./columns { BadRow }

// A logbook names a kind by one of these whole words, and in no other way.
table words_for(kind: Kind) -> Str {
  :conduit  => "conduit conduits raceway raceways pipe pipes piped piping emt tray trays"
  :wiring   => "wire wires wired wiring cable cables cabled cabling"
  :lighting => "light lights lighting device devices fixture fixtures"
  :panels   => "panel panels panelboard panelboards gear switchgear distribution"
  :controls => "motor motors control controls controller controllers ctrl"
  :alarm    => "alarm alarms"
  :other    => "other general material materials cleanup"
}

pub fn kind_in(cell: Str) -> Kind {
  words = words_of(cell)
  kinds = Kind.all.filter(kind => words_for(kind).words().list().any(word => words.has(word)))

  match kinds {
    [kind] => kind
    [one, another, ..] => fail BadRow {
      message: "“{cell}” could be {one.label} or {another.label}. Name one.",
    }
    else => fail BadRow { message: "“{cell}” isn't one of the program's kinds of work." }
  }
}
