// Phrases that many of the page's sentences share.
import time { Date }
import ./dates { week_name }
import ./entries { Part, weeks_of }

pub fn listed(items: [Text]) -> Text {
  if items.size <= 2 { return items.join(" and ") }
  "{items[..items.size - 1].join(", ")}, and {items[items.size - 1]}"
}

expect listed(["a", "b"]) == "a and b"
expect listed(["a", "b", "c"]) == "a, b, and c"

// As in "week ending Jul 12" or "weeks ending Dec 27, 2026 and Jan 3, 2027".
pub fn weeks_ending(weeks: [Date], with_year: Bool) -> Text {
  names = weeks.map(week => week_name(week, with_year))
  "{if names.size == 1 { "week" } else { "weeks" }} ending {listed(names)}"
}

// The weeks of these parts as a title, as in "Week ending Jul 12".
pub fn weeks_in_words(parts: [Part], with_year: Bool) -> Text {
  phrase = weeks_ending(weeks_of(parts), with_year)
  phrase[..1].upper_ascii() + phrase[1..]
}
