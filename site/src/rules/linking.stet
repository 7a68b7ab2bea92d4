// Weeks are settled together when one decision credits hours across them. Among such weeks, just as
// within one, an hour that only the logbook shows may be one that only the timesheets show.
import time { Date }
import ./decision { Decision }
import ./entries { Side, is_one_week, weeks_of }

// If this decision's weeks, with all that are settled together with them, have hours on each
// record's word alone, returns those weeks.
pub fn weeks_on_both_words(decisions: [Decision], decision: Decision) -> List<Date>? {
  if is_harmless(decision) { return none }
  weeks = settled_with(decision.parts[0].entry.week_ending, decisions)
  has_both = Side.all.all(side => decisions.any(it => {
    it.on_word_of(side) > 0 and it.parts.any(part => weeks.has(part.entry.week_ending))
  }))

  if has_both { weeks } else { none }
}

// Most decisions take nobody's word, and tie no weeks together.
pub fn is_harmless(decision: Decision) -> Bool {
  decision.figure() == 0
    or (is_one_week(decision.parts) and Side.all.all(side => decision.on_word_of(side) == 0))
}

fn settled_with(week: Date, decisions: [Decision]) -> List<Date> {
  var weeks: List<Date> = [week]
  while decisions.first_where(it => leads_out_of(weeks, it)) is some(link) {
    for other in weeks_of(link.parts) {
      if not weeks.has(other) { weeks.push(other) }
    }
  }

  weeks
}

fn leads_out_of(weeks: [Date], decision: Decision) -> Bool {
  decision.parts.any(part => weeks.has(part.entry.week_ending))
    and decision.parts.any(part => not weeks.has(part.entry.week_ending))
    and decision.figure() > 0
}
