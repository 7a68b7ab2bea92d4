// Weeks are settled together when one decision credits hours across them. Among such weeks, just as
// within one, an hour that only the logbook shows may be one that only the timesheets show.
import time { Date }
import ../decision { Decision, is_same_decision, same_decision_same_credit }
import ../entries { Side, is_one_week, weeks_of }

part proofs/linking

pub spec fn touches(decision: Decision, weeks: [Date]) -> Bool {
  any part in decision.parts { weeks.has(part.entry.week_ending) }
}

pub spec fn lies_in(decision: Decision, weeks: [Date]) -> Bool {
  every part in decision.parts { weeks.has(part.entry.week_ending) }
}

pub spec fn is_in(decision: Decision, week: Date) -> Bool {
  any part in decision.parts { part.entry.week_ending == week }
}

// Each week shares a decision that credits hours with a week that's listed before it. That's true
// of any one week by itself.
pub spec fn are_settled_together(weeks: [Date], decisions: [Decision]) -> Bool {
  every at in 1..weeks.size { is_tied(weeks[at], weeks[..at], decisions) }
}

spec fn is_tied(week: Date, others: [Date], decisions: [Decision]) -> Bool {
  others.has(week)
    or any it in decisions { it.figure() > 0 and is_in(it, week) and touches(it, others) }
}

spec fn has_both_words(weeks: [Date], decisions: [Decision]) -> Bool {
  (any it in decisions { it.on_word_of(:logbook) > 0 and touches(it, weeks) })
    and any it in decisions { it.on_word_of(:timesheets) > 0 and touches(it, weeks) }
}

// No weeks that are settled together have hours on each record's word alone.
pub spec fn takes_one_word(decisions: [Decision]) -> Bool {
  opaque

  every weeks: List<Date> {
    not (are_settled_together(weeks, decisions) and has_both_words(weeks, decisions))
  }
}

// Only a review that an earlier version of the page saved can have any such weeks.
pub fn overcredited_weeks(decisions: [Decision]) -> List<Date>? {
  claim (result is none) == takes_one_word(decisions)

  for at, decision in decisions {
    invariant every it in decisions[..at] {
      it.on_word_of(:logbook) == 0 or is_clear(it, decisions)
    }

    if decision.on_word_of(:logbook) == 0 { continue }
    if weeks_on_both_words(decisions, decision) is some(weeks) {
      return weeks.sorted_by(week => week.day_number())
    }
  }

  none
}

// If this decision's weeks, with all that are settled together with them, have hours on each
// record's word alone, returns those weeks.
pub fn weeks_on_both_words(decisions: [Decision], decision: Decision) -> List<Date>? {
  claim if result is some(found) {
    are_settled_together(found, decisions) and has_both_words(found, decisions)
  }

  claim if takes_one_word(decisions) { result is none }
  claim if result is none and decisions.has(decision) and not is_harmless(decision) {
    is_clear(decision, decisions)
  }

  if is_harmless(decision) { return none }
  weeks = settled_with(decision.parts[0].entry.week_ending, decisions)
  has_both = Side.all.all(side => has_word_of(side, weeks, decisions))
  prove if not has_both and decisions.has(decision) { is_clear(decision, decisions) } by {
    clearing(decision, weeks, decisions)
  }

  if has_both { weeks } else { none }
}

pub fn has_word_of(side: Side, weeks: [Date], decisions: [Decision]) -> Bool {
  decisions.any(it => {
    it.on_word_of(side) > 0 and it.parts.any(part => weeks.has(part.entry.week_ending))
  })
}

// Most decisions take nobody's word, and tie no weeks together.
pub fn is_harmless(decision: Decision) -> Bool {
  decision.figure() == 0
    or (is_one_week(decision.parts) and Side.all.all(side => decision.on_word_of(side) == 0))
}

// This week, and all that are settled together with it.
pub fn settled_with(week: Date, decisions: [Decision]) -> List<Date> {
  claim result.has(week) and are_settled_together(result, decisions)
  claim stand_alone(result, decisions)

  var weeks: List<Date> = [week]
  while decisions.first_where(it => leads_out_of(weeks, it)) is some(link) {
    for other in weeks_of(link.parts) {
      invariant weeks.has(week) and are_settled_together(weeks, decisions) and touches(link, weeks)

      proof tying_on(other, weeks, decisions)
      if not weeks.has(other) { weeks.push(other) }
    }
  }

  weeks
}

fn leads_out_of(weeks: [Date], decision: Decision) -> Bool {
  decision.parts.any(part => weeks.has(part.entry.week_ending))
    and decision.parts.any(part => not weeks.has(part.entry.week_ending))
    and decision.figure() > 0
}
