part of linking

// No decision that credits hours ties one of these weeks to any other.
spec fn stand_alone(weeks: [Date], decisions: [Decision]) -> Bool {
  every it in decisions {
    if it.figure() > 0 and touches(it, weeks) { lies_in(it, weeks) }
  }
}

pub spec fn is_clear(decision: Decision, decisions: [Decision]) -> Bool {
  opaque

  every weeks: List<Date> {
    if are_settled_together(weeks, decisions) and touches(decision, weeks) {
      not has_both_words(weeks, decisions)
    }
  }
}

proof fn tying_on(week: Date, weeks: [Date], decisions: [Decision]) {
  require are_settled_together(weeks, decisions) and is_tied(week, weeks, decisions)
  claim are_settled_together(weeks + [week], decisions)
}

// No chain of weeks leads into or out of a group that stands alone.
proof fn staying_inside(weeks: [Date], group: [Date], decisions: [Decision], count: Int) {
  require are_settled_together(weeks, decisions) and stand_alone(group, decisions)
  require 0 <= count <= weeks.size
  claim every at in 0..count { group.has(weeks[at]) == group.has(weeks[0]) }

  if count > 1 { staying_inside(weeks, group, decisions, count - 1) }
}

proof fn clearing(decision: Decision, group: [Date], decisions: [Decision]) {
  require stand_alone(group, decisions) and lies_in(decision, group)
  require not has_both_words(group, decisions)
  claim is_clear(decision, decisions)

  prove every weeks: List<Date> {
    if are_settled_together(weeks, decisions) and touches(decision, weeks) {
      not has_both_words(weeks, decisions)
    }
  } by {
    staying_inside(weeks, group, decisions, weeks.size)
  }
}

pub spec fn is_among(decision: Decision, decisions: [Decision]) -> Bool {
  any it in decisions { is_same_decision(it, decision) }
}

// Only a new decision that's neither harmless nor cleared can bring the two words together.
pub proof fn keeping_to_one_word(before: [Decision], after: [Decision]) {
  require every it in after {
    before.has(it) or is_among(it, before) or is_harmless(it) or is_clear(it, after)
  }

  claim if takes_one_word(before) { takes_one_word(after) }

  prove every weeks: List<Date> {
    if are_settled_together(weeks, after) and has_both_words(weeks, after) {
      are_settled_together(weeks, before) and has_both_words(weeks, before)
    }
  } by {
    prove every at in 1..weeks.size { is_tied(weeks[at], weeks[..at], before) } by {
      tie_was_there(weeks[at], weeks[..at], before, after)
    }

    word_was_there(weeks, :logbook, before, after)
    word_was_there(weeks, :timesheets, before, after)
  }
}

proof fn tie_was_there(week: Date, others: [Date], before: [Decision], after: [Decision]) {
  require is_tied(week, others, after)
  require every it in after {
    if is_in(it, week) { is_among(it, before) or is_harmless(it) }
  }

  claim is_tied(week, others, before)

  if not others.has(week)
      and after.first_where(it => it.figure() > 0 and is_in(it, week) and touches(it, others))
        is some(link) {
    if before.first_where(it => is_same_decision(it, link)) is some(original) {
      same_decision_same_credit(original, link)
      same_decision_same_weeks(original, link, [week])
    }
  }
}

proof fn word_was_there(weeks: [Date], side: Side, before: [Decision], after: [Decision]) {
  require any it in after { it.on_word_of(side) > 0 and touches(it, weeks) }
  require every it in after {
    if touches(it, weeks) { is_among(it, before) or is_harmless(it) }
  }

  claim any it in before { it.on_word_of(side) > 0 and touches(it, weeks) }

  if after.first_where(it => it.on_word_of(side) > 0 and touches(it, weeks)) is some(taker) {
    prove not is_harmless(taker)
    if before.first_where(it => is_same_decision(it, taker)) is some(original) {
      same_decision_same_credit(original, taker)
      same_decision_same_weeks(original, taker, weeks)
    }
  }
}

proof fn same_decision_same_weeks(one: Decision, other: Decision, weeks: [Date]) {
  require is_same_decision(one, other)
  claim touches(one, weeks) == touches(other, weeks)
}

pub proof fn one_word_a_week(decisions: [Decision], one: Decision, other: Decision) {
  require takes_one_word(decisions) and decisions.has(one) and decisions.has(other)
  claim if one.on_word_of(:logbook) > 0 and other.on_word_of(:timesheets) > 0 {
    every day in one.parts {
      every line in other.parts { day.entry.week_ending != line.entry.week_ending }
    }
  }

  prove every day in one.parts { not has_both_words([day.entry.week_ending], decisions) }
}

// No other decision takes the other record's word in any of a cleared decision's weeks.
pub proof fn clear_in_each_week(decisions: [Decision], decision: Decision) {
  require decisions.has(decision) and (is_harmless(decision) or is_clear(decision, decisions))
  claim every other in decisions {
    if (decision.on_word_of(:logbook) > 0 and other.on_word_of(:timesheets) > 0)
        or (decision.on_word_of(:timesheets) > 0 and other.on_word_of(:logbook) > 0) {
      every own in decision.parts {
        every line in other.parts { own.entry.week_ending != line.entry.week_ending }
      }
    }
  }

  if not is_harmless(decision) {
    prove every own in decision.parts { not has_both_words([own.entry.week_ending], decisions) }
  }
}
