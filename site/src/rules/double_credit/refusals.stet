// The checks that refuse a decision, since it might credit the same hours once from each record.
// Those that only warn are in warnings.stet.
//
// - `repeats_open_hours` looks at the decisions in her open weeks. `Ledger.propose` asks it.
// - `repeats_closed_hours` looks at those that a raise has closed. `draft_of` asks it.
// - `clash` is no further refusal. It's the part of the first that even a saved ledger has to pass.
import time { Date }
import ../decision { Decision }
import ../entries { Entry, figure_of, is_one_week }
import ./linking {
  clear_in_each_week, is_harmless, keeping_to_one_word, one_word_a_week, takes_one_word,
  weeks_on_both_words,
}
import ./nearness { end_1_to_13_days_apart, end_within_seven_days, have_days_that_touch }

part proofs/refusals

// Whether this would take each record's word for as many hours in weeks that touch, or for any
// hours in one week, or in weeks that are settled together. `all` has the ledger's entries.
pub fn repeats_open_hours(earlier: [Decision], decision: Decision, all: [Entry]) -> Bool {
  claim if is_fair(decision, earlier, all) { not result }
  claim result or every it in earlier {
    not may_have_slipped(it, decision, all) and not may_have_slipped(decision, it, all)
  }

  // What gets past this keeps the ledger's claims.
  claim result or every it in earlier { not clash(it, decision) and not clash(decision, it) }
  claim if not result and takes_one_word(earlier) { takes_one_word(earlier + [decision]) }

  proof fair_decision_passes(decision, earlier, all)
  if earlier.any(
    it => as_many_in_touching_weeks(it, decision, all)
      or as_many_in_touching_weeks(decision, it, all)
  ) {
    return true
  }

  if not is_harmless(decision) and weeks_on_both_words(earlier + [decision], decision) is not none {
    return true
  }

  proof keeping_to_one_word(earlier, earlier + [decision])
  proof clear_in_each_week(earlier + [decision], decision)
  false
}

fn as_many_in_touching_weeks(by_logbook: Decision, by_timesheets: Decision, all: [Entry]) -> Bool {
  claim result == may_have_slipped(by_logbook, by_timesheets, all)

  if by_logbook.verdict.ruling != :accepted(:logbook) { return false }

  hours = by_logbook.on_word_of(:logbook)
  hours > 0 and hours == by_timesheets.on_word_of(:timesheets) and by_logbook.parts.any(day => {
    by_timesheets.parts.any(line => {
      have_days_that_touch(day.entry.week_ending, line.entry.week_ending, all)
    })
  })
}

// Whether this would take one record's word for as many hours as a raise had from the other in the
// week before. The closed weeks' lines aren't at hand, so it reaches further than the check above,
// to a week that ended a few days before this one began.
pub fn repeats_closed_hours(closed: [Decision], decision: Decision) -> Bool {
  // Closing a week lets no clash with another week through.
  claim every it in closed {
    if clash(it, decision) or clash(decision, it) {
      result
        or decision.parts.any(
          one => it.parts.any(other => one.entry.week_ending == other.entry.week_ending)
        )
    }
  }

  claim if result {
    decision.on_word_of(:logbook) > 0 or decision.on_word_of(:timesheets) > 0
  }

  (logged, paid) = (decision.on_word_of(:logbook), decision.on_word_of(:timesheets))
  closed.any(it => {
    is_as_many = (logged > 0 and logged == it.on_word_of(:timesheets))
      or (paid > 0 and paid == it.on_word_of(:logbook))
    is_as_many and it.parts.any(one => decision.parts.any(other => {
      end_1_to_13_days_apart(one.entry.week_ending, other.entry.week_ending)
    }))
  })
}

// Whether one decision takes the logbook's word, and the other the timesheets', for any hours of
// one week, or for as many in weeks that end within seven days. No ledger has two such decisions.
pub fn clash(by_logbook: Decision, by_timesheets: Decision) -> Bool {
  // This is asked of every two decisions, and most can be ruled out without adding anything up.
  if by_logbook.verdict.ruling != :accepted(:logbook) { return false }

  logged = by_logbook.on_word_of(:logbook)
  paid = by_timesheets.on_word_of(:timesheets)
  if logged == 0 or paid == 0 { return false }

  by_logbook.parts.any(one => by_timesheets.parts.any(other => {
    (week, other_week) = (one.entry.week_ending, other.entry.week_ending)
    if logged == paid { end_within_seven_days(week, other_week) } else { week == other_week }
  }))
}

// Crediting nothing is always fair, and so is crediting what both records show for one week. Any
// other decision is, unless it might count the same hours from each record.
pub spec fn is_fair(decision: Decision, earlier: [Decision], all: [Entry]) -> Bool {
  shown_by_both = min(figure_of(decision.parts, :logbook), figure_of(decision.parts, :timesheets))
  decision.figure() == 0
    or (decision.figure() == shown_by_both and is_one_week(decision.parts))
    or (takes_one_word(earlier + [decision]) and every other in earlier {
      not may_have_slipped(decision, other, all) and not may_have_slipped(other, decision, all)
    })
}

pub spec fn may_have_slipped(one: Decision, other: Decision, all: [Entry]) -> Bool {
  0 < one.on_word_of(:logbook)
    and one.on_word_of(:logbook) == other.on_word_of(:timesheets)
    and any day in one.parts {
      any line in other.parts {
        reaches_back_to(day.entry.week_ending, line.entry.week_ending, all)
          and reaches_back_to(line.entry.week_ending, day.entry.week_ending, all)
      }
    }
}

// The week has begun by the day after this date, going by its own end or by any of its timesheets.
spec fn reaches_back_to(week: Date, date: Date, all: [Entry]) -> Bool {
  week.day_number() - 6 <= date.day_number() + 1 or any sheet in all {
    sheet.side() == :timesheets
      and sheet.week_ending == week
      and sheet.date.day_number() - 6 <= date.day_number() + 1
  }
}
