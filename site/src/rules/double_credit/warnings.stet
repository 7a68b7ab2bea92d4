// The checks that warn of a decision, since it might credit the same hours twice. They may also be
// different hours, so he can still record it. Those that refuse are in refusals.stet.
import time { Date }
import ../decision { Decision }
import ../entries { Entry, Part, Side, figure_of, hours_from, weeks_of }
import ../grants { Grant }
import ../ledger { Ledger }
import ../program { Kind, Step }
import ../repeats { is_repeat, is_second_copy }
import ./linking { has_word_of, is_harmless, is_in, lies_in, settled_with }
import ./nearness { end_1_to_13_days_apart }

part proofs/warnings

pub type Warning =
  | repeated_line
  | days_that_raises_credited(List<Step>)
  | days_in_another_week
  | mistyped_year(weeks: List<Date>)
  | neighboring_week

// The warnings to draw, in order. A decision that has any is recorded only while they're drawn.
// `on_record` has the ledger's decisions, and those in the weeks that `grants` closed.
pub fn warnings_for(
  ledger: Ledger,
  grants: [Grant],
  on_record: [Decision],
  decision: Decision,
) -> List<Warning> {
  claim result.has(:repeated_line) == relies_on_a_repeat(ledger, decision)
  claim if shares_credited_days(on_record, decision) { not result.is_empty() }
  spec far = weeks_a_year_out(on_record, decision)
  claim far.is_empty() or result.has(:mistyped_year(far))

  // A day that's credited in one week isn't credited again on another week's timesheet unremarked.
  claim every earlier in on_record {
    if pays_for_a_day_of(decision, earlier) or pays_for_a_day_of(earlier, decision) {
      not result.is_empty()
    }
  }

  var found = List<Warning>()
  if relies_on_a_repeat(ledger, decision) { found.push(:repeated_line) }

  has_neighbor = may_be_a_slipped_day(on_record, decision)
  if shares_credited_days(on_record, decision) {
    raises = grants.filter(it => shares_credited_days(it.decisions(), decision))

    // With no raise to name, the warning about a neighboring week says as much as this one.
    if not raises.is_empty() {
      found.push(:days_that_raises_credited(raises.map(it => it.step())))
    } else if not has_neighbor {
      found.push(:days_in_another_week)
    }
  }

  weeks = weeks_a_year_out(on_record, decision)
  if not weeks.is_empty() { found.push(:mistyped_year(weeks)) }
  if has_neighbor { found.push(:neighboring_week) }
  found
}

// Two equal lines on one date may both be real, so this is a warning and not a refusal.
pub fn relies_on_a_repeat(ledger: Ledger, decision: Decision) -> Bool {
  spec others = decision.parts.filter(part => not is_second_copy(ledger.entries, part))
  spec has_repeat =
    decision.parts.any(part => is_second_copy(ledger.entries, part) and part.entry.source != :leave)

  // Where there's no warning, the other lines bear out all that's credited, kind by kind.
  claim result
    or decision.figure() <= max(figure_of(others, :logbook), figure_of(others, :timesheets))
  claim result or every kind: Kind {
    decision.credit(:kind(kind))
      <= hours_from(others, :logged(kind)) + decision.on_word_of(:timesheets)
  }

  claim if decision.verdict.ruling == :joined { result == has_repeat }

  originals = decision.parts.filter(part => not is_repeat(ledger.entries, part))
  proof filter_same(
    decision.parts,
    part => not is_repeat(ledger.entries, part),
    part => not is_second_copy(ledger.entries, part),
  )
  prove originals == others
  proof leaving_out_repeats(ledger.entries, decision.parts)
  Side.all.any(side => decision.confirmed(side) > figure_of(originals, side))
    or Kind.all.any(kind => {
      confirmed = min(decision.credit(:kind(kind)), hours_from(decision.parts, :logged(kind)))
      confirmed > hours_from(originals, :logged(kind))
    })
}

// When her weeks end on a new day, a timesheet may cover days of another week. This is whether
// crediting both this decision and one of those might count such a day twice.
pub fn shares_credited_days(others: [Decision], decision: Decision) -> Bool {
  others.any(other => covers_days_of(decision, other) or covers_days_of(other, decision))
}

fn covers_days_of(by_timesheets: Decision, other: Decision) -> Bool {
  by_timesheets.verdict.ruling == :accepted(:timesheets) and other.parts.any(line => {
    may_have_paid_for(by_timesheets, line.entry) and credits_the_day_of(other, line)
  })
}

// Whether it takes the word of a timesheet whose seven days have the date of another week's line.
pub fn may_have_paid_for(decision: Decision, line: Entry) -> Bool {
  decision.verdict.ruling == :accepted(:timesheets)
    and decision.parts.any(sheet => {
      sheet.entry.source == :worked
        and sheet.entry.week_ending != line.week_ending
        and time.days_between(line.date, sheet.entry.date) is 0..=6
    })
    and decision.on_word_of(:timesheets) > 0
}

// Hours that only a timesheet shows may have been worked on any of its days.
fn credits_the_day_of(decision: Decision, line: Part) -> Bool {
  match line.entry.source {
    :logged(_) => decision.figure() > 0
    :worked => decision.on_word_of(:timesheets) > 0
    :leave => false
  }
}

spec fn pays_for_a_day_of(one: Decision, other: Decision) -> Bool {
  one.on_word_of(:timesheets) > 0 and other.figure() > 0 and any sheet in one.parts {
    any day in other.parts {
      sheet.entry.source == :worked
        and day.side() == :logbook
        and day.entry.week_ending != sheet.entry.week_ending
        and 0 <= sheet.entry.date.day_number() - day.entry.date.day_number() < 7
    }
  }
}

// A day with the wrong year lands 52 or 53 weeks from its own. If this decision would leave its
// weeks on one record's word, returns the weeks that far away which are on the other's. A week is
// on a record's word if any that's settled together with it is, so a join can have such weeks too.
pub fn weeks_a_year_out(earlier: [Decision], decision: Decision) -> List<Date> {
  // Whatever the order and the hours, taking each record's word names the other week.
  claim every other in earlier {
    if (decision.on_word_of(:logbook) > 0 and other.on_word_of(:timesheets) > 0)
        or (decision.on_word_of(:timesheets) > 0 and other.on_word_of(:logbook) > 0) {
      every near in decision.parts {
        every far in other.parts {
          if are_a_year_apart(near.entry.week_ending, far.entry.week_ending) {
            result.has(far.entry.week_ending)
          }
        }
      }
    }
  }

  if is_harmless(decision) { return [] }

  all = earlier + [decision]
  here = settled_with(decision.parts[0].entry.week_ending, all)
  decided = earlier.flat_map(it => it.parts)
  prove lies_in(decision, here)
  prove every other in earlier {
    all.has(other) and every far in other.parts { decided.has(far) }
  }

  prove every side: Side {
    decision.on_word_of(side) == 0 or has_word_of(side, here, all)
  }

  weeks_of(decided).filter(week => is_a_year_out(week, here, all))
}

fn is_a_year_out(week: Date, here: [Date], all: [Decision]) -> Bool {
  claim every other in all {
    if is_in(other, week)
        and (any near in here { are_a_year_apart(near, week) })
        and ((has_word_of(:logbook, here, all) and other.on_word_of(:timesheets) > 0)
          or (has_word_of(:timesheets, here, all) and other.on_word_of(:logbook) > 0)) {
      result
    }
  }

  // That's 364 or 371 days, unless her weeks have ended on different days.
  if not here.any(it => time.days_between(it, week).abs() is 358..=377) { return false }

  there = settled_with(week, all)
  (has_word_of(:logbook, here, all) and has_word_of(:timesheets, there, all))
    or (has_word_of(:timesheets, here, all) and has_word_of(:logbook, there, all))
}

spec fn are_a_year_apart(one: Date, other: Date) -> Bool {
  days = one.day_number() - other.day_number()
  max(days, -days) == 52 * 7 or max(days, -days) == 53 * 7
}

// The same number of hours from each record is refused in weeks that touch. Any other number may be
// a slipped day too, rounded or taken in pieces, and so may one that's a few days further off.
fn may_be_a_slipped_day(on_record: [Decision], decision: Decision) -> Bool {
  (logged, paid) = (decision.on_word_of(:logbook), decision.on_word_of(:timesheets))
  on_record.any(earlier => {
    takes_each_word = (logged > 0 and earlier.on_word_of(:timesheets) > 0)
      or (paid > 0 and earlier.on_word_of(:logbook) > 0)
    takes_each_word and earlier.parts.any(one => decision.parts.any(other => {
      end_1_to_13_days_apart(one.entry.week_ending, other.entry.week_ending)
    }))
  })
}
