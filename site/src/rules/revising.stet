// Carries the coordinator's work over to records that have been corrected or added to.
import time { Date }
import ./decision { Decision, is_same_decision, same_decision_same_credit }
import ./double_credit/linking { keeping_to_one_word, takes_one_word }
import ./double_credit/refusals { clash }
import ./entries { Entry, Part, lines_in }
import ./ledger { Ledger, are_parts_of, hours_of }
import ./pairing { is_safe_pairing, pair_what_agrees }
import ./sameness { all_read_the_same, are_alike, is_alike, without_pay_code }

part proofs/revising

pub spec fn is_unchanged(week: Date, before: [Entry], after: [Entry]) -> Bool {
  before.filter(it => it.week_ending == week).map(it => without_pay_code(it))
    == after.filter(it => it.week_ending == week).map(it => without_pay_code(it))
}

// A week whose lines are unchanged stays as he left it. Any other is paired afresh, since a late
// timesheet can answer a question that he has already decided without it.
pub fn revise(earlier: Ledger, all: List<Entry>) -> Ledger {
  spec kept = earlier.decisions.filter(decision => {
    decision.parts.all(part => is_unchanged(part.entry.week_ending, earlier.entries, all))
  })

  claim result.entries == all
  claim if takes_one_word(earlier.decisions) { takes_one_word(result.decisions) }

  // Each decision whose weeks are all unchanged is carried over once, with its verdict and its
  // note.
  claim kept.size <= result.decisions.size
    and every i, decision in kept { is_same_decision(decision, result.decisions[i]) }

  // Any other decision is a new pairing, in a week that has changed.
  claim every i in kept.size..result.decisions.size {
    is_safe_pairing(result.decisions[i], all, []) and every part in result.decisions[i].parts {
      not is_unchanged(part.entry.week_ending, earlier.entries, all)
    }
  }

  // What he left open in an unchanged week is still open, and split as it was.
  claim every part in earlier.open {
    if is_unchanged(part.entry.week_ending, earlier.entries, all) {
      result.open.any(it => is_alike(part, it))
    }
  }

  // So if no week has changed, he has just the decisions that he had.
  claim if every week: Date { is_unchanged(week, earlier.entries, all) } {
    result.decisions.size == earlier.decisions.size
      and every i, decision in earlier.decisions { is_same_decision(decision, result.decisions[i]) }
  }

  kept_weeks = unchanged_weeks(earlier.entries, all)
  proof filter_same(
    earlier.decisions,
    it => it.parts.all(part => is_unchanged(part.entry.week_ending, earlier.entries, all)),
    it => is_within(it.parts, kept_weeks),
  )
  var ledger = carry_over(earlier, all, kept_weeks)
  pair_what_agrees(edit ledger, except_weeks: kept_weeks)
  ledger
}

// Just these weeks of a ledger, as he left them.
pub fn only_weeks(ledger: Ledger, weeks: [Date]) -> Ledger {
  spec kept = ledger.decisions.filter(it => it.parts.all(part => weeks.has(part.entry.week_ending)))
  claim result.entries == ledger.entries.filter(it => weeks.has(it.week_ending))
  claim if takes_one_word(ledger.decisions) { takes_one_word(result.decisions) }
  claim kept.size == result.decisions.size
    and every i, decision in kept { is_same_decision(decision, result.decisions[i]) }
  claim every part in ledger.open {
    if weeks.has(part.entry.week_ending) { result.open.any(it => is_alike(part, it)) }
  }

  lines = ledger.entries.filter(it => weeks.has(it.week_ending))
  prove every week in weeks { is_unchanged(week, ledger.entries, lines) } by {
    keeping_a_week(week, weeks, ledger.entries)
  }

  carry_over(ledger, lines, weeks)
}

fn unchanged_weeks(before: [Entry], after: [Entry]) -> List<Date> {
  claim every week in result { is_unchanged(week, before, after) }
  claim every entry in before + after {
    result.has(entry.week_ending) == is_unchanged(entry.week_ending, before, after)
  }

  prove every entry in after {
    if is_unchanged(entry.week_ending, before, after) {
      before.any(it => it.week_ending == entry.week_ending)
    }
  }

  weeks = Set.of(before.map(it => it.week_ending)).keys()
  prove every entry in before { weeks.has(entry.week_ending) }
  weeks.filter(week => week_reads_the_same(week, before, after))
}

fn week_reads_the_same(week: Date, before: [Entry], after: [Entry]) -> Bool {
  claim result == is_unchanged(week, before, after)

  all_read_the_same(lines_in(before, week), lines_in(after, week))
}

fn carry_over(earlier: Ledger, all: List<Entry>, weeks: [Date]) -> Ledger {
  proved require every week in weeks { is_unchanged(week, earlier.entries, all) }
  claim never panics
  claim result.entries == all
  claim if takes_one_word(earlier.decisions) { takes_one_word(result.decisions) }
  claim are_carried(earlier.decisions.filter(it => is_within(it.parts, weeks)), result.decisions)
  claim every part in earlier.open {
    if weeks.has(part.entry.week_ending) { result.open.any(it => is_alike(part, it)) }
  }

  // These are the parts of decisions that reach into a changed week.
  var reopened = List<Part>(), decisions = List<Decision>()
  for at, decision in earlier.decisions {
    invariant are_carried(
      earlier.decisions[..at].filter(it => is_within(it.parts, weeks)),
      decisions,
    )
    invariant are_parts_of(reopened, all) and every it in decisions { are_parts_of(it.parts, all) }
    invariant every index in 0..all.size {
      hours_of(reopened, index) + decisions.sum(it => hours_of(it.parts, index))
        == earlier.decisions[..at].sum(
          it => hours_of(it.parts, origin_of(index, earlier.entries, all, weeks))
        )
    }

    parts = moved(decision.parts, earlier.entries, all, weeks)
    if is_within(decision.parts, weeks) {
      decisions.push(decision.about(parts))
    } else {
      reopened.append(parts)
    }
  }

  (carried, fresh) = (moved(earlier.open, earlier.entries, all, weeks), parts_outside(all, weeks))
  prove every index, entry in all {
    hours_of(carried, index)
        + hours_of(reopened, index)
        + hours_of(fresh, index)
        + decisions.sum(it => hours_of(it.parts, index))
      == entry.hours
  } by {
    origin_has_the_hours(index, earlier, all, weeks)
  }

  open = carried + reopened + fresh
  proof carrying_adds_no_clash(
    earlier.decisions.filter(it => is_within(it.parts, weeks)),
    decisions,
  )
  proof keeping_to_one_word(earlier.decisions, decisions)
  Ledger.holding(all, open, decisions)
}

fn is_within(parts: [Part], weeks: [Date]) -> Bool {
  parts.all(part => weeks.has(part.entry.week_ending))
}

fn parts_outside(all: [Entry], weeks: [Date]) -> List<Part> {
  claim are_parts_of(result, all)
  claim every index, entry in all {
    hours_of(result, index) == if weeks.has(entry.week_ending) { 0 } else { entry.hours }
  }

  var parts = List<Part>()
  for index, entry in all {
    if not weeks.has(entry.week_ending) { parts.push(Part.whole(index, entry)) }
  }

  parts
}

// Those of the parts that are in these weeks, as parts of the new paste.
fn moved(parts: [Part], before: [Entry], after: [Entry], weeks: [Date]) -> List<Part> {
  proved require are_parts_of(parts, before)
  proved require every week in weeks { is_unchanged(week, before, after) }
  claim never panics
  claim are_parts_of(result, after)
  claim if is_within(parts, weeks) { are_alike(parts, result) }
  claim every part in parts {
    if weeks.has(part.entry.week_ending) { result.any(it => is_alike(part, it)) }
  }

  claim every index in 0..after.size {
    hours_of(result, index) == hours_of(parts, origin_of(index, before, after, weeks))
  }

  proof origins_are_kept(before, after, weeks)
  var found = List<Part>()
  for at, part in parts {
    invariant if is_within(parts, weeks) { are_alike(parts[..at], found) }
    invariant every done in parts[..at] {
      if weeks.has(done.entry.week_ending) { found.any(it => is_alike(done, it)) }
    }

    invariant every place in 0..after.size {
      hours_of(found, place) == hours_of(parts[..at], origin_of(place, before, after, weeks))
    }

    if not weeks.has(part.entry.week_ending) { continue }
    successor = successor_of(part, before, after)
    proof tracing_forward(part.index, successor.index, before, after, weeks)
    found.push(successor)
  }

  found
}

// An unchanged week has its lines in the same order.
fn successor_of(part: Part, before: [Entry], after: [Entry]) -> Part {
  proved require part.index < before.size and part.entry == before[part.index]
  proved require is_unchanged(part.entry.week_ending, before, after)
  claim never panics
  claim result.index < after.size and result.entry == after[result.index]
  claim result.entry.week_ending == part.entry.week_ending
  claim rank_in(after, result.index) == rank_in(before, part.index)
  claim result.start == part.start and result.hours == part.hours

  week = part.entry.week_ending
  rank = before[..part.index].count(it => it.week_ending == week)

  // The new week has as many lines as the old, so it has one of this rank.
  proof unchanged_week_keeps_its_size(week, before, after)
  index = line_at_rank(after, week, rank) else never
  Part { ..part, index, entry: after[index] }
}

// A line's rank is how many lines of its own week come before it.
fn line_at_rank(all: [Entry], week: Date, rank: Int) -> Size? {
  claim match result {
    some(index) =>
      index < all.size and all[index].week_ending == week and rank_in(all, index) == rank
    none => not (0 <= rank < all.count(it => it.week_ending == week))
  }

  var passed = 0
  for index, entry in all {
    invariant passed == all[..index].count(it => it.week_ending == week)
      and (rank < 0 or passed <= rank)

    if entry.week_ending != week { continue }
    if passed == rank { return index }
    passed += 1
  }

  none
}
