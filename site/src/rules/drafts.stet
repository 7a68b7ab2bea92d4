// A decision that the coordinator is still filling in.
import ./decision { Decision, Ruling, Verdict, figures_agree }
import ./double_credit/linking { weeks_a_year_out }
import ./double_credit/nearness { end_1_to_13_days_apart }
import ./double_credit/refusals { repeats_closed_hours }
import ./entries { Entry, Part, Side, figure_of, hours_from, is_second_copy }
import ./ledger { Ledger, Refusal }
import ./pairing { is_repeat }
import ./program { Kind }

pub fn rulings_for(parts: [Part]) -> List<Ruling> {
  if figures_agree(parts) { return [:joined, :rejected] }
  sides = Side.all.filter(side => figure_of(parts, side) > 0)
  sides.map(side => Ruling.accepted(side)) + [Ruling.rejected]
}

// A decision that only lacks its note can already be previewed.
pub type Draft = ready(Decision) | needs_note(Decision) | incomplete(Text) | refused(Text)

// The ledger is asked before the form is complete, so that a refusal comes before a note is
// written. `closed` has the decisions in the weeks that her raises have closed.
pub fn draft_of(
  ledger: Ledger,
  closed: [Decision],
  parts: [Part],
  chosen: Ruling?,
  kind: Kind?,
  note: Str,
) -> Draft {
  // A fair decision that's filled in can be recorded, and it's the one that he chose.
  claim if chosen is some(choice) and kind is some(adjusted) and choice != :paired {
    spec filled_in = Verdict { ruling: choice, adjusted, note }
    if result is :ready(made) {
      made.verdict == filled_in
    } else {
      not ledger.should_accept(parts, filled_in) or any made: Decision {
        made.parts == ledger.open.filter(it => parts.has(it))
          and made.verdict.ruling == choice
          and repeats_closed_hours(closed, made)
      }
    }
  }

  claim if result is :ready(made) { not repeats_closed_hours(closed, made) }
  claim if result is :ready(made) {
    every part: Part { made.parts.has(part) == parts.has(part) }
  }

  ruling = chosen else return :incomplete("Choose which figure to credit.")
  lacks_note = note.is_blank() and ruling != :joined
  verdict = Verdict {
    ruling,
    adjusted: kind else :other,
    note: if lacks_note { "…" } else { note },
  }

  decision = ledger.propose(parts, verdict) catch error {
    if error is Refusal(:credited_on_other_side) { return :refused(open_refusal) }
    return :refused("These entries have been changed in another tab.")
  }

  if repeats_closed_hours(closed, decision) { return :refused(closed_refusal) }
  if kind is none {
    return :incomplete("Choose the kind of work for the extra hours.")
  }

  if lacks_note { :needs_note(decision) } else { :ready(decision) }
}

const open_refusal = """
  That might credit the same hours twice. Hours were already accepted from one record alone in this
  week, one beside it or one that's settled with it. Undo that decision, and settle the entries
  together. If the hours really are different, have the missing line added to its record.
  """

const closed_refusal = """
  That might credit the same hours twice. As many were already accepted from the other record alone in
  the week before, which a raise has closed. If they're the same hours, accept the lower figure here.
  If they really are different, have the missing line added to its record.
  """

// The ledger refuses the same number of hours from each record in neighboring weeks. Any other
// number may be a slipped day too, rounded or taken in pieces, but it may well be different work.
pub fn may_be_a_slipped_day(on_record: [Decision], decision: Decision) -> Bool {
  on_record.any(earlier => {
    takes_each_word = (earlier.on_word_of(:logbook) > 0 and decision.on_word_of(:timesheets) > 0)
      or (earlier.on_word_of(:timesheets) > 0 and decision.on_word_of(:logbook) > 0)
    takes_each_word and earlier.parts.any(one => decision.parts.any(other => {
      end_1_to_13_days_apart(one.entry.week_ending, other.entry.week_ending)
    }))
  })
}

// When her weeks end on a new day, a timesheet may cover days of another week. This is whether
// crediting both this decision and one of those might count such a day twice.
pub fn shares_credited_days(others: [Decision], decision: Decision) -> Bool {
  others.any(other => covers_days_of(decision, other) or covers_days_of(other, decision))
}

fn covers_days_of(by_timesheets: Decision, other: Decision) -> Bool {
  by_timesheets.verdict.ruling == :accepted(:timesheets) and other.parts.any(line => {
    by_timesheets.may_have_paid_for(line.entry) and credits_the_day_of(other, line)
  })
}

// Hours that only a timesheet shows may have been worked on any of its days.
fn credits_the_day_of(decision: Decision, line: Part) -> Bool {
  match line.entry.source {
    :logged(_) => decision.figure() > 0
    :worked => decision.on_word_of(:timesheets) > 0
    :leave => false
  }
}

spec fn pays_for_a_day_of(one: Decision, other: Decision) -> Bool {
  one.on_word_of(:timesheets) > 0 and other.figure() > 0 and any sheet in one.parts {
    any day in other.parts {
      sheet.entry.source == :worked
        and day.side() == :logbook
        and day.entry.week_ending != sheet.entry.week_ending
        and 0 <= sheet.entry.date.day_number() - day.entry.date.day_number() < 7
    }
  }
}

// Such a decision may credit hours twice, and is recorded only while the page says so. `on_record`
// has the ledger's decisions, and those in her closed weeks.
pub fn needs_warning(ledger: Ledger, on_record: [Decision], decision: Decision) -> Bool {
  // A day that's credited in one week isn't credited again on another week's timesheet unremarked.
  claim every earlier in on_record {
    if pays_for_a_day_of(decision, earlier) or pays_for_a_day_of(earlier, decision) { result }
  }

  relies_on_a_repeat(ledger, decision)
    or shares_credited_days(on_record, decision)
    or not weeks_a_year_out(on_record, decision).is_empty()
}

// Two equal lines on one date may both be real, so this is a warning and not a refusal.
pub fn relies_on_a_repeat(ledger: Ledger, decision: Decision) -> Bool {
  spec others = decision.parts.filter(part => not is_second_copy(ledger.entries, part))
  spec has_repeat =
    decision.parts.any(part => is_second_copy(ledger.entries, part) and part.entry.source != :leave)

  // Where there's no warning, the other lines bear out all that's credited, kind by kind.
  claim result
    or decision.figure() <= max(figure_of(others, :logbook), figure_of(others, :timesheets))
  claim result or every kind: Kind {
    decision.credit(:kind(kind))
      <= hours_from(others, :logged(kind)) + decision.on_word_of(:timesheets)
  }

  claim if decision.verdict.ruling == :joined { result == has_repeat }

  originals = decision.parts.filter(part => not is_repeat(ledger.entries, part))
  proof filter_same(
    decision.parts,
    part => not is_repeat(ledger.entries, part),
    part => not is_second_copy(ledger.entries, part),
  )
  prove originals == others
  proof leaving_out_repeats(ledger.entries, decision.parts)
  Side.all.any(side => decision.confirmed(side) > figure_of(originals, side))
    or Kind.all.any(kind => {
      confirmed = min(decision.credit(:kind(kind)), hours_from(decision.parts, :logged(kind)))
      confirmed > hours_from(originals, :logged(kind))
    })
}

proof fn leaving_out_repeats(all: [Entry], parts: [Part]) {
  spec others = parts.filter(part => not is_second_copy(all, part))
  claim every side: Side { figure_of(others, side) <= figure_of(parts, side) }
  claim if parts.any(part => is_second_copy(all, part) and part.entry.source != :leave) {
    figure_of(others, :logbook) < figure_of(parts, :logbook)
      or figure_of(others, :timesheets) < figure_of(parts, :timesheets)
  }

  if not parts.is_empty() { leaving_out_repeats(all, parts[..parts.size - 1]) }
}
