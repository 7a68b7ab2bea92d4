// Gathers the open parts into disputes, each of which can be settled by one decision.
import time { Date }
import ./counting { counting_in_groups }
import ./entries { Part, excess_of, in_week, is_one_week, on_side, weeks_of }
import ./ledger { Ledger }
import ./reasons { Reason, guess_reason }
import ./repeats { is_spare, is_spare_repeat }

part proofs/disputes

pub type Dispute { pub readonly parts: List<Part>, pub readonly reason: Reason }
  claim not @parts.is_empty()
  // Only a slipped date covers two weeks.
  claim is_one_week(@parts) or excess_of(@parts) == 0

spec fn spares_a_copy(dispute: Dispute, ledger: Ledger) -> Bool {
  dispute.reason != :duplicate or every part in dispute.parts { is_spare(part, ledger) }
}

pub fn find_disputes(ledger: Ledger, guesses_slips: Bool = true) -> List<Dispute> {
  // Every unresolved part is in just one dispute, and nothing else is in any.
  claim is_permutation(result.flat_map(it => it.parts), ledger.open)

  // A line's last copy is never said to be entered twice.
  claim every dispute in result { spares_a_copy(dispute, ledger) }

  work = ledger.open.filter(part => part.entry.source != :leave)
  var weeks = by_week(work), found = List<Dispute>()
  while not weeks.is_empty() {
    invariant every part: Part {
      times_in(found, part) + weeks.sum(it => it.count_of(part)) == work.count_of(part)
    }

    invariant every parts in weeks { not parts.is_empty() and is_one_week(parts) }
    invariant every dispute in found { spares_a_copy(dispute, ledger) }

    week = weeks.remove(0)
    if guesses_slips
        and weeks.first() is some(next)
        and (slip(week, next) else slip(next, week)) is some(reason) {
      found.push(Dispute { parts: week + weeks.remove(0), reason })
    } else {
      found.append(disputes_in_week(week, ledger))
    }
  }

  leave = ledger.open.filter(part => part.entry.source == :leave)
  found.append(by_week(leave).map(parts => Dispute { parts, reason: :paid_leave }))
  prove every part: Part { times_in(found, part) == ledger.open.count_of(part) }
  proof counting_in_groups(found, it => it.parts)
  found
}

fn by_week(parts: [Part]) -> List<List<Part>> {
  claim every part: Part { result.sum(it => it.count_of(part)) == parts.count_of(part) }
  claim every week in result { not week.is_empty() and is_one_week(week) }

  weeks = weeks_of(parts)
  groups = weeks.map(week => in_week(parts, week))
  prove every part: Part { groups.sum(it => it.count_of(part)) == parts.count_of(part) } by {
    counting_by_week(parts, weeks, groups, part)
  }

  groups
}

// A date has slipped if one week is over by just one day's hours, and its neighbor is as far under.
fn slip(over: [Part], under: [Part]) -> Reason? {
  claim if result is not none { excess_of(over) + excess_of(under) == 0 }
  claim result != some(Reason.duplicate)

  to_week = under[0].entry.week_ending
  if days_apart(over[0].entry.week_ending, to_week) != 7 { return none }
  if excess_of(over) != -excess_of(under) { return none }

  // The likeliest day is on an overfull date, or else the nearest to the other week.
  days = on_side(over, :logbook).map(part => part.entry)
  day = try days.filter(it => it.hours == excess_of(over)).max_by(it => {
    that_date = days.filter(other => other.date == it.date).sum(other => other.hours)
    (that_date, -days_apart(it.date, to_week))
  })

  :slipped_date(day, to_week)
}

fn days_apart(a: Date, b: Date) -> Int { time.days_between(a, b).abs() }

// Each repeated line is a dispute of its own, unless the week is further from agreeing without
// them.
fn disputes_in_week(parts: [Part], ledger: Ledger) -> List<Dispute> {
  proved require not parts.is_empty() and is_one_week(parts)
  claim every part: Part { times_in(result, part) == parts.count_of(part) }
  claim every dispute in result { spares_a_copy(dispute, ledger) }

  rest = parts.filter(part => not is_spare_repeat(part, ledger))
  if excess_of(rest).abs() > excess_of(parts).abs() {
    return [Dispute { parts, reason: guess_reason(parts, ledger.entries) }]
  }

  repeats = parts.filter(part => is_spare_repeat(part, ledger))
  var found = repeats.map(part => Dispute { parts: [part], reason: :duplicate })
  prove every part: Part { times_in(found, part) == repeats.count_of(part) }
  prove every part: Part {
    repeats.count_of(part) + rest.count_of(part) == parts.count_of(part)
  }

  if not rest.is_empty() {
    found.push(Dispute { parts: rest, reason: guess_reason(rest, ledger.entries) })
  }

  found
}
