// A line that's in a paste more than once, in three steps, each narrower than the last.
//
// - Two lines are copies if they differ in no more than their notes or pay codes.
// - A repeat is a copy of an earlier line. It's never paired, and crediting it gets a warning.
// - A spare repeat is one whose line would still have a copy without it. Only such a one is ever
//   called “Entered twice”.
import ./decision { Decision }
import ./entries { Entry, Part }
import ./ledger { Ledger }

// A day that's written up twice is seldom worded the same way, so remarks aren't compared.
fn is_copy(one: Entry, other: Entry) -> Bool {
  claim result == are_copies(one, other)

  one.date == other.date
    and one.source == other.source
    and one.hours == other.hours
    and one.job == other.job
}

pub fn is_repeat(all: [Entry], part: Part) -> Bool {
  claim result == is_second_copy(all, part)

  all[..part.index].any(it => is_copy(it, part.entry))
}

// Whether this is a repeat that can be rejected without losing its line's last copy.
pub fn is_spare_repeat(part: Part, ledger: Ledger) -> Bool {
  claim if result { is_spare(part, ledger) }

  if not is_repeat(ledger.entries, part) { return false }

  ledger.open.any(it => it.index < part.index and is_copy(it.entry, part.entry))
    or ledger.decisions.any(decision => {
      decision.parts.any(it => it.index != part.index and is_copy(it.entry, part.entry))
        and credits_any_of(decision, part)
    })
}

// A decision that takes the lower figure may take all of one kind of work off.
fn credits_any_of(decision: Decision, line: Part) -> Bool {
  decision.confirmed(line.side()) > 0
    and (line.entry.kind() is not some(kind) or decision.credit(:kind(kind)) > 0)
}

// The claims go by these, which are written apart from the code.

// The same line in other words. A line's week follows from its date.
spec fn are_copies(one: Entry, other: Entry) -> Bool {
  Entry { ..one, remark: other.remark, week_ending: other.week_ending } == other
}

pub spec fn is_second_copy(all: [Entry], part: Part) -> Bool {
  any index, earlier in all { index < part.index and are_copies(earlier, part.entry) }
}

// Rejecting this part leaves another copy of its line. That one has been credited, or else it's
// unresolved and comes first, so it's either kept or spare in its turn.
pub spec fn is_spare(part: Part, ledger: Ledger) -> Bool {
  (any other in ledger.open {
    other.index < part.index and are_copies(other.entry, part.entry)
  })
    or any decision in ledger.decisions {
      decision.confirmed(part.side()) > 0 and any other in decision.parts {
        other.index != part.index and are_copies(other.entry, part.entry)
      }
    }
}
