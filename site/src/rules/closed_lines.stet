// Compares a paste's closed lines with those that her grants had, to find the late ones that it has
// gained, and the missing ones that it has lost.
import ./decision { Decision }
import ./entries { Entry, Side, is_one_week, on_side }
import ./grants { Grant }
import ./paste/lines { Line }
import ./paste/reading { numbered_lines }
import ./sameness { without_remark }

// `late` has the numbers of the closed lines that no grant had, which nothing can now credit.
pub data Changes { late: List<Int> = [], missing: List<Entry> = [] }

pub fn changes_to_closed(side: Side, text: Str, grants: [Grant]) -> Changes {
  through = (grants.last() else return Changes {}).terms.closed
  pasted = numbered_lines(side, text).filter(((_, line)) => line.date <= through)
  had = grants.flat_map(grant => {
    grant.before.ledger.entries.filter(it => it.side() == side and it.is_closed(grant.terms.closed))
  })

  // Of two lines that differ only in their notes, it's the one with the new note that's late.
  left = Unmatched { pasted, had }.after_matching(line => line).after_matching(without_remark)
  Changes {
    late: left.pasted.map(((number, _)) => number),
    missing: missing_lines(side, pasted, left, grants),
  }
}

// The paste's closed lines with their numbers, and the grants' lines, that have no partner yet.
data Unmatched { pasted: List<(Int, Line)>, had: List<Entry> }

// Each line that a grant had accounts for just one line of the paste, which has the same gist.
fn Unmatched.after_matching(take self, gist_of: fn(Line) -> Line) -> Unmatched {
  var gists = @had.map(it => gist_of(Line.of(it))), had = take @had, pasted = List<(Int, Line)>()
  for (number, line) in @pasted {
    if gists.find(gist_of(line)) is some(at) {
      _ = (gists.remove(at), had.remove(at))
    } else {
      pasted.push((number, line))
    }
  }

  Unmatched { pasted, had }
}

// The lines that a raise credited on this record's word alone, if the paste lacks them, and is
// whole or goes back that far. One that was moved to a later date would be paired there, and
// credited again.
fn missing_lines(
  side: Side,
  pasted: [(Int, Line)],
  left: Unmatched,
  grants: [Grant],
) -> List<Entry> {
  known = pasted.filter(it => not left.pasted.has(it)).map(((_, line)) => line.date)
  start = known.min() else return []
  decisions = grants.flat_map(it => it.decisions())

  // A first day that has been corrected isn't known, but the paste does go back to it.
  dates = Set.of(pasted.map(((_, line)) => line.date))
  skipped = left.had.filter(it => it.date < start and not dates.has(it.date))
  is_whole = skipped.size < known.size and not decisions.any(it => bears_out(it, skipped, side))

  on_its_word = decisions
    .filter(it => it.on_word_of(side) > 0)
    .flat_map(it => on_side(it.parts, side).map(part => part.entry))
  left.had.filter(it => on_its_word.has(it) and (is_whole or start <= it.date))
}

// A paste that lacks its record's earliest lines may start partway, or they may have been misdated.
// They weren't, if the other record had most of their hours in the same week.
fn bears_out(decision: Decision, lines: [Entry], side: Side) -> Bool {
  hours = decision.parts.filter(part => lines.has(part.entry)).sum(part => part.hours)
  decision.confirmed(side) > 0
    and is_one_week(decision.parts)
    and hours > 2 * decision.on_word_of(side)
}
