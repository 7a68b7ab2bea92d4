// Compares a paste's closed lines with those that her grants had.
import ./decision { Decision }
import ./entries { Entry, Side, is_one_week, on_side }
import ./grants { Grant }
import ./paste/lines { Line }
import ./paste/reading { numbered_lines }
import ./sameness { without_remark }

// `late` has the numbers of the closed lines that no grant had, which nothing can now credit.
// `gone` has the lines that a raise credited on this record's word alone, if the paste lacks them,
// and is whole or goes back that far. One that was moved to a later date would be paired there, and
// credited again.
pub data Changes { late: List<Int> = [], gone: List<Entry> = [] }

// Each line that a grant had accounts for just one line of the paste.
pub fn changes_to_closed(side: Side, text: Str, grants: [Grant]) -> Changes {
  through = (grants.last() else return Changes {}).terms.closed
  closed = numbered_lines(side, text).filter(((_, line)) => line.date <= through)
  var late = copy closed
  var had = grants.flat_map(grant => {
    grant.before.ledger.entries.filter(it => it.is_closed(grant.terms.closed))
  })

  // Of two lines that differ only in their notes, it's the one with the new note that's late.
  cancel_out(edit late, edit had, it => it)
  cancel_out(edit late, edit had, without_remark)

  decisions = grants.flat_map(it => it.decisions())
  on_its_word = decisions
    .filter(it => it.on_word_of(side) > 0)
    .flat_map(it => on_side(it.parts, side).map(part => part.entry))

  known = closed.filter(it => not late.has(it)).map(((_, line)) => line.date)
  start = known.min() else return Changes { late: late.map(((line, _)) => line) }

  // A first day that has been corrected isn't known, but the paste does go back to it.
  dates = Set.of(closed.map(((_, line)) => line.date))
  skipped = had.filter(it => it.side() == side and it.date < start and not dates.has(it.date))
  is_whole = skipped.size < known.size and not decisions.any(it => bears_out(it, skipped, side))
  Changes {
    late: late.map(((line, _)) => line),
    gone: had.filter(it => on_its_word.has(it) and (is_whole or start <= it.date)),
  }
}

// A paste that lacks its record's earliest lines may start partway, or they may have been misdated.
// They weren't, if the other record had most of their hours in the same week.
fn bears_out(decision: Decision, lines: [Entry], side: Side) -> Bool {
  hours = decision.parts.filter(part => lines.has(part.entry)).sum(part => part.hours)
  decision.confirmed(side) > 0
    and is_one_week(decision.parts)
    and hours > 2 * decision.on_word_of(side)
}

fn cancel_out(edit lines: List<(Int, Line)>, edit had: List<Entry>, gist_of: fn(Line) -> Line) {
  var gists = had.map(it => gist_of(Line.of(it))), left = List<(Int, Line)>()
  for (line, entry) in lines {
    if gists.find(gist_of(entry)) is some(at) {
      _ = (gists.remove(at), had.remove(at))
    } else {
      left.push((line, entry))
    }
  }

  lines = left
}
