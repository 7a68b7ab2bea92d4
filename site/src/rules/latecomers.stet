// Compares a paste's closed lines with those that her grants had.
import ./entries { Entry, Side, on_side }
import ./grants { Grant }
import ./reading { numbered_entries }

// `late` has the numbers of the closed lines that no grant had, which nothing can now credit.
// `gone` has the lines that a raise credited on this record's word alone, if the paste goes back
// that far and lacks them. One that was moved to a later date would be paired there, and credited
// again.
pub data Changes { late: List<Int> = [], gone: List<Entry> = [] }

// Each line that a grant had accounts for just one line of the paste.
pub fn changes_to_closed(side: Side, text: Str, grants: [Grant]) -> Changes {
  through = (grants.last() else return Changes {}).terms.closed
  closed = numbered_entries(side, text).filter(((_, entry)) => entry.is_closed(through))
  var late = copy closed
  var had = grants.flat_map(grant => {
    grant.before.ledger.entries.filter(it => it.is_closed(grant.terms.closed))
  })

  // Of two lines that differ only in their notes, it's the one with the new note that's late.
  cancel_out(edit late, edit had, it => Entry { ..it, week_ending: it.date })
  cancel_out(edit late, edit had, it => Entry { ..it, week_ending: it.date, remark: "" })

  known = closed.filter(it => not late.has(it))
  on_its_word = grants
    .flat_map(it => it.decisions())
    .filter(it => it.on_word_of(side) > 0)
    .flat_map(it => on_side(it.parts, side).map(part => part.entry))
  Changes {
    late: late.map(((line, _)) => line),
    gone: had.filter(it => on_its_word.has(it) and known.any(((_, line)) => line.date <= it.date)),
  }
}

fn cancel_out(edit lines: List<(Int, Entry)>, edit had: List<Entry>, gist_of: fn(Entry) -> Entry) {
  var gists = had.map(gist_of), left = List<(Int, Entry)>()
  for (line, entry) in lines {
    if gists.find(gist_of(entry)) is some(at) {
      _ = (gists.remove(at), had.remove(at))
    } else {
      left.push((line, entry))
    }
  }

  lines = left
}
