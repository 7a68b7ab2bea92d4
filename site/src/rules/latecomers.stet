// Finds the closed lines that no grant had. Nothing can credit them, so he has to be told.
import ./entries { Entry, Side }
import ./grants { Grant }
import ./reading { numbered_entries }

// Returns their line numbers. Each line that a grant had accounts for just one line of the paste.
pub fn late_lines(side: Side, text: Str, grants: [Grant]) -> List<Int> {
  through = (grants.last() else return []).terms.closed
  var late = numbered_entries(side, text).filter(((_, entry)) => entry.is_closed(through))
  var had = grants.flat_map(
    grant => grant.before.ledger.entries.filter(it => it.is_closed(grant.terms.closed))
  )

  // Of two lines that differ only in their notes, it's the one with the new note that's late.
  cancel_out(edit late, edit had, it => Entry { ..it, week_ending: it.date })
  cancel_out(edit late, edit had, it => Entry { ..it, week_ending: it.date, remark: "" })
  late.map(((line, _)) => line)
}

fn cancel_out(edit lines: List<(Int, Entry)>, edit had: List<Entry>, gist_of: fn(Entry) -> Entry) {
  var gists = had.map(gist_of), left = List<(Int, Entry)>()
  for (line, entry) in lines {
    if gists.find(gist_of(entry)) is some(at) {
      _ = (gists.remove(at), had.remove(at))
    } else {
      left.push((line, entry))
    }
  }

  lines = left
}
