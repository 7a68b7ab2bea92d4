part of ledger

// If each entry's hours are shared out exactly, so are those of any choice of entries.
proof fn sharing_out(
  entries: [Entry],
  open: [Part],
  decisions: [Decision],
  is_chosen: fn(Entry) -> Bool,
) {
  require every index, entry in entries {
    hours_of(open, index) + decisions.sum(it => hours_of(it.parts, index)) == entry.hours
  }

  require are_parts_of(open, entries)
  require every decision in decisions { are_parts_of(decision.parts, entries) }
  claim open.sum(part => if is_chosen(part.entry) { part.hours } else { 0 })
      + decisions.sum(it => it.parts.sum(part => if is_chosen(part.entry) {
        part.hours
      } else {
        0
      }))
    == entries.sum(entry => if is_chosen(entry) { entry.hours } else { 0 })

  spec settled = decisions.flat_map(it => it.parts)
  prove every index, entry in entries {
    (open + settled).sum(part => if part.index == index { part.hours } else { 0 }) == entry.hours
  } by {
    adding_in_groups(
      decisions,
      it => it.parts,
      part => if part.index == index { part.hours } else { 0 },
    )
  }

  adding_by_entry(entries, open + settled, is_chosen, entries.size)
  sum_same(
    open + settled,
    part => if part.index < entries.size and is_chosen(part.entry) { part.hours } else { 0 },
    part => if is_chosen(part.entry) { part.hours } else { 0 },
  )
  adding_in_groups(
    decisions,
    it => it.parts,
    part => if is_chosen(part.entry) { part.hours } else { 0 },
  )
}

proof fn adding_by_entry(
  entries: [Entry],
  parts: [Part],
  is_chosen: fn(Entry) -> Bool,
  count: Int,
) {
  require 0 <= count <= entries.size
  require every part in parts {
    part.index < entries.size and part.entry == entries[part.index]
  }

  require every index, entry in entries {
    parts.sum(part => if part.index == index { part.hours } else { 0 }) == entry.hours
  }

  claim parts.sum(part => if part.index < count and is_chosen(part.entry) { part.hours } else { 0 })
    == entries[..count].sum(entry => if is_chosen(entry) { entry.hours } else { 0 })

  if count > 0 { adding_by_entry(entries, parts, is_chosen, count - 1) }
}

spec fn is_work_in(entry: Entry, weeks: [Date], side: Side) -> Bool {
  weeks.has(entry.week_ending) and entry.side() == side and entry.source != :leave
}

proof fn one_record_bears_it_out(ledger: Ledger, weeks: [Date], side: Side, other: Side) {
  require side != other
  require every it in ledger.decisions {
    if lies_in(it, weeks) { it.on_word_of(other) == 0 }
  }

  claim ledger.decisions.sum(it => if lies_in(it, weeks) { it.credit(:total) } else { 0 })
    <= ledger.entries.sum(entry => if is_work_in(entry, weeks, side) { entry.hours } else { 0 })

  sharing_out(
    ledger.entries,
    ledger.open,
    ledger.decisions,
    entry => is_work_in(entry, weeks, side),
  )
  prove every it in ledger.decisions {
    (if lies_in(it, weeks) { it.credit(:total) } else { 0 }) <= work_in(it.parts, weeks, side)
  } by {
    adding_up_work(it.parts, weeks, side)
  }
}

spec fn work_in(parts: [Part], weeks: [Date], side: Side) -> Int {
  parts.sum(part => if is_work_in(part.entry, weeks, side) { part.hours } else { 0 })
}

proof fn adding_up_work(parts: [Part], weeks: [Date], side: Side) {
  claim work_in(parts, weeks, side) >= 0
  claim if every part in parts { weeks.has(part.entry.week_ending) } {
    work_in(parts, weeks, side) == figure_of(parts, side)
  }
}
