part of ledger

// If each entry's hours are shared out exactly, so are those of any choice of entries.
proof fn sharing_out(
  entries: [Entry],
  open: [Part],
  decisions: [Decision],
  is_chosen: fn(Entry) -> Bool,
) {
  require every index, entry in entries {
    hours_of(open, index) + decisions.sum(it => hours_of(it.parts, index)) == entry.hours
  }

  require are_parts_of(open, entries)
  require every decision in decisions { are_parts_of(decision.parts, entries) }
  claim open.sum(part => if is_chosen(part.entry) { part.hours } else { 0 })
      + decisions.sum(it => it.parts.sum(part => if is_chosen(part.entry) {
        part.hours
      } else {
        0
      }))
    == entries.sum(entry => if is_chosen(entry) { entry.hours } else { 0 })

  spec settled = decisions.flat_map(it => it.parts)
  prove every index, entry in entries {
    (open + settled).sum(part => if part.index == index { part.hours } else { 0 }) == entry.hours
  } by {
    adding_in_groups(
      decisions,
      it => it.parts,
      part => if part.index == index { part.hours } else { 0 },
    )
  }

  adding_by_entry(entries, open + settled, is_chosen, entries.size)
  sum_same(
    open + settled,
    part => if part.index < entries.size and is_chosen(part.entry) { part.hours } else { 0 },
    part => if is_chosen(part.entry) { part.hours } else { 0 },
  )
  adding_in_groups(
    decisions,
    it => it.parts,
    part => if is_chosen(part.entry) { part.hours } else { 0 },
  )
}

proof fn adding_by_entry(
  entries: [Entry],
  parts: [Part],
  is_chosen: fn(Entry) -> Bool,
  count: Int,
) {
  require 0 <= count <= entries.size
  require every part in parts {
    part.index < entries.size and part.entry == entries[part.index]
  }

  require every index, entry in entries {
    parts.sum(part => if part.index == index { part.hours } else { 0 }) == entry.hours
  }

  claim parts.sum(part => if part.index < count and is_chosen(part.entry) { part.hours } else { 0 })
    == entries[..count].sum(entry => if is_chosen(entry) { entry.hours } else { 0 })

  if count > 0 {
    adding_by_entry(entries, parts, is_chosen, count - 1)
    spec before = parts.sum(part => if part.index < count - 1 and is_chosen(part.entry) {
      part.hours
    } else {
      0
    })

    spec last = parts.sum(part => if part.index == count - 1 { part.hours } else { 0 })
    spec now =
      parts.sum(part => if part.index < count and is_chosen(part.entry) { part.hours } else { 0 })
    if is_chosen(entries[count - 1]) { prove now == before + last } else { prove now == before }
  }
}
