part of warnings

proof fn leaving_out_repeats(all: [Entry], parts: [Part]) {
  spec others = parts.filter(part => not is_second_copy(all, part))
  claim every side: Side { figure_of(others, side) <= figure_of(parts, side) }
  claim if parts.any(part => is_second_copy(all, part) and part.entry.source != :leave) {
    figure_of(others, :logbook) < figure_of(parts, :logbook)
      or figure_of(others, :timesheets) < figure_of(parts, :timesheets)
  }

  if not parts.is_empty() { leaving_out_repeats(all, parts[..parts.size - 1]) }
}
