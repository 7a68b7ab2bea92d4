part of disputes

pub spec fn times_in(disputes: [Dispute], part: Part) -> Int {
  disputes.sum(it => it.parts.count_of(part))
}

proof fn counting_by_week(parts: [Part], weeks: [Date], groups: [List<Part>], part: Part) {
  require groups.size == weeks.size and weeks.count_of(part.entry.week_ending) <= 1
  require every i, week in weeks {
    groups[i] == parts.filter(it => it.entry.week_ending == week)
  }

  claim groups.sum(it => it.count_of(part))
    == if weeks.has(part.entry.week_ending) { parts.count_of(part) } else { 0 }

  if not weeks.is_empty() {
    counting_by_week(parts, weeks[..weeks.size - 1], groups[..groups.size - 1], part)
  }
}
