part of stakes

proof fn weeks_apart_are_no_higher(parts: [Part], weeks: [Date], lows: [Int], goal: Goal) {
  require lows.size == weeks.size and not parts.is_empty()
  require every part in parts { weeks.count_of(part.entry.week_ending) == 1 }
  require every i, week in weeks { lows[i] == stake_in(in_week(parts, week), goal).low }
  claim 0 <= lows.sum() <= logged_toward(parts, goal)
  claim if is_one_week(parts) { lows.sum() <= stake_in(parts, goal).low }

  // Each part counts in just one week.
  prove every part in parts {
    weeks.sum(week => share(part, week, goal)) == toward(part, goal)
  } by {
    adding_just_one(weeks, part.entry.week_ending, week => share(part, week, goal))
  }

  sum_by_rows_or_columns(
    parts,
    weeks,
    (part, week) => share(part, week, goal),
    part => toward(part, goal),
    week => parts.sum(part => share(part, week, goal)),
  )
  prove every i, week in weeks { 0 <= lows[i] <= parts.sum(part => share(part, week, goal)) } by {
    logged_part_by_part(parts, week, goal)
  }

  logged_part_by_part(parts, parts[0].entry.week_ending, goal)

  // No week's low figure is over what was logged in it.
  adding_in_step(lows, it => it, weeks, week => parts.sum(part => share(part, week, goal)))
  if is_one_week(parts) {
    spec only = parts[0].entry.week_ending
    spec low = stake_in(parts, goal).low
    filter_all(parts, part => part.entry.week_ending == only)  // That week has all the parts.
    adding_in_step(lows, it => it, weeks, week => if week == only { low } else { 0 })
    adding_just_one(weeks, only, week => if week == only { low } else { 0 })
  }
}

spec fn toward(part: Part, goal: Goal) -> Int {
  match goal {
    :kind(kind) => if part.entry.source == :logged(kind) { part.hours } else { 0 }
    :total => if part.side() == :logbook { part.hours } else { 0 }
  }
}

spec fn share(part: Part, week: Date, goal: Goal) -> Int {
  if part.entry.week_ending == week { toward(part, goal) } else { 0 }
}

proof fn logged_part_by_part(parts: [Part], week: Date, goal: Goal) {
  claim logged_toward(parts, goal) == parts.sum(part => toward(part, goal)) by { cases goal }
  claim logged_toward(in_week(parts, week), goal) == parts.sum(part => share(part, week, goal)) by {
    cases goal
  }
}
