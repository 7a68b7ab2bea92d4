part of revising

spec fn are_carried(kept: [Decision], carried: [Decision]) -> Bool {
  kept.size == carried.size and every i, decision in kept { is_same_decision(decision, carried[i]) }
}

// Where a line of the new paste stood in the old one, or -1 if its week isn't kept.
spec fn origin_of(index: Int, before: [Entry], after: [Entry], weeks: [Date]) -> Int {
  opaque

  claim -1 <= result <= before.size

  if not (0 <= index < after.size and weeks.has(after[index].week_ending)) { return -1 }
  place_at_rank(before, after[index].week_ending, rank_in(after, index))
}

spec fn rank_in(all: [Entry], index: Int) -> Int {
  if not (0 <= index < all.size) { return -1 }
  all[..index].count(it => it.week_ending == all[index].week_ending)
}

spec fn place_at_rank(all: [Entry], week: Date, rank: Int) -> Int {
  claim -1 <= result <= all.size
  claim if 0 <= rank < all.count(it => it.week_ending == week) {
    0 <= result < all.size
      and all[result].week_ending == week
      and all[..result].count(it => it.week_ending == week) == rank
  }

  if all.is_empty() { return -1 }
  earlier = all[..all.size - 1]
  if rank < earlier.count(it => it.week_ending == week) {
    place_at_rank(earlier, week, rank)
  } else {
    earlier.size
  }
}

proof fn unchanged_week_keeps_its_size(week: Date, before: [Entry], after: [Entry]) {
  require is_unchanged(week, before, after)
  claim before.count(it => it.week_ending == week) == after.count(it => it.week_ending == week)
}

proof fn ranking(all: [Entry], index: Int) {
  require 0 <= index < all.size

  spec week = all[index].week_ending
  claim 0 <= rank_in(all, index) < all.count(it => it.week_ending == week)
  claim all.filter(it => it.week_ending == week)[rank_in(all, index)] == all[index]
  claim every other, entry in all {
    if entry.week_ending == week and rank_in(all, other) == rank_in(all, index) { other == index }
  }

  prove identical(all, all[..index] + all[index..])
  prove every other, entry in all {
    if entry.week_ending == week and other != index { rank_in(all, other) != rank_in(all, index) }
  } by {
    ranks_rise(all, week, min(index, other), max(index, other))
  }
}

proof fn ranks_rise(all: [Entry], week: Date, first: Int, second: Int) {
  require 0 <= first < second <= all.size and all[first].week_ending == week
  claim all[..first].count(it => it.week_ending == week)
    < all[..second].count(it => it.week_ending == week)

  if first + 1 < second { ranks_rise(all, week, first, second - 1) }
}

proof fn tracing_back(index: Int, before: [Entry], after: [Entry], weeks: [Date]) {
  require 0 <= index < after.size and every week in weeks { is_unchanged(week, before, after) }

  spec origin = origin_of(index, before, after, weeks)
  claim if weeks.has(after[index].week_ending) {
    0 <= origin < before.size
      and rank_in(before, origin) == rank_in(after, index)
      and without_pay_code(before[origin]) == without_pay_code(after[index])
  } else {
    origin == -1
  }

  if weeks.has(after[index].week_ending) {
    unchanged_week_keeps_its_size(after[index].week_ending, before, after)
    ranking(after, index)
    ranking(before, origin)
  }
}

proof fn origin_has_the_hours(index: Int, earlier: Ledger, all: [Entry], weeks: [Date]) {
  require 0 <= index < all.size and every week in weeks { is_unchanged(week, earlier.entries, all) }

  spec origin = origin_of(index, earlier.entries, all, weeks)
  claim hours_of(earlier.open, origin) + earlier.decisions.sum(it => hours_of(it.parts, origin))
    == if weeks.has(all[index].week_ending) { all[index].hours } else { 0 }

  tracing_back(index, earlier.entries, all, weeks)
}

proof fn tracing_forward(from: Int, to: Int, before: [Entry], after: [Entry], weeks: [Date]) {
  require 0 <= from < before.size and 0 <= to < after.size
  require every week in weeks { is_unchanged(week, before, after) }
  require weeks.has(before[from].week_ending) and before[from].week_ending == after[to].week_ending
  require rank_in(before, from) == rank_in(after, to)
  claim without_pay_code(before[from]) == without_pay_code(after[to])
  claim every index in 0..after.size {
    (origin_of(index, before, after, weeks) == from) == (index == to)
  }

  ranking(before, from)
  ranking(after, to)
  tracing_back(to, before, after, weeks)
  prove every index in 0..after.size {
    (origin_of(index, before, after, weeks) == from) == (index == to)
  } by {
    tracing_back(index, before, after, weeks)
  }
}

proof fn carrying_adds_no_clash(kept: [Decision], carried: [Decision]) {
  require are_carried(kept, carried)
  require every one in kept {
    every other in kept { not clash(one, other) }
  }

  claim every one in carried {
    every other in carried { not clash(one, other) }
  }

  prove every i, one in carried {
    every j, other in carried { not clash(one, other) }
  } by {
    same_decision_same_credit(kept[i], one)
    same_decision_same_credit(kept[j], other)
  }
}

proof fn origins_are_kept(before: [Entry], after: [Entry], weeks: [Date]) {
  require every week in weeks { is_unchanged(week, before, after) }
  claim every index in 0..after.size {
    spec origin = origin_of(index, before, after, weeks)
    origin == -1 or (origin < before.size and weeks.has(before[origin].week_ending))
  } by {
    tracing_back(index, before, after, weeks)
  }
}

proof fn keeping_a_week(week: Date, weeks: [Date], all: [Entry]) {
  require weeks.has(week)
  claim identical(
    all.filter(it => weeks.has(it.week_ending)).filter(it => it.week_ending == week),
    all.filter(it => it.week_ending == week),
  )

  if not all.is_empty() { keeping_a_week(week, weeks, all[..all.size - 1]) }
}
