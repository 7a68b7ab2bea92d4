part of ordering

proof fn adding_a_week(all: [Entry], lines: [Entry], week: Date) {
  require every line in lines { line.week_ending == week }
  claim every other: Date {
    identical(
      (all + lines).filter(it => it.week_ending == other),
      all.filter(it => it.week_ending == other) + if other == week { lines } else { [] },
    )
  }
}

// If they're the same lines, the next of the earlier ones is among those that are left.
proof fn counting_alike(
  earlier: [Entry],
  lines: [Entry],
  found: [Entry],
  left: [Entry],
  done: Int,
) {
  require 0 <= done < earlier.size
  require every it: Entry { found.count_of(it) + left.count_of(it) == lines.count_of(it) }
  require found.map(it => without_pay_code(it)) == earlier[..done].map(it => without_pay_code(it))
  claim if are_same_lines(earlier, lines) {
    any it in left { without_pay_code(it) == without_pay_code(earlier[done]) }
  }

  permutation_map(found + left, lines, it => without_pay_code(it))
  if are_same_lines(earlier, lines) {
    spec next = without_pay_code(earlier[done])
    spec (passed, rest) =
      (found.map(it => without_pay_code(it)), left.map(it => without_pay_code(it)))
    prove identical((found + left).map(it => without_pay_code(it)), passed + rest)
    prove identical(
      earlier.map(it => without_pay_code(it)),
      passed + earlier[done..].map(it => without_pay_code(it)),
    )
    prove earlier.map(it => without_pay_code(it)).count_of(next) > passed.count_of(next)
  }
}

// Reordering all the lines reorders each week's.
pub proof fn same_lines_each_week(before: [Entry], after: [Entry]) {
  claim every week: Date {
    if is_permutation(after, before) { has_same_lines(week, before, after) }
  } by {
    permutation_map(
      before.filter(it => it.week_ending == week),
      after.filter(it => it.week_ending == week),
      it => without_pay_code(it),
    )
  }
}
