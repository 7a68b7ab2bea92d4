// A spreadsheet is often sorted afresh, and that isn't a change to its lines.
import time { Date }
import ./entries { Entry, lines_in }
import ./revising { is_unchanged }
import ./sameness { reads_the_same, without_pay_code }

part proofs/ordering

pub spec fn has_same_lines(week: Date, before: [Entry], after: [Entry]) -> Bool {
  are_same_lines(lines_in(before, week), lines_in(after, week))
}

spec fn are_same_lines(ones: [Entry], others: [Entry]) -> Bool {
  is_permutation(ones.map(it => without_pay_code(it)), others.map(it => without_pay_code(it)))
}

// The new paste, week by week. A week that has the same lines as before has them in the same order,
// so the same one of two copies is the repeat.
pub fn in_earlier_order(before: [Entry], after: [Entry]) -> List<Entry> {
  claim is_permutation(result, after)
  claim every week: Date {
    if has_same_lines(week, before, after) { is_unchanged(week, before, result) }
  }

  var all = List<Entry>()
  weeks = Set.of(after.map(it => it.week_ending)).keys()
  for at, week in weeks {
    invariant every line: Entry {
      all.count_of(line) == if weeks[..at].has(line.week_ending) { after.count_of(line) } else { 0 }
    }

    invariant every other: Date {
      if not weeks[..at].has(other) {
        lines_in(all, other).is_empty()
      } else if has_same_lines(other, before, after) {
        is_unchanged(other, before, all)
      }
    }

    lines = lines_in(after, week)
    arranged = in_order_of(lines_in(before, week), lines) else lines
    prove not weeks[..at].has(week)
    prove every line: Entry {
      arranged.count_of(line) == if line.week_ending == week { after.count_of(line) } else { 0 }
    }

    proof adding_a_week(all, arranged, week)
    all.append(arranged)
  }

  prove every line in after { weeks.has(line.week_ending) }
  prove every week: Date { weeks.has(week) or lines_in(after, week).is_empty() }
  all
}

// Returns none unless these are the earlier lines, pay codes aside.
fn in_order_of(earlier: [Entry], lines: [Entry]) -> List<Entry>? {
  claim match result {
    some(found) => is_permutation(found, lines)
      and found.map(it => without_pay_code(it)) == earlier.map(it => without_pay_code(it))
    none => not are_same_lines(earlier, lines)
  }

  var found = List<Entry>(), left: List<Entry> = copy lines
  for done, line in earlier {
    // Each line is either found or left.
    invariant every it: Entry { found.count_of(it) + left.count_of(it) == lines.count_of(it) }

    // Those that are found read as the earlier ones did.
    invariant found.map(it => without_pay_code(it))
      == earlier[..done].map(it => without_pay_code(it))

    // Regular hours and as many of overtime each keep their own place.
    at = left.find(line) else left.find_where(it => reads_the_same(it, line)) else {
      proof counting_alike(earlier, lines, found, left, done)
      return none
    }

    found.push(left.remove(at))
  }

  if left.is_empty() { found } else { none }
}
