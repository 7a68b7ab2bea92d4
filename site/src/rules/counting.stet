// Facts about lists, for the proofs in other files.

pub proof fn counting_in_groups<G: Exact, T>(groups: [G], items_of: fn(G) -> List<T>) {
  claim every item: T {
    groups.flat_map(items_of).count_of(item) == groups.sum(it => items_of(it).count_of(item))
  }
}

pub proof fn adding_just_one<T: Exact + Equal>(items: [T], only: T, value: fn(T) -> Int) {
  require items.count_of(only) <= 1
  require every item in items { identical(item, only) or value(item) == 0 }
  claim items.sum(value) == if items.count_of(only) == 1 { value(only) } else { 0 }

  if not items.is_empty() { adding_just_one(items[..items.size - 1], only, value) }
}

pub proof fn adding_in_step<A: Exact, B: Exact>(
  lower: [A],
  low: fn(A) -> Int,
  higher: [B],
  high: fn(B) -> Int,
) {
  require lower.size == higher.size and every i, item in lower { low(item) <= high(higher[i]) }
  claim lower.sum(low) <= higher.sum(high)

  if not lower.is_empty() {
    adding_in_step(lower[..lower.size - 1], low, higher[..higher.size - 1], high)
  }
}

pub proof fn adding_in_groups<G: Exact, T: Exact>(
  groups: [G],
  items_of: fn(G) -> List<T>,
  value: fn(T) -> Int,
) {
  claim groups.flat_map(items_of).sum(value) == groups.sum(it => items_of(it).sum(value))
}
