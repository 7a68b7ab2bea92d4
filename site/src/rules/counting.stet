// Facts about lists, for the proofs in other files.

pub proof fn counting_in_groups<G: Exact, T>(groups: [G], items_of: fn(G) -> List<T>) {
  claim every item: T {
    groups.flat_map(items_of).count_of(item) == groups.sum(it => items_of(it).count_of(item))
  }
}
