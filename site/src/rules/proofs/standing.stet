part of standing

proof fn ranking_keeps_the_parts(ranked: [Ranked], found: [Dispute]) {
  require is_permutation(ranked.map(it => it.dispute), found)
  claim is_permutation(ranked.flat_map(it => it.dispute.parts), found.flat_map(it => it.parts))

  counting_in_groups(ranked, it => it.dispute.parts)
  counting_in_groups(found, it => it.parts)
  prove every part: Part {
    ranked.sum(it => it.dispute.parts.count_of(part)) == times_in(found, part)
  } by {
    permutation_sum(ranked.map(it => it.dispute), found, it => it.parts.count_of(part))
  }
}
