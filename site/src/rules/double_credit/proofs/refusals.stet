part of refusals

proof fn fair_decision_passes(decision: Decision, earlier: [Decision], all: [Entry]) {
  claim if is_fair(decision, earlier, all) {
    is_harmless(decision) or takes_one_word(earlier + [decision])
  }

  claim every other in earlier {
    if is_fair(decision, earlier, all) {
      not may_have_slipped(other, decision, all) and not may_have_slipped(decision, other, all)
    }
  }

  claim every other in earlier {
    if is_fair(decision, earlier, all) { not clash(other, decision) and not clash(decision, other) }
  } by {
    if takes_one_word(earlier + [decision]) {
      one_word_a_week(earlier + [decision], decision, other)
    }
  }
}
