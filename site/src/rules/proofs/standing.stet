part of standing

proof fn ranking_keeps_the_parts(ranked: [Ranked], found: [Dispute]) {
  require is_permutation(ranked.map(it => it.dispute), found)
  claim is_permutation(ranked.flat_map(it => it.dispute.parts), found.flat_map(it => it.parts))

  counting_in_groups(ranked, it => it.dispute.parts)
  counting_in_groups(found, it => it.parts)
  prove every part: Part {
    ranked.sum(it => it.dispute.parts.count_of(part)) == times_in(found, part)
  } by {
    permutation_sum(ranked.map(it => it.dispute), found, it => it.parts.count_of(part))
  }
}

proof fn ranking_keeps_a_sum(ranked: [Ranked], found: [Dispute], value: fn(Dispute) -> Int) {
  require is_permutation(ranked.map(it => it.dispute), found)
  claim ranked.sum(it => value(it.dispute)) == found.sum(value)

  permutation_sum(ranked.map(it => it.dispute), found, value)
}

spec fn is_measured(
  progress: Progress,
  ledger: Ledger,
  brought: HoursByKind,
  step: Step,
  found: [Dispute],
) -> Bool {
  goal = progress.goal
  (every dispute in found { stake_of(dispute, goal) returns _ })
    and progress.required == step.required(goal)
    and progress.brought == brought.toward(goal)
    and progress.confirmed == progress.brought + ledger.decisions.sum(it => it.credit(goal))
    and progress.unresolved == found.sum(it => logged_toward(it.parts, goal))
    and progress.least == progress.confirmed + found.sum(it => stake_of(it, goal).low)
    and progress.most == progress.confirmed + found.sum(it => stake_of(it, goal).high)
}

proof fn row_adds_up(
  row: Progress,
  ledger: Ledger,
  brought: HoursByKind,
  step: Step,
  found: [Dispute],
) {
  require is_measured(row, ledger, brought, step, found)
  claim row.most == row.confirmed + row.unresolved + found.sum(it => unlogged_in(it.parts))
  claim row.confirmed <= row.least <= row.most
}

spec fn are_measured(
  all: [Progress],
  ledger: Ledger,
  brought: HoursByKind,
  step: Step,
  found: [Dispute],
) -> Bool {
  all.size == goals.size and every i, progress in all {
    progress.goal == goals[i] and is_measured(progress, ledger, brought, step, found)
  }
}

spec fn unlogged_need(progress: Progress) -> Int {
  if progress.goal == :total { return 0 }
  max(0, progress.required - progress.confirmed - progress.unresolved)
}

spec fn follows_from(outlook: Outlook, progress: [Progress], found: [Dispute]) -> Bool {
  match outlook {
    :met => progress.all(it => it.confirmed >= it.required)
    :assured => progress.all(it => it.outlook() is :met | :assured)
    :in_doubt => true
    :short => progress.any(it => it.most < it.required)
      or progress.sum(it => unlogged_need(it)) > found.sum(it => unlogged_in(it.parts))
  }
}

spec fn is_weighed(ranked: Ranked, all: [Progress], outlook: Outlook) -> Bool {
  if outlook is :met | :short { return ranked.urgency == :wait }
  if ranked.urgency == :phone { return all.any(it => it.outlook() == :in_doubt) }
  every progress in all {
    stake = stake_of(ranked.dispute, progress.goal)
    not progress.turns_on(stake)
      and (ranked.urgency == :close or progress.confirmed >= progress.required or stake.low == 0)
  }
}

proof fn answers_are_in_range(
  ledger: Ledger,
  brought: HoursByKind,
  step: Step,
  found: [Dispute],
  progress: Progress,
  disputes: [Ranked],
  answers: [Decision],
) {
  require is_measured(progress, ledger, brought, step, found) and settles(answers, disputes)
  require is_permutation(disputes.map(it => it.dispute), found)

  spec goal = progress.goal
  spec total = progress.confirmed + answers.sum(it => it.credit(goal))
  spec none_is_needed = every it in disputes {
    it.urgency != :wait or stake_of(it.dispute, goal).low == 0
  }

  claim progress.confirmed <= total <= progress.most
  claim if none_is_needed { total >= progress.least }

  spec listed = disputes.map(it => it.dispute)
  prove every answer in answers { takes_a_figure(answer) or answer.credit(goal) == 0 }
  adding_in_step(answers, it => it.credit(goal), listed, it => stake_of(it, goal).high)
  if none_is_needed {
    adding_in_step(listed, it => stake_of(it, goal).low, answers, it => it.credit(goal))
  }
}

spec fn place_of(goal: Goal) -> Int {
  claim 0 <= result < goals.size and goals[result] == goal

  if goal is :kind(kind) { Int(kind) } else { Kind.all.size }
}

proof fn calls_decide(
  ledger: Ledger,
  brought: HoursByKind,
  step: Step,
  found: [Dispute],
  all: [Progress],
  disputes: [Ranked],
  one: [Decision],
  another: [Decision],
) {
  require are_measured(all, ledger, brought, step, found) and agree_on_calls(one, another, disputes)
  require is_permutation(disputes.map(it => it.dispute), found)
  require every ranked in disputes { is_weighed(ranked, all, :in_doubt) }
  claim is_earned_with(one, ledger, brought, step) == is_earned_with(another, ledger, brought, step)

  prove every goal: Goal {
    is_met_with(one, ledger, brought, step, goal)
      == is_met_with(another, ledger, brought, step, goal)
  } by {
    spec progress = all[place_of(goal)]
    answers_are_in_range(ledger, brought, step, found, progress, disputes, one)
    answers_are_in_range(ledger, brought, step, found, progress, disputes, another)
    if progress.outlook() == :in_doubt { the_rest_are_fixed(disputes, one, another, goal) }
  }
}

proof fn the_rest_are_fixed(disputes: [Ranked], one: [Decision], another: [Decision], goal: Goal) {
  require agree_on_calls(one, another, disputes)
  require every ranked in disputes { stake_of(ranked.dispute, goal) returns _ }
  require every ranked in disputes {
    ranked.urgency == :phone
      or stake_of(ranked.dispute, goal).low >= stake_of(ranked.dispute, goal).high
  }

  require every ranked in disputes {
    ranked.urgency != :wait or stake_of(ranked.dispute, goal).low == 0
  }

  claim one.sum(it => it.credit(goal)) == another.sum(it => it.credit(goal))

  prove every i, ranked in disputes { one[i].credit(goal) == another[i].credit(goal) } by {
    prove takes_a_figure(one[i]) or one[i].credit(goal) == 0
    prove takes_a_figure(another[i]) or another[i].credit(goal) == 0
    cases ranked.urgency
  }

  adding_in_step(one, it => it.credit(goal), another, it => it.credit(goal))
  adding_in_step(another, it => it.credit(goal), one, it => it.credit(goal))
}

proof fn outlook_holds(
  ledger: Ledger,
  brought: HoursByKind,
  step: Step,
  found: [Dispute],
  all: [Progress],
  disputes: [Ranked],
  outlook: Outlook,
  answers: [Decision],
) {
  require are_measured(all, ledger, brought, step, found) and settles(answers, disputes)
  require is_permutation(disputes.map(it => it.dispute), found)
  require every ranked in disputes { is_weighed(ranked, all, outlook) }
  require follows_from(outlook, all, found) and outlook != :in_doubt
  claim is_earned_with(answers, ledger, brought, step) == (outlook != :short)

  if outlook != :short {
    prove every goal: Goal { is_met_with(answers, ledger, brought, step, goal) } by {
      answers_are_in_range(ledger, brought, step, found, all[place_of(goal)], disputes, answers)
    }
  } else if is_earned_with(answers, ledger, brought, step) {
    prove every progress in all { progress.most >= progress.required } by {
      answers_are_in_range(ledger, brought, step, found, progress, disputes, answers)
    }

    gains_are_shared(found, disputes, answers)
    prove every progress in all {
      unlogged_need(progress) <= gains_toward(answers, progress.goal)
    }

    adding_in_step(all, it => unlogged_need(it), goals, goal => gains_toward(answers, goal))
  }
}

spec fn gains_toward(answers: [Decision], goal: Goal) -> Int {
  if goal is :kind(kind) { answers.sum(it => gain_of(it, kind)) } else { 0 }
}

proof fn gains_add_up(answers: [Decision]) {
  claim goals.sum(goal => gains_toward(answers, goal))
    == answers.sum(it => it.on_word_of(:timesheets))

  if not answers.is_empty() { gains_add_up(answers[..answers.size - 1]) }
}

proof fn gains_are_shared(found: [Dispute], disputes: [Ranked], answers: [Decision]) {
  require settles(answers, disputes) and is_permutation(disputes.map(it => it.dispute), found)
  claim goals.sum(goal => gains_toward(answers, goal)) <= found.sum(it => unlogged_in(it.parts))
  claim every kind: Kind {
    answers.sum(it => it.credit(:kind(kind)))
      <= found.sum(it => logged_toward(it.parts, :kind(kind))) + gains_toward(answers, :kind(kind))
  }

  spec listed = disputes.map(it => it.dispute)
  gains_add_up(answers)
  prove every i, answer in answers {
    answer.on_word_of(:timesheets) <= unlogged_in(listed[i].parts) and every kind: Kind {
      answer.credit(:kind(kind)) - gain_of(answer, kind)
        <= logged_toward(listed[i].parts, :kind(kind))
    }
  } by {
    only_one_kind_gains(answer, listed[i].parts)
  }

  adding_in_step(answers, it => it.on_word_of(:timesheets), listed, it => unlogged_in(it.parts))
  prove every kind: Kind {
    answers.sum(it => it.credit(:kind(kind)))
      <= found.sum(it => logged_toward(it.parts, :kind(kind))) + gains_toward(answers, :kind(kind))
  } by {
    adding_in_step(
      answers,
      it => it.credit(:kind(kind)) - gain_of(it, kind),
      listed,
      it => logged_toward(it.parts, :kind(kind)),
    )
  }
}
