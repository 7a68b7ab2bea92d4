// Where the apprentice stands against a step's requirements, and which disputes matter.
import ./carrying { HoursByKind }
import ./counting { adding_in_step, counting_in_groups }
import ./decision { Decision }
import ./disputes { Dispute, find_disputes, times_in }
import ./entries { Part }
import ./ledger { Ledger, only_confirmed_hours_count }
import ./program { Goal, Kind, Step, goals }
import ./stakes {
  Stake, gain_of, logged_toward, only_one_kind_gains, stake_of, takes_a_figure, unlogged_in,
}

part proofs/standing

// `assured` means that it will be met when the disputes are settled, whoever's figures are taken.
pub type Outlook = met | assured | in_doubt | short

// `least` and `most` are what would be confirmed if every dispute went against her, or for her.
// `unresolved` has only the hours that she logged. `confirmed` includes those `brought` forward.
pub data Progress {
  goal: Goal,
  required: Int,
  brought: Int,
  confirmed: Int,
  unresolved: Int,
  least: Int,
  most: Int,
}

pub fn Progress.outlook(self) -> Outlook {
  if @confirmed >= @required { return :met }
  if @least >= @required { :assured } else if @most >= @required { :in_doubt } else { :short }
}

pub fn Progress.lacking(self) -> Int { max(0, @required - @confirmed) }

// What a kind of work would still lack if all that she logged for it were credited.
pub fn Progress.unfilled(self) -> Int {
  if @goal == :total { 0 } else { max(0, @required - @confirmed - @unresolved) }
}

fn Progress.turns_on(self, stake: Stake) -> Bool {
  @outlook() == :in_doubt and stake.low < stake.high
}

pub type Urgency = phone | close | wait

// `decides` has the requirements that turn on whose figure is right.
pub data Ranked { dispute: Dispute, urgency: Urgency, decides: List<Goal> }

// `unlogged` is the hours in dispute that were paid and not logged.
pub data Standing {
  outlook: Outlook,
  progress: List<Progress>,
  disputes: List<Ranked>,
  unlogged: Int,
}

// One decision for each dispute, each with its own side and kind of work. A dispute that can wait
// may also be rejected outright, which credits the same as leaving it open.
spec fn settles(answers: [Decision], disputes: [Ranked]) -> Bool {
  answers.size == disputes.size and every i, ranked in disputes {
    is_permutation(answers[i].parts, ranked.dispute.parts)
      and (takes_a_figure(answers[i]) or ranked.urgency == :wait)
  }
}

spec fn agree_on_calls(one: [Decision], another: [Decision], disputes: [Ranked]) -> Bool {
  settles(one, disputes)
    and settles(another, disputes)
    and every i, ranked in disputes { ranked.urgency != :phone or one[i] == another[i] }
}

spec fn is_earned_with(
  answers: [Decision],
  ledger: Ledger,
  brought: HoursByKind,
  step: Step,
) -> Bool {
  every goal: Goal { is_met_with(answers, ledger, brought, step, goal) }
}

spec fn is_met_with(
  answers: [Decision],
  ledger: Ledger,
  brought: HoursByKind,
  step: Step,
  goal: Goal,
) -> Bool {
  brought.toward(goal)
      + ledger.decisions.sum(it => it.credit(goal))
      + answers.sum(it => it.credit(goal))
    >= step.required(goal)
}

pub fn standing_of(ledger: Ledger, step: Step, brought: HoursByKind = HoursByKind {}) -> Standing {
  // Settled hours alone earn the raise, with those that the last raise left.
  claim (result.outlook == :met) == every goal: Goal {
    brought.toward(goal) + ledger.credit(goal) >= step.required(goal)
  }

  claim if result.outlook == :met {
    spec logbook = ledger.account(:logbook)
    logbook.pasted - logbook.unresolved - logbook.rejected + ledger.on_word_of(:timesheets)
      >= step.required(:total) - brought.toward(:total)
  }

  // Every unresolved part is listed in just one dispute.
  claim is_permutation(result.disputes.flat_map(it => it.dispute.parts), ledger.open)

  // Only the calls change the outcome.
  claim every one: List<Decision> {
    every another: List<Decision> {
      if agree_on_calls(one, another, result.disputes) {
        is_earned_with(one, ledger, brought, step) == is_earned_with(another, ledger, brought, step)
      }
    }
  }

  // She isn't promised a raise that a dispute could cost her, or denied one that they could bring.
  claim every answers: List<Decision> {
    if settles(answers, result.disputes) and result.outlook != :in_doubt {
      is_earned_with(answers, ledger, brought, step) == (result.outlook != :short)
    }
  }

  // A refusal follows from the figures that she's shown.
  claim every row in result.progress {
    row.required == step.required(row.goal)
      and row.brought == brought.toward(row.goal)
      and row.confirmed == row.brought + ledger.credit(row.goal)
      and row.unresolved == result.disputes.sum(it => logged_toward(it.dispute.parts, row.goal))
      and (row.outlook() == :short)
        == (row.confirmed + row.unresolved + result.unlogged < row.required)
  }

  claim result.unlogged == result.disputes.sum(it => unlogged_in(it.dispute.parts))
  claim if result.outlook == :short and not result.progress.any(it => it.outlook() == :short) {
    result.progress.sum(it => unlogged_need(it)) > result.unlogged
  }

  // He's asked to phone only while the raise is in doubt, and the calls come first.
  claim every ranked in result.disputes { ranked.urgency != :phone or result.outlook == :in_doubt }
  claim every i in 1..result.disputes.size {
    result.disputes[i].urgency != :phone or result.disputes[i - 1].urgency == :phone
  }

  proof only_confirmed_hours_count(ledger)
  found = disputes_for(ledger, brought, step)
  progress = goals.map(goal => progress_toward(goal, step, ledger, brought, found))
  is_earned = goals.all(goal => brought.toward(goal) + ledger.credit(goal) >= step.required(goal))
  outlook = if is_earned { Outlook.met } else { prospects(progress, found) }
  disputes = rank(found, progress, outlook)
  proof ranking_keeps_the_parts(disputes, found)
  prove every one: List<Decision> {
    every another: List<Decision> {
      if agree_on_calls(one, another, disputes) and outlook == :in_doubt {
        is_earned_with(one, ledger, brought, step) == is_earned_with(another, ledger, brought, step)
      }
    }
  } by {
    calls_decide(ledger, brought, step, found, progress, disputes, one, another)
  }

  prove every answers: List<Decision> {
    if settles(answers, disputes) and outlook != :in_doubt {
      is_earned_with(answers, ledger, brought, step) == (outlook != :short)
    }
  } by {
    outlook_holds(ledger, brought, step, found, progress, disputes, outlook, answers)
  }

  unlogged = unlogged_among(found)
  proof ranking_keeps_a_sum(disputes, found, it => unlogged_in(it.parts))
  prove every row in progress {
    row.unresolved == disputes.sum(it => logged_toward(it.dispute.parts, row.goal))
      and row.most == row.confirmed + row.unresolved + unlogged
      and row.confirmed <= row.least <= row.most
  } by {
    ranking_keeps_a_sum(disputes, found, it => logged_toward(it.parts, row.goal))
    row_adds_up(row, ledger, brought, step, found)
  }

  Standing { outlook, progress, disputes, unlogged }
}

// A slipped date is only a guess. Where that guess alone would put the raise out of reach, each
// week is taken by itself, since the one that was paid and not logged may have been any kind of
// work.
fn disputes_for(ledger: Ledger, brought: HoursByKind, step: Step) -> List<Dispute> {
  claim is_permutation(result.flat_map(it => it.parts), ledger.open)

  guessed = find_disputes(ledger)
  if is_within_reach(ledger, brought, step, guessed) { return guessed }
  apart = find_disputes(ledger, guesses_slips: false)
  if is_within_reach(ledger, brought, step, apart) { apart } else { guessed }
}

fn is_within_reach(ledger: Ledger, brought: HoursByKind, step: Step, found: [Dispute]) -> Bool {
  prospects(goals.map(goal => progress_toward(goal, step, ledger, brought, found)), found) != :short
}

fn progress_toward(
  goal: Goal,
  step: Step,
  ledger: Ledger,
  brought: HoursByKind,
  found: [Dispute],
) -> Progress {
  claim result.goal == goal and is_measured(result, ledger, brought, step, found)

  confirmed = brought.toward(goal) + ledger.credit(goal)
  at_stake = found.map(dispute => stake_of(dispute, goal))
  Progress {
    goal,
    required: step.required(goal),
    brought: brought.toward(goal),
    confirmed,
    unresolved: found.sum(dispute => logged_toward(dispute.parts, goal)),
    least: confirmed + at_stake.sum(stake => stake.low),
    most: confirmed + at_stake.sum(stake => stake.high),
  }
}

fn prospects(progress: [Progress], found: [Dispute]) -> Outlook {
  claim result != :met and follows_from(result, progress, found)

  // An hour that she didn't log could be of any kind, but it can't make up for two kinds at once.
  if progress.sum(it => it.unfilled()) > unlogged_among(found) { return :short }
  if progress.any(it => it.outlook() == :short) { return :short }
  if progress.any(it => it.outlook() == :in_doubt) { :in_doubt } else { :assured }
}

fn unlogged_among(found: [Dispute]) -> Int { found.sum(dispute => unlogged_in(dispute.parts)) }

// Among the calls to make, those that could bring in most of the missing hours come first.
fn rank(found: [Dispute], progress: [Progress], outlook: Outlook) -> List<Ranked> {
  claim is_permutation(result.map(it => it.dispute), found)
  claim every ranked in result { is_weighed(ranked, progress, outlook) }
  claim every i in 1..result.size { Int(result[i - 1].urgency) <= Int(result[i].urgency) }

  found.map(dispute => weigh(dispute, progress, outlook)).sorted_by(it => {
    swings = it.decides.map(goal => stake_of(it.dispute, goal)).map(stake => stake.high - stake.low)
    (Int(it.urgency), -(swings.max() else 0), it.dispute.parts[0].index)
  })
}

fn weigh(dispute: Dispute, progress: [Progress], outlook: Outlook) -> Ranked {
  claim result.dispute == dispute and is_weighed(result, progress, outlook)

  if outlook is :met | :short { return Ranked { dispute, urgency: :wait, decides: [] } }

  decides = progress.filter(it => it.turns_on(stake_of(dispute, it.goal))).map(it => it.goal)
  is_needed = progress.any(it => it.lacking() > 0 and stake_of(dispute, it.goal).low > 0)
  urgency: Urgency = if not decides.is_empty() {
    :phone
  } else if is_needed {
    :close
  } else {
    :wait
  }

  Ranked { dispute, urgency, decides }
}

pub fn Standing.with_urgency(self, urgency: Urgency) -> List<Ranked> {
  @disputes.filter(it => it.urgency == urgency)
}
