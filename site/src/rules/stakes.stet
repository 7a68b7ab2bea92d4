// How many hours a dispute could bring in, depending on whose figure is accepted.
import time { Date }
import ./counting { adding_in_step, adding_just_one }
import ./decision { Decision }
import ./disputes { Dispute }
import ./entries {
  Part, Side, excess_of, figure_of, hours_from, hours_on, in_week, is_one_week, weeks_of,
}
import ./program { Goal, Kind }

part proofs/stakes

pub data Stake { low: Int, high: Int }

pub fn logged_toward(parts: [Part], goal: Goal) -> Int {
  match goal {
    :kind(kind) => hours_from(parts, :logged(kind))
    :total => hours_on(parts, :logbook)
  }
}

// A timesheet doesn't say what the work was, so any one kind could bear the whole difference.
fn stake_in(parts: [Part], goal: Goal) -> Stake {
  logged = logged_toward(parts, goal)
  excess = excess_of(parts)
  Stake { low: max(0, logged - max(0, excess)), high: logged + unlogged_in(parts) }
}

// Rejecting hours is the same as taking the figure of a record that doesn't have them.
pub spec fn takes_a_figure(decision: Decision) -> Bool {
  Side.all.any(side => decision.figure() == figure_of(decision.parts, side))
}

pub proof fn either_figure_is_within_the_stake(decision: Decision, goal: Goal) {
  require takes_a_figure(decision)

  spec stake = stake_in(decision.parts, goal)
  claim stake.low <= decision.credit(goal) <= stake.high
}

// How far the timesheets are over the logbook.
pub fn unlogged_in(parts: [Part]) -> Int { max(0, -excess_of(parts)) }

pub spec fn gain_of(decision: Decision, kind: Kind) -> Int {
  if kind == decision.verdict.adjusted { decision.on_word_of(:timesheets) } else { 0 }
}

pub proof fn only_one_kind_gains(decision: Decision, parts: [Part]) {
  require is_permutation(decision.parts, parts)
  claim 0 <= decision.on_word_of(:timesheets) <= unlogged_in(parts)
  claim every kind: Kind {
    decision.credit(:kind(kind)) <= logged_toward(parts, :kind(kind)) + gain_of(decision, kind)
  }
}

// A slipped date is only a guess, so the low figure takes each week by itself.
pub fn stake_of(dispute: Dispute, goal: Goal) -> Stake {
  claim 0 <= result.low <= result.high
  claim result.high == logged_toward(dispute.parts, goal) + unlogged_in(dispute.parts)
  claim every decision: Decision {
    if is_permutation(decision.parts, dispute.parts) and takes_a_figure(decision) {
      result.low <= decision.credit(goal) <= result.high
    }
  }

  parts = dispute.parts
  weeks = weeks_of(parts)
  lows = weeks.map(week => stake_in(in_week(parts, week), goal).low)
  whole = stake_in(parts, goal)
  proof weeks_apart_are_no_higher(parts, weeks, lows, goal)
  prove every decision: Decision {
    if is_permutation(decision.parts, parts) and takes_a_figure(decision) {
      whole.low <= decision.credit(goal) <= whole.high
    }
  } by {
    either_figure_is_within_the_stake(decision, goal)
  }

  Stake { low: lows.sum(), high: whole.high }
}
