// How many hours a dispute could bring in, depending on whose figure is accepted.
import ./decision { Decision }
import ./disputes { Dispute }
import ./entries { Part, excess_of, hours_from, hours_on, in_week, weeks_of }
import ./program { Goal }

pub data Stake { low: Int, high: Int }

pub fn logged_toward(parts: [Part], goal: Goal) -> Int {
  match goal {
    :kind(kind) => hours_from(parts, :logged(kind))
    :total => hours_on(parts, :logbook)
  }
}

// A timesheet doesn't say what the work was, so any one kind could bear the whole difference.
fn stake_in(parts: [Part], goal: Goal) -> Stake {
  logged = logged_toward(parts, goal)
  excess = excess_of(parts)
  Stake { low: max(0, logged - max(0, excess)), high: logged + max(0, -excess) }
}

pub proof fn either_figure_is_within_the_stake(decision: Decision, goal: Goal) {
  require decision.verdict.ruling != :rejected

  spec stake = stake_in(decision.parts, goal)
  claim stake.low <= decision.credit(goal) <= stake.high
}

// A slipped date is only a guess, so the low figure takes each week by itself.
pub fn stake_of(dispute: Dispute, goal: Goal) -> Stake {
  parts = dispute.parts
  low = weeks_of(parts).sum(week => stake_in(in_week(parts, week), goal).low)
  Stake { low, high: stake_in(parts, goal).high }
}
