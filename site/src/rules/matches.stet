// Lines the two records up, so that entries which belong together are side by side.
import time { Date }
import ./decision { Decision }
import ./entries { Part, weeks_of }
import ./ledger { Ledger }
import ./standing { Ranked }

pub type Match = settled(Decision) | open(Ranked)

// These are in order of how much attention they need.
pub table State | label: Str {
  paired        | "Paired"
  decided       | "Decided by you"
  open          | "Unresolved"
  deciding      | "Could decide the raise"
}

pub fn Match.parts(self) -> List<Part> {
  match self {
    :settled(decision) => decision.parts
    :open(ranked) => ranked.dispute.parts
  }
}

pub fn Match.state(self) -> State {
  match self {
    :settled(decision) => if decision.verdict.ruling == :paired { :paired } else { :decided }
    :open(ranked) => if ranked.urgency == :phone { :deciding } else { :open }
  }
}

pub fn Match.touches(self, week: Date) -> Bool { weeks_of(@parts()).has(week) }

pub fn line_up(ledger: Ledger, disputes: [Ranked]) -> List<Match> {
  // The two lists have each decision and each dispute just once.
  claim every decision: Decision {
    result.count_of(:settled(decision)) == ledger.decisions.count_of(decision)
  }

  claim every ranked: Ranked { result.count_of(:open(ranked)) == disputes.count_of(ranked) }

  all = ledger.decisions.map(it => Match.settled(it)) + disputes.map(it => Match.open(it))
  all.sorted_by(it => it.parts()[0].index)
}

// What was paired in a disputed week is kept, since a duplicate means little without its original.
pub fn in_disputed_weeks(all: [Match]) -> List<Match> {
  disputed = weeks_of(all.filter(it => it.state() != :paired).flat_map(it => it.parts()))
  all.filter(it => weeks_of(it.parts()).any(week => disputed.has(week)))
}

// Each week, with the state of whichever of its matches needs most attention.
pub fn week_states(all: [Match]) -> List<(Date, State)> {
  var worst = Map<Date, State>()
  for found in all.sorted_by(it => Int(it.state())) {
    for week in weeks_of(found.parts()) { worst[week] = found.state() }
  }

  worst.map((week, state) => (week, state)).sorted_by(((week, _)) => week.day_number())
}
