// Puts the apprentice's standing into words, for the top of the page and for the statement.
import time { Date }
import ./dates { long_date }
import ./decision { Decision, Ruling }
import ./hours { in_words, short_figure }
import ./program { Goal, Kind, Step }
import ./standing { Outlook, Progress, Standing }
import ./wording { listed }

pub fn headline(outlook: Outlook, step: Step) -> Text {
  match outlook {
    :met => "Step {step.number} is earned."
    :assured | :in_doubt => "Step {step.number} is not yet confirmed."
    :short => "Step {step.number} is not earned."
  }
}

pub fn back_pay(earned: Date) -> Text { "The date earned, for back pay, is {long_date(earned)}." }

pub fn grounds(standing: Standing) -> Text {
  shortfalls = standing.progress
    .filter(it => it.lacking() > 0)
    .map(it => "{in_words(it.lacking())} in {goal_in_words(it.goal)}")
  hours = if standing.progress.any(it => it.brought > 0) {
    "With those brought forward, the confirmed hours"
  } else {
    "The confirmed hours"
  }

  if shortfalls.is_empty() { return "{hours} meet every requirement." }
  sentence = "{hours} fall short by {listed(shortfalls)}."
  if standing.outlook != :short or standing.progress.any(it => it.outlook() == :short) {
    return sentence
  }

  "{sentence} {shared_shortfall(standing)}"
}

// The unlogged hours could fill any one of these kinds, so no row shows that they can't fill all.
fn shared_shortfall(standing: Standing) -> Text {
  rows = standing.progress.filter(it => it.unfilled() > 0)
  kinds = listed(rows.map(it => "{goal_in_words(it.goal)} ({short_figure(it.unfilled())})"))
  lacking = in_words(rows.sum(it => it.unfilled()))
  hours_are = if standing.unlogged == 1_00 { "hour is" } else { "hours are" }
  "Even with their unresolved hours credited, {kinds} would still lack {lacking} between them, "
    + "while only {short_figure(standing.unlogged)} paid but unlogged {hours_are} in dispute."
}

pub fn what_remains(standing: Standing) -> Text {
  calls = standing.with_urgency(:phone).size
  if standing.disputes.is_empty() { return "No hours remain unresolved." }
  match standing.outlook {
    :met => "The unresolved hours are not counted, and are not needed."
    :assured => "It will be earned once the open disputes are settled, whichever side is right."
    :in_doubt => "{calls.with_noun("dispute", "disputes")} could decide it."
    :short => "The open disputes can't make that up, even at their higher figures."
  }
}

pub fn status_of(progress: Progress) -> Text {
  match progress.outlook() {
    :met => if progress.required == 0 { "No minimum" } else { "Met" }
    :assured => "Met once settled"
    :in_doubt => "In doubt"
    :short => "Short"
  }
}

pub table ruling_in_words(ruling: Ruling) -> Text {
  :paired                => "Paired"
  :joined                => "Joined"
  :accepted(:logbook)    => "Logbook accepted"
  :accepted(:timesheets) => "Timesheets accepted"
  :rejected              => "Rejected"
}

pub fn credit_in_words(decision: Decision) -> Text {
  shares = Kind.all
    .filter(kind => decision.credit(:kind(kind)) > 0)
    .map(kind => "{in_words(decision.credit(:kind(kind)))} to {goal_in_words(:kind(kind))}")
  if shares.is_empty() { "Credits no hours." } else { "Credits {listed(shares)}." }
}

fn goal_in_words(goal: Goal) -> Text { goal.label().lower_ascii() }
