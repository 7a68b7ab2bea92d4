// When a raise is earned, and through which date granting it would close her records.
import time { Date }
import ./carrying { HoursByKind }
import ./decision { Decision }
import ./entries { Part, weeks_of }
import ./ledger { Ledger }
import ./program { Goal, Step, goals }

pub data Terms { earned: Date, closed: Date }

pub fn is_by(part: Part, date: Date) -> Bool {
  part.entry.week_ending.day_number() <= date.day_number()
}

// A decision counts in its latest week.
pub fn counts_by(decision: Decision, date: Date) -> Bool {
  decision.parts.all(part => is_by(part, date))
}

pub fn straddles(decision: Decision, date: Date) -> Bool {
  decision.parts.any(part => is_by(part, date)) and not counts_by(decision, date)
}

pub fn credit_by(ledger: Ledger, date: Date, goal: Goal) -> Int {
  claim 0 <= result <= ledger.credit(goal)

  ledger.decisions.sum(it => if counts_by(it, date) { it.credit(goal) } else { 0 })
}

pub fn is_earned_by(ledger: Ledger, step: Step, brought: HoursByKind, date: Date) -> Bool {
  claim result == every goal: Goal {
    spec credited =
      ledger.decisions.sum(it => if counts_by(it, date) { it.credit(goal) } else { 0 })
    brought.toward(goal) + credited >= step.required(goal)
  }

  goals.all(goal => brought.toward(goal) + credit_by(ledger, date, goal) >= step.required(goal))
}

// `last_closed` is the last raise's closing date, when she already had the hours brought forward.
pub fn terms_of(ledger: Ledger, step: Step, brought: HoursByKind, last_closed: Date?) -> Terms? {
  claim if result is some(terms) {
    is_earned_by(ledger, step, brought, terms.earned)
      and terms.earned.day_number() <= terms.closed.day_number()
      and not ledger.decisions.any(it => straddles(it, terms.closed))
  }

  // No week of her back pay is left out, and no more weeks are closed than have to be.
  claim if result is some(terms) {
    every decision in ledger.decisions {
      every part in decision.parts {
        spec week = part.entry.week_ending
        if week.day_number() < terms.earned.day_number() {
          not is_earned_by(ledger, step, brought, week)
        } else if week.day_number() < terms.closed.day_number() {
          ledger.decisions.any(it => straddles(it, week))
        }
      }
    }
  }

  // Whenever the finding is that it's earned, there's a date.
  claim if not ledger.decisions.is_empty() or last_closed is not none {
    (result is not none) == every goal: Goal {
      brought.toward(goal) + ledger.decisions.sum(it => it.credit(goal)) >= step.required(goal)
    }
  }

  // Her credit only changes in a week that has a decision.
  decided = ledger.decisions.flat_map(it => it.parts)
  var weeks = weeks_of(decided)
  if last_closed is some(date) { weeks.push(date) }
  prove every decision in ledger.decisions {
    every part in decision.parts { decided.has(part) and weeks.has(part.entry.week_ending) }
  }

  last = try weeks.max_by(it => it.day_number())
  prove every decision in ledger.decisions { counts_by(decision, last) }
  if not is_earned_by(ledger, step, brought, last) { return none }

  earned = try earliest(weeks, it => is_earned_by(ledger, step, brought, it))
  closed = try earliest(weeks, week => {
    earned.day_number() <= week.day_number() and not ledger.decisions.any(it => straddles(it, week))
  })

  Terms { earned, closed }
}

fn earliest(dates: [Date], is_wanted: pure fn(Date) -> Bool) -> Date? {
  claim match result {
    some(found) => dates.has(found) and is_wanted(found) and every date in dates {
      found.day_number() <= date.day_number() or not is_wanted(date)
    }
    none => every date in dates { not is_wanted(date) }
  }

  copy dates.sorted_by(it => it.day_number()).first_where(is_wanted)
}
