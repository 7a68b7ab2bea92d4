// Pairs the entries that agree exactly. This only proposes, and the ledger decides.
import time { Date }
import ./decision { Decision, Verdict }
import ./double_credit/linking { takes_one_word }
import ./double_credit/warnings { may_have_paid_for }
import ./entries { Entry, Part, in_week, on_side, weeks_of }
import ./ledger { Ledger }
import ./repeats { is_repeat, is_second_copy }
import ./words { words_of }

pub fn pair_what_agrees(edit ledger: Ledger, except_weeks: List<Date> = []) {
  claim only_pairs(old ledger, ledger, except_weeks)

  for week in weeks_of(ledger.open) {
    if not except_weeks.has(week) { pair_week(edit ledger, week) }
  }
}

// Pairing keeps every decision. What it adds has no leave, no second copy of a line, and nothing
// from the weeks that it's told to leave.
pub spec fn only_pairs(before: Ledger, after: Ledger, except_weeks: [Date]) -> Bool {
  made = before.decisions.size
  after.entries == before.entries
    and (takes_one_word(after.decisions) or not takes_one_word(before.decisions))
    and made <= after.decisions.size
    and (every i in 0..made { after.decisions[i] == before.decisions[i] })
    and (every i in made..after.decisions.size {
      is_safe_pairing(after.decisions[i], after.entries, except_weeks)
    })
    and every part in before.open {
      after.open.has(part) or not except_weeks.has(part.entry.week_ending)
    }
}

pub spec fn is_safe_pairing(decision: Decision, all: [Entry], except_weeks: [Date]) -> Bool {
  decision.verdict.ruling == :paired and every part in decision.parts {
    part.entry.source != :leave
      and not is_second_copy(all, part)
      and not except_weeks.has(part.entry.week_ending)
  }
}

fn pair_week(edit ledger: Ledger, week: Date) {
  claim every others: List<Date> { others.has(week) or only_pairs(old ledger, ledger, others) }

  if try_pairing(edit ledger, pairable(ledger, week)) { return }
  for group in by_job(pairable(ledger, week)) {
    invariant every others: List<Date> {
      others.has(week) or only_pairs(old ledger, ledger, others)
    }

    try_pairing(edit ledger, group)
  }

  // A weekend call-out is often missing from a timesheet that's otherwise right.
  try_pairing(edit ledger, pairable(ledger, week).filter(part => not part.is_weekend_day()))
}

fn try_pairing(edit ledger: Ledger, take parts: List<Part>) -> ignorable Bool {
  // Nobody is warned about what's paired here.
  proved require every part in parts {
    part.index < ledger.entries.size and not is_repeat(ledger.entries, part)
  }

  proved require every part in parts { part.entry.source != :leave }
  claim every others: List<Date> {
    parts.any(it => others.has(it.entry.week_ending)) or only_pairs(old ledger, ledger, others)
  }

  ledger.settle(parts, Verdict { ruling: :paired }) catch _ { return false }
  true
}

// Leave and repeated lines are left to the coordinator, even if they'd make a week add up. So is a
// day that he may already have credited on another week's timesheet.
fn pairable(ledger: Ledger, week: Date) -> List<Part> {
  claim every part in result { part.index < ledger.entries.size }

  in_week(ledger.open, week).filter(part => {
    part.entry.source != :leave
      and not is_repeat(ledger.entries, part)
      and not (part.side() == :logbook
        and ledger.decisions.any(it => may_have_paid_for(it, part.entry)))
  })
}

// Each job's timesheet lines, with the days whose remarks name that job and no other.
fn by_job(parts: [Part]) -> List<List<Part>> {
  claim every group in result { group.all(part => parts.has(part)) }

  jobs = Set.of(on_side(parts, :timesheets).map(part => part.entry.job)).keys()
  jobs.map(job => parts.filter(part => job_of(part, jobs) == job))
}

fn job_of(part: Part, jobs: [Text]) -> Text? {
  if part.side() == :timesheets { return part.entry.job }
  words = words_of(part.entry.remark).filter(word => word.size >= 4)
  [job] = jobs.filter(it => words_of(it).any(word => words.has(word))) else return none
  job
}
