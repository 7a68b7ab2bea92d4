// Pairs the entries that agree exactly. This only proposes, and the ledger decides.
import time { Date }
import ./decision { Verdict }
import ./entries { Entry, Part, in_week, on_side, weeks_of }
import ./ledger { Ledger }
import ./words { words_of }

pub fn pair_what_agrees(edit ledger: Ledger, except_weeks: [Date] = []) {
  for week in weeks_of(ledger.open) {
    if not except_weeks.has(week) { pair_week(edit ledger, week) }
  }
}

fn pair_week(edit ledger: Ledger, week: Date) {
  if try_pairing(edit ledger, pairable(ledger, week)) { return }
  for group in by_job(pairable(ledger, week)) { try_pairing(edit ledger, group) }

  // A weekend call-out is often missing from a timesheet that's otherwise right.
  try_pairing(edit ledger, pairable(ledger, week).filter(part => not part.is_weekend_day()))
}

fn try_pairing(edit ledger: Ledger, take parts: List<Part>) -> ignorable Bool {
  // Nobody is warned about what's paired here.
  proved require every part in parts {
    part.index < ledger.entries.size and not is_repeat(ledger.entries, part)
  }

  ledger.settle(parts, Verdict { ruling: :paired }) catch _ { return false }
  true
}

// Leave and repeated lines are left to the coordinator, even if they'd make a week add up.
fn pairable(ledger: Ledger, week: Date) -> List<Part> {
  in_week(ledger.open, week)
    .filter(part => part.entry.source != :leave and not is_repeat(ledger.entries, part))
}

// A day that's written up twice is seldom worded the same way, so remarks aren't compared.
pub fn is_repeat(all: [Entry], part: Part) -> Bool {
  entry = part.entry
  all[..part.index].any(it => {
    it.date == entry.date
      and it.source == entry.source
      and it.hours == entry.hours
      and it.job == entry.job
  })
}

// Each job's timesheet lines, with the days whose remarks name that job and no other.
fn by_job(parts: [Part]) -> List<List<Part>> {
  jobs = Set.of(on_side(parts, :timesheets).map(part => part.entry.job)).keys()
  jobs.map(job => parts.filter(part => job_of(part, jobs) == job))
}

fn job_of(part: Part, jobs: [Text]) -> Text? {
  if part.side() == :timesheets { return part.entry.job }
  words = words_of(part.entry.remark).filter(word => word.size >= 4)
  [job] = jobs.filter(it => words_of(it).any(word => words.has(word))) else return none
  job
}
