// Short ways to write entries for tests. A date is a day of July 2026, whose 6th is a Monday.
import time { Date }
import ./dates { days_after, week_ending }
import ./decision { Ruling, Verdict }
import ./entries { Entry, Part, Side, Source }
import ./hours { Hours }
import ./ledger { Ledger }
import ./program { Kind }
import ./review { Records, Review }

pub fn july(day: Int) -> Date { days_after(Date { year: 2026, month: 6, day: 30 }, day) }

pub fn june(day: Int) -> Date { july(day - 30) }

// 1 is Monday, and 7 is Sunday.
pub type Weekday = Int where 1 <= it <= 7

pub fn logged(day: Int, kind: Kind, hours: Hours, remark: Str = "") -> Entry {
  date = july(day)
  Entry { source: :logged(kind), date, week_ending: week_ending(date, 7), hours, remark }
}

pub fn paid(sunday: Int, hours: Hours, job: Str = "Mercy Clinic", remark: Str = "") -> Entry {
  Entry { source: :worked, date: july(sunday), week_ending: july(sunday), hours, job, remark }
}

pub fn holiday(sunday: Int) -> Entry {
  Entry { ..paid(sunday, 8_00, job: "Holiday"), source: :leave }
}

pub fn whole_parts(entries: [Entry]) -> List<Part> {
  List.filled_by(entries.size, index => Part.whole(index, entries[index]))
}

pub fn accept(side: Side, adjusted: Kind = :other) -> Verdict {
  Verdict { ruling: :accepted(side), adjusted, note: "Phoned." }
}

// Generated entries come from few days and figures, so that they often collide and agree.
pub type SampleDay = Int where 6 <= it <= 26
pub type Shifts = Int where 1 <= it <= 3
pub data Jotting { source: Source, day: SampleDay, shifts: Shifts }

pub fn Jotting.entry(self) -> Entry {
  week = week_ending(july(@day), 7)
  date = if @source is :logged(_) { july(@day) } else { week }
  Entry { source: @source, date, week_ending: week, hours: @shifts * 4_00 }
}

pub type Move =
  | settle(picks: List<u8>, Ruling, Kind)
  | undo(u8)
  | split(u8, first: u8)
  | unsplit(u8)

fn pick<T: Copy + Owned>(items: [T], choice: u8) -> T? {
  if items.is_empty() { none } else { items[choice % items.size] }
}

pub fn play(edit ledger: Ledger, move: Move) {
  match move {
    :settle(picks, ruling, adjusted) => {
      picked = picks.filter_map(choice => pick(ledger.open, choice))
      ledger.settle(picked, Verdict { ruling, adjusted, note: "Phoned." })
    }
    :undo(choice) => ledger.undo(pick(ledger.decisions, choice) else return)
    :split(choice, first) => ledger.split(pick(ledger.open, choice) else return, Int(first) * 25)
    :unsplit(choice) => ledger.unsplit(pick(ledger.open, choice) else return)
  }
}

// A ledger as he might leave it. A move that's refused is passed over.
pub fn after_moves(jottings: [Jotting], moves: [Move]) -> Ledger {
  var ledger = Ledger(jottings.map(it => it.entry()))
  for move in moves {
    play(edit ledger, move) catch _ { continue }
  }

  ledger
}

// Eight hours every weekday, from the Monday that's so many weeks after January 5, 2026. Each week
// is paid at 40.
pub fn full_weeks(runs: [(Str, Int)], first_week: Int = 0) -> Records {
  monday = days_after(Date { year: 2026, month: 1, day: 5 }, first_week * 7)
  var records = Records { apprentice: "Apprentice A", employer: "Volt Co." }
  for at, kind in runs.flat_map(((kind, days)) => List.filled(days, "{kind}")) {
    day = days_after(monday, at / 5 * 7 + at % 5)
    records.logbook += "{as_typed(day)}, {kind}, 8\n"
    if at % 5 == 0 {
      records.timesheets += "{as_typed(days_after(day, 6))}, Mercy, 40\n"
    }
  }

  records
}

// Eight hours of this kind on each weekday from one date through another.
pub fn every_weekday(kind: Str, first: Date, last: Date) -> Text {
  days = first.through(last).filter(day => day.weekday() <= 5)
  days.map(day => "{as_typed(day)}, {kind}, 8\n").join("")
}

// Timesheets for 40 hours, a week apart.
pub fn paid_weekly(job: Str, first: Date, count: Int) -> Text {
  List.filled_by(count, week => "{as_typed(days_after(first, week * 7))}, {job}, 40\n").join("")
}

fn as_typed(date: Date) -> Text { "{date.month}/{date.day}/{date.year % 100}" }

// She applies for Step 2, with 24 weeks that end from January 11 to June 21.
pub fn apprentice_a() -> Records {
  full_weeks([("Conduit", 40), ("Wire", 30), ("Lighting", 20), ("Panels", 10), ("Other", 20)])
}

pub fn reviewed(records: Records) -> Review {
  Review.of(records, Ledger([])) else panic("the records can be read")
}

// Her records to July 26, either from the start or from June 15.
pub fn summer(is_whole: Bool = true) -> Records {
  first = if is_whole { apprentice_a() } else { full_weeks([("Other", 5)], first_week: 23) }
  more = full_weeks([("Panels", 5), ("Controls", 10), ("Alarm", 10)], first_week: 24)
  Records {
    ..first,
    logbook: first.logbook + more.logbook,
    timesheets: first.timesheets + more.timesheets,
  }
}

// Her records with one day misdated, or with the week ending January 11 paid at 32.
pub fn misdated(day: Str, as_day: Str) -> Records {
  Records { ..apprentice_a(), logbook: apprentice_a().logbook.replace(day, as_day) }
}

pub fn underpaid(records: Records) -> Records {
  Records {
    ..records,
    timesheets: records.timesheets.replace("1/11/26, Mercy, 40", "1/11/26, Mercy, 32"),
  }
}

pub fn for_step_five() -> Records {
  runs = [
    ("Conduit", 15), ("Wire", 15), ("Lighting", 10), ("Panels", 25), ("Controls", 25),
    ("Alarm", 30),
  ]
  Records { ..full_weeks(runs), step: :fifth }
}
