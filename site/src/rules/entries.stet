// The entries that were pasted, and the parts that they can be split into.
import time { Date }
import ./hours { Hours }
import ./program { Kind }

pub table Side | label: Str {
  logbook      | "Logbook"
  timesheets   | "Timesheets"
}

// The logbook says what kind of work was done. The timesheets only say that hours were paid, either
// for work or for leave.
pub type Source = logged(Kind) | worked | leave

// One line of either record. A timesheet's date is the end of its week, and a logbook has no job.
pub data Entry {
  source: Source,
  date: Date,
  week_ending: Date,
  hours: Hours,
  job: Text = "",
  remark: Text = "",
}

pub fn Entry.side(self) -> Side {
  if @source is :logged(_) { :logbook } else { :timesheets }
}

pub fn Entry.kind(self) -> Kind? {
  if @source is :logged(kind) { kind } else { none }
}

// This goes by a timesheet's own date, since `week_ending` moves if a later employer's weeks end on
// another day, and a line that has been closed has to stay so.
pub fn Entry.is_closed(self, through: Date?) -> Bool {
  through is some(date) and @date.day_number() <= date.day_number()
}

// Some or all of an entry's hours. `index` is the entry's place in its ledger, and `start` is how
// many of its hours come before these, which tells two equal halves apart.
pub data Part { index: Size, entry: Entry, start: Int, hours: Hours }

pub fn Part.whole(index: Size, entry: Entry) -> Part {
  Part { index, entry, start: 0, hours: entry.hours }
}

pub fn Part.side(self) -> Side { @entry.side() }

pub fn Part.is_split(self) -> Bool { @hours != @entry.hours }

pub fn Part.is_weekend_day(self) -> Bool { @side() == :logbook and @entry.date.weekday() >= 6 }

pub fn hours_on(parts: [Part], side: Side) -> Int {
  claim result >= 0

  parts.sum(part => if part.side() == side { part.hours } else { 0 })
}

pub fn hours_from(parts: [Part], source: Source) -> Int {
  claim result >= 0

  parts.sum(part => if part.entry.source == source { part.hours } else { 0 })
}

// How many hours one side says were worked. Paid leave isn't work.
pub fn figure_of(parts: [Part], side: Side) -> Int {
  claim 0 <= result <= hours_on(parts, side)

  match side {
    :logbook => hours_on(parts, :logbook)
    :timesheets => hours_from(parts, :worked)
  }
}

// The weeks that these parts fall in, from the earliest.
pub fn weeks_of(parts: [Part]) -> List<Date> {
  claim every part in parts { result.has(part.entry.week_ending) }
  claim every week in result { parts.any(part => part.entry.week_ending == week) }
  claim every week: Date { result.count_of(week) <= 1 }

  var weeks = List<Date>()
  for part in parts {
    if not weeks.has(part.entry.week_ending) { weeks.push(part.entry.week_ending) }
  }

  weeks.sorted_by(week => week.day_number())
}

pub fn is_one_week(parts: [Part]) -> Bool {
  parts.all(part => part.entry.week_ending == parts[0].entry.week_ending)
}

pub fn lines_in(all: [Entry], week: Date) -> List<Entry> {
  all.filter(it => it.week_ending == week)
}

pub fn in_week(parts: [Part], week_ending: Date) -> List<Part> {
  parts.filter(part => part.entry.week_ending == week_ending)
}

pub fn on_side(parts: [Part], side: Side) -> List<Part> {
  parts.filter(part => part.side() == side)
}

// How far the logbook is over the timesheets. It's negative if the logbook is under.
pub fn excess_of(parts: [Part]) -> Int {
  figure_of(parts, :logbook) - figure_of(parts, :timesheets)
}
