// Short ways to write entries for tests. A date is a day of July 2026, whose 6th is a Monday.
import time { Date }
import ./dates { days_after, week_ending }
import ./decision { Verdict }
import ./entries { Entry, Part, Side, Source }
import ./hours { Hours }
import ./program { Kind }

pub fn july(day: Int) -> Date { days_after(Date { year: 2026, month: 6, day: 30 }, day) }

pub fn logged(day: Int, kind: Kind, hours: Hours, remark: Str = "") -> Entry {
  date = july(day)
  Entry { source: :logged(kind), date, week_ending: week_ending(date, 7), hours, remark }
}

pub fn paid(sunday: Int, hours: Hours, job: Str = "Mercy Clinic", remark: Str = "") -> Entry {
  Entry { source: :worked, date: july(sunday), week_ending: july(sunday), hours, job, remark }
}

pub fn holiday(sunday: Int) -> Entry {
  Entry { ..paid(sunday, 8_00, job: "Holiday"), source: :leave }
}

pub fn whole_parts(entries: [Entry]) -> List<Part> {
  List.filled_by(entries.size, index => Part.whole(index, entries[index]))
}

pub fn accept(side: Side, adjusted: Kind = :other) -> Verdict {
  Verdict { ruling: :accepted(side), adjusted, note: "Phoned." }
}

// Generated entries come from few days and figures, so that they often collide and agree.
pub type SampleDay = Int where 6 <= it <= 26
pub type Shifts = Int where 1 <= it <= 3
pub data Jotting { source: Source, day: SampleDay, shifts: Shifts }

pub fn Jotting.entry(self) -> Entry {
  week = week_ending(july(@day), 7)
  date = if @source is :logged(_) { july(@day) } else { week }
  Entry { source: @source, date, week_ending: week, hours: @shifts * 4_00 }
}
