// What a row is read as.
import time { Date }
import ../entries { Entry, Side, Source }
import ../hours { Hours }

// A line as its own record gives it. It becomes an `Entry` once it's put in a week, which takes the
// dates of all the timesheets.
pub data Line { source: Source, date: Date, hours: Hours, job: Text = "", remark: Text = "" }

pub fn Line.in_week(self, week_ending: Date) -> Entry {
  claim Line.of(result) == self and result.week_ending == week_ending

  Entry { source: @source, date: @date, week_ending, hours: @hours, job: @job, remark: @remark }
}

// The line that an entry was made from.
pub fn Line.of(entry: Entry) -> Line {
  Line {
    source: entry.source,
    date: entry.date,
    hours: entry.hours,
    job: entry.job,
    remark: entry.remark,
  }
}

pub fn Line.side(self) -> Side {
  if @source is :logged(_) { :logbook } else { :timesheets }
}
