// Puts a dispute into words: what seems to have happened, what to ask, and how it might be settled.
import ./dates { day_name, month_and_day, short_date }
import ./decision { Verdict }
import ./disputes { Dispute }
import ./entries { Part, excess_of, hours_from, on_side }
import ./hours { in_words }
import ./program { Kind }
import ./reasons { Reason }
import ./wording { listed, weeks_ending }

pub table title_of(reason: Reason) -> Text {
  :agreement          => "The totals agree"
  :paid_leave         => "Paid leave"
  :duplicate          => "Entered twice"
  :slipped_date(_, _) => "Slipped date"
  :class_time(_)      => "Class logged as work"
  :weekend(_)         => "Weekend not paid"
  :no_timesheet       => "Missing timesheet"
  :lunch_breaks       => "Lunch breaks logged"
  :swapped_digits     => "Swapped digits"
  :rounding           => "Rounding"
  :unlogged_day(_)    => "Day not logged"
  :not_logged         => "Hours not logged"
  :unexplained        => "No clear reason"
}

pub fn explanation(dispute: Dispute, with_year: Bool) -> Text {
  gap = in_words(excess_of(dispute.parts).abs())
  first = dispute.parts[0].entry
  match dispute.reason {
    :agreement => "Both records have the same hours, but they haven't been joined."
    :paid_leave => "Leave is paid, but its {in_words(dispute.parts.sum(it => it.hours))} can't count as training."
    :duplicate =>
      "A line for {short_date(first.date)} repeats an earlier one in the {first.side().name}."
    :slipped_date(day, to_week) => "Both weeks would agree if the {in_words(day.hours)} dated {short_date(day.date)} moved to the {weeks_ending([to_week], with_year)}."
    :class_time(day) =>
      "The entry for {short_date(day.date)} reads “{day.remark}”, and wasn't paid."
    :weekend(day) => "The logbook has {gap} on {day_name(day.date)}, {month_and_day(day.date)}. Payroll may have missed a call-out."
    :no_timesheet => "No timesheet line is left to cover these days. One may not have been sent."
    :lunch_breaks => "The logbook is over by half an hour a day, the length of an unpaid lunch."
    :swapped_digits => "The week agrees if the two digits of a timesheet figure change places."
    :rounding => "The difference is only {gap}, so one side probably rounded."
    :unlogged_day(date) => "The employer paid {gap} more than was logged, and the logbook is blank for {short_date(date)}."
    :not_logged => "The employer paid {gap}, and no logbook entry is left to match."
    :unexplained => "The records differ by {gap}, which fits none of the usual slips."
  }
}

// What to ask on the phone.
pub fn question(dispute: Dispute) -> Text {
  parts = dispute.parts
  jobs = listed(Set.of(on_side(parts, :timesheets).map(it => it.entry.job)).keys())
  days = listed(Set.of(on_side(parts, :logbook).map(it => month_and_day(it.entry.date))).keys())
  match dispute.reason {
    :duplicate => "Ask the foreman whether these hours were worked once or twice."
    :slipped_date(day, _) =>
      "Ask the apprentice when the work dated {month_and_day(day.date)} was done."
    :unlogged_day(date) =>
      "Ask the foreman at {jobs} what kind of work was done on {month_and_day(date)}."
    _ if excess_of(parts) < 0 => "Ask the foreman at {jobs} what kind of work the extra hours were."
    else => "Ask payroll how many hours were worked on {days}."
  }
}

// There's a suggestion only where the records themselves point to an answer.
pub fn suggestion(dispute: Dispute) -> Verdict? {
  adjusted = main_kind(dispute.parts)
  match dispute.reason {
    :agreement => Verdict { ruling: :joined }
    :slipped_date(_, _) => Verdict { ruling: :joined, note: "One day is dated in the wrong week." }
    :paid_leave => Verdict { ruling: :rejected, note: "Paid leave is not training." }
    :duplicate => Verdict { ruling: :rejected, note: "Entered twice." }
    :class_time(day) =>
      by_timesheets(dispute, day.kind() else adjusted, "Class time is not work on the job.")
    :lunch_breaks => by_timesheets(dispute, adjusted, "Unpaid lunch breaks were logged as work.")
    :rounding => by_timesheets(dispute, adjusted, "The difference is rounding.")
    :weekend(_) | :no_timesheet | :swapped_digits | :unlogged_day(_) | :not_logged | :unexplained =>
      none
  }
}

fn by_timesheets(dispute: Dispute, adjusted: Kind, note: Str) -> Verdict {
  has_timesheet = dispute.parts.any(part => part.side() == :timesheets)
  Verdict { ruling: if has_timesheet { :accepted(:timesheets) } else { :rejected }, adjusted, note }
}

// The kind with the most hours logged or, on a tie, the one that comes first. Parts go by date.
pub fn main_kind(parts: [Part]) -> Kind {
  claim every part in parts {
    if part.entry.kind() is some(kind) {
      hours_from(parts, :logged(kind)) <= hours_from(parts, :logged(result))
    }
  }

  parts.filter_map(part => part.entry.kind()).max_by(kind => hours_from(parts, :logged(kind)))
    else :other
}
