// Tells paid leave from work, in a timesheet's line.
import ../words { words_of }
import ./columns { Columns, cell_at, too_many_cells }
import ./quoting { Row }

// These mean leave in a pay code, and also by themselves as a job, a note or the hours' heading.
// A column that's headed with one may hold hours, so headings.stet looks for them too.
pub const leave_words: List<Str> = ["holiday", "hol", "vacation", "vac", "sick", "pto", "leave"]

// A pay code has three more, which mean nothing anywhere else. So a job can be named Personal.
const leave_codes: List<Str> = leave_words + ["bereavement", "jury", "personal"]

// One of these makes a pay code work, whatever else it has, as in "Holiday OT".
const work_codes = ["reg", "regular", "ot", "overtime", "worked"]

pub fn is_leave(row: Row, cells: [Text], layout: Columns) -> Bool {
  if names_leave(cell_at(cells, layout.subject)) { return true }
  if layout.hours_heading is some(heading) and names_leave(heading) { return true }
  for at in layout.pay_codes {
    if means_leave(layout.text_at(cells, at)) { return true }

    // After a comma, "worked" may be the rest of the pay code. After a tab, it's another column.
    if not row.is_cut_at_commas() and means_leave(cell_at(cells, at)) { return true }

    // The date and the hours were in their places, so only text after both can have moved it.
    if at > max(layout.date, layout.hours) + 1
        and layout.pushed_along(cells, at).any(cell => means_leave(cell)) {
      fail too_many_cells()
    }
  }

  // Unless it's plain which column has the pay code, it may be in any.
  if layout.has_pay_code_heading
      or layout.pay_codes.any(at => means_work(layout.text_at(cells, at))) {
    return false
  }

  any at in 0..max(layout.count, layout.remark + 1) { names_leave(layout.text_at(cells, at)) }
}

fn means_work(pay_code: Str) -> Bool { words_of(pay_code).any(word => work_codes.has(word)) }

fn means_leave(pay_code: Str) -> Bool {
  words_of(pay_code).any(word => leave_codes.has(word)) and not means_work(pay_code)
}

// All of a job's name or a note has to be about leave, since a job can be at the Holiday Inn.
fn names_leave(cell: Str) -> Bool {
  words = words_of(cell)
    .filter(word => word is not "paid" | "pay" | "day" | "days" | "time" | "hours" | "hrs")
  not words.is_empty() and words.all(word => leave_words.has(word))
}
