// Tells a line that adds up others from an entry.
import ../dates { read_date }
import ../entries { Side }
import ../words { words_of }
import ./columns { BadRow, Columns, cell_at }

// Whether this is a total that can be skipped, given its `first` cell that isn't blank. One that
// has a date is refused, since it could be an entry for a job of that name.
pub fn is_total_row(first: Str, cells: [Text], layout: Columns) -> Bool {
  if first.trim().lower_ascii() is not "total" | "totals" | "subtotal" | "grand total" {
    return false
  }

  if read_date(cell_at(cells, layout.date)) is not none { fail doubtful_total(first) }
  true
}

// A subtotal may keep its date, and say what it is in place of the job or the pay code.
pub fn refuse_subtotal(side: Side, cells: [Text], layout: Columns) {
  if total_label(side, cells, layout) is some(label) { fail doubtful_total(label) }
}

fn total_label(side: Side, cells: [Text], layout: Columns) -> Text? {
  subject = cell_at(cells, layout.subject)
  if subject.is_empty() { return copy cells.first_where(cell => names_total(cell)) }
  if names_total(subject) { return subject }

  // A logbook's fourth column is only a note.
  if side == :logbook and layout.hours_heading is none { return none }
  copy layout.pay_codes.map(at => cell_at(cells, at)).first_where(code => names_total(code))
}

// As in "Weekly total", "Total hours" or "Total for Mercy". A job can be at Total Wine.
fn names_total(cell: Str) -> Bool {
  words = words_of(cell)
  at = words.find_where(word => word is "total" | "totals" | "subtotal") else return false
  (words.get(at + 1) else "") is "" | "for" | "hours" | "hrs" | "week" | "this"
}

fn doubtful_total(label: Str) -> BadRow {
  BadRow { message: "This could be a total or an entry. Take it out, or reword “{label.trim()}”." }
}
