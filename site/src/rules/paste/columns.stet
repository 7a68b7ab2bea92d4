// Which cell of a pasted row holds what, and how to get at it.

// `subject` is the kind of work in a logbook, and the job in a timesheet. Rows that have no
// headings above them are in the order given here.
pub data Columns {
  date: Size = 0,
  subject: Size = 1,
  hours: Size = 2,
  hours_heading: Text? = none,
  more_hours: List<Size> = [],
  remark: Size = 3,
  pay_codes: List<Size> = [3],
  count: Size = 4,
  has_remark_heading: Bool = false,
  has_pay_code_heading: Bool = false,
  dates_start_weeks: Bool = false,
}

pub data BadRow { message: Text }

pub fn two_columns_of_hours() -> BadRow {
  BadRow { message: "There's more than one column of hours. Keep one, with all the hours worked." }
}

pub fn too_many_cells() -> BadRow {
  BadRow {
    message: "This has more cells than there are headings. Take the commas out of its text.",
  }
}

pub fn cell_at(cells: [Text], at: Size) -> Text { cells.get(at)?.trim() else "" }

// Where a column's cell may have got to, if commas in some text before it gave the row too many.
pub fn Columns.pushed_along(self, cells: [Text], at: Size) -> [Text] {
  if cells.size <= @count { cells[..0] } else { cells[at + 1..at + 1 + cells.size - @count] }
}

// Text that comes last may have had commas in it, which split it into further cells.
pub fn Columns.text_at(self, cells: [Text], at: Size) -> Text {
  if at + 1 < @count or at >= cells.size { return cell_at(cells, at) }
  cells[at..].map(cell => cell.trim()).filter(cell => not cell.is_empty()).join(", ")
}
