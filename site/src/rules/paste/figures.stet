// Reads a line's hours, and refuses it if any other cell may hold some too.
import ../hours { Hours, read_hours }
import ./columns { BadRow, Columns, cell_at, too_many_cells, two_columns_of_hours }

// Returns none for a line of no hours, such as a day off.
pub fn hours_of_row(cells: [Text], layout: Columns) -> Hours? {
  claim if succeeds { read_hours(cell_at(cells, layout.hours)) == (result else 0) }

  if layout.more_hours.any(at => looks_like_hours(cell_at(cells, at))) {
    fail two_columns_of_hours()
  }

  if layout.remark < layout.hours
      and layout.pushed_along(cells, layout.hours).any(cell => looks_like_hours(cell)) {
    fail too_many_cells()
  }

  if has_stray_figure(cells, layout) {
    fail BadRow { message: "There are two figures for the hours. Write one, such as 7.5." }
  }

  hours_in(cell_at(cells, layout.hours))
}

fn hours_in(cell: Str) -> Hours? {
  if cell.is_empty() { fail BadRow { message: "The hours are missing." } }
  hundredths = read_hours(cell)
    else fail BadRow { message: "“{cell}” isn't a number of hours such as 7.5 or 7.33." }
  if hundredths == 0 { return none }
  Hours.of(hundredths) else fail BadRow { message: "The hours have to be from 0 to 168." }
}

// A number after the hours, under no heading, may be overtime or the end of "7,5".
fn has_stray_figure(cells: [Text], layout: Columns) -> Bool {
  next = layout.hours + 1
  is_unnamed = next >= layout.count or (next == layout.remark and not layout.has_remark_heading)
  filled =
    cells[min(next, cells.size)..].first_where(it => not it.is_blank() and read_hours(it) != 0)
  is_unnamed and filled is some(cell) and read_hours(cell) is some(1..=99_00)
}

// That includes 7:20, which can't be read exactly.
fn looks_like_hours(cell: Str) -> Bool { read_hours(cell.replace(":", ".")) is some(1..=168_00) }
