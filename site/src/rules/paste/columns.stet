// Finds which cell of a pasted row holds what.
import ../entries { Side }
import ../words { words_of }
import ./leave { leave_words }

// `subject` is the kind of work in a logbook, and the job in a timesheet. Rows that have no
// headings above them are in the order given here.
pub data Columns {
  date: Size = 0,
  subject: Size = 1,
  hours: Size = 2,
  hours_heading: Text? = none,
  more_hours: List<Size> = [],
  remark: Size = 3,
  pay_codes: List<Size> = [3],
  count: Size = 4,
  has_remark_heading: Bool = false,
  has_pay_code_heading: Bool = false,
  dates_start_weeks: Bool = false,
}

pub data BadRow { message: Text }

pub fn two_columns_of_hours() -> BadRow {
  BadRow { message: "There's more than one column of hours. Keep one, with all the hours worked." }
}

pub fn too_many_cells() -> BadRow {
  BadRow {
    message: "This has more cells than there are headings. Take the commas out of its text.",
  }
}

const hours_words = ["hours", "hrs", "reg", "regular", "ot", "overtime", "total"]

// In these, the likeliest word comes first.
table date_words(side: Side) -> List<Str> {
  :logbook    => ["date", "day"]
  :timesheets => ["ending", "w/e", "w.e.", "week", "date", "period"]
}

table subject_words(side: Side) -> List<Str> {
  :logbook    => ["kind", "category", "process", "type", "work"]
  :timesheets => ["job", "project", "site", "customer"]
}

table remark_words(side: Side) -> List<Str> {
  :logbook    => ["note", "notes", "remarks", "description", "job"]
  :timesheets => ["code", "type", "earning", "memo", "note", "notes", "description"]
}

// A heading with one of these in it is probably about something else, and is a last resort.
const date_decoys = ["pay date", "paid", "check", "signed", "approved", "entered", "hire"]

table subject_decoys(side: Side) -> List<Str> {
  :logbook    => ["date", "hours", "job type", "of job", "project", "site", "note", "description"]
  :timesheets => ["date", "hours"]
}

// Returns none if the row isn't a row of headings.
pub fn read_headings(cells: [Text], side: Side) -> Columns? {
  // Headings have no digits, so they can't be a line with a date or a figure.
  claim if succeeds and result is some(found) {
    found.date != found.hours
      and every cell in cells { not cell.bytes.any(byte => byte.is_digit()) }
  }

  if cells.any(cell => cell.bytes.any(byte => byte.is_digit())) { return none }
  date = try find_date(cells, side)
  hours = try find_heading(cells, hours_words)
  if date == hours { return none }  // That's a note, such as "regular day".
  if cells.count(cell => has_word(cell, hours_words)) > 1 { fail two_columns_of_hours() }

  subject = find_likeliest(cells, subject_words(side), subject_decoys(side))
    else fail BadRow { message: "One of the headings has to be “{subject_words(side)[0]}”." }
  others = cells.map(cell => if cell == cells[subject] { "" } else { "{cell}" })
  remark = find_heading(others, remark_words(side))
  pay_codes = find_pay_codes(cells)
  Columns {
    date,
    subject,
    hours,
    hours_heading: cells[hours],
    more_hours: find_more_hours(cells, hours, taken: pay_codes + [date, subject, hours]),
    remark: remark else cells.size,
    pay_codes,
    count: cells.size,
    has_remark_heading: remark is not none,
    has_pay_code_heading: cells.any(cell => is_pay_code_heading(cell)),
    dates_start_weeks: is_start_date(cells[date]),
  }
}

// A timesheet's date is the week's if there is one, and a pay period's only if there's no other.
fn find_date(cells: [Text], side: Side) -> Size? {
  if side == :logbook { return find_likeliest(cells, date_words(side), date_decoys) }

  var rivals = cells.filter(cell => has_word(cell, date_words(side)))
  prefer(edit rivals, it => not has_text(it, date_decoys) and not is_beside_the_point(it))
  prefer(edit rivals, it => mentions(it, ["week", "wk"]) or has_word(it, ["w/e", "w.e."]))
  prefer(edit rivals, it => not mentions(it, ["period"]))
  if rivals.any(it => is_end_date(it)) { prefer(edit rivals, it => not is_start_date(it)) }
  cells.find(rivals[try find_heading(rivals, date_words(side))])
}

fn prefer(edit headings: List<Text>, is_better: pure fn(Text) -> Bool) {
  if headings.any(is_better) { headings.retain(is_better) }
}

// These would otherwise beat a pay period's date, though they don't say when the work was done.
fn is_beside_the_point(heading: Str) -> Bool {
  has_text(heading, ["#", "day of", "year to", "payment", "submitted", "printed"])
    or mentions(heading, ["no", "num", "number"])
    or has_word(heading, hours_words)
}

fn is_start_date(heading: Str) -> Bool {
  has_text(heading, ["week of", "start", "begin", "commenc", "from"])
    and not mentions(heading, ["end", "ending"])
}

fn is_end_date(heading: Str) -> Bool {
  mentions(heading, ["end", "ends", "ended", "ending", "finish", "to", "thru", "through"])
    or has_word(heading, ["w/e", "w.e."])
}

// These are too vague to choose a column by, since "St" may be a state.
const hints_of_hours: List<Str> = leave_words + [
  "hours", "hour", "hrs", "hr", "reg", "regular", "st", "straight", "ot", "overtime", "dt",
  "double", "doubletime",
]

// The other columns that may hold hours. Beside overtime, any of them may.
fn find_more_hours(cells: [Text], hours: Size, taken: [Size]) -> List<Size> {
  is_overtime = mentions(cells[hours], ["ot", "overtime"])
  var found = List<Size>()
  for at, cell in cells {
    if taken.has(at) or cell.has('$') or mentions(cell, ["rate", "wage", "per"]) { continue }
    if is_overtime or mentions(cell, hints_of_hours) { found.push(at) }
  }

  found
}

// Unlike `has_word`, this sees through punctuation, as in "Hrs." or "O/T".
fn mentions(heading: Str, words: [Str]) -> Bool {
  written = words_of(heading)
  words.any(word => written.has(word) or written.join("") == word)
}

// A vaguer heading, such as "Code", counts only if there's none that plainly means the pay code.
fn find_pay_codes(cells: [Text]) -> List<Size> {
  var plain = List<Size>(), vague = List<Size>()
  for at, cell in cells {
    if is_pay_code_heading(cell) {
      plain.push(at)
    } else if has_text(cell, ["code", "type", "earning"]) and not is_about_the_job(cell) {
      vague.push(at)
    }
  }

  if plain.is_empty() { vague } else { plain }
}

fn is_pay_code_heading(heading: Str) -> Bool {
  words_of(heading).join("") is "paycode" | "paytype" | "earningcode" | "earningscode"
}

fn is_about_the_job(heading: Str) -> Bool {
  has_text(heading, ["cost"]) or has_text(heading, subject_words(:timesheets))
}

fn find_likeliest(cells: [Text], words: [Str], decoys: [Str]) -> Size? {
  likely = cells.map(cell => if has_text(cell, decoys) { "" } else { "{cell}" })
  find_heading(likely, words) else find_heading(cells, words)
}

fn find_heading(cells: [Text], words: [Str]) -> Size? {
  for word in words {
    if cells.find_where(cell => has_word(cell, [word])) is some(at) { return at }
  }

  none
}

fn has_word(cell: Str, words: [Str]) -> Bool {
  lowered = cell.lower_ascii()
  lowered.words().list().any(word => words.has(word))
}

fn has_text(cell: Str, texts: [Str]) -> Bool {
  texts.any(text => cell.lower_ascii().contains(text))
}

pub fn cell_at(cells: [Text], at: Size) -> Text { cells.get(at)?.trim() else "" }

// Where a column's cell may have got to, if commas in some text before it gave the row too many.
pub fn Columns.pushed_along(self, cells: [Text], at: Size) -> [Text] {
  if cells.size <= @count { cells[..0] } else { cells[at + 1..at + 1 + cells.size - @count] }
}

// Text that comes last may have had commas in it, which split it into further cells.
pub fn Columns.text_at(self, cells: [Text], at: Size) -> Text {
  if at + 1 < @count or at >= cells.size { return cell_at(cells, at) }
  cells[at..].map(cell => cell.trim()).filter(cell => not cell.is_empty()).join(", ")
}
