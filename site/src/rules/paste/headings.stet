// Reads a row of headings, to find which cell of the rows below it holds what.
import ../entries { Side }
import ../words { words_of }
import ./columns { BadRow, Columns, two_columns_of_hours }
import ./leave { leave_words }

const hours_words = ["hours", "hrs", "reg", "regular", "ot", "overtime", "total"]

// In these, the likeliest word comes first.
table date_words(side: Side) -> List<Str> {
  :logbook    => ["date", "day"]
  :timesheets => ["ending", "w/e", "w.e.", "week", "date", "period"]
}

table subject_words(side: Side) -> List<Str> {
  :logbook    => ["kind", "category", "process", "type", "work"]
  :timesheets => ["job", "project", "site", "customer"]
}

table remark_words(side: Side) -> List<Str> {
  :logbook    => ["note", "notes", "remarks", "description", "job"]
  :timesheets => ["code", "type", "earning", "memo", "note", "notes", "description"]
}

// Returns none if the row isn't a row of headings.
pub fn read_headings(cells: [Text], side: Side) -> Columns? {
  // Headings have no digits, so they can't be a line with a date or a figure.
  claim if succeeds and result is some(found) {
    found.date != found.hours
      and every cell in cells { not cell.bytes.any(byte => byte.is_digit()) }
  }

  if cells.any(cell => cell.bytes.any(byte => byte.is_digit())) { return none }
  date = try find_date(cells, side)
  hours = try find_heading(cells, hours_words)
  if date == hours { return none }  // That's a note, such as "regular day".
  if cells.count(cell => has_exact_word(cell, hours_words)) > 1 { fail two_columns_of_hours() }

  subject = find_subject(cells, side)
    else fail BadRow { message: "One of the headings has to be “{subject_words(side)[0]}”." }
  others = cells.map(cell => if cell == cells[subject] { "" } else { "{cell}" })
  remark = find_heading(others, remark_words(side))
  pay_codes = find_pay_codes(cells)
  Columns {
    date,
    subject,
    hours,
    hours_heading: cells[hours],
    more_hours: find_more_hours(cells, hours, taken: pay_codes + [date, subject, hours]),
    remark: remark else cells.size,
    pay_codes,
    count: cells.size,
    has_remark_heading: remark is not none,
    has_pay_code_heading: cells.any(cell => is_pay_code_heading(cell)),
    dates_start_weeks: is_start_date(cells[date]),
  }
}

// The subject and the date are chosen in the same way. The rivals are the headings that have one of
// the column's words. Each preference narrows them, unless it would leave none, and then the
// likeliest word wins.
fn find_subject(cells: [Text], side: Side) -> Size? {
  var rivals = cells.filter(cell => has_exact_word(cell, subject_words(side)))
  prefer(edit rivals, it => not has_substring(it, subject_decoys(side)))
  cells.find(rivals[try find_heading(rivals, subject_words(side))])
}

fn find_date(cells: [Text], side: Side) -> Size? {
  var rivals = cells.filter(cell => has_exact_word(cell, date_words(side)))
  prefer(edit rivals, it => not is_date_decoy(it, side))

  // A timesheet's date is the week's if there is one, and a pay period's only if there's no other.
  if side == :timesheets {
    prefer(
      edit rivals,
      it => has_unpunctuated_word(it, ["week", "wk"]) or has_exact_word(it, ["w/e", "w.e."]),
    )
    prefer(edit rivals, it => not has_unpunctuated_word(it, ["period"]))
    if rivals.any(it => is_end_date(it)) { prefer(edit rivals, it => not is_start_date(it)) }
  }

  cells.find(rivals[try find_heading(rivals, date_words(side))])
}

fn prefer(edit rivals: List<Text>, is_better: pure fn(Text) -> Bool) {
  if rivals.any(is_better) { rivals.retain(is_better) }
}

// The first heading that has the likeliest of these words.
fn find_heading(cells: [Text], words: [Str]) -> Size? {
  for word in words {
    if cells.find_where(cell => has_exact_word(cell, [word])) is some(at) { return at }
  }

  none
}

// A decoy has one of a column's words, but is probably about something else.
table subject_decoys(side: Side) -> List<Str> {
  :logbook    => ["date", "hours", "job type", "of job", "project", "site", "note", "description"]
  :timesheets => ["date", "hours"]
}

fn is_date_decoy(heading: Str, side: Side) -> Bool {
  if has_substring(heading, [
    "pay date", "paid", "check", "signed", "approved", "entered", "hire",
  ]) {
    return true
  }

  // A timesheet has more, such as "Week #", which would otherwise beat a pay period's date.
  side == :timesheets
    and (has_substring(heading, ["#", "day of", "year to", "payment", "submitted", "printed"])
      or has_unpunctuated_word(heading, ["no", "num", "number"])
      or has_exact_word(heading, hours_words))
}

fn is_start_date(heading: Str) -> Bool {
  has_substring(heading, ["week of", "start", "begin", "commenc", "from"])
    and not has_unpunctuated_word(heading, ["end", "ending"])
}

fn is_end_date(heading: Str) -> Bool {
  has_unpunctuated_word(heading, [
    "end", "ends", "ended", "ending", "finish", "to", "thru", "through",
  ]) or has_exact_word(heading, ["w/e", "w.e."])
}

// These are too vague to choose a column by, since "St" may be a state.
const hints_of_hours: List<Str> = leave_words + [
  "hours", "hour", "hrs", "hr", "reg", "regular", "st", "straight", "ot", "overtime", "dt",
  "double", "doubletime",
]

// The other columns that may hold hours. Beside overtime, any of them may.
fn find_more_hours(cells: [Text], hours: Size, taken: [Size]) -> List<Size> {
  is_overtime = has_unpunctuated_word(cells[hours], ["ot", "overtime"])
  var found = List<Size>()
  for at, cell in cells {
    if taken.has(at) or cell.has('$') or has_unpunctuated_word(cell, ["rate", "wage", "per"]) {
      continue
    }

    if is_overtime or has_unpunctuated_word(cell, hints_of_hours) { found.push(at) }
  }

  found
}

// A vaguer heading, such as "Code", counts only if there's none that plainly means the pay code.
fn find_pay_codes(cells: [Text]) -> List<Size> {
  var plain = List<Size>(), vague = List<Size>()
  for at, cell in cells {
    if is_pay_code_heading(cell) {
      plain.push(at)
    } else if has_substring(cell, ["code", "type", "earning"]) and not is_about_the_job(cell) {
      vague.push(at)
    }
  }

  if plain.is_empty() { vague } else { plain }
}

fn is_pay_code_heading(heading: Str) -> Bool {
  words_of(heading).join("") is "paycode" | "paytype" | "earningcode" | "earningscode"
}

fn is_about_the_job(heading: Str) -> Bool {
  has_substring(heading, ["cost"]) or has_substring(heading, subject_words(:timesheets))
}

// There are three ways to match a heading, from the strictest to the loosest. None minds capitals.

// Words are parted by spaces alone, so "W/E" has "w/e", and "Hrs." doesn't have "hrs".
fn has_exact_word(heading: Str, words: [Str]) -> Bool {
  lowered = heading.lower_ascii()
  lowered.words().list().any(word => words.has(word))
}

// Only letters count, so "Hrs." has "hrs", "OT_Hours" has "ot", and "O/T" is "ot".
fn has_unpunctuated_word(heading: Str, words: [Str]) -> Bool {
  written = words_of(heading)
  words.any(word => written.has(word) or written.join("") == word)
}

// It may be part of a word, so "Commencing" has "commenc".
fn has_substring(heading: Str, texts: [Str]) -> Bool {
  texts.any(text => heading.lower_ascii().contains(text))
}
