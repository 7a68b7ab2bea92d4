// Turns a paste into strict CSV, telling a ditto mark from the start of a quotation.
import csv { Separator }

// These are the ones that `csv.guess_separator` chooses from.
pub const separators: List<Separator> = [',', '\t', ';', '|']

// A paste's lines, as its box numbers them.
pub fn lines_of(text: Str) -> List<Text> {
  plain = text.trim_prefix("\u{feff}").replace("\r\n", "\n").replace("\r", "\n")
  plain.lines().map(line => "{line}")
}

// A row begins on `line`, and a quoted cell may run on below it. A broken row stands for all that
// follows a quotation mark that's out of place.
pub data Row {
  line: Size,
  fields: List<Text> = [],
  separator: Separator = ',',
  is_broken: Bool = false,
}

pub fn rows_of(lines: [Text]) -> List<Row> {
  (strict, separator) = strict_csv(lines)
  var reader = csv.reader(strict, separator), rows = List<Row>()
  loop {
    has_row = reader.next() catch error {
      // Text after a quotation is found where that closes, which may be lines below its start.
      line = if error.kind == :text_after_quote { reader.line } else { error.line }
      return rows + [Row { line, is_broken: true }]
    }

    if not has_row { return rows }
    rows.push(Row { line: reader.line, fields: reader.row, separator })
  }
}

// Tab can't be typed in the box, so a line that's added to a spreadsheet's rows has commas.
pub fn Row.cells(self) -> List<Text> {
  if @fields is [line] { line.split(',').list().map(cell => "{cell}") } else { copy @fields }
}

pub fn Row.is_cut_at_commas(self) -> Bool { @separator == ',' or @fields.size == 1 }

// Each line keeps its number.
fn strict_csv(lines: [Text]) -> (Text, Separator) {
  // A title can throw the guess off, and a ditto mark would hide lines from it.
  first = lines.find_where(line => pieces_of(line, separators).size > 1) else 0
  separator = csv.guess_separator(with_dittos_quoted(lines[first..], separators))
  leniency = csv.Leniency { quotes: :allow_bare, trim_around_quotes: true }
  (csv.repair(with_dittos_quoted(lines, [separator]), separator, leniency), separator)
}

// Writes each cell that's only a quotation mark as CSV would, so that it opens no quotation.
fn with_dittos_quoted(lines: [Text], between: [Separator]) -> Text {
  var text = "", is_in_quotation = false, heading_count = 0
  for line in lines {
    pieces = pieces_of(line, between)
    if not is_in_quotation and pieces.size >= 3 and not line.bytes.any(byte => byte.is_digit()) {
      heading_count = pieces.size
    }

    fits_headings = pieces.size == heading_count
    for at, piece in pieces {
      if not is_in_quotation and is_ditto(piece, pieces[at + 1..], fits_headings) {
        text.add(piece.written.replace(`"`, `""""`))
        continue
      }

      text.add(piece.written)
      if piece.has_odd_quotes() and (is_in_quotation or piece.content.starts_with(`"`)) {
        is_in_quotation = not is_in_quotation
      }
    }

    text.push('\n')
  }

  text
}

// A line's text up to a separator. `content` leaves out that separator and the spaces around it.
data Piece { written: Str, content: Str }

fn Piece.has_odd_quotes(self) -> Bool { @content.count(`"`) % 2 == 1 }

fn pieces_of(line: Str, between: [Separator]) -> List<Piece> {
  var pieces = List<Piece>(), rest = line
  while rest.bytes.find_where(byte => between.any(it => it == byte)) is some(end) {
    pieces.push(Piece { written: rest[..end + 1], content: rest[..end].trim() })
    rest = rest[end + 1..]
  }

  pieces.push(Piece { written: rest, content: rest.trim() })
  pieces
}

// A quotation may begin with a comma, as ", then level 2" does, if it closes on the same line. But
// where that would leave a heading with no cell, it's a ditto mark and then a size in inches.
fn is_ditto(piece: Piece, later: [Piece], fits_headings: Bool) -> Bool {
  if piece.content != `"` { return false }
  next = later.first_where(it => it.has_odd_quotes()) else return true
  is_closed = next.content.ends_with(`"`) and not next.content.starts_with(`"`)
  fits_headings or not (piece.written.ends_with(",") and is_closed)
}
