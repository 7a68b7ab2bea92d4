// When two lines count as the same. The page asks that for three reasons, and each ignores
// something else. The date, the hours, the job and the kind of work or leave always count.
//
// 1. Has a new paste changed a line? `reads_the_same` ignores only a timesheet's pay code. A
//    logbook's note counts, since it can name a job or a class, and so does the line's week.
// 2. Does a line repeat another in its paste? `is_copy`, in repeats.stet, ignores the note too.
// 3. Did a raise have a closed line? closed_lines.stet compares each as a `Line`, which has no
//    week, since a later timesheet can move that. What's left over it compares `without_remark`.
import ./entries { Entry, Part }
import ./paste/lines { Line }

// Once a line is known to be work or leave, no decision rests on the text of its pay code.
pub fn without_pay_code(entry: Entry) -> Entry {
  claim Entry { ..result, remark: entry.remark } == entry
  claim result.remark == if entry.source is :logged(_) { entry.remark } else { "" }

  if entry.side() == :timesheets { Entry { ..entry, remark: "" } } else { entry }
}

pub fn reads_the_same(one: Entry, other: Entry) -> Bool {
  without_pay_code(one) == without_pay_code(other)
}

// Line for line, in order.
pub fn all_read_the_same(ones: [Entry], others: [Entry]) -> Bool {
  ones.map(it => without_pay_code(it)) == others.map(it => without_pay_code(it))
}

// Some hours of a line, in a form that's equal from one paste to the next if the line reads the
// same. A `Part` isn't, since its line's place in the ledger moves.
pub data Piece { line: Entry, start: Int, hours: Int }

pub fn piece_of(part: Part) -> Piece {
  Piece { line: without_pay_code(part.entry), start: part.start, hours: part.hours }
}

// A closed line whose note or pay code was reworded is still the one that its raise had.
pub fn without_remark(line: Line) -> Line { Line { ..line, remark: "" } }

// The same hours of lines that read the same, wherever they stand in their pastes.
pub spec fn is_alike(one: Part, other: Part) -> Bool {
  without_pay_code(one.entry) == without_pay_code(other.entry)
    and one.start == other.start
    and one.hours == other.hours
}

pub spec fn are_alike(ones: [Part], others: [Part]) -> Bool {
  ones.size == others.size and every i, one in ones { is_alike(one, others[i]) }
}
