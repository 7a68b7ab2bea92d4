// Ways to write a paste, and to see how it was read.
import ../entries { Source }
import ./reading { read_records }

pub fn problems_in(logbook: Str, timesheets: Str = "") -> List<Text> {
  read_records(logbook, timesheets).problems.map(it => "{it.line}: {it.message}")
}

// Lays out columns, each with its heading first, in the order of their places.
pub fn pasted_from(columns: [(u8, List<Text>)], separator: Str = ",") -> Text {
  ordered = columns.sorted_by(it => it.0)
  List.filled_by(columns[0].1.size, row => ordered.map(it => it.1[row]).join(separator)).join("\n")
}

// Whether 8 hours at Mercy are work or leave, with these further headings and cells.
pub fn sources_under(headings: Str, cells: Str) -> List<Source> {
  text = "Week ending,Job,Hours,{headings}\n7/12/26,Mercy,8,{cells}"
  read_records("", text).entries.map(it => it.source)
}
