// Ways to read and work the page, for its tests.
import test_tabs { BrowserTab, css }

// Each row of a table, with its cells that aren't empty.
pub fn rows_of(tab: BrowserTab, table: Str) -> List<Text> {
  var rows = List<Text>()
  for row in 1..=tab.count(css("{table} tbody tr")) {
    cells = tab.texts(css("{table} tbody tr:nth-child({row}) > *"))
    rows.push(cells.filter(cell => not cell.is_empty()).join(" | "))
  }

  rows
}
