import ./files { ApprenticeFile }
import ./helpers { accept, apprentice_a, july, june, misdated, reviewed }

fn late_in(side: Side, text: Str) -> List<Int> {
  var file = ApprenticeFile(reviewed(apprentice_a()))
  file.grant(july(1))
  changes_to_closed(side, text, file.grants).late
}

expect changes_to_closed(:logbook, "3/7/26, Conduit, 6", []) == Changes {}
expect late_in(:logbook, apprentice_a().logbook) == []
expect late_in(:logbook, "Date, Kind, Hours\n\n6/14/26, Wire, 1\n6/15/26, Wire, 1") == [3]

expect late_in(:logbook, "1/5/26, Conduit, 8, \"two\nlines\"\n1/6/26, Conduit, 9\n1/7/26, Wire, 8")
  == [3, 4]

expect late_in(:logbook, "1/5/26, Conduit, 8\n1/5/26, Conduit, 8") == [2]
expect late_in(:logbook, "1/5/26, Conduit, 8, night shift\n1/5/26, Conduit, 8") == [1]

expect late_in(:timesheets, "6/14/26, Mercy, 40, REG\n6/14/26, Mercy, 6, OT\n6/21/26, Mercy, 6")
  == [2]

expect late_in(
  :timesheets,
  "Week of, Job, Hours\n6/8/26, Mercy, 40\n6/8/26, Depot, 4\n6/9/26, Depot, 4",
) == [3]

test "a day that a raise had on her word is missed just if the paste goes back that far" {
  var review = reviewed(misdated("6/15/26", "6/13/26"))
  review.ledger.settle([review.ledger.open[0]], accept(:logbook))
  var file = ApprenticeFile(review)
  file.grant(july(1))
  (logbook, is_missed) = each(
    (apprentice_a().logbook, true),
    ("6/11/26, Other, 8\n6/15/26, Other, 8", true),
    (review.records.logbook, false),
    ("3/7/26, Conduit, 6\n6/15/26, Other, 8", false),
  )

  gone = changes_to_closed(:logbook, logbook, file.grants).gone.map(it => it.date)
  expect gone == if is_missed { [june(13)][..] } else { [] }
}
