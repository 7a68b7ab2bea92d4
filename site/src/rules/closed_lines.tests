import ./dates { days_after, read_date }
import ./decision { Verdict }
import ./entries { in_week, weeks_of }
import ./files { ApprenticeFile }
import ./helpers { accept, apprentice_a, july, june, misdated, reviewed }
import ./review { Records }

fn late_in(side: Side, text: Str) -> List<Int> {
  var file = ApprenticeFile(reviewed(apprentice_a()))
  file.grant(july(1))
  changes_to_closed(side, text, file.grants).late
}

expect changes_to_closed(:logbook, "3/7/26, Conduit, 6", []) == Changes {}
expect late_in(:logbook, apprentice_a().logbook) == []
expect late_in(:logbook, "Date, Kind, Hours\n\n6/14/26, Wire, 1\n6/15/26, Wire, 1") == [3]

expect late_in(:logbook, "1/5/26, Conduit, 8, \"two\nlines\"\n1/6/26, Conduit, 9\n1/7/26, Wire, 8")
  == [3, 4]

expect late_in(:logbook, "1/5/26, Conduit, 8\n1/5/26, Conduit, 8") == [2]
expect late_in(:logbook, "1/5/26, Conduit, 8, night shift\n1/5/26, Conduit, 8") == [1]

expect late_in(:timesheets, "6/14/26, Mercy, 40, REG\n6/14/26, Mercy, 6, OT\n6/21/26, Mercy, 6")
  == [2]

expect late_in(
  :timesheets,
  "Week of, Job, Hours\n6/8/26, Mercy, 40\n6/8/26, Depot, 4\n6/9/26, Depot, 4",
) == [3]

test "a day that a raise had on her word is missed just if the paste goes back that far" {
  var review = reviewed(misdated("6/15/26", "6/13/26"))
  review.ledger.settle([review.ledger.open[0]], accept(:logbook))
  var file = ApprenticeFile(review)
  file.grant(july(1))
  (logbook, is_missed) = each(
    (apprentice_a().logbook, true),
    ("6/11/26, Other, 8\n6/15/26, Other, 8", true),
    (review.records.logbook, false),
    ("3/7/26, Conduit, 6\n6/15/26, Other, 8", false),
  )

  missing = changes_to_closed(:logbook, logbook, file.grants).missing.map(it => it.date)
  expect missing == if is_missed { [june(13)][..] } else { [] }
}

// Her records start 23 weeks before June 15.
type WeeksEarly = Int where 1 <= it <= 80
type WeeksSkipped = Int where 0 <= it <= 23

fn from_week(text: Str, skipped: Int) -> Text {
  start = days_after(june(15), (skipped - 23) * 7)
  text.lines().filter(line => read_date(line.cut(',').0) is some(date) and date >= start).join("\n")
}

test "wherever a line on one record's word was dated, it's missed by a whole paste, or one from before" (
  side: Side,
  early: WeeksEarly,
  skipped: WeeksSkipped,
  is_whole: Bool,
  has_rejected_stray: Bool,
) {
  var records = apprentice_a()
  records.timesheets += "6/21/26, Depot, 8"
  right: Text = records.text_of(side)
  wrong = days_after(june(if side == :logbook { 20 } else { 21 }), -7 * early)
  stray = if has_rejected_stray { "6/2/24, Wire, 3\n" } else { "" }
  if side == :logbook {
    records.logbook = stray + right.replace("6/15/26", "{wrong}")
  } else {
    records.timesheets = stray + right.replace("6/21/26, Depot", "{wrong}, Depot")
  }

  var review = reviewed(records)
  for week in weeks_of(review.ledger.open).filter(week => week <= june(14)) {
    verdict = if week.year == 2024 and week.month < 7 {
      Verdict { ruling: :rejected, note: "Someone else's." }
    } else {
      accept(side)
    }

    review.ledger.settle(in_week(review.ledger.open, week), verdict)
  }

  var file = ApprenticeFile(review)
  file.grant(july(1))
  start = if is_whole { 0 } else { skipped }
  missing = changes_to_closed(side, from_week(right, start), file.grants).missing
  expect missing.map(it => it.date)
    == if start == 0 or start <= 23 - early { [wrong][..] } else { [] }
}

test "a paste that starts partway says nothing of earlier lines, though a raise had all on her word" {
  var review = reviewed(Records { ..misdated("6/15/26", "6/15/25"), timesheets: "" })
  for week in weeks_of(review.ledger.open) {
    review.ledger.settle(in_week(review.ledger.open, week), accept(:logbook))
  }

  var file = ApprenticeFile(review)
  file.grant(july(1))
  (skipped, missed) = each((0, 1), (22, 0), (23, 0))
  logbook = from_week(apprentice_a().logbook, skipped)
  expect changes_to_closed(:logbook, logbook, file.grants).missing.size == missed
}

test "a paste is still whole if its first day's hours were corrected too" {
  var review = reviewed(misdated("6/15/26", "6/15/25"))
  review.ledger.settle([review.ledger.open[0]], accept(:logbook))
  var file = ApprenticeFile(review)
  file.grant(july(1))
  (first_day, missed) = each(("1/5/26, Conduit, 7", 1), ("", 0))
  logbook = apprentice_a().logbook.replace("1/5/26, Conduit, 8", first_day)
  expect changes_to_closed(:logbook, logbook, file.grants).missing.size == missed
}
