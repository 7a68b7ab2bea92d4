import ./decision { Verdict }
import ./helpers { accept, apprentice_a, june, misdated, reviewed, underpaid }

fn terms_for(ledger: Ledger) -> Terms? { terms_of(ledger, :second, HoursByKind {}, none) }

fn dates(earned: Int, closed: Int) -> Terms { Terms { earned: june(earned), closed: june(closed) } }

test "a raise is earned in the first week that brings enough hours" {
  ledger = reviewed(apprentice_a()).ledger
  expect terms_for(ledger) == dates(14, 14)
  expect terms_of(ledger, :third, HoursByKind {}, none) is none
}

test "an early week counts toward the date only once it's settled" {
  var ledger = reviewed(underpaid(apprentice_a())).ledger
  expect terms_for(ledger) == dates(21, 21)
  ledger.settle(copy ledger.open, accept(:timesheets, :conduit))
  expect terms_for(ledger) == dates(14, 14)
}

test "a decision counts in its latest week, and the records can't close in the middle of one" {
  (day, slipped, expected) =
    each(("6/15/26", "6/13/26", dates(14, 21)), ("6/12/26", "6/20/26", dates(21, 21)))
  var ledger = reviewed(misdated(day, slipped)).ledger
  ledger.settle(copy ledger.open, Verdict { ruling: :joined })
  expect terms_for(ledger) == expected
}

test "rejections that overlap put the closing date after the last of them" {
  var records = apprentice_a()
  records.logbook += "6/13/26, Other, 1\n6/27/26, Other, 2\n6/28/26, Other, 3\n7/11/26, Other, 4"
  var ledger = reviewed(records).ledger
  for _ in 0..2 {
    ledger.settle(copy ledger.open[..2], Verdict { ruling: :rejected, note: "Not worked." })
  }

  expect terms_for(ledger) == dates(14, 42)
}

test "hours brought forward that are enough by themselves earn it as the last raise closed" {
  ledger = each(Ledger([]), reviewed(apprentice_a()).ledger)
  plenty = HoursByKind.each(_ => 300_00)
  expect terms_of(ledger, :third, plenty, june(-150)) == dates(-150, -150)
}
