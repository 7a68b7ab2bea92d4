import ./decision { Verdict }
import ./helpers { accept, july, logged, paid }
import ./paste/reading { read_records }

test "a week isn't left out if some of its lines stay, change, or end on another day" {
  var earlier = Ledger([logged(6, :wiring, 8_00), logged(7, :wiring, 8_00)])
  earlier.settle(copy earlier.open, accept(:logbook))
  (logbook, timesheets, expected) = each(
    ("7/7/26, Wire, 8", "", 0),
    ("7/8/26, Alarm, 2", "", 0),
    ("", "7/12/26, Mercy, 16", 0),
    ("7/6/26, Wire, 8\n7/7/26, Wire, 8", "7/10/26, Mercy, 16", 0),
    ("7/13/26, Wire, 8", "7/17/26, Mercy, 8", 16_00),
  )

  found = omitted_from(read_records(logbook, timesheets).entries, earlier)
  expect found == Omission { weeks: if expected > 0 { [july(12)] } else { [] }, hours: expected }
}

test "a join across two weeks counts for the week that's left out, and just once for both" {
  first = [logged(9, :wiring, 8_00), logged(10, :wiring, 8_00), paid(12, 8_00)]
  second = [paid(19, 8_00)]
  var earlier = Ledger(first[..] + second)
  earlier.settle(copy earlier.open, Verdict { ruling: :joined })
  expect omitted_from(first, earlier) == Omission { weeks: [july(19)], hours: 8_00 }
  expect omitted_from(second, earlier) == Omission { weeks: [july(12)], hours: 16_00 }
  expect omitted_from([], earlier) == Omission { weeks: [july(12), july(19)], hours: 16_00 }
}
