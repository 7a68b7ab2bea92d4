import ../helpers { accept, logged, paid, whole_parts }

test "each record's word clashes in one week, or for equal hours a week apart" {
  day = Decision(whole_parts([logged(10, :wiring, 8_00)]), accept(:logbook))
  (sunday, hours, expected) =
    each((12, 3_00, true), (5, 8_00, true), (19, 8_00, true), (19, 6_00, false), (26, 8_00, false))

  week = Decision(whole_parts([paid(sunday, hours)]), accept(:timesheets))
  expect clash(day, week) == expected
}
