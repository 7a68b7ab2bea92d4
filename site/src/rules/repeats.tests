import ./helpers { logged, paid, whole_parts }

test "a line repeats another whatever its remark, but not if anything else differs" {
  (day, week) = (logged(6, :conduit, 8_00), paid(12, 8_00))
  (later, expected) = each(
    (logged(6, :conduit, 8_00, remark: "level 2"), true),
    (paid(12, 8_00, remark: "OT"), true),
    (logged(7, :conduit, 8_00), false),
    (logged(6, :wiring, 8_00), false),
    (logged(6, :conduit, 8_01), false),
    (paid(12, 8_00, job: "Depot"), false),
    (Entry { ..week, source: :leave }, false),
  )

  all = [day, week, logged(8, :alarm, 1_00), later]
  expect whole_parts(all).map(part => is_repeat(all, part)) == [false, false, false, expected]
}
