import ./helpers { accept, holiday, logged, paid, whole_parts }

// Eight hours of conduit and six of panels, against a timesheet.
fn against(hours: Int) -> List<Part> {
  whole_parts([logged(6, :conduit, 8_00), logged(7, :panels, 6_00), paid(12, hours)])
}

fn credits(decision: Decision) -> List<Int> {
  [Kind.conduit, :panels, :alarm].map(kind => decision.credit(:kind(kind)))
}

test "entries can be joined only if they agree" {
  expect credits(Decision(against(14_00), Verdict { ruling: :joined })) == [8_00, 6_00, 0]
  expect Decision(against(14_01), Verdict { ruling: :joined }) fails :figures_differ
  expect Decision(whole_parts([holiday(12)]), Verdict { ruling: :joined }) fails :figures_differ
  expect Decision([], accept(:logbook)) fails :no_entries
}

test "accepting a figure or rejecting both needs a note" {
  ruling = each(Ruling.accepted(:logbook), Ruling.accepted(:timesheets), Ruling.rejected)
  expect Decision(against(12_00), Verdict { ruling, note: " " }) fails :no_note
}

test "a lower figure comes out of the adjusted kind first" {
  decision = Decision(against(12_00), accept(:timesheets, adjusted: :conduit))
  expect credits(decision) == [6_00, 6_00, 0]
  expect (decision.confirmed(:logbook), decision.rejected(:logbook)) == (12_00, 2_00)
  expect (decision.confirmed(:timesheets), decision.rejected(:timesheets)) == (12_00, 0)
  expect credits(Decision(against(5_00), accept(:timesheets, adjusted: :conduit))) == [0, 5_00, 0]
}

test "hours that she didn't log go to the adjusted kind" {
  decision = Decision(against(20_00), accept(:timesheets, adjusted: :alarm))
  expect credits(decision) == [8_00, 6_00, 6_00]
  expect (decision.confirmed(:logbook), decision.on_word_of(:timesheets)) == (14_00, 6_00)
}

test "paid leave is rejected even when the timesheets are accepted" {
  decision = Decision(whole_parts([paid(12, 32_00), holiday(12)]), accept(:timesheets))
  expect (decision.figure(), decision.rejected(:timesheets)) == (32_00, 8_00)
}
