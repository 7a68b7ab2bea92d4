import ./helpers { accept, reviewed }

// One week is paired, one is decided, and two are open.
fn as_granted() -> Review {
  var review = reviewed(Records {
    logbook: "7/6/26, wire, 8\n7/13/26, wire, 7\n7/20/26, wire, 6\n7/27/26, wire, 5",
    timesheets: "7/12/26, Depot, 8",
  })

  review.ledger.settle([review.ledger.open[0]], accept(:logbook))
  review
}

expect later_work(as_granted(), as_granted()) == "No later work will be lost."

test "a decision that was made before the grant isn't lost, though a paste has moved it" {
  granted = as_granted()
  records = Records { ..granted.records, logbook: "{granted.records.logbook}\n7/1/26, wire, 4" }
  now = Review.of(records, granted.ledger) else panic("it can be read")
  expect later_work(granted, now) == "You'll lose the changes to her logbook."
}

test "each kind of later work that a withdrawal would lose is named" {
  var now = as_granted()
  now.records.employer = "Amp Inc."
  now.ledger.settle([now.ledger.open[0]], accept(:logbook))
  now.ledger.split(copy now.ledger.open[0], 2_00)
  now.ledger.undo(copy now.ledger.decisions[0])
  expect later_work(as_granted(), now)
    == "You'll lose the changes to the names, 1 decision of yours, 1 split, and the undoing of earlier matches or splits."
}
