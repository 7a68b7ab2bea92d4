import ./entries { Entry, Side }
import ./helpers { Jotting, accept, logged, paid }
import ./pairing { pair_what_agrees }
import ./program { Kind }

// Earlier weeks meet all of step 3's minimums, but for the given hours of controls and fire alarm.
fn lacking(controls: Int, alarm: Int, disputed: [Entry]) -> Ledger {
  var all = List<Entry>()
  weeks = [
    (Kind.conduit, 150_00),
    (:conduit, 150_00),
    (:wiring, 150_00),
    (:wiring, 150_00),
    (:lighting, 140_00),
    (:panels, 100_00),
    (Kind.controls, 80_00 - controls),
    (Kind.alarm, 60_00 - alarm),
  ]

  for week, (kind, hours) in weeks {
    sunday = week * 7 - 72
    all.append([logged(sunday, kind, hours), paid(sunday, hours)])
  }

  var ledger = Ledger(all + disputed)
  pair_what_agrees(edit ledger)
  ledger
}

fn summary(ledger: Ledger) -> (Outlook, List<Urgency>) {
  standing = standing_of(ledger, :third)
  (standing.outlook, standing.disputes.map(it => it.urgency))
}

test "the raise is earned at exactly the minimum, and not a hundredth below" {
  expect summary(lacking(0, 0, [])) == (:met, [])
  expect summary(lacking(1, 0, [])) == (:short, [])
}

test "a dispute needs a call only if its two figures lead to different answers" {
  eight_or_six = [logged(6, :controls, 8_00), paid(12, 6_00)]
  expect summary(lacking(0, 0, eight_or_six)) == (:met, [:wait])
  expect summary(lacking(6_00, 0, eight_or_six)) == (:assured, [:close])
  expect summary(lacking(each(6_01, 8_00), 0, eight_or_six)) == (:in_doubt, [:phone])
  expect summary(lacking(8_01, 0, eight_or_six)) == (:short, [:wait])
}

test "two small disputes that decide it together come before a large one that doesn't" {
  ledger = lacking(5_00, 0, [
    logged(6, :wiring, 12_00), logged(13, :controls, 2_00), logged(20, :controls, 3_00),
  ])
  ranked = standing_of(ledger, :third).disputes
  expect ranked.map(it => (excess_of(it.dispute.parts), it.urgency))
    == [(3_00, :phone), (2_00, :phone), (12_00, :wait)]
}

test "an unlogged day can be shared by two kinds, but can't count in full for both" {
  expect summary(lacking(4_00, 4_00, [paid(12, 8_00)])) == (:in_doubt, [:phone])
  expect summary(lacking(8_00, 8_00, [paid(12, 8_00)])) == (:short, [:wait])
}

// Settles the disputes that need a call by one verdict, and the others by another.
fn is_earned_after(take ledger: Ledger, calls: (Side, Kind), others: (Side, Kind)) -> Bool {
  for ranked in standing_of(ledger, :third).disputes {
    (side, adjusted) = if ranked.urgency == :phone { calls } else { others }
    ledger.settle(ranked.dispute.parts, accept(side, adjusted))
  }

  standing_of(ledger, :third).outlook == :met
}

test "only the calls change the outcome" (
  jottings: List<Jotting>,
  calls: (Side, Kind),
  one: (Side, Kind),
  another: (Side, Kind),
) {
  ledger = lacking(8_00, 0, jottings.map(it => it.entry()) + [logged(15, :controls, 8_00)])

  // The ledger refuses verdicts that might credit an hour twice, and those have no outcome.
  first = is_earned_after(ledger, calls, one) catch :credited_on_other_side { return }
  second = is_earned_after(ledger, calls, another) catch :credited_on_other_side { return }
  expect first == second
  expect standing_of(ledger, :third).outlook != if first { Outlook.short } else { Outlook.assured }
}

test "a slipped date needs a call if the raise depends on that day" {
  expect summary(lacking(8_00, 0, [logged(10, :controls, 8_00), paid(19, 8_00)]))
    == (:in_doubt, [:phone])
}
