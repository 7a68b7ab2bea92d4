import ./entries { Entry, Side, excess_of, hours_on, in_week, weeks_of }
import ./findings { grounds, status_of }
import ./helpers { Jotting, accept, holiday, logged, paid }
import ./hours { short_figure }
import ./pairing { pair_what_agrees }

// Earlier weeks meet all of step 3's minimums, but for the given hours of controls and fire alarm.
// With those made up, the total would have `spare` hours more than it needs.
fn lacking(controls: Int, alarm: Int, disputed: [Entry], spare: Int = 80_00) -> Ledger {
  var all = List<Entry>()
  weeks = [
    (Kind.conduit, 150_00),
    (:conduit, 150_00),
    (:wiring, 150_00),
    (Kind.wiring, 70_00 + spare),
    (:lighting, 140_00),
    (:panels, 100_00),
    (Kind.controls, 80_00 - controls),
    (Kind.alarm, 60_00 - alarm),
  ]

  for week, (kind, hours) in weeks {
    sunday = week * 7 - 72
    all.append([logged(sunday, kind, hours), paid(sunday, hours)])
  }

  var ledger = Ledger(all + disputed)
  pair_what_agrees(edit ledger)
  ledger
}

fn summary(ledger: Ledger) -> (Outlook, List<Urgency>) {
  standing = standing_of(ledger, :third)
  (standing.outlook, standing.disputes.map(it => it.urgency))
}

test "the raise is earned at exactly the minimum, and not a hundredth below" {
  expect summary(lacking(0, 0, [])) == (:met, [])
  expect summary(lacking(1, 0, [])) == (:short, [])
}

test "a dispute needs a call only if its two figures lead to different answers" {
  eight_or_six = [logged(6, :controls, 8_00), paid(12, 6_00)]
  expect summary(lacking(0, 0, eight_or_six)) == (:met, [:wait])
  expect summary(lacking(6_00, 0, eight_or_six)) == (:assured, [:close])
  expect summary(lacking(each(6_01, 8_00), 0, eight_or_six)) == (:in_doubt, [:phone])
  expect summary(lacking(8_01, 0, eight_or_six)) == (:short, [:wait])
}

test "hours brought forward count toward the finding and the calls, for their own kind alone" {
  ledger = lacking(12_00, 0, [logged(6, :controls, 8_00), paid(12, 6_00)])
  (kind, hours, expected) = each(
    (Kind.controls, 3_99, (Outlook.short, Urgency.wait)),
    (Kind.controls, 4_00, (Outlook.in_doubt, Urgency.phone)),
    (Kind.controls, 6_00, (Outlook.assured, Urgency.close)),
    (Kind.controls, 12_00, (Outlook.met, Urgency.wait)),
    (Kind.alarm, 12_00, (Outlook.short, Urgency.wait)),
  )

  standing = standing_of(ledger, :third, HoursByKind.each(it => if it == kind { hours } else { 0 }))
  expect (standing.outlook, standing.disputes[0].urgency) == expected
  expect grounds(standing).starts_with("With those brought forward, the confirmed hours")
}

test "two small disputes that decide it together come before a large one that doesn't" {
  ledger = lacking(5_00, 0, [
    logged(6, :wiring, 12_00), logged(13, :controls, 2_00), logged(20, :controls, 3_00),
  ])
  ranked = standing_of(ledger, :third).disputes
  expect ranked.map(it => (excess_of(it.dispute.parts), it.urgency))
    == [(3_00, :phone), (2_00, :phone), (12_00, :wait)]
}

test "an unlogged day can be shared by two kinds, but can't count in full for both" {
  expect summary(lacking(4_00, 4_00, [paid(12, 8_00)])) == (:in_doubt, [:phone])
  expect summary(lacking(8_00, 8_00, [paid(12, 8_00)])) == (:short, [:wait])
}

// Settles the disputes that need a call by one verdict, and the others by another.
fn is_earned_after(take ledger: Ledger, calls: (Side, Kind), others: (Side, Kind)) -> Bool {
  for ranked in standing_of(ledger, :third).disputes {
    (side, adjusted) = if ranked.urgency == :phone { calls } else { others }
    ledger.settle(ranked.dispute.parts, accept(side, adjusted))
  }

  standing_of(ledger, :third).outlook == :met
}

test "only the calls change the outcome" (
  jottings: List<Jotting>,
  calls: (Side, Kind),
  one: (Side, Kind),
  another: (Side, Kind),
) {
  ledger = lacking(8_00, 0, jottings.map(it => it.entry()) + [logged(15, :controls, 8_00)])

  // The ledger refuses verdicts that might credit an hour twice, and those have no outcome.
  first = is_earned_after(ledger, calls, one) catch :credited_on_other_side { return }
  second = is_earned_after(ledger, calls, another) catch :credited_on_other_side { return }
  expect first == second
  expect standing_of(ledger, :third).outlook != if first { Outlook.short } else { Outlook.assured }
}

type Shortfall = Int where 0 <= it <= 2
type Trade = Kind where it is :controls | :alarm | :wiring

// One week's records, counted in shifts of four hours. A line of no shifts is left out.
data Week { days: [(Trade, Shortfall); 2], paid: Shortfall }

fn entries_of(weeks: [Week]) -> List<Entry> {
  var all = List<Entry>()
  for at, week in weeks {
    for (kind, shifts) in week.days {
      if shifts > 0 { all.push(logged(6 + at * 7, kind, shifts * 4_00)) }
    }

    if week.paid > 0 { all.push(paid(12 + at * 7, week.paid * 4_00)) }
  }

  all
}

// The hours of controls, fire alarm and all work that each verdict on a dispute would bring in.
fn gains_from(dispute: Dispute) -> List<(Int, Int, Int)> {
  var gains = Set<(Int, Int, Int)>()
  for side in Side.all {
    for kind in Kind.all {
      it = Decision(dispute.parts, accept(side, kind))
      gains.add((it.credit(:kind(:controls)), it.credit(:kind(:alarm)), it.credit(:total)))
    }
  }

  gains.keys()
}

// One way to settle the disputes: which answer each call got, and the hours that are still lacking.
data Ending { answers: List<Int>, controls: Int, alarm: Int, total: Int }

test "with several requirements short, every mix of verdicts leaves the outcome to the calls" (
  weeks: [Week; 3],
  controls: Shortfall,
  alarm: Shortfall,
) {
  spare = each(80_00, -4_00)
  ledger = lacking(controls * 4_00, alarm * 4_00, entries_of(weeks), spare: spare)
  standing = standing_of(ledger, :third)
  var endings: List<Ending> = [
    Ending {
      answers: [],
      controls: 80_00 - ledger.credit(:kind(:controls)),
      alarm: 60_00 - ledger.credit(:kind(:alarm)),
      total: 900_00 - ledger.credit(:total),
    },
  ]

  for ranked in standing.disputes {
    gains = gains_from(ranked.dispute)
    var next = List<Ending>()
    for ending in endings {
      for answer, gain in gains {
        var answers = copy ending.answers
        if ranked.urgency == :phone { answers.push(answer) }
        next.push(Ending {
          answers,
          controls: ending.controls - gain.0,
          alarm: ending.alarm - gain.1,
          total: ending.total - gain.2,
        })
      }
    }

    endings = next

    // No call is about a dispute that comes out the same whoever is right.
    expect ranked.urgency != :phone
      or gains.size > 1
      or ranked.dispute.reason is :slipped_date(_, _)
  }

  var outcomes = Map<List<Int>, Bool>()
  for ending in endings {
    is_earned = ending.controls <= 0 and ending.alarm <= 0 and ending.total <= 0
    expect outcomes.get_or_insert(ending.answers, is_earned) == is_earned
    expect standing.outlook == :in_doubt or is_earned == (standing.outlook != :short)
  }
}

test "each call names just the requirements that it could decide" {
  days = [logged(6, :controls, 8_00), logged(13, :alarm, 6_00), logged(20, :wiring, 4_00)]
  (controls, alarm) = (Goal.kind(:controls), Goal.kind(:alarm))
  expect standing_of(lacking(8_00, 6_00, days), :third).disputes.map(it => it.decides)
    == [[controls], [alarm], []]
  expect standing_of(lacking(8_00, 6_00, days, spare: -4_00), :third).disputes.map(it => it.decides)
    == [[controls, :total], [alarm, :total], [:total]]
}

test "a slipped date needs a call if the raise depends on that day" {
  expect summary(lacking(8_00, 0, [logged(10, :controls, 8_00), paid(19, 8_00)]))
    == (:in_doubt, [:phone])
}

test "the raise isn't out of reach just because two weeks look like a slipped date" {
  var ledger = lacking(8_00, 0, [logged(10, :wiring, 8_00), paid(19, 8_00)])
  expect summary(ledger) == (:in_doubt, [:phone, :wait])
  ledger.settle([ledger.open[1]], accept(:timesheets, :controls))
  expect summary(ledger).0 == :met
}

test "a raise that's called out of reach can't be earned by settling each week by itself" (
  weeks: [Week; 3],
  controls: Shortfall,
  alarm: Shortfall,
) {
  ledger = lacking(controls * 4_00, alarm * 4_00, entries_of(weeks))
  if standing_of(ledger, :third).outlook != :short { return }

  var endings: List<Ledger> = [ledger]
  for week in weeks_of(ledger.open) {
    for ending in copy endings {
      for verdict in [
        accept(:logbook), accept(:timesheets, :controls), accept(:timesheets, :alarm),
      ] {
        var next = copy ending
        next.settle(in_week(ledger.open, week), verdict) catch :credited_on_other_side { continue }
        endings.push(next)
      }
    }
  }

  expect not endings.any(it => goals.all(goal => it.credit(goal) >= Step.third.required(goal)))
}

test "she can check any refusal from the statement's rows, disputes and finding" (
  weeks: [Week; 3],
) {
  disputed = entries_of(weeks) + [holiday(12)]
  ledger =
    lacking(each(0, 3_50, 8_00, 12_00), each(0, 4_00, 8_00), disputed, spare: each(80_00, -4_00))
  standing = standing_of(ledger, :third)
  finding = grounds(standing)
  unlogged = standing.disputes
    .map(it => it.dispute)
    .filter(it => it.reason != :paid_leave)
    .sum(it => max(0, hours_on(it.parts, :timesheets) - hours_on(it.parts, :logbook)))

  var has_short_row = false, together = 0, names = List<Text>()
  for row in standing.progress {
    missing = row.required - row.confirmed - logged_toward(ledger.open, row.goal)
    expect (status_of(row) == "Short") == (missing > unlogged)
    if missing > unlogged { has_short_row = true }
    if missing > 0 and row.goal is :kind(kind) {
      together += missing
      names.push("{kind.label.lower_ascii()} ({short_figure(missing)})")
    }
  }

  expect (standing.outlook == :short) == (has_short_row or together > unlogged)
  if standing.outlook == :short and not has_short_row {
    expect finding.contains(
      ", {names.join(" and ")} would still lack {short_figure(together)} hours between them, while only {short_figure(unlogged)} paid"
    )
  } else {
    expect not finding.contains("unlogged")
  }
}

expect grounds(standing_of(lacking(1_00, 1_00, [paid(12, 1_00)]), :third))
  .ends_with("only 1 paid but unlogged hour is in dispute.")
