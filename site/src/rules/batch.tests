import ../sample/sample { sample_review }
import ./advice { title_of }
import ./carrying { HoursByKind }
import ./decision { Verdict }
import ./disputes { find_disputes }
import ./entries { Entry, excess_of, hours_from }
import ./findings { credit_in_words }
import ./helpers {
  Jotting, Move, Shifts, accept, holiday, july, logged, misdated, paid, play, reviewed,
}
import ./program { Kind }
import ./review { Records }
import ./standing { standing_of }
import ./wording { weeks_in_words }

fn batch_for(file: ApprenticeFile) -> Batch { Batch.of(file, file.standing().disputes) }

fn file_with(ledger: Ledger) -> ApprenticeFile {
  ApprenticeFile(Review { records: Records {}, ledger })
}

fn offered(file: ApprenticeFile) -> List<Text> {
  batch_for(file).suggestions.map(it => {
    "{weeks_in_words(it.decision.parts, false)}: {title_of(it.reason)}. {credit_in_words(it.decision)}"
  })
}

test "the sample's suggestions leave the three calls and the swapped digits" {
  file = ApprenticeFile(sample_review())
  expect batch_for(file).suggestions.size == 8
  after = ApprenticeFile(batch_for(file).outcome())
  expect after.review.ledger.credit(:total) == 907_00 and offered(after).is_empty()
  expect after.standing().disputes.map(it => title_of(it.dispute.reason))
    == ["Missing timesheet", "Day not logged", "Weekend not paid", "Swapped digits"]
}

test "the suggestions go by week, whatever the order of the disputes" {
  file = file_with(Ledger([
    logged(6, :wiring, 8_25),
    holiday(12),
    paid(12, 8_00),
    logged(17, :alarm, 8_00),
    holiday(19),
    paid(26, 8_00),
  ]))

  expect offered(file) == [
    "Week ending Jul 12: Rounding. Credits 8 hours to wire and cable.",
    "Week ending Jul 12: Paid leave. Credits no hours.",
    "Weeks ending Jul 19 and Jul 26: Slipped date. Credits 8 hours to fire alarm.",
    "Week ending Jul 19: Paid leave. Credits no hours.",
  ]

  expect Batch.of(file, file.standing().disputes.reversed()) == batch_for(file)
}

test "rounding adds to the kind that she logged most, or on a tie the one that she logged first" {
  (logbook, gainer) = each(
    ("7/6/26, Conduit, 8\n7/7/26, Wire, 4\n7/8/26, Wire, 4.25", Kind.wiring),
    ("7/6/26, Wire, 8\n7/7/26, Conduit, 8", :wiring),
    ("7/7/26, Conduit, 8\n7/6/26, Wire, 8", :wiring),
    ("7/6/26, Alarm, 8\n7/6/26, Wire, 8", :alarm),
    ("7/6/26, Wire, 4\n7/7/26, Conduit, 8\n7/8/26, Wire, 4", :wiring),
    ("7/6/26, Conduit, 2\n7/7/26, Panels, 7\n7/8/26, Wire, 7", :panels),
    // The second copy of a line is a dispute of its own.
    ("7/6/26, Wire, 7\n7/6/26, Wire, 7\n7/7/26, Conduit, 9", :conduit),
  )

  file = ApprenticeFile(reviewed(Records { logbook, timesheets: "7/12/26, Mercy, 16.5" }))
  made = batch_for(file).suggestions[0].decision
  expect Kind.all.filter(it => made.credit(:kind(it)) > hours_from(made.parts, :logged(it)))
    == [gainer]
}

test "lunch breaks all come off the kind that she logged most, as README.md says" {
  days = [logged(6, :alarm, 8_50), logged(7, :wiring, 8_50), logged(8, :wiring, 8_50)]
  expect offered(file_with(Ledger(days[..] + [paid(12, 24_00)]))) == [
    "Week ending Jul 12: Lunch breaks logged. Credits 15.5 hours to wire and cable and 8.5 hours to fire alarm.",
  ]
}

test "a suggestion is left out if it might credit hours twice, beside an earlier decision" {
  var ledger = Ledger([logged(6, :wiring, 8_50), paid(12, 8_00)] + rounded_up(13) + [holiday(19)])
  leave = "Week ending Jul 19: Paid leave. Credits no hours."
  expect offered(file_with(ledger)).size == 3
  ledger.settle(copy ledger.open[..2], accept(:logbook))
  expect offered(file_with(ledger)) == [leave]
}

// She logs 7.5 hours on this Monday, and is paid for 8.
fn rounded_up(monday: Int) -> List<Entry> {
  [logged(monday, :wiring, 7_50), paid(monday + 6, 8_00)]
}

test "a suggestion is left out if a raise had as many hours from the logbook the week before" {
  var records = misdated("6/12/26, Other, 8", "6/12/26, Other, 8.5")
  (hours, count) = each(("40.5", 0), ("40.25", 1))
  records.timesheets = records.timesheets.replace("6/21/26, Mercy, 40", "6/21/26, Mercy, {hours}")
  var review = reviewed(records)
  review.ledger.settle(copy review.ledger.open[..6], accept(:logbook))
  var file = ApprenticeFile(review)
  file.grant(july(1))
  expect file.standing().disputes.map(it => it.dispute.reason) == [Reason.rounding]
  expect offered(file).size == count
}

// The logbook's word is taken for July 6, and July 10 seems to have slipped from the week after.
fn slipped_beside_her_word(later: [Entry]) -> Ledger {
  var ledger = Ledger([logged(6, :alarm, 3_00), logged(10, :wiring, 8_00), paid(19, 8_00)] + later)
  ledger.settle(copy ledger.open[..1], accept(:logbook))
  ledger
}

test "a suggestion is left out if an earlier one ties its week to one on the logbook's word" {
  var ledger = slipped_beside_her_word([logged(17, :panels, 2_00), paid(26, 2_00)] + rounded_up(20))
  ledger.settle(copy ledger.open[2..4], Verdict { ruling: :joined })
  file = file_with(ledger)
  expect offered(file)
    == ["Weeks ending Jul 12 and Jul 19: Slipped date. Credits 8 hours to wire and cable."]
  expect Batch.of(file, file.standing().disputes[1..]).suggestions[0].reason == :rounding
}

test "a suggestion needs the warning about a year if an earlier one gives cause for it" {
  file = file_with(slipped_beside_her_word(rounded_up(13 + 53 * 7)))
  batch = batch_for(file)
  expect batch.suggestions.size == 2
  expect not batch.is_warned_of([]) and batch.is_warned_of([batch.suggestions[1].decision])
  expect Batch.of(file, file.standing().disputes[1..]).is_warned_of([])
}

test "a slipped date that a doubled line hid is only offered afterward" {
  day = logged(10, :wiring, 8_00)
  file = file_with(Ledger([day, day, paid(19, 8_00)]))
  expect offered(file) == ["Week ending Jul 12: Entered twice. Credits no hours."]
  expect offered(ApprenticeFile(batch_for(file).outcome()))
    == ["Weeks ending Jul 12 and Jul 19: Slipped date. Credits 8 hours to wire and cable."]
}

type Lack = Int where 0 <= it <= 12

// A half hour that's added to a line makes for rounding, and for lunch breaks.
test "taking the suggestions is the same as settling each in turn, and the calls stay open" (
  jottings: List<(Jotting, Bool)>,
  moves: List<Move>,
  wire_lacking: Lack,
) {
  entries = jottings.map(((jotting, has_more)) => {
    Entry { ..jotting.entry(), hours: jotting.entry().hours + if has_more { 50 } else { 0 } }
  })

  var ledger = Ledger(entries)
  for move in moves {
    play(edit ledger, move) catch _ { continue }
  }

  brought = HoursByKind { hours: [700_00, 240_00 - wire_lacking * 100, 160_00, 40_00, 0, 0, 0] }
  disputes = standing_of(ledger, :second, brought).disputes
  batch = Batch.of(file_with(ledger), disputes)
  earlier = copy ledger.decisions
  for day in [12, 19, 26] {
    for ranked in disputes.sorted_by(it => it.dispute.parts[0].index) {
      parts = ranked.dispute.parts
      if ranked.urgency == :phone or parts[0].entry.week_ending != july(day) { continue }
      ledger.settle(parts, suggestion(ranked.dispute) else continue) catch _ { continue }
    }
  }

  expect batch.outcome().ledger == ledger
  expect ledger.decisions == earlier + batch.suggestions.map(it => it.decision)
  for call in disputes.filter(it => it.urgency == :phone) {
    expect call.dispute.parts.all(part => batch.outcome().ledger.open.has(part))
  }
}

// These come from one week and a few figures, so that most lines have copies.
type Copied = day(is_class: Bool) | other_day(Shifts) | sheet(Shifts)

table line_for(copied: Copied) -> Entry {
  :day(is_class)     => logged(6, :wiring, 4_00, remark: if is_class { "class" } else { "" })
  :other_day(shifts) => logged(7, :alarm, shifts * 4_00 - 25)
  :sheet(shifts)     => paid(12, shifts * 4_00)
}

fn is_copy(one: Part, other: Part) -> Bool {
  one.index != other.index and Entry { ..one.entry, remark: other.entry.remark } == other.entry
}

test "whatever he did, what's rejected as entered twice leaves a copy, and its week no further off" (
  lines: List<Copied>,
  moves: List<Move>,
) {
  var ledger = Ledger(lines.map(line_for))
  for move in moves {
    play(edit ledger, move) catch _ { continue }
  }

  // The button is pressed until it has nothing more to offer.
  loop {
    batch = batch_for(file_with(ledger))
    if batch.suggestions.is_empty() { break }

    doubled = find_disputes(ledger).filter(it => it.reason == :duplicate).flat_map(it => it.parts)
    expect excess_of(ledger.open.filter(it => not doubled.has(it))).abs()
      <= excess_of(ledger.open).abs()

    ledger = batch.outcome().ledger
    left = ledger.open + ledger.decisions.flat_map(decision => decision.parts.filter(part => {
      decision.confirmed(part.side()) > 0
        and (part.entry.kind() is not some(kind) or decision.credit(:kind(kind)) > 0)
    }))

    for made in batch.suggestions.filter(it => it.reason == :duplicate) {
      expect made.decision.parts.all(part => left.any(other => is_copy(part, other)))
    }
  }
}

test "of a class that's logged twice, the last copy is rejected as a class" {
  lesson = logged(10, :other, 3_00, remark: "Code class")
  file = file_with(Ledger([lesson, lesson]))
  expected = "Week ending Jul 12: Class logged as work. Credits no hours."
  expect offered(file) == [expected]
  expect offered(ApprenticeFile(batch_for(file).outcome())) == [expected]
}
