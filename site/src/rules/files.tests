import ./decision { Verdict }
import ./entries { Side }
import ./helpers {
  Move, accept, apprentice_a, full_weeks, july, june, misdated, play, reviewed, summer,
}
import ./ledger { Account }
import ./program { Step }

fn granted(records: Records) -> ApprenticeFile {
  var file = ApprenticeFile(reviewed(records))
  file.grant(july(1))
  file
}

fn paste(edit file: ApprenticeFile, records: Records) {
  file.set_review(file.review_of(records) else panic("the records can be read"))
}

fn to_whole_hours(hours: HoursByKind) -> List<Int> { Kind.all.map(kind => hours.of(kind) / 100) }

fn toward_next(file: ApprenticeFile) -> List<Int> {
  file.standing().progress.map(it => it.confirmed / 100)
}

test "a raise uses its total, and the rest is carried forward or left in the later weeks" {
  file = granted(apprentice_a())
  grant = file.grants[0]
  expect grant.terms == Terms { earned: june(14), closed: june(14) }
  expect to_whole_hours(grant.credited) == [320, 240, 160, 80, 0, 0, 120]
  expect to_whole_hours(grant.used) == [320, 240, 160, 60, 0, 0, 120]
  expect to_whole_hours(grant.carried) == [0, 0, 0, 20, 0, 0, 0]
  expect file.review.records.step == :third and toward_next(file) == [0, 0, 0, 20, 0, 0, 40, 60]
  expect file.review.account(each(Side.logbook, :timesheets))
    == Account { pasted: 960_00, confirmed: 40_00, rejected: 920_00, unresolved: 0 }
}

test "closed lines stay closed, whatever step is asked for, and whichever day weeks now end on" {
  var file = granted(apprentice_a()), records = summer(is_whole: true)
  records.step = each(Step.second, :fifth)
  for week in 0..each(0, 40) { records.timesheets += "{july(32 + week * 7)}, Depot, 1\n" }

  paste(edit file, records)
  expect file.review.records.step == :third
  expect file.review.closed.logbook == 920_00 and file.review.closed.timesheets == 920_00
}

test "a review with a closed line, or for another step, can't be put in her file" {
  var file = granted(apprentice_a())
  var review = each(file.grants[0].before, file.review)
  review.records.step = if review == file.review { :fourth } else { :third }
  expect file.set_review(review) fails Closed {}
}

test "a joined slip closes the later week too, and its hours are carried forward" {
  (day, slipped) = each(("6/15/26", "6/13/26"), ("6/12/26", "6/20/26"))
  var review = reviewed(misdated(day, slipped))
  review.ledger.settle(copy review.ledger.open, Verdict { ruling: :joined })
  var file = ApprenticeFile(review)
  file.grant(july(1))
  expect file.closed_through() == june(21)
    and to_whole_hours(file.brought()) == [20, 0, 0, 40, 0, 0, 0]
}

test "a raise isn't granted unearned, over an unresolved line, or on a misread review" {
  var records = apprentice_a()
  expect granted(Records { ..records, step: :third }) fails Hindrance.not_earned
  expect granted(Records {
    ..records,
    timesheets: "{records.timesheets}6/14/26, Holiday, 8",
  }) fails Hindrance.unresolved

  var review = reviewed(records)
  review.records.timesheets =
    records.timesheets.replace("1/11/26, Mercy, 40", "1/11/26, Mercy, 40, HOL")
  var file = ApprenticeFile(review)
  expect file.grant(july(1)) fails Hindrance.misread
}

test "later weeks keep their decisions, splits and disputes" {
  var review =
    reviewed(Records { ..apprentice_a(), logbook: "{apprentice_a().logbook}6/20/26, Wire, 6" })
  review.ledger.split(copy review.ledger.open[0], 2_00)
  review.ledger.settle([review.ledger.open[0]], accept(:logbook))
  var file = ApprenticeFile(review)
  file.grant(july(1))
  expect file.review.ledger.decisions.map(it => it.verdict.note) == ["", "Phoned."]
  expect file.review.ledger.open.map(it => (it.start, it.hours)) == [(2_00, 4_00)]
}

test "from Step 2 to Step 5, each hour is used once or left over, and withdrawing retraces it" {
  records = full_weeks([
    ("Other", 60), ("Conduit", 100), ("Wire", 90), ("Lighting", 65), ("Panels", 65),
    ("Controls", 55), ("Alarm", 35),
  ])
  var file = ApprenticeFile(reviewed(records)), history = List<ApprenticeFile>()
  while not file.is_complete() {
    history.push(file)
    file.grant(july(1))
    if not file.is_complete() { paste(edit file, records) }
  }

  expect file.grants.map(it => it.used.toward(:total)) == [900_00, 900_00, 950_00, 950_00]
  expect file.brought().toward(:total) + file.review.ledger.credit(:total) == 60_00
  expect file.grant(july(2)) fails Hindrance.not_earned
  expect paste(edit file, records) fails Closed {}
  expect json.decode<ApprenticeFile>(json.encode(file)) == file
  for earlier in reverse history {
    file.withdraw()
    expect file == earlier
  }
}

test "however the weeks around the closing date are settled, a grant loses no hour" (
  moves: List<Move>,
) {
  var records = apprentice_a()
  records.logbook += "6/13/26, Wire, 4\n6/20/26, Alarm, 8\n6/23/26, Wire, 4"
  records.timesheets += "6/28/26, Depot, 8"
  var review = reviewed(records)
  for move in moves {
    play(edit review.ledger, move) catch _ { continue }
  }

  var file = ApprenticeFile(review)
  file.grant(july(1)) catch _ { return }
  grant = file.grants[0]
  expect 900_00 + file.standing().progress[7].confirmed == review.ledger.credit(:total)
  expect grant.closed_weeks().credit(:total) == grant.credited.toward(:total)
  expect file.review.records.read_as(file.review.ledger.entries, closed_through: grant.terms.closed)
}

test "a raise that the hours brought forward earn by themselves closes nothing more" {
  var records = full_weeks([
    ("Other", 60), ("Conduit", 100), ("Wire", 90), ("Panels", 20), ("Controls", 10), ("Alarm", 10),
    ("Lighting", 20),
  ])

  // The week that brings enough lighting for Step 2 brings enough for Step 3 as well.
  records.logbook += "3/12/27, Lighting, 140"
  records.timesheets += "3/14/27, Depot, 140"
  var file = granted(records)
  file.grant(july(2))
  week = Date { year: 2027, month: 3, day: 14 }
  expect file.grants.all(it => it.terms == Terms { earned: week, closed: week })
  expect file.grants[1].credited.toward(:total) == 0
}
