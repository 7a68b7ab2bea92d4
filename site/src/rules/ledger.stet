// The ledger holds every hour that was pasted. A part is either open or owned by one decision, and
// it only ever moves between the two.
import json { Json }
import time { Date }
import ./counting { adding_in_groups }
import ./decision { Decision, Flaw, Verdict }
import ./double_credit/linking {
  are_settled_together, keeping_to_one_word, lies_in, takes_one_word,
}
import ./double_credit/refusals { clash, is_fair, may_have_slipped, repeats_open_hours }
import ./entries { Entry, Part, Side, figure_of, hours_on }
import ./program { Goal }

part proofs/ledger

pub type Refusal = not_open | credited_on_other_side | split_out_of_range

pub type Ledger {
  pub readonly entries: List<Entry>,
  pub readonly open: List<Part>,
  pub readonly decisions: List<Decision>,
}
  // Each hour of each entry is in just one place, so none is lost and none is used twice.
  // allow(slow-guard): A pay step has a few hundred entries.
  claim every index, entry in @entries {
    hours_of(@open, index) + @decisions.sum(it => hours_of(it.parts, index)) == entry.hours
  }
  claim every side in Side.all {
    hours_on(@open, side) + @decisions.sum(it => hours_on(it.parts, side)) == pasted(@entries, side)
  }
  // Nor is an hour credited once from each record.
  // allow(slow-guard): A pay step has a few hundred entries.
  claim every one in @decisions {
    every other in @decisions { not clash(one, other) }
  }
  // The open parts have just one possible order, which is what makes an undo exact.
  // allow(slow-guard): A pay step has a few hundred entries.
  claim is_in_order(@open)
  claim are_parts_of(@open, @entries)
  // allow(slow-guard): This looks at each part only once.
  claim every decision in @decisions { are_parts_of(decision.parts, @entries) }
  // Nor is an hour credited twice by way of a decision that spans weeks. An earlier version allowed
  // that, and its reviews still have to open, so this is about each change and not each ledger.
  claim every method {
    if takes_one_word(old @decisions) { takes_one_word(@decisions) }
  }

// A saved ledger is loaded only if the other claims hold.
pub Ledger is Json

pub fn are_parts_of(parts: [Part], entries: [Entry]) -> Bool {
  parts.all(part => part.index < entries.size and part.entry == entries[part.index])
}

pub fn hours_of(parts: [Part], index: Int) -> Int {
  parts.sum(part => if part.index == index { part.hours } else { 0 })
}

pub fn pasted(entries: [Entry], side: Side) -> Int {
  entries.sum(entry => if entry.side() == side { entry.hours } else { 0 })
}

fn comes_before(a: Part, b: Part) -> Bool {
  (a.index, a.start, a.hours) < (b.index, b.start, b.hours)
}

fn is_in_order(parts: [Part]) -> Bool {
  every later in 0..parts.size {
    every earlier in 0..later { not comes_before(parts[later], parts[earlier]) }
  }
}

pub fn Ledger.new(take entries: List<Entry>) -> Ledger {
  claim result.entries == entries and result.decisions.is_empty()
  claim takes_one_word(result.decisions)

  var open = List<Part>()
  for index, entry in entries { open.push(Part.whole(index, entry)) }

  Ledger { entries, open, decisions: [] }
}

// A ledger in which some work has been done already.
pub fn Ledger.holding(
  take entries: List<Entry>,
  take open: List<Part>,
  take decisions: List<Decision>,
) -> Ledger {
  proved require every index, entry in entries {
    hours_of(open, index) + decisions.sum(it => hours_of(it.parts, index)) == entry.hours
  }

  proved require every one in decisions {
    every other in decisions { not clash(one, other) }
  }

  proved require are_parts_of(open, entries)
  proved require every decision in decisions { are_parts_of(decision.parts, entries) }
  claim result.entries == entries and result.decisions == decisions
  claim is_permutation(result.open, open)

  prove every side in Side.all {
    hours_on(open, side) + decisions.sum(it => hours_on(it.parts, side)) == pasted(entries, side)
  } by {
    sharing_out(entries, open, decisions, entry => entry.side() == side)
  }

  open.sort_with(comes_before)
  Ledger { entries, open, decisions }
}

// Where one side's hours have gone.
pub data Account { pasted: Int, confirmed: Int, rejected: Int, unresolved: Int }

pub fn Ledger.account(self, side: Side) -> Account {
  claim result.confirmed + result.rejected + result.unresolved == result.pasted
  claim result.confirmed >= 0 and result.rejected >= 0 and result.unresolved >= 0

  // An account of zeros would add up too, and so would one with its figures in the wrong places.
  claim result.pasted == @entries.sum(it => if it.side() == side { it.hours } else { 0 })
  claim result.unresolved == @open.sum(it => if it.side() == side { it.hours } else { 0 })

  Account {
    pasted: pasted(@entries, side),
    confirmed: @decisions.sum(it => it.confirmed(side)),
    rejected: @decisions.sum(it => it.rejected(side)),
    unresolved: hours_on(@open, side),
  }
}

// The hours that count toward the raise.
pub fn Ledger.credit(self, goal: Goal) -> Int { @decisions.sum(it => it.credit(goal)) }

pub fn Ledger.on_word_of(self, side: Side) -> Int { @decisions.sum(it => it.on_word_of(side)) }

pub fn Ledger.decided_by_hand(self) -> List<Decision> {
  @decisions.filter(it => it.verdict.ruling != :paired)
}

// The hours credited are one side's confirmed hours, and those accepted on the other's word alone.
// So no unresolved or rejected hour is among them.
pub proof fn only_confirmed_hours_count(ledger: Ledger) {
  claim ledger.credit(:total) == ledger.account(:logbook).confirmed + ledger.on_word_of(:timesheets)
  claim ledger.credit(:total) == ledger.account(:timesheets).confirmed + ledger.on_word_of(:logbook)
}

// One week, or several that are settled together, never gets more hours than the higher of the two
// records has for it.
pub proof fn no_week_is_credited_twice(ledger: Ledger, weeks: List<Date>) {
  require takes_one_word(ledger.decisions) and are_settled_together(weeks, ledger.decisions)

  spec lines = ledger.entries.filter(it => weeks.has(it.week_ending))
  spec logged = lines.sum(it => if it.source is :logged(_) { it.hours } else { 0 })
  spec worked = lines.sum(it => if it.source == :worked { it.hours } else { 0 })
  spec credited = ledger.decisions.sum(it => if lies_in(it, weeks) { it.credit(:total) } else { 0 })
  claim credited <= max(logged, worked)

  if ledger.decisions.any(it => lies_in(it, weeks) and it.on_word_of(:logbook) > 0) {
    one_record_bears_it_out(ledger, weeks, :logbook, :timesheets)
  } else {
    one_record_bears_it_out(ledger, weeks, :timesheets, :logbook)
  }
}

// Nor can an unresolved hour reach the total for one kind of work.
pub proof fn open_parts_count_for_nothing(one: Ledger, another: Ledger, goal: Goal) {
  claim if one.decisions == another.decisions { one.credit(goal) == another.credit(goal) }
  claim if one.decisions.is_empty() { one.credit(goal) == 0 }
}

// Whether these are open parts, on which this verdict makes a fair decision.
pub spec fn Ledger.should_accept(self, picked: [Part], verdict: Verdict) -> Bool {
  parts = @open.filter(part => picked.has(part))
  picked.all(part => @open.has(part)) and any decision: Decision {
    decision.parts == parts
      and decision.verdict == verdict
      and is_fair(decision, @decisions, @entries)
  }
}

// Returns the decision that `settle` would make.
pub fn Ledger.propose(self, picked: [Part], verdict: Verdict) -> Decision fails Flaw | Refusal {
  claim if succeeds { result.verdict == verdict }
  claim if succeeds { result.parts == @open.filter(part => result.parts.has(part)) }
  claim if succeeds and takes_one_word(@decisions) { takes_one_word(@decisions + [result]) }
  claim if @should_accept(picked, verdict) { succeeds }
  claim if succeeds {
    every it in @decisions {
      not may_have_slipped(it, result, @entries) and not may_have_slipped(result, it, @entries)
    }
  }

  if not picked.all(part => @open.has(part)) { fail Refusal.not_open }
  decision = Decision(@open.filter(part => picked.has(part)), verdict)
  prove if @should_accept(picked, verdict) { is_fair(decision, @decisions, @entries) }
  if repeats_open_hours(@decisions, decision, @entries) { fail Refusal.credited_on_other_side }
  decision
}

pub fn Ledger.settle(edit self, picked: [Part], verdict: Verdict) -> ignorable Decision
    fails Flaw | Refusal {
  claim if (old self).should_accept(picked, verdict) { succeeds }
  claim if fails { identical(self, old self) } else { @decisions == old @decisions + [result] }
  claim if succeeds { result.parts == old @open.filter(part => picked.has(part)) }
  claim if succeeds { result.verdict == verdict }
  claim if succeeds { @open == old @open.filter(part => not picked.has(part)) }
  claim @entries == old @entries

  decision = @propose(picked, verdict)
  proof picking_loses_nothing(@open, picked)
  @open = @open.filter(part => not picked.has(part))
  @decisions.push(decision)
  decision
}

proof fn picking_loses_nothing(parts: [Part], picked: [Part]) {
  spec taken = parts.filter(part => picked.has(part))
  spec left = parts.filter(part => not picked.has(part))
  claim every side: Side {
    hours_on(taken, side) + hours_on(left, side) == hours_on(parts, side)
  }

  claim every i: Int { hours_of(taken, i) + hours_of(left, i) == hours_of(parts, i) }
  claim if is_in_order(parts) { is_in_order(left) }
}

// Does nothing if the decision has already been undone.
pub fn Ledger.undo(edit self, decision: Decision) {
  claim @entries == old @entries
  claim match old @decisions.find_last_where(it => it == decision) {
    some(at) => @decisions == (old @decisions).without(at)
      and is_permutation(@open, decision.parts + old @open)
    none => identical(self, old self)
  }

  at = @decisions.find_last_where(it => it == decision) else return
  proof keeping_to_one_word(@decisions, @decisions.without(at))
  @open = @decisions.remove(at).parts + @open
  @open.sort_with(comes_before)
}

// Nothing calls this. It's here for its claim, which is that undoing a decision returns both sides
// exactly as they were.
pub fn settle_and_undo(edit ledger: Ledger, picked: [Part], verdict: Verdict) {
  claim identical(ledger, old ledger)

  spec before = ledger.open
  decision = ledger.settle(picked, verdict) catch _ { return }
  ledger.undo(decision)
  prove ledger.decisions == old ledger.decisions
  prove is_permutation(ledger.open, before)
  proof permutation_sorted(ledger.open, before, comes_before)
}

// Splits an open part in two, of which the first has `first` of its hours.
pub fn Ledger.split(edit self, part: Part, first: Int) fails Refusal {
  claim succeeds == (old @open.has(part) and 0 < first < part.hours)
  claim @entries == old @entries and @decisions == old @decisions

  at = @open.find(part) else fail Refusal.not_open
  if first <= 0 or first >= part.hours { fail Refusal.split_out_of_range }
  @open[at] = Part { ..part, hours: first }
  @open.push(Part { ..part, start: part.start + first, hours: part.hours - first })
  @open.sort_with(comes_before)
}

// An entry can be put back together once none of its parts is settled.
pub fn Ledger.can_unsplit(self, part: Part) -> Bool {
  part.is_split() and @open.has(part) and hours_of(@open, part.index) == part.entry.hours
}

pub fn Ledger.unsplit(edit self, part: Part) fails Refusal {
  claim @entries == old @entries and @decisions == old @decisions
  claim if succeeds { @open.has(Part.whole(part.index, part.entry)) }

  if not @can_unsplit(part) { fail Refusal.not_open }
  proof removing_an_entry(@open, part.index, part.side())
  @open = @open.filter(it => it.index != part.index)
  @open.push(Part.whole(part.index, part.entry))
  @open.sort_with(comes_before)
}

proof fn removing_an_entry(parts: [Part], index: Int, its_side: Side) {
  require every part in parts { part.index != index or part.side() == its_side }

  spec left = parts.filter(it => it.index != index)
  claim every i: Int {
    hours_of(left, i) == if i == index { 0 } else { hours_of(parts, i) }
  }

  claim every side: Side {
    hours_on(parts, side) - hours_on(left, side)
      == if side == its_side { hours_of(parts, index) } else { 0 }
  }
}
