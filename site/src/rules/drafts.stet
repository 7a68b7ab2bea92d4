// A decision that the coordinator is still filling in.
import ./decision { Decision, Ruling, Verdict, figures_agree }
import ./double_credit/refusals { repeats_closed_hours }
import ./entries { Part, Side, figure_of }
import ./ledger { Ledger, Refusal }
import ./program { Kind }

pub fn rulings_for(parts: [Part]) -> List<Ruling> {
  if figures_agree(parts) { return [:joined, :rejected] }
  sides = Side.all.filter(side => figure_of(parts, side) > 0)
  sides.map(side => Ruling.accepted(side)) + [Ruling.rejected]
}

// A decision that only lacks its note can already be previewed.
pub type Draft = ready(Decision) | needs_note(Decision) | incomplete(Text) | refused(Text)

// The ledger is asked before the form is complete, so that a refusal comes before a note is
// written. `closed` has the decisions in the weeks that her raises have closed.
pub fn draft_of(
  ledger: Ledger,
  closed: [Decision],
  parts: [Part],
  chosen: Ruling?,
  kind: Kind?,
  note: Str,
) -> Draft {
  // A fair decision that's filled in can be recorded, and it's the one that he chose.
  claim if chosen is some(choice) and kind is some(adjusted) and choice != :paired {
    spec filled_in = Verdict { ruling: choice, adjusted, note }
    if result is :ready(made) {
      made.verdict == filled_in
    } else {
      not ledger.should_accept(parts, filled_in) or any made: Decision {
        made.parts == ledger.open.filter(it => parts.has(it))
          and made.verdict.ruling == choice
          and repeats_closed_hours(closed, made)
      }
    }
  }

  claim if result is :ready(made) { not repeats_closed_hours(closed, made) }
  claim if result is :ready(made) {
    every part: Part { made.parts.has(part) == parts.has(part) }
  }

  ruling = chosen else return :incomplete("Choose which figure to credit.")
  lacks_note = note.is_blank() and ruling != :joined
  verdict = Verdict {
    ruling,
    adjusted: kind else :other,
    note: if lacks_note { "…" } else { note },
  }

  decision = ledger.propose(parts, verdict) catch error {
    if error is Refusal(:credited_on_other_side) { return :refused(open_refusal) }
    return :refused("These entries have been changed in another tab.")
  }

  if repeats_closed_hours(closed, decision) { return :refused(closed_refusal) }
  if kind is none {
    return :incomplete("Choose the kind of work for the extra hours.")
  }

  if lacks_note { :needs_note(decision) } else { :ready(decision) }
}

const open_refusal = """
  That might credit the same hours twice. Hours were already accepted from one record alone in this
  week, one beside it or one that's settled with it. Undo that decision, and settle the entries
  together. If the hours really are different, have the missing line added to its record.
  """

const closed_refusal = """
  That might credit the same hours twice. As many were already accepted from the other record alone in
  the week before, which a raise has closed. If they're the same hours, accept the lower figure here.
  If they really are different, have the missing line added to its record.
  """
