// Ticking entries by hand, and the bar of things to do with those that are ticked.
import widgets/toasts
import ../desk
import ../rules/decision { Verdict, figures_agree }
import ../rules/entries { Part, Side, excess_of, hours_on }
import ../rules/hours { figure, in_words }
import ./entry_line { EntryLine, name_of }
import ./settling { start_settling }
import ./splitting { start_splitting }

pub view PickableLine(part: Part, ...label) {
  <label ...>
    <input
      type="checkbox"
      aria-label={name_of(part)}
      checked={desk.picked.has(part)}
      on.change={desk.set_picked(part, checked)}
    />
    <EntryLine part={part}/>
  </label>
}

pub view PickBar() {
  parts = desk.picked
  first = parts.first() else return

  <div class="pick-bar dark" role="group" aria-label="Ticked entries">
    <p role="status">
      for side in Side.all {
        <span>"{side.label} "<b>{figure(hours_on(parts, side))}</b></span>
      }
      <span class="muted">{comparison(parts)}</span>
    </p>
    if parts.all(it => it.index == first.index) and desk.ledger.can_unsplit(first) {
      <button on.click={desk.unsplit(first)}>"Undo split"</button>
    }
    if parts.size == 1 {
      <button on.click={start_splitting(first)}>"Split…"</button>
    }
    <button class.primary={not figures_agree(parts)} on.click={start_settling(parts, none)}>
      "Settle with a note…"
    </button>
    <button
      class.primary={figures_agree(parts)}
      disabled={not figures_agree(parts)}
      on.click={join(parts)}
    >
      "Join"
    </button>
    <button class="ghost" on.click={desk.clear_picks()}>"Clear"</button>
  </div>
}

fn comparison(parts: [Part]) -> Text {
  if parts.any(it => it.entry.source == :leave) { return "Paid leave is never credited." }
  if figures_agree(parts) {
    "They agree."
  } else {
    "They differ by {in_words(excess_of(parts).abs())}."
  }
}

// The dialog explains a refusal or has the warning, and can be cancelled.
fn join(parts: List<Part>) {
  verdict = Verdict { ruling: :joined }
  decision = desk.ledger.propose(parts, verdict) catch _ { return start_settling(parts, verdict) }
  if desk.needs_warning(decision) { return start_settling(parts, verdict) }
  desk.settle(decision)
  toasts.show("Joined. Credits {in_words(hours_on(parts, :logbook))}.", kind: :success)
}
