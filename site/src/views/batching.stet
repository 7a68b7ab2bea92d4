// Taking the page's suggestions for the routine disputes all at once.
import widgets/dialog
import widgets/toasts
import ../desk
import ../rules/advice { title_of }
import ../rules/batch { Batch }
import ../rules/findings { credit_in_words }
import ../rules/wording { weeks_in_words }
import ../warnings { Warnings }

// What he's being asked about. It doesn't follow her file, so it's just what a yes would record.
var asked: Batch? = none

pub live is_asking = @asked is not none

pub view BatchButton() {
  live offered = Batch.of(desk.file, desk.standing.disputes)

  if @offered.suggestions.is_empty() { return }

  <p class="take-all">
    <button on.click={@asked = @offered}>"Take {counted(@offered)}…"</button>
    "Nothing is recorded until you've seen the list."
  </p>
}

fn counted(batch: Batch) -> Text {
  batch.suggestions.size.with_noun("suggestion", "suggestions")
}

pub view BatchDialog() {
  batch = @asked else return

  <dialog.AlertDialog class="batch" aria-label="Take the suggestions" on.close={@asked = none}>
    // A long list starts at its top, so that he passes every warning on his way to the buttons.
    <h2 tabindex="-1" autofocus>"Take {counted(batch)}?"</h2>
    <ol>
      for at, suggested in batch.suggestions key at {
        decision = suggested.decision
        <li>
          <h3>{title_of(suggested.reason)}</h3>
          <small>{weeks_in_words(decision.parts, desk.spans_years)}</small>
          <p><b>{credit_in_words(decision)}</b>" {decision.verdict.note}"</p>
          <Warnings
            ledger={batch.before.review.ledger}
            grants={batch.before.grants}
            on_record={batch.on_record_before(at)}
            decision={decision}
          />
        </li>
      }
    </ol>
    <footer>
      <button on.click={@asked = none}>"Cancel"</button>
      <button class="primary" on.click={record_all()}>
        if batch.suggestions.size == 1 { "Record it" } else { "Record them" }
      </button>
    </footer>
  </dialog.AlertDialog>
}

fn record_all() {
  batch = copy @asked else return
  if not batch.is_warned_of(warnings.warned_of) { return }
  if desk.file == batch.before {
    desk.settle_all(batch)
    settled = batch.suggestions.size.with_noun("dispute was", "disputes were")
    left = desk.standing.disputes.size.with_noun("remains", "remain")
    toasts.show("{settled} settled, and {left}.", kind: :success)
  } else {
    desk.say_file_has_changed()
  }

  @asked = none
}
