// The dialog in which the coordinator joins some entries, or accepts one side's figure for them.
import router
import widgets/dialog
import widgets/toasts
import ../desk
import ../rules/advice { main_kind }
import ../rules/decision { Decision, Ruling, Verdict }
import ../rules/drafts { Draft, draft_of, rulings_for }
import ../rules/entries { Part, Side, figure_of, on_side }
import ../rules/findings { credit_in_words }
import ../rules/hours { in_words, short_figure }
import ../rules/program { Kind }
import ../rules/wording { weeks_in_words }
import ../warnings { Warnings }
import ./batching
import ./entry_line { EntryLine }

data Request { parts: List<Part>, suggested: Verdict? }

var request: Request? = none

// A warning stops counting once its dialog has closed.
tested claim @request is not none or batching.is_asking or warnings.warned_of.is_empty()

pub fn start_settling(take parts: List<Part>, take suggested: Verdict?) {
  @request = Request { parts, suggested }
}

pub view SettleDialog() {
  asked = @request else return

  // A stray click outside mustn't throw away a note that was taken on the phone.
  <dialog.AlertDialog class="settling" aria-label="Settle these hours" on.close={@request = none}>
    <p class="eyebrow">{weeks_in_words(asked.parts, desk.spans_years)}</p>
    <h2>"Settle these hours"</h2>
    <div class="evidence">
      for side in Side.all {
        <Evidence side={side} parts={on_side(asked.parts, side)}/>
      }
    </div>
    <VerdictForm parts={asked.parts} suggested={asked.suggested}/>
  </dialog.AlertDialog>
}

view Evidence(side: Side, parts: List<Part>) {
  <div>
    <h3>{side.label}</h3>
    for part in parts key part { <EntryLine part={part}/> }
    if parts.is_empty() { <p class="muted">"No entry"</p> }
  </div>
}

view VerdictForm(parts: List<Part>, suggested: Verdict?) {
  var ruling: Ruling? = suggested?.ruling
  var note: Text = suggested?.note else ""
  var loser: Kind = suggested?.adjusted else main_kind(parts)

  // The kind that gains hours may decide the raise, so it has no default.
  var gainer: Kind? = none
  var was_sent = false

  live credited = @ruling?.figure(parts) else 0
  live gain = @credited - figure_of(parts, :logbook)
  live adjusted = if @gain > 0 { @gainer } else { some(@loser) }
  live draft = draft_of(desk.ledger, desk.closed_decisions, parts, @ruling, @adjusted, @note.trim())

  task guard_the_note {
    run while not @note.is_blank() and @note != suggested?.note

    await router.ask_before_leaving("Leave without recording this decision?")
  }

  fn choose(chosen: Ruling) {
    // The suggested note would be a false reason for any other ruling.
    if @note == suggested?.note or @note.is_blank() {
      @note = if chosen == suggested?.ruling { suggested?.note else "" } else { "" }
    }

    @ruling = chosen
  }

  fn send() {
    @was_sent = true
    :ready(decision) = @draft else return
    if not warnings.warned_of.has(decision) and desk.needs_warning(decision) { return }

    desk.settle(decision)
    toasts.show("Recorded. {credit_in_words(decision)}", kind: :success)
    @request = none
  }

  <form on.submit={send()}>
    <div class="rulings" role="radiogroup" aria-label="Figure to credit">
      for option in rulings_for(parts) key option {
        <Choice
          ruling={option}
          parts={parts}
          is_chosen={@ruling == option}
          on.choose={choose(option)}
        />
      }
    </div>
    logged_kinds = Kind.all.filter(kind => parts.any(part => part.entry.kind() == kind))
    if @gain > 0 {
      <label>
        "Kind of work for the extra {in_words(@gain)}"
        <select value={edit @gainer}>
          <option value="">"Choose one"</option>
          for kind in Kind.all { <option value={kind.name}>{kind.label}</option> }
        </select>
      </label>
    } else if @gain < 0 and @credited > 0 and logged_kinds.size > 1 {
      <label>
        "Take the {in_words(-@gain)} first from"
        <select value={edit @loser}>
          for kind in logged_kinds { <option value={kind.name}>{kind.label}</option> }
        </select>
      </label>
    }
    <label>
      "Note for the statement"
      <textarea placeholder="Who you spoke to, and what they said" value={edit @note}></textarea>
    </label>
    <Feedback draft={@draft} was_sent={@was_sent}/>
    <footer>
      <button type="button" on.click={@request = none}>"Cancel"</button>
      <button class="primary" disabled={@draft is :refused(_)}>"Record decision"</button>
    </footer>
  </form>
}

view Choice(ruling: Ruling, parts: List<Part>, is_chosen: Bool, on.choose) {
  <label>
    <input
      type="radio"
      name="ruling"
      aria-label={label_of(ruling)}
      checked={is_chosen}
      on.change={on.choose()}
    />
    <span>{label_of(ruling)}<b>{in_words(ruling.figure(parts))}</b></span>
  </label>
}

view Feedback(draft: Draft, was_sent: Bool) {
  match draft {
    :ready(decision) => <Effect decision={decision}/>
    :needs_note(decision) => {
      <Effect decision={decision}/>
      if was_sent {
        <p class="alert warning" role="alert">"Write a note that says why."</p>
      }
    }
    :incomplete(why) => if was_sent { <p class="alert warning" role="alert">{why}</p> }
    :refused(why) => <p class="alert danger" role="alert">{why}</p>
  }
}

view Effect(decision: Decision) {
  <div class="effect" role="status">
    <p><b>{credit_in_words(decision)}</b></p>
    for side in Side.all {
      <p>
        "{side.label}: {short_figure(decision.confirmed(side))} confirmed, {short_figure(decision.rejected(side))} rejected."
      </p>
    }
  </div>
  <Warnings
    ledger={desk.ledger}
    grants={desk.grants}
    on_record={desk.on_record}
    decision={decision}
  />
}

table label_of(ruling: Ruling) -> Text {
  :paired or :joined     => "Join them"
  :accepted(:logbook)    => "Accept the logbook"
  :accepted(:timesheets) => "Accept the timesheets"
  :rejected              => "Reject these hours"
}
