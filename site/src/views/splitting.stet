// The dialog that splits an entry in two.
import widgets/dialog
import ../desk
import ../rules/entries { Part }
import ../rules/hours { in_words, read_hours, short_figure }
import ./entry_line { EntryLine }

var target: Part? = none
var typed = ""

pub fn start_splitting(take part: Part) {
  @target = part
  @typed = ""
}

pub view SplitDialog() {
  part = @target else return
  first = first_share(part, @typed)
  is_open = desk.ledger.open.has(part)

  <dialog.Dialog aria-label="Split an entry" on.close={@target = none}>
    <form on.submit={split(part)}>
      <h2>"Split an entry"</h2>
      <EntryLine part={part}/>
      <label>"Hours in the first part"<input inputmode="decimal" value={edit @typed}/></label>
      <p class="muted" role="status">
        if not is_open {
          "This entry has been changed in another tab."
        } else if first is some(hours) {
          "That leaves {in_words(part.hours - hours)} in the second part."
        } else {
          "Enter more than 0 and less than {short_figure(part.hours)}."
        }
      </p>
      <footer>
        <button type="button" on.click={@target = none}>"Cancel"</button>
        <button class="primary" disabled={first is none or not is_open}>"Split"</button>
      </footer>
    </form>
  </dialog.Dialog>
}

fn first_share(part: Part, text: Str) -> Int? {
  hours = try read_hours(text)
  if 0 < hours < part.hours { hours } else { none }
}

fn split(part: Part) {
  desk.split(part, first_share(part, @typed) else return)
  @target = none
}
