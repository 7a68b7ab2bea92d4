import icons { Icon }
import widgets/dialog
import widgets/tabs
import widgets/toasts
import widgets/tooltips
import ./cabinet
import ./desk
import ./rules/batch { Batch }
import ./rules/files { ApprenticeFile }
import ./rules/ledger { Ledger }
import ./rules/review { Records, Review }
import ./rules/revising { only_weeks }
import ./sample/sample { sample_records }
import ./views/apprentices { Apprentices }
import ./views/banners { Banners }
import ./views/batching { BatchDialog }
import ./views/docket { Docket }
import ./views/granting { Completed }
import ./views/lists { Lists }
import ./views/pasting { RecordsForm }
import ./views/requirements { Overview }
import ./views/settling { SettleDialog }
import ./views/splitting { SplitDialog }
import ./views/statement { Statement }

table Screen  | label: Str {
  apprentices | "Apprentices"
  records     | "Records"
  reconcile   | "Reconcile"
  statement   | "Statement"
}

// No handler goes around `desk.settle`, and its warning. A new paste only pairs and carries over.
// A grant only carries over. What a batch settles gets out only through `desk.settle_all`, which
// needs the same warnings.
claim never uses Ledger.settle except [desk.settle, Review.of, Batch.of]
claim never uses Batch.outcome except [desk.settle_all]
claim never uses Ledger.holding except [Review.of, only_weeks]

// He's asked before a file is removed, or a raise is granted or withdrawn.
claim before cabinet.remove(_) { dialog.confirm returned true }
claim before desk.grant(_) { dialog.confirm returned true }
claim before desk.withdraw() { dialog.confirm returned true }
claim never uses ApprenticeFile.grant except [desk.grant]
claim never uses ApprenticeFile.withdraw except [desk.withdraw]

var screen = Screen.reconcile

live screens: List<Screen> = if not desk.is_open { [:apprentices, :records] } else { Screen.all }
live shown = if @screens.has(@screen) { @screen } else { :apprentices }

view Page() {
  if cabinet.is_loading {
    <p class="empty" role="status">"Opening the files…"</p>
    return
  }

  <div class="page">
    <Masthead/>
    <main>
      <Banners/>
      <tabs.Panel id="screens">
        match @shown {
          :apprentices => <Apprentices on.open={@screen = :reconcile} on.add={@screen = :records}/>
          :records => <RecordsForm on.done={@screen = :reconcile}/>
          :reconcile if desk.is_complete => <Completed/>
          :reconcile => {
            <Overview/>
            <Docket/>
            <Lists/>
          }
          :statement => <Statement/>
        }
      </tabs.Panel>
    </main>
    <SettleDialog/>
    <SplitDialog/>
    <BatchDialog/>
    <dialog.ConfirmDialog/>
    <toasts.ToastList/>
    <tooltips.Tooltips/>
  </div>
}

view Masthead() {
  <header class="masthead">
    <hgroup>
      <p class="eyebrow">"Apprentice Hours Reconciliation"</p>
      if not desk.is_open {
        <h1>"No file is open"</h1>
      } else {
        <h1>{desk.records.apprentice}</h1>
        <p>
          "Electrical apprentice at {desk.records.employer}"
          if desk.records == sample_records {
            " · These are sample records. "
            <button class="link" on.click={paste_own_records()}>"Paste your own"</button>
          }
        </p>
      }
    </hgroup>
    <HistoryButtons/>
    <tabs.Tabs
      id="screens"
      aria-label="Screens"
      items={@screens}
      selected={@shown}
      on.select={@screen = value}
    >
      view label(item) {
        {item.label}
        if item == :records and pasting.is_edited {
          <span class="badge warning">"Not matched yet"</span>
        }
      }
    </tabs.Tabs>
  </header>
}

view HistoryButtons() {
  <div class="history">
    <button
      class="ghost icon"
      aria-label="Undo the last change"
      data-tip="Undo the last change"
      disabled={not desk.can_step_back}
      on.click={desk.step_back()}
    >
      <Icon name={icons.undo_2}/>
    </button>
    <button
      class="ghost icon"
      aria-label="Redo"
      data-tip="Redo"
      disabled={not desk.can_step_forward}
      on.click={desk.step_forward()}
    >
      <Icon name={icons.redo_2}/>
    </button>
  </div>
}

fn paste_own_records() {
  if not pasting.is_edited { pasting.start_new(Records {}) }
  @screen = :records
}
