import widgets/toasts
import ./desk
import ./views/docket { Docket }
import ./views/lists { Lists }
import ./views/requirements { Overview }
import ./views/settling { SettleDialog }
import ./views/splitting { SplitDialog }

view Page() {
  <div class="page">
    <Masthead/>
    <main><Overview/><Docket/><Lists/></main>
    <SettleDialog/>
    <SplitDialog/>
    <toasts.ToastList/>
  </div>
}

view Masthead() {
  <header class="masthead">
    <hgroup>
      <p class="eyebrow">"Apprentice Hours Reconciliation"</p>
      <h1>{desk.records.apprentice}</h1>
      <p>"Electrical apprentice at {desk.records.employer}"</p>
    </hgroup>
  </header>
}
