// The result, as a document to print and sign.
import fields
import icons { Icon }
import locale
import extra/data_table { column }
import ../desk
import ../rules/advice { title_of, weeks_in_words }
import ../rules/dates { long_date }
import ../rules/entries { Part, Side, hours_on }
import ../rules/findings {
  back_pay, credit_in_words, grounds, headline, ruling_in_words, what_remains,
}
import ../rules/hours { figure, in_words, short_figure }
import ./requirements { RequirementsTable }

pub view Statement() {
  <div class="print-bar">
    <button class="primary" on.click={Window.print()}>
      <Icon name={icons.printer}/>"Print or save as PDF"
    </button>
  </div>
  <article class="statement light">
    <header>
      <p class="eyebrow">"Three Rivers Electrical Apprenticeship Program"</p>
      <h2>"Statement of On-the-Job Hours"</h2>
    </header>
    <Particulars/>
    <h3>"1. Finding"</h3>
    <p class="finding">
      <b>{headline(desk.standing.outlook, desk.records.step)}</b>
      " {grounds(desk.standing)} "
      if desk.terms is some(terms) { "{back_pay(terms.earned)} " }
      {what_remains(desk.standing)}
    </p>
    <h3>"2. Hours by kind of work"</h3>
    <RequirementsTable has_bars={false}/>
    <h3>"3. Account of the two records"</h3>
    <Accounts/>
    <h3>"4. Decisions of the coordinator"</h3>
    <Decisions/>
    <h3>"5. Unresolved hours, which are not counted"</h3>
    <Unresolved/>
    <footer>
      <p>"Training coordinator"<b>{desk.records.coordinator}</b></p>
      <p>"Apprentice"<b>{desk.records.apprentice}</b></p>
    </footer>
  </article>
}

view Particulars() {
  var today = locale.local_date(Clock.now())
  step = desk.records.step

  <dl class="particulars">
    <div><dt>"Apprentice"</dt><dd>{desk.records.apprentice}</dd></div>
    <div><dt>"Employer"</dt><dd>{desk.records.employer}</dd></div>
    <div>
      <dt>"Applying for"</dt><dd>"Step {step.number}, at {step.percent}% of journey rate"</dd>
    </div>
    if desk.ledger.entries.first() is some(first) and desk.ledger.entries.last() is some(last) {
      <div>
        <dt>"Records dated"</dt><dd>"{long_date(first.date)} to {long_date(last.date)}"</dd>
      </div>
    }
    if @today is some(date) { <div><dt>"Issued"</dt><dd>{long_date(date)}</dd></div> }
  </dl>
}

data Line { record: Text, confirmed: Text, rejected: Text, unresolved: Text, submitted: Text }
Line is fields.Fields

fn line_for(side: Side) -> Line {
  account = desk.ledger.account(side)
  Line {
    record: side.label,
    confirmed: figure(account.confirmed),
    rejected: figure(account.rejected),
    unresolved: figure(account.unresolved),
    submitted: figure(account.pasted),
  }
}

view Accounts() {
  live columns = [
    column("record", "Record", sortable: false),
    column("confirmed", "Confirmed", sortable: false, numeric: true),
    column("rejected", "Rejected", sortable: false, numeric: true),
    column("unresolved", "Unresolved", sortable: false, numeric: true),
    column("submitted", "Submitted", sortable: false, numeric: true),
  ]

  live table = data_table.table(Side.all.map(side => line_for(side)), line => line.record, @columns)
  credited = desk.ledger.credit(:total)
  (by_logbook, by_timesheets) =
    (desk.ledger.on_word_of(:logbook), desk.ledger.on_word_of(:timesheets))

  <data_table.Table table={@table} label="Account of the two records" class="two-records"/>
  <p class="sources">
    "Of the {in_words(credited)} credited, both records show "
    "{short_figure(credited - by_logbook - by_timesheets)}, the logbook alone "
    "{short_figure(by_logbook)}, and the timesheets alone {short_figure(by_timesheets)}."
  </p>
}

view Decisions() {
  made = desk.ledger.decided_by_hand().sorted_by(it => it.parts[0].index)

  <p>"Entries that agreed exactly were paired, and needed no decision."</p>
  <ol class="decisions">
    for decision in made key decision.parts[0] {
      <li>
        <Subject parts={decision.parts}/>
        "{ruling_in_words(decision.verdict.ruling)}. {credit_in_words(decision)} "
        <i>{decision.verdict.note}</i>
      </li>
    }
  </ol>
}

view Unresolved() {
  if desk.standing.disputes.is_empty() { <p>"None."</p> }
  <ol class="unresolved">
    for ranked in desk.standing.disputes key ranked.dispute.parts[0] {
      <li>
        <Subject parts={ranked.dispute.parts}/>
        "Apparent reason: {title_of(ranked.dispute.reason).lower_ascii()}. "
        if ranked.urgency == :phone { <i>"This could decide the raise."</i> }
      </li>
    }
  </ol>
}

view Subject(parts: List<Part>) {
  <b>"{weeks_in_words(parts, with_year: true)}."</b>
  " Hours at issue: {short_figure(hours_on(parts, :logbook))} logged, "
  "{short_figure(hours_on(parts, :timesheets))} paid. "
}
