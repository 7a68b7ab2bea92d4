// The result, as a document to print and sign.
import fields
import icons { Icon }
import locale
import time { Date }
import extra/data_table { column }
import ../desk
import ../rules/advice { title_of }
import ../rules/dates { date_with_year, long_date }
import ../rules/entries { Part, Side, hours_on }
import ../rules/findings {
  back_pay, credit_in_words, grounds, headline, ruling_in_words, what_remains,
}
import ../rules/grants { Grant }
import ../rules/hours { figure, in_words, short_figure }
import ../rules/ledger { Ledger }
import ../rules/program { Step, goals }
import ../rules/review { ClosedHours, Review }
import ../rules/wording { weeks_in_words }
import ./granting { WithdrawButton }
import ./requirements { RequirementsTable }

pub view Statement() {
  // The raise whose statement is shown, if it isn't the one that's under review.
  var chosen: Step? = none
  live grant = desk.grants.first_where(it => it.step() == @chosen)
    else if desk.is_complete { desk.grants.last() } else { none }

  <div class="print-bar">
    if not desk.grants.is_empty() {
      <ul class="raises" aria-label="Her statements">
        for it in desk.grants key it.step() {
          <li>
            <button aria-pressed={it.step() == @grant?.step()} on.click={@chosen = it.step()}>
              "Step {it.step().number}, granted {date_with_year(it.granted)}"
            </button>
          </li>
        }
        if not desk.is_complete {
          <li>
            <button aria-pressed={@grant is none} on.click={@chosen = none}>
              "Step {desk.records.step.number}, under review"
            </button>
          </li>
        }
      </ul>
    }
    <WithdrawButton/>
    <button class="primary" on.click={Window.print()}>
      <Icon name={icons.printer}/>"Print or save as PDF"
    </button>
  </div>
  if @grant is some(shown) { <Granted grant={shown}/> } else { <UnderReview/> }
}

view UnderReview() {
  var today = locale.local_date(Clock.now())
  dates = [("Last raise closed", desk.closed_through), ("Issued", @today)]

  <Sheet review={desk.review} dates={dates.filter_map(((label, date)) => ("{label}", try date))}>
    <h3>"1. Finding"</h3>
    <p class="finding">
      <b>{headline(desk.standing.outlook, desk.records.step)}</b>
      " {grounds(desk.standing)} "
      if desk.terms is some(terms) { "{back_pay(terms.earned)} " }
      {what_remains(desk.standing)}
    </p>
    <h3>"2. Hours by kind of work"</h3>
    <RequirementsTable has_bars={false}/>
    <h3>"3. Account of the two records"</h3>
    <Accounts review={desk.review}/>
    <h3>"4. Decisions of the coordinator"</h3>
    <Decisions ledger={desk.ledger}/>
    <h3>"5. Unresolved hours, which are not counted"</h3>
    <Unresolved/>
  </Sheet>
}

// This reads nothing but the grant, so no later work can change it.
view Granted(grant: Grant) {
  live review = Review {
    records: grant.before.records,
    ledger: grant.closed_weeks(),
    closed: ClosedHours {},
  }

  dates: List<(Text, Date)> = [
    ("Earned", grant.terms.earned),
    ("Closed through", grant.terms.closed),
    ("Granted", grant.granted),
  ]

  <Sheet review={@review} dates={dates}>
    <h3>"1. Finding"</h3>
    <p class="finding">
      <b>"Step {grant.step().number} is granted."</b>
      " {back_pay(grant.terms.earned)} The raise uses {in_words(grant.used.toward(:total))}, and "
      "leaves {in_words(grant.carried.toward(:total))} to carry forward."
    </p>
    <h3>"2. Hours by kind of work"</h3>
    <Shares grant={grant}/>
    <h3>"3. Account of the two records, for the weeks that this raise closed"</h3>
    <Accounts review={@review}/>
    <h3>"4. Decisions of the coordinator"</h3>
    <Decisions ledger={@review.ledger}/>
  </Sheet>
}

view Sheet(review: Review, dates: List<(Text, Date)>, children: view()) {
  <article class="statement light">
    <header>
      <p class="eyebrow">"Three Rivers Electrical Apprenticeship Program"</p>
      <h2>"Statement of On-the-Job Hours"</h2>
    </header>
    <Particulars review={review} dates={dates}/>
    children()
    <footer>
      <p>"Training coordinator"<b>{review.records.coordinator}</b></p>
      <p>"Apprentice"<b>{review.records.apprentice}</b></p>
    </footer>
  </article>
}

view Particulars(review: Review, dates: List<(Text, Date)>) {
  step = review.records.step
  entries = review.ledger.entries

  <dl class="particulars">
    <div><dt>"Apprentice"</dt><dd>{review.records.apprentice}</dd></div>
    <div><dt>"Employer"</dt><dd>{review.records.employer}</dd></div>
    <div>
      <dt>"Applying for"</dt><dd>"Step {step.number}, at {step.percent}% of journey rate"</dd>
    </div>
    if entries.first() is some(first) and entries.last() is some(last) {
      <div>
        <dt>"Records dated"</dt><dd>"{long_date(first.date)} to {long_date(last.date)}"</dd>
      </div>
    }
    for (label, date) in dates key label { <div><dt>{label}</dt><dd>{long_date(date)}</dd></div> }
  </dl>
}

data Share { work: Text, brought: Text, credited: Text, used: Text, carried: Text }
Share is fields.Fields

view Shares(grant: Grant) {
  live columns = [
    column("work", "Kind of work", sortable: false),
    column("brought", "Brought forward", sortable: false, numeric: true),
    column("credited", "Credited", sortable: false, numeric: true),
    column("used", "Used", sortable: false, numeric: true),
    column("carried", "Carried forward", sortable: false, numeric: true),
  ]

  live shares = goals.map(goal => Share {
    work: goal.label(),
    brought: figure(grant.brought.toward(goal)),
    credited: figure(grant.credited.toward(goal)),
    used: figure(grant.used.toward(goal)),
    carried: figure(grant.carried.toward(goal)),
  })

  live table = data_table.table(@shares, share => share.work, @columns)

  <data_table.Table table={@table} label="Hours by kind of work" class="shares totaled"/>
}

data Line { record: Text, confirmed: Text, rejected: Text, unresolved: Text, submitted: Text }
Line is fields.Fields

fn line_for(review: Review, side: Side) -> Line {
  account = review.account(side)
  Line {
    record: side.label,
    confirmed: figure(account.confirmed),
    rejected: figure(account.rejected),
    unresolved: figure(account.unresolved),
    submitted: figure(account.pasted),
  }
}

view Accounts(review: Review) {
  live columns = [
    column("record", "Record", sortable: false),
    column("confirmed", "Confirmed", sortable: false, numeric: true),
    column("rejected", "Rejected", sortable: false, numeric: true),
    column("unresolved", "Unresolved", sortable: false, numeric: true),
    column("submitted", "Submitted", sortable: false, numeric: true),
  ]

  live table =
    data_table.table(Side.all.map(side => line_for(review, side)), line => line.record, @columns)
  credited = review.ledger.credit(:total)
  (by_logbook, by_timesheets) =
    (review.ledger.on_word_of(:logbook), review.ledger.on_word_of(:timesheets))

  <data_table.Table table={@table} label="Account of the two records" class="two-records"/>
  if review.closed != ClosedHours {} {
    <p class="closed">
      "Of the rejected hours, {short_figure(review.closed.logbook)} in the logbook and "
      "{short_figure(review.closed.timesheets)} in the timesheets are closed by an earlier raise."
    </p>
  }
  <p class="sources">
    "Of the {in_words(credited)} credited, both records show "
    "{short_figure(credited - by_logbook - by_timesheets)}, the logbook alone "
    "{short_figure(by_logbook)}, and the timesheets alone {short_figure(by_timesheets)}."
  </p>
}

view Decisions(ledger: Ledger) {
  made = ledger.decided_by_hand().sorted_by(it => it.parts[0].index)

  <p>"Entries that agreed exactly were paired, and needed no decision."</p>
  <ol class="decisions">
    for decision in made key decision.parts[0] {
      <li>
        <Subject parts={decision.parts}/>
        "{ruling_in_words(decision.verdict.ruling)}. {credit_in_words(decision)} "
        <i>{decision.verdict.note}</i>
      </li>
    }
  </ol>
}

view Unresolved() {
  if desk.standing.disputes.is_empty() { <p>"None."</p> }
  <ol class="unresolved">
    for ranked in desk.standing.disputes key ranked.dispute.parts[0] {
      <li>
        <Subject parts={ranked.dispute.parts}/>
        "Apparent reason: {title_of(ranked.dispute.reason).lower_ascii()}. "
        if ranked.urgency == :phone { <i>"This could decide the raise."</i> }
      </li>
    }
  </ol>
}

view Subject(parts: List<Part>) {
  <b>"{weeks_in_words(parts, with_year: true)}."</b>
  " Hours at issue: {short_figure(hours_on(parts, :logbook))} logged, "
  "{short_figure(hours_on(parts, :timesheets))} paid. "
}
