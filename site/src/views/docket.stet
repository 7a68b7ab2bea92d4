// The open disputes, with those that could decide the raise first.
import icons { Icon }
import ../desk
import ../rules/advice { explanation, question, suggestion, title_of }
import ../rules/disputes { Dispute }
import ../rules/entries { Side, hours_on }
import ../rules/hours { short_figure }
import ../rules/standing { Ranked }
import ../rules/wording { weeks_in_words }
import ./batching { BatchButton }
import ./lists
import ./settling { start_settling }

pub view Docket() {
  calls = desk.standing.with_urgency(:phone)

  if not calls.is_empty() {
    <section class="calls">
      <header class="heading">
        <h2>"Phone about these first"</h2>
        <p>"The raise could turn on whose figure is right."</p>
      </header>
      <ol>
        for ranked in calls key ranked.dispute.parts[0] { <Call ranked={ranked}/> }
      </ol>
    </section>
  }
  <BatchButton/>
  <div class="routine">
    <Routine
      class="to-close"
      title={if calls.is_empty() { "Close these" } else { "Then close these" }}
      disputes={desk.standing.with_urgency(:close)}
    >
      "Their hours are needed, but either figure will do."
    </Routine>
    <Routine class="to-grant" title="Settle these to grant the raise" disputes={desk.in_the_way}>
      "They're in the weeks that it would close."
    </Routine>
    <Routine
      class="can-wait"
      title="These can wait"
      disputes={desk.standing.with_urgency(:wait).filter(it => not desk.in_the_way.has(it))}
    >
      "They don't change the outcome."
    </Routine>
  </div>
}

view Call(ranked: Ranked) {
  dispute = ranked.dispute

  <li>
    <p class="eyebrow">{weeks_in_words(dispute.parts, desk.spans_years)}</p>
    <header>
      <h3>{title_of(dispute.reason)}</h3>
      <Figures dispute={dispute}/>
    </header>
    <p class="why">{explanation(dispute, desk.spans_years)}</p>
    <p class="decides">
      "At stake:"
      for goal in ranked.decides key goal { <span>{goal.label()}</span> }
    </p>
    <p class="question"><Icon name={icons.phone}/>{question(dispute)}</p>
    <Actions dispute={dispute} is_call={true}/>
  </li>
}

view Routine(title: Str, disputes: List<Ranked>, children: view(), ...section) {
  if disputes.is_empty() { return }

  <section ...>
    <header class="heading"><h2>{title}</h2><p>children()</p></header>
    <ul>
      for ranked in disputes key ranked.dispute.parts[0] {
        dispute = ranked.dispute
        <li>
          <div>
            <h3>{title_of(dispute.reason)}</h3>
            <small>{weeks_in_words(dispute.parts, desk.spans_years)}</small>
            <p class="why">{explanation(dispute, desk.spans_years)}</p>
          </div>
          <Figures dispute={dispute}/>
          <Actions dispute={dispute} is_call={false}/>
        </li>
      }
    </ul>
  </section>
}

view Figures(dispute: Dispute) {
  <dl>
    for side in Side.all {
      <div>
        <dt>
          if side == :logbook { "Logged" } else { "Paid" }
        </dt>
        <dd>{short_figure(hours_on(dispute.parts, side))}</dd>
      </div>
    }
  </dl>
}

view Actions(dispute: Dispute, is_call: Bool) {
  name = "{title_of(dispute.reason)}, {weeks_in_words(dispute.parts, desk.spans_years)}"

  <div class="actions">
    <button
      class.primary={is_call}
      class.small={not is_call}
      aria-label="Settle: {name}"
      on.click={start_settling(dispute.parts, suggestion(dispute))}
    >
      "Settle…"
    </button>
    if is_call {
      <button
        class="ghost"
        aria-label="See the week: {name}"
        on.click={lists.go_to_week(dispute.parts[0].entry.week_ending)}
      >
        "See the week"
      </button>
    }
  </div>
}
