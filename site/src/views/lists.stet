// The logbook and the timesheets, side by side.
import time { Date }
import ../desk
import ../rules/advice { suggestion, title_of }
import ../rules/dates { long_date, week_name }
import ../rules/decision { Decision }
import ../rules/disputes { Dispute }
import ../rules/entries { Side, hours_on, on_side }
import ../rules/findings { credit_in_words, ruling_in_words }
import ../rules/hours { figure, short_figure }
import ../rules/matches { Match, State, in_disputed_weeks, line_up, week_states }
import ../rules/wording { weeks_in_words }
import ./closed_lines { ClosedLineChanges }
import ./entry_line { EntryLine }
import ./picking { PickBar, PickableLine }
import ./settling { start_settling }

// A reload keeps the scroll position, so it has to bring back the list that was scrolled.
var wants_all_weeks = Storage.get(:session, "weeks") == "all"

live all = line_up(desk.ledger, desk.standing.disputes)
live disputed = in_disputed_weeks(@all)

fn show_all_weeks(is_wanted: Bool) {
  @wants_all_weeks = is_wanted
  _ = Storage.set(:session, "weeks", if is_wanted { "all" } else { "disputed" })
}

pub view Lists() {
  shown = if @wants_all_weeks { @all } else { @disputed }

  <section>
    <header class="heading">
      <h2>"The two records"</h2>
      <p>"Tick unresolved entries to join, split or settle them by hand."</p>
      <div class="segmented end" role="group" aria-label="Weeks to show">
        <button aria-pressed={not @wants_all_weeks} on.click={show_all_weeks(false)}>
          "Disputed weeks"
        </button>
        <button aria-pressed={@wants_all_weeks} on.click={show_all_weeks(true)}>"All weeks"</button>
      </div>
    </header>
    <WeekStrip/>
    <div class="accounts">
      for side in Side.all { <Account side={side}/> }
    </div>
    <ol class="matches" tabindex="-1">
      for found in shown key found.parts()[0] { <MatchRow found={found}/> }
    </ol>
    if @all.is_empty() {
      <p class="empty">"Nothing has been pasted since her last raise."</p>
    } else if shown.is_empty() {
      <p class="empty">"The two records agree in every week."</p>
    }
  </section>
  <PickBar/>
}

view WeekStrip() {
  <div class="weeks" role="group" aria-label="Go to a week">
    for (week, state) in week_states(@all) key week {
      <button
        class="plain {state.name}"
        aria-label="{week_name(week, desk.spans_years)}: {state.label}"
        on.click={go_to_week(week)}
      >
        {week_name(week, desk.spans_years)}
      </button>
    }
  </div>
  <p class="legend">
    for state in State.all { <span><i class="{state.name}"></i>{state.label}</span> }
  </p>
}

pub action go_to_week(week: Date) {
  restart if running

  part = (@all.first_where(it => it.touches(week)) else return).parts()[0]
  if not @disputed.any(it => it.touches(week)) { show_all_weeks(true) }
  await next_draw()
  Window.scroll_to("match-{part.index}-{part.start}")
}

view Account(side: Side) {
  account = desk.review.account(side)

  <div class="account">
    <h3>{side.label}</h3>
    <dl>
      <div><dt>"pasted"</dt><dd>{figure(account.pasted)}</dd></div>
      <div><dt>"confirmed"</dt><dd>{figure(account.confirmed)}</dd></div>
      <div><dt>"rejected"</dt><dd>{figure(account.rejected)}</dd></div>
      <div><dt>"unresolved"</dt><dd>{figure(account.unresolved)}</dd></div>
    </dl>
    if desk.closed_through is some(date) {
      <p class="closed">
        "{figure(desk.review.closed.on(side))} of the rejected hours are closed, through {long_date(date)}."
      </p>
      <ClosedLineChanges side={side} text={desk.records.text_of(side)}>
        view number(line) { "Line {line}" }
      </ClosedLineChanges>
    }
  </div>
}

view MatchRow(found: Match) {
  parts = found.parts()
  (logged, paid) = (hours_on(parts, :logbook), hours_on(parts, :timesheets))

  <li id="match-{parts[0].index}-{parts[0].start}" class="{found.state().name}">
    <div class="between">
      <small>{weeks_in_words(parts, desk.spans_years)}</small>
      <p class="sums">
        "{short_figure(logged)} {if logged == paid { "=" } else { "≠" }} {short_figure(paid)}"
      </p>
      match found {
        :open(ranked) => <Pending dispute={ranked.dispute}/>
        :settled(decision) => <Outcome decision={decision}/>
      }
    </div>
    for side in Side.all {
      <div class="entries {side.name}" role="group" aria-label={side.label}>
        for part in on_side(parts, side) key part {
          if found is :open(_) {
            <PickableLine class="line pickable" part={part}/>
          } else {
            <div class="line"><EntryLine part={part}/></div>
          }
        }
        if hours_on(parts, side) == 0 { <p class="line muted">"No entry"</p> }
      </div>
    }
    if found is :settled(decision) and found.state() == :decided {
      <p class="note"><b>{credit_in_words(decision)}</b>" {decision.verdict.note}"</p>
    }
  </li>
}

view Pending(dispute: Dispute) {
  title = title_of(dispute.reason)

  <p class="state">
    <span>{title}</span>
    <button
      class="link"
      aria-label="Settle these entries: {title}, {weeks_in_words(dispute.parts, desk.spans_years)}"
      on.click={start_settling(dispute.parts, suggestion(dispute))}
    >
      "Settle…"
    </button>
  </p>
}

view Outcome(decision: Decision) {
  ruling = ruling_in_words(decision.verdict.ruling)

  <p class="state">
    <span>{ruling}</span>
    <button
      class="link"
      aria-label="Undo: {ruling}, {weeks_in_words(decision.parts, desk.spans_years)}"
      on.click={desk.undo_decision(decision)}
    >
      "Undo"
    </button>
  </p>
}
