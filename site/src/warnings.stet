// Draws the warnings without which a decision can't be recorded. Only this file can say that
// they're on the screen, and it does so only by drawing them.
import ./rules/decision { Decision }
import ./rules/double_credit/warnings as checks { Warning, warnings_for }
import ./rules/grants { Grant }
import ./rules/ledger { Ledger }
import ./rules/wording { listed, weeks_ending }

// The decisions whose warnings are drawn now.
pub var warned_of = List<Decision>()

pub view Warnings(
  ledger: Ledger,
  grants: List<Grant>,
  on_record: List<Decision>,
  decision: Decision,
) {
  due = warnings_for(ledger, grants, on_record, decision)

  if not due.is_empty() { <Alerts decision={decision} due={due}/> }
}

view Alerts(decision: Decision, due: List<Warning>) {
  task vouch {
    restart on decision

    shown = copy decision
    @warned_of.push(shown)
    _drawn = on_exit(() => @warned_of.retain(it => it != shown))
    await sleep(forever)
  }

  for message in due.map(message_of) { <p class="alert warning">{message}</p> }
}

fn message_of(warning: Warning) -> Text {
  check = "Check that these aren't the same hours."
  match warning {
    :repeated_line => "This counts a line that repeats another. Check that both were worked."
    :days_that_raises_credited(steps) =>
      "This week includes days that {listed(steps.map(it => "Step {it.number}"))} credited. {check}"
    :days_in_another_week =>
      "A timesheet covers days that are in another week, and both would be credited. {check}"
    :mistyped_year(weeks) =>
      "A year may be mistyped, and these hours already credited from the other record in the "
        + "{weeks_ending(weeks, with_year: true)}. Check that they aren't the same hours."
    :neighboring_week => "The other record's word was already taken for a neighboring week. {check}"
  }
}
