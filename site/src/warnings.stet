// The warnings without which a decision can't be recorded. Only this file can say that they're on
// the screen, and it does so only by drawing them.
import ./rules/dates { date_with_year }
import ./rules/decision { Decision }
import ./rules/double_credit/linking { weeks_a_year_out }
import ./rules/drafts {
  may_be_a_slipped_day, needs_warning, relies_on_a_repeat, shares_credited_days,
}
import ./rules/findings { listed }
import ./rules/grants { Grant }
import ./rules/ledger { Ledger }

// The decisions whose warnings are drawn now.
pub var warned_of = List<Decision>()

pub view Warnings(
  ledger: Ledger,
  grants: List<Grant>,
  on_record: List<Decision>,
  decision: Decision,
) {
  if needs_warning(ledger, on_record, decision) {
    <Alerts ledger={ledger} grants={grants} on_record={on_record} decision={decision}/>
  }
  if may_be_a_slipped_day(on_record, decision) {
    <p class="alert warning">
      "The other record's word was already taken for a neighboring week. "
      "Check that these aren't the same hours."
    </p>
  }
}

view Alerts(ledger: Ledger, grants: List<Grant>, on_record: List<Decision>, decision: Decision) {
  task vouch {
    restart on decision

    shown = copy decision
    @warned_of.push(shown)
    _drawn = on_exit(() => @warned_of.retain(it => it != shown))
    await sleep(forever)
  }

  if relies_on_a_repeat(ledger, decision) {
    <p class="alert warning">
      "This counts a line that repeats another. Check that both were worked."
    </p>
  }

  raises = grants.filter(it => shares_credited_days(it.decisions(), decision))

  // Between open weeks, the warning about a neighboring week says as much as the second of these.
  if not raises.is_empty() {
    <p class="alert warning">
      "This week includes days that {listed(raises.map(it => "Step {it.step().number}"))} credited. "
      "Check that these aren't the same hours."
    </p>
  } else if shares_credited_days(on_record, decision)
      and not may_be_a_slipped_day(on_record, decision) {
    <p class="alert warning">
      "A timesheet covers days that are in another week, and both would be credited. "
      "Check that these aren't the same hours."
    </p>
  }

  weeks = weeks_a_year_out(on_record, decision)

  if not weeks.is_empty() {
    <p class="alert warning">
      "A year may be mistyped, and these hours already credited from the other record in the "
      "{if weeks.size == 1 { "week" } else { "weeks" }} ending {listed(weeks.map(date_with_year))}. "
      "Check that they aren't the same hours."
    </p>
  }
}
