// The warning about repeated lines. Only this file can say that it's on the screen, and it does so
// only by drawing it.
import ./rules/decision { Decision }
import ./rules/drafts { relies_on_a_repeat }
import ./rules/ledger { Ledger }

// The decision whose warning is drawn now.
pub var warned_of: Decision? = none

pub view RepeatWarning(ledger: Ledger, decision: Decision) {
  if relies_on_a_repeat(ledger, decision) { <Warning decision={decision}/> }
}

view Warning(decision: Decision) {
  task vouch {
    restart on decision

    @warned_of = decision
    _drawn = on_exit(() => @warned_of = none)
    await sleep(forever)
  }

  <p class="alert warning">
    "This counts a line that repeats another. Check that both were worked."
  </p>
}
