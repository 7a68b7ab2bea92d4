// Granting a raise that's earned, and withdrawing it.
import locale
import widgets/dialog
import widgets/toasts
import ../desk
import ../rules/advice { title_of }
import ../rules/closing { Terms }
import ../rules/dates { long_date }
import ../rules/findings { back_pay }
import ../rules/withdrawing { later_work }
import ../rules/wording { weeks_in_words }

pub view GrantOffer() {
  terms = desk.terms else return

  <div class="offer">
    <button class="primary" disabled={desk.hindrance is not none} on.click={ask_to_grant(terms)}>
      "Grant the raise"
    </button>
    match desk.hindrance {
      some(:unresolved) => {
        <p>"It can't be granted until everything through {long_date(terms.closed)} is settled:"</p>
        <ul>
          for ranked in desk.in_the_way key ranked.dispute.parts[0] {
            dispute = ranked.dispute
            <li>"{weeks_in_words(dispute.parts, desk.spans_years)}: {title_of(dispute.reason)}"</li>
          }
        </ul>
      }
      some(:credited_twice) => <p>"It can't be granted while hours may be credited twice."</p>
      some(:misread) => <p>"It can't be granted until the records are matched again."</p>
      some(:not_earned) | none => {}
    }
  </div>
}

action ask_to_grant(terms: Terms) {
  skip if running

  asked_about = copy desk.file
  step = desk.records.step
  reason = if terms.closed == terms.earned {
    ""
  } else {
    " The records close later than that, since a decision has entries on both sides of it."
  }

  is_sure = await dialog.confirm(
    "Grant Step {step.number}, and close her records through {long_date(terms.closed)}?",
    detail: "{back_pay(terms.earned)}{reason} Nothing more can be credited in the closed weeks.",
    accept: "Grant it",
  )
  if not is_sure { return }
  if desk.file != asked_about { return desk.say_file_has_changed() }

  desk.grant(locale.local_date(Clock.now()) else panic("a browser knows its own time zone"))
  toasts.show("Step {step.number} is granted.", kind: :success)
}

pub view WithdrawButton() {
  latest = desk.grants.last() else return

  <button class="ghost" on.click={ask_to_withdraw()}>
    "Withdraw Step {latest.step().number}…"
  </button>
}

action ask_to_withdraw() {
  skip if running

  asked_about = copy desk.file
  latest = asked_about.grants.last() else return
  is_sure = await dialog.confirm(
    "Withdraw the grant of Step {latest.step().number}?",
    detail: "Its statement goes, and her file returns to how it was just before the grant. {later_work(latest.after(), asked_about.review)}",
    accept: "Withdraw it",
    is_destructive: true,
  )
  if not is_sure { return }
  if desk.file != asked_about { return desk.say_file_has_changed() }

  desk.withdraw()
}

pub view Completed() {
  <section class="completed">
    <h2>"Her file is complete."</h2>
    <p>"Step 5 is granted, and there are no more steps. Her statements are under Statement."</p>
  </section>
}
