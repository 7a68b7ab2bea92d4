import ../desk
import ../rules/closed_lines { changes_to_closed }
import ../rules/dates { date_with_year }
import ../rules/entries { Side }
import ../rules/hours { in_words }
import ../rules/wording { listed }

// Points out how one record's closed lines differ from those that her grants had.
pub view ClosedLineChanges(side: Side, text: Str, number: view(Int)) {
  live changes = changes_to_closed(side, text, desk.grants)

  if not @changes.late.is_empty() {
    <p class="late" role="status">
      "Dated in closed weeks, but no raise had {if @changes.late.size == 1 { "it" } else { "them" }}, and none can: "
      for at, line in @changes.late key line {
        if at > 0 { ", " }
        number(line)
      }
    </p>
  }
  if not @changes.missing.is_empty() {
    days = @changes.missing.map(it => "{in_words(it.hours)} dated {date_with_year(it.date)}")
    <p class="late" role="alert">
      "This no longer has {listed(days)}, which a raise credited on its word alone. "
      "If those hours were moved to a later date, withdraw that raise first, or they'll count twice."
    </p>
  }
}
