import ../desk
import ../rules/entries { Side }
import ../rules/latecomers { late_lines }

// Points out the closed lines of one record that no grant had.
pub view LateLines(side: Side, text: Str, number: view(Int)) {
  live lines = late_lines(side, text, desk.grants)

  if @lines.is_empty() { return }

  <p class="late" role="status">
    "Dated in closed weeks, but no raise had {if @lines.size == 1 { "it" } else { "them" }}, and none can: "
    for at, line in @lines key line {
      if at > 0 { ", " }
      number(line)
    }
  </p>
}
