// The finding so far, beside the confirmed hours for each of the program's requirements.
import fields
import extra/data_table { column }
import ../desk
import ../rules/findings { back_pay, grounds, headline, status_of, what_remains }
import ../rules/hours { figure, short_figure }
import ../rules/standing { Outlook }
import ./granting { GrantOffer }

data Line {
  work: Text,
  brought: Int,
  credited: Int,
  confirmed: Int,
  unresolved: Int,
  required: Int,
  outlook: Outlook,
  status: Text,
}

Line is fields.Fields

live lines = desk.standing.progress.map(it => Line {
  work: it.goal.label(),
  brought: it.brought,
  credited: it.confirmed - it.brought,
  confirmed: it.confirmed,
  unresolved: it.unresolved,
  required: it.required,
  outlook: it.outlook(),
  status: status_of(it),
})

pub view Overview() {
  step = desk.records.step

  <section class="overview" class.later-step={not desk.grants.is_empty()} aria-label="Standing">
    <div class="finding {desk.standing.outlook.name}">
      <p class="eyebrow">"Raise to {step.percent}% of journey rate"</p>
      <h2>{headline(desk.standing.outlook, step)}</h2>
      <p class="grounds">{grounds(desk.standing)}</p>
      if desk.terms is some(terms) { <p class="grounds">{back_pay(terms.earned)}</p> }
      <p class="remains">{what_remains(desk.standing)}</p>
      <GrantOffer/>
    </div>
    <div>
      <RequirementsTable has_bars={true}/>
      <p class="legend">
        <span><i class="confirmed"></i>"Confirmed"</span>
        <span><i class="unresolved"></i>"Logged but unresolved, and not counted"</span>
        <span><i class="minimum"></i>"Required"</span>
      </p>
    </div>
  </section>
}

pub view RequirementsTable(has_bars: Bool) {
  live is_first = desk.grants.is_empty()
  live columns = [
    column("work", "Kind of work", sortable: false),
    column(
      "bar",
      "Progress",
      hidden: not has_bars,
      cell_class: "bar-cell wide-only",
      has_data: false,
    ),
    column(
      "brought",
      "Brought forward",
      sortable: false,
      hidden: @is_first,
      cell_class: "wide-only",
    ),
    column("credited", "Confirmed", sortable: false, hidden: @is_first, cell_class: "wide-only"),
    column(
      "confirmed",
      if @is_first { "Confirmed" } else { "In all" },
      sortable: false,
      cell_class: "wide-only",
    ),
    column("required", "Required", sortable: false, cell_class: "wide-only"),
    column("unresolved", "Unresolved", sortable: false, cell_class: "wide-only"),
    column("status", "Standing", sortable: false, cell_class: "card-top"),
  ]

  live table = data_table.table(@lines, line => line.work, @columns)

  <data_table.Table
    table={@table}
    label="Requirements"
    class="requirements totaled"
    class.crowded={not @is_first}
  >
    view cell(line, field) {
      match field {
        "bar" => if line.required > 0 { <Bar line={line}/> }
        "brought" => "{figure(line.brought)}"
        "credited" => "{figure(line.credited)}"
        "confirmed" => <b>{figure(line.confirmed)}</b>
        "required" => "{short_figure(line.required)}"
        "unresolved" => <span class="muted">{figure(line.unresolved)}</span>
        "status" => <span class="outlook {line.outlook.name}" class.muted={line.required == 0}>
          {line.status}
        </span>
        else => <Work line={line} has_bar={has_bars and line.required > 0}/>
      }
    }
  </data_table.Table>
}

// A phone has no room for the middle columns, so their figures go under the name.
view Work(line: Line, has_bar: Bool) {
  "{line.work}"
  <span class="summary narrow-only">
    if has_bar { <Bar line={line}/> }
    "{short_figure(line.confirmed)}"
    if line.required > 0 { " of {short_figure(line.required)}" }
    if line.brought > 0 { ", with {short_figure(line.brought)} brought forward" }
    ", {short_figure(line.unresolved)} unresolved"
  </span>
}

// Every bar has its minimum at this percentage of its width, so one line runs down through them
// all.
const minimum_at = 70

view Bar(line: Line) {
  <span class="bar" aria-hidden="true">
    <i
      class="unresolved"
      style.width="{reach(line.confirmed + line.unresolved, line.required)}%"
    ></i>
    <i class="confirmed" style.width="{reach(line.confirmed, line.required)}%"></i>
    <i class="minimum" style.left="{minimum_at}%"></i>
  </span>
}

fn reach(hours: Int, required: Int) -> Int { min(100, hours * minimum_at / required) }
