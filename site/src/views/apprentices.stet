// The caseload, from which a file is opened or removed.
import fields
import extra/data_table { column }
import widgets/dialog
import ../cabinet
import ../desk
import ../rules/caseload { in_order, listing_of }
import ../rules/review { Records }
import ./pasting

data Line { key: Text, name: Text, employer: Text, step: Text, finding: Text, calls: Int }
Line is fields.Fields

fn lines() -> List<Line> {
  listings = cabinet.names.keys().filter_map(key => listing_of(key, try cabinet.file_at(key)))
  in_order(listings).map(it => Line {
    key: it.key,
    name: it.name,
    employer: it.employer,
    step: "Step {it.step.number}",
    finding: it.finding,
    calls: it.calls,
  })
}

pub view Apprentices(on.open, on.add) {
  live columns = [
    column("name", "Apprentice", sortable: false),
    column("employer", "Employer", sortable: false),
    column("step", "Step", sortable: false),
    column("finding", "Finding", sortable: false),
    column("calls", "Calls", sortable: false),
    data_table.actions_column("Remove", width: 96),
  ]

  var query = data_table.Query { page_size: 100 }
  live table =
    data_table.table(lines(), line => line.key, @columns, query: @query, on.query: @query = value)

  action open(key: Text) {
    skip if running

    if key != desk.open_key {
      if not await pasting.may_discard_edits() { return }
      desk.open(key)
      pasting.discard_edits()
    }

    on.open()
  }

  action add() {
    skip if running

    if not await pasting.may_discard_edits() { return }
    pasting.start_new(Records {})
    on.add()
  }

  <section class="caseload">
    <header>
      <h2>{cabinet.names.size.with_noun("apprentice", "apprentices")}</h2>
      <button class="primary" on.click={add()}>"Start a new review"</button>
    </header>
    <data_table.Table table={@table} label="Apprentices" empty="Start a new review to add one.">
      view cell(line, field) {
        match field {
          "name" => {
            <button class="link" aria-label="Open {line.name}" on.click={open(line.key)}>
              {line.name}
            </button>
            if line.key == desk.open_key { " "<span class="badge">"Now open"</span> }
          }
          "calls" => <span class.has-calls={line.calls > 0}>"{line.calls}"</span>
          "actions" => <button
            class="small ghost"
            aria-label="Remove {line.name}"
            on.click={remove(line)}
          >
            "Remove…"
          </button>
          else => "{@table.cell_text(line, field)}"
        }
      }
    </data_table.Table>
    if @table.page_count > 1 { <data_table.Footer table={@table}/> }
  </section>
}

action remove(line: Line) {
  skip if running

  is_sure = await dialog.confirm(
    "Remove {line.name}?",
    detail: "Her records, your decisions and her statements will be deleted. This can't be undone.",
    accept: "Remove her file",
    is_destructive: true,
  )
  if not is_sure { return }

  cabinet.remove(line.key)
  if line.key == desk.open_key and not pasting.is_new { pasting.discard_edits() }
}
