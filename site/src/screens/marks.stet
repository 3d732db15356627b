// Where any proposed or studied repair is required, ruled out or left to the plan.
import fields
import extra/data_table
import ../changes
import ../office
import ../rules/dam { Dam, Id, Identity, Mark, Repair, Stage }
import ../words/figures

data Row { id: Id, name: Text, dam: Identity, dam_name: Text, stage: Stage, cost: Int, mark: Mark? }
Row is fields.Fields

fn rows_for(dam: Dam) -> List<Row> {
  dam.repairs.filter(it => it.is_open()).map(it => Row {
    id: it.id,
    name: it.name,
    dam: dam.identity(),
    dam_name: dam.name,
    stage: it.stage,
    cost: it.cost,
    mark: it.mark,
  })
}

// The rows are in the board's order, so that marking one doesn't move it.
pub view Marks() {
  live rows = office.portfolio.dams.flat_map(dam => rows_for(dam))
  live marks = Mark.all.map(it => data_table.FilterOption { value: it.name, label: it.label })
  live columns = [
    data_table.column("name", "Repair", cell_class: "card-top wrap", also_shows: ["dam_name"]),
    data_table.column("mark", "Mark", options: @marks, searchable: false),
  ]
  live table = data_table.table(@rows, row => "{row.id}", @columns)

  <div class="card stack marks">
    <h2>"Marks"</h2>
    <p class="muted">
      "The plan has every repair that's required, as by a court, and none that's ruled out. Marks change no risk or ranking."
    </p>
    <div class="row">
      <data_table.Search table={@table}/><data_table.Filter table={@table} field="mark"/>
    </div>
    <data_table.Table table={@table} label="Repairs to mark" empty="There's no repair to mark.">
      view cell(row, field) {
        if field == "mark" {
          <MarkButtons row={row}/>
        } else {
          <div>
            <strong>{row.name}</strong>
            <small>"{row.dam_name} · {figures.dollars(row.cost)} · {row.stage.label}"</small>
          </div>
        }
      }
    </data_table.Table>
    if @table.page_count > 1 { <data_table.Footer table={@table} label="Pages of marks"/> }
  </div>
}

const choices: List<Mark?> = [none, some(:required), some(:ruled_out)]

view MarkButtons(row: Row) {
  <div class="segmented" role="group" aria-label="Mark for {row.name}, at {row.dam_name}">
    for at, mark in choices key at {
      label = mark?.label else "No mark"
      <button
        class="small"
        data-mark={mark?.name}
        aria-label="{label}: {row.name}"
        aria-pressed={mark == row.mark}
        on.click={if mark != row.mark { changes.mark_repair(row.dam, row.id, row.name, mark) }}
      >
        {label}
      </button>
    }
  </div>
}
