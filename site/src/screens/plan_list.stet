// The plan's repairs. Each benefit takes those above it as done, so the order can't be changed.
import fields
import extra/data_table
import ../office
import ../parts/mark { MarkBadge }
import ../parts/stage { StageBadge }
import ../rules/dam { Id, Mark, Stage }
import ../rules/plan { Entry }
import ../rules/risk { Risk }
import ../words/figures

data Row {
  id: Id,
  place: Int,
  name: Text,
  dam: Id,
  stage: Stage,
  mark: Mark?,
  cost: Int,
  benefit: Risk?,
}

Row is fields.Fields

fn row_for(at: Int, entry: Entry) -> Row {
  repair = entry.repair
  Row {
    id: repair.id,
    place: at + 1,
    name: repair.name,
    dam: entry.dam.id,
    stage: repair.stage,
    mark: repair.mark,
    cost: repair.cost,
    benefit: entry.benefit,
  }
}

pub view PlanList(entries: List<Entry>) {
  live rows = List.filled_by(entries.size, at => row_for(at, entries[at]))
  live columns = [
    data_table.column("place", "#", sortable: false, cell_class: "wide-only"),
    data_table.column("name", "Repair", sortable: false, cell_class: "card-top wrap"),
    data_table.column("stage", "Stage", sortable: false),
    data_table.column("cost", "Cost", sortable: false),
    data_table.column("benefit", "Benefit", sortable: false, numeric: true),
  ]
  live table = data_table.table(@rows, row => "{row.id}", @columns)

  <data_table.Table table={@table} label="The plan's repairs" class="planned">
    view cell(row, field) {
      match field {
        "name" => <div>
          <strong class="name">{row.name}</strong>
          <MarkBadge mark={row.mark}/>
          if office.portfolio.dam(row.dam) is some(dam) {
            <a class="dam" href="/dams/{dam.id}">{dam.name}</a>
          }
        </div>
        "stage" => <StageBadge stage={row.stage}/>
        "cost" => <span class="cost">{figures.dollars(row.cost)}</span>
        "benefit" => <span class="benefit" class.is-unknown={row.benefit is none}>
          {row.benefit.map(it => figures.points(it)) else "Unknown"}
        </span>
        else => "{@table.cell_text(row, field)}"
      }
    }
  </data_table.Table>
  if @table.page_count > 1 {
    <data_table.Footer table={@table} label="Pages of the plan"/>
  }
}
