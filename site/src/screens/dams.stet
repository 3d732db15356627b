// Every dam. The unassessed come first and stay out of the table, where a sort could bury them.
import fields
import extra/data_table
import ../analysis
import ../forms/dam_form { DamForm, new_dam }
import ../parts/risk_bar { RiskBar, RiskLegend }
import ../rules/dam { Id }
import ../rules/ranking { RatedDam }
import ../rules/risk { Risk, built_cuts, mode_risk }
import ../words/figures
import ../words/gaps { gaps }

pub view Dams() {
  var is_adding = false

  <title>"Dams · Dam Repair Priority Board"</title>
  <header>
    <hgroup>
      <h1>"Which dams carry the most risk?"</h1>
      <p>"Dams are ranked by today's risk, which only a built repair can lower."</p>
    </hgroup>
    <button class="primary" on.click={@is_adding = true}>"Add a dam"</button>
  </header>
  if @is_adding {
    <DamForm key="new" dam={new_dam} on.close={@is_adding = false}/>
  }
  if not analysis.register.unassessed.is_empty() { <Unassessed/> }
  <RatedTable/>
}

view Unassessed() {
  <div class="unassessed">
    <h2>"Unassessed"</h2>
    <p>"These can't be ranked, and any of them could be the riskiest of all."</p>
    <ul>
      for dam in analysis.register.unassessed {
        <li><a href="/dams/{dam.id}">{dam.name}</a>": {gaps(dam).join(" ")}"</li>
      }
    </ul>
  </div>
}

data Row { id: Id, place: Int, name: Text, today: Risk, forecast: Risk, main_way: Text, open: Int }
Row is fields.Fields

fn row_for(at: Int, rated: RatedDam) -> Row {
  dam = rated.dam
  built = built_cuts(dam)
  Row {
    id: dam.id,
    place: at + 1,
    name: dam.name,
    today: rated.risks.today,
    forecast: rated.risks.forecast,
    main_way: dam.modes.max_by(mode => mode_risk(mode, built) else 0)?.name else "",
    open: dam.repairs.count(repair => repair.is_open()),
  }
}

view RatedTable() {
  live rows =
    List.filled_by(analysis.register.rated.size, at => row_for(at, analysis.register.rated[at]))
  live columns = [
    data_table.column("place", "#", searchable: false),
    data_table.column("name", "Dam", cell_class: "card-top"),
    data_table.column("bar", "Risk", width: 260, cell_class: "wide-only", has_data: false),
    data_table.column("today", "Today", numeric: true, searchable: false),
    data_table.column("forecast", "Forecast", numeric: true, searchable: false),
    data_table.column("main_way", "Riskiest way to fail", cell_class: "wrap"),
    data_table.column("open", "Open repairs", searchable: false),
  ]
  live table = data_table.table(@rows, row => "{row.id}", @columns, default_sort: "place")

  <div class="card stack">
    <div class="row"><data_table.Search table={@table}/><div class="end"><RiskLegend/></div></div>
    <data_table.Table table={@table} label="Assessed dams" empty="No dam has been assessed yet.">
      view cell(row, field) {
        match field {
          "name" => <a class="row-link" href="/dams/{row.id}">{row.name}</a>
          "bar" => <RiskBar today={row.today} forecast={row.forecast}/>
          "today" => <strong>{figures.points(row.today)}</strong>
          "forecast" => "{figures.points(row.forecast)}"
          else => "{@table.cell_text(row, field)}"
        }
      }
    </data_table.Table>
    if @table.page_count > 1 { <data_table.Footer table={@table}/> }
  </div>
}
