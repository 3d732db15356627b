// The ranking, the plan and what's been bought as spreadsheets, to take to a meeting.
import csv
import ../rules/doubts { Sway, find_doubts, sways }
import ../rules/plan { Plan }
import ../rules/portfolio { Portfolio }
import ../rules/purchases { list_purchases }
import ../rules/ranking { rank_repairs }
import ../rules/risk { Risk, one_point }

fn spreadsheet(headings: [Text], rows: [List<Text>]) -> Text {
  var sheet = csv.Writer.for_people(',')
  sheet.write_row(headings)
  for row in rows { sheet.write_row(row) }

  // Excel needs this mark to read the text as UTF-8.
  "\u{feff}{sheet.take_text()}"
}

fn in_full(risk: Risk) -> Text { (F64(risk) / F64(one_point)).without_exponent() }

const ranking_headings: List<Text> = [
  "Place",
  "Dam",
  "Repair",
  "Stage",
  "Cost",
  "Added benefit",
  "Added benefit per $1M",
  "Best place",
  "Worst place",
  "Note",
]

pub fn ranking_csv(portfolio: Portfolio) -> Text {
  var rows = List<List<Text>>()

  // A reader who saw only the ranking would take a dam that isn't in it to be safe.
  for dam in portfolio.dams.filter(it => not it.is_assessed()) {
    rows.push(["", dam.name, "", "", "", "", "", "", "", "Unassessed: its risk is unknown"])
  }

  shaky = find_doubts(portfolio.dams)
  swayed = sways(shaky)
  for at, credit in rank_repairs(portfolio.dams) {
    sway = swayed.get(credit.repair.id) else Sway { best: at + 1, worst: at + 1 }
    cause = shaky.first_where(it => it.step == sway.rests_on)?.name
    rows.push([
      "{at + 1}",
      portfolio.dam_name(credit.dam),
      credit.repair.name,
      credit.repair.stage.label,
      "{credit.repair.cost}",
      in_full(credit.benefit),
      in_full(credit.value),
      "{sway.best}",
      "{sway.worst}",
      cause.map(name => "Rests on a shaky estimate: {name}") else "",
    ])
  }

  spreadsheet(ranking_headings, rows)
}

const plan_headings: List<Text> = [
  "Place", "Dam", "Repair", "Stage", "Cost", "Added benefit", "Note",
]

pub fn plan_csv(portfolio: Portfolio, plan: Plan) -> Text {
  var rows = List<List<Text>>()
  for at, entry in plan.entries {
    var notes = List<Text>()
    if entry.repair.mark == :required { notes.push("Required") }
    if entry.benefit is none { notes.push("Its dam is unassessed") }
    if not plan.is_best { notes.push("This plan may not be the best") }
    rows.push([
      "{at + 1}",
      portfolio.dam_name(entry.dam.id),
      entry.repair.name,
      entry.repair.stage.label,
      "{entry.repair.cost}",
      entry.benefit.map(in_full) else "Unknown",
      notes.join(". "),
    ])
  }

  spreadsheet(plan_headings, rows)
}

const purchase_headings: List<Text> = [
  "Dam",
  "Repair",
  "Stage",
  "Cost",
  "Risk removed",
  "Risk removed per $1M",
]

pub fn purchases_csv(portfolio: Portfolio) -> Text {
  rows: List<List<Text>> = list_purchases(portfolio.dams).map(purchase => [
    portfolio.dam_name(purchase.dam),
    purchase.repair.name,
    purchase.repair.stage.label,
    "{purchase.repair.cost}",
    purchase.removes.map(in_full) else "Unknown",
    purchase.value().map(in_full) else "Unknown",
  ])

  spreadsheet(purchase_headings, rows)
}
