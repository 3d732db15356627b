// The ranking, the plan and what's been bought as spreadsheets, to take to a meeting.
import csv
import ../rules/doubts { Sway, find_doubts, sways }
import ../rules/plan { Plan }
import ../rules/portfolio { Portfolio }
import ../rules/purchases { list_purchases }
import ../rules/ranking { rank_repairs }
import ../rules/risk { Risk, one_point }

const headings: List<Text> = [
  "Place",
  "Dam",
  "Repair",
  "Stage",
  "Cost",
  "Added benefit",
  "Added benefit per $1M",
  "Best place",
  "Worst place",
  "Note",
]

fn in_full(risk: Risk) -> Text { (F64(risk) / F64(one_point)).without_exponent() }

pub fn ranking_csv(portfolio: Portfolio) -> Text {
  var sheet = csv.Writer.for_people(',')
  sheet.write_row(headings)

  // A reader who saw only the ranking would take a dam that isn't in it to be safe.
  for dam in portfolio.dams.filter(it => not it.is_assessed()) {
    sheet.write_row(["", dam.name, "", "", "", "", "", "", "", "Unassessed: its risk is unknown"])
  }

  shaky = find_doubts(portfolio.dams)
  swayed = sways(shaky)
  for at, credit in rank_repairs(portfolio.dams) {
    sway = swayed.get(credit.repair.id) else Sway { best: at + 1, worst: at + 1 }
    cause = shaky.first_where(it => it.step == sway.rests_on)?.name
    sheet.write_row([
      "{at + 1}",
      portfolio.dam(credit.dam)?.name else "",
      credit.repair.name,
      credit.repair.stage.label,
      "{credit.repair.cost}",
      in_full(credit.benefit),
      in_full(credit.value),
      "{sway.best}",
      "{sway.worst}",
      cause.map(name => "Rests on a shaky estimate: {name}") else "",
    ])
  }

  for_excel(sheet.take_text())
}

const plan_headings: List<Text> = [
  "Place", "Dam", "Repair", "Stage", "Cost", "Added benefit", "Note",
]

pub fn plan_csv(portfolio: Portfolio, plan: Plan) -> Text {
  var sheet = csv.Writer.for_people(',')
  sheet.write_row(plan_headings)
  for at, entry in plan.entries {
    var notes = List<Text>()
    if entry.repair.mark == :required { notes.push("Required") }
    if entry.benefit is none { notes.push("Its dam is unassessed") }
    if not plan.is_best { notes.push("This plan may not be the best") }
    sheet.write_row([
      "{at + 1}",
      portfolio.dam(entry.dam.id)?.name else panic("the plan is this board's"),
      entry.repair.name,
      entry.repair.stage.label,
      "{entry.repair.cost}",
      entry.benefit.map(in_full) else "Unknown",
      notes.join(". "),
    ])
  }

  for_excel(sheet.take_text())
}

const purchase_headings: List<Text> = [
  "Dam",
  "Repair",
  "Stage",
  "Cost",
  "Risk removed",
  "Risk removed per $1M",
]

pub fn purchases_csv(portfolio: Portfolio) -> Text {
  var sheet = csv.Writer.for_people(',')
  sheet.write_row(purchase_headings)
  for purchase in list_purchases(portfolio.dams) {
    sheet.write_row([
      portfolio.dam(purchase.dam)?.name else panic("the repair is this board's"),
      purchase.repair.name,
      purchase.repair.stage.label,
      "{purchase.repair.cost}",
      purchase.removes.map(in_full) else "Unknown",
      purchase.value().map(in_full) else "Unknown",
    ])
  }

  for_excel(sheet.take_text())
}

// Excel needs this mark to read the text as UTF-8.
fn for_excel(text: Str) -> Text { "\u{feff}{text}" }
