// What's asked before a plan is funded.
import ../rules/plan { Entry, Plan }
import ../rules/portfolio { Portfolio }
import ./figures
import ./question { Question }

// A plan can have hundreds of proposed repairs, and the question has to fit on the screen.
const max_names = 10

fn studied(plan: Plan) -> List<Entry> { plan.entries.filter(it => it.repair.stage == :studied) }

pub fn can_fund(plan: Plan) -> Bool { not studied(plan).is_empty() }

// Such as "3 repairs for $2.37M".
pub fn to_be_funded(plan: Plan) -> Text {
  cost = studied(plan).sum(it => it.repair.cost)
  "{studied(plan).size.with_noun("repair", "repairs")} for {figures.dollars(cost)}"
}

// A plan `has_changed` if it isn't the one that was just agreed to.
pub fn funding_question(board: Portfolio, plan: Plan, has_changed: Bool) -> Question {
  why = if has_changed { "The plan has changed in another tab. " } else { "" }
  var detail = "{why}The plan's studied repairs will be funded, and one Undo reverses that."
  if not plan.is_best { detail.add(" This plan may not be the best.") }

  proposed = plan.entries
    .filter(it => it.repair.stage == :proposed)
    .map(it => "“{it.repair.name}” at {board.dam_name(it.dam.id)}")

  if not proposed.is_empty() {
    need = proposed.size.with_noun("repair still needs", "repairs still need")
    named = proposed[..min(proposed.size, max_names)]
    detail.add(" {need} study, and will stay proposed: {named.join(", ")}.")
  }

  if proposed.size > max_names {
    more = (proposed.size - max_names).with_noun("more needs", "more need")
    detail.add(" Besides those named, {more} study.")
  }

  Question { title: "Fund {to_be_funded(plan)}?", detail, accept: "Fund", is_destructive: false }
}
