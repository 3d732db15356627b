// What's asked before something is deleted.
import ../rules/dam { Dam, Mode, Repair, Stage }
import ../rules/portfolio { Portfolio }
import ../rules/refusal { Refusal }
import ./question { Question }

// What's to be deleted from a dam.
pub type Target = whole | mode(Mode) | repair(Repair)

// The dam and the target are as a form was opened on them, and the question is about them as they
// are now.
pub fn question_for(board: Portfolio, seen: Dam, target: Target) -> Question fails Refusal {
  dam = board.latest(seen) else fail board.why_missing(seen.id)
  match target {
    :whole => Question {
      title: "Delete {dam.name}?",
      detail: "Its estimates and its repairs will go with it.",
      accept: "Delete the dam",
      is_destructive: true,
    }
    :mode(was) => {
      mode = dam.modes.first_where(it => it.id == was.id) else fail Refusal.gone
      Question {
        title: "Delete “{mode.name}”?",
        detail: mode_detail(dam, mode),
        accept: "Delete the chain",
        is_destructive: true,
      }
    }
    :repair(was) => {
      repair = dam.repairs.first_where(it => it.id == was.id) else fail Refusal.gone
      Question {
        title: "Delete “{repair.name}”?",
        detail: repair_detail(repair.stage),
        accept: "Delete the repair",
        is_destructive: true,
      }
    }
  }
}

fn mode_detail(dam: Dam, mode: Mode) -> Text {
  var detail = "Its estimates will go with it."
  losers = dam.repairs_that_cut(mode.steps.map(step => step.id))
  if not losers.is_empty() {
    names = losers.map(name_and_stage).join(", ")
    detail.add(" {losers.size.with_noun("repair", "repairs")} will lose a cut: {names}.")
  }

  rest = Dam { ..dam, modes: dam.modes.filter(it => it.id != mode.id) }
  if rest.is_assessed() and not dam.is_assessed() {
    detail.add(" {dam.name} is unassessed only because of this chain, and will then be ranked.")
  }

  detail
}

fn name_and_stage(repair: Repair) -> Text {
  if repair.is_open() { "“{repair.name}”" } else { "“{repair.name}” ({repair.stage.name})" }
}

table repair_detail(stage: Stage) -> Str {
  :proposed or :studied => "Its cost and its cuts will go with it."
  :funded               => "It's funded, and will no longer count in the forecast or against the budget."
  :built                => "It's built, and will no longer count in today's risk or against the budget."
}
