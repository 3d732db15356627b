// Says what an unassessed dam still needs.
import ../rules/dam { Dam }

pub fn gaps(dam: Dam) -> List<Text> {
  tested claim result.is_empty() == dam.is_assessed()

  if dam.modes.is_empty() { return ["No way to fail has been entered."] }

  var found = List<Text>()
  for mode in dam.modes {
    if mode.steps.is_empty() { found.push("“{mode.name}” has no steps.") }
    for step in mode.steps {
      if step.estimate is none { found.push("“{step.name}” has no estimate.") }
    }

    if mode.score is none { found.push("“{mode.name}” has no consequence score.") }
  }

  found
}
