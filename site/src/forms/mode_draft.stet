// A failure mode as it stands in its form, where anything may be half typed.
import unicode
import ../rules/dam { Id, Mode, Score, Step }
import ../rules/estimate { Confidence, Estimate }
import ../rules/portfolio { unsaved }
import ../words/typed
import ./form_dialog { Mistake }

// New steps have no id yet, so `row` tells them apart.
pub data StepDraft {
  key row: Int,
  id: Id = unsaved,
  name: Text = "",
  chance: Text = "",
  confidence: Confidence = :firm,
}

pub data ModeDraft { id: Id, name: Text, score: Text, steps: List<StepDraft> }

pub fn draft_of(mode: Mode) -> ModeDraft {
  var steps = List<StepDraft>()
  for row, step in mode.steps {
    chance = step.estimate.map(it => typed.chance_to_edit(it.chance)) else ""
    confidence = step.estimate?.confidence else :firm
    steps.push(StepDraft { row, id: step.id, name: step.name, chance, confidence })
  }

  if steps.is_empty() { steps = [StepDraft { row: 0 }, StepDraft { row: 1 }] }

  ModeDraft { id: mode.id, name: mode.name, score: mode.score.map(it => "{it}") else "", steps }
}

pub fn ModeDraft.add_step(edit self) -> Int {
  row = (@steps.map(step => step.row).max() else 0) + 1
  @steps.push(StepDraft { row })
  row
}

// A blank estimate is saved as missing. One that can't be read is a mistake.
pub fn ModeDraft.read(self) -> Mode fails Mistake {
  name = unicode.trim(@name)
  if name.is_empty() { fail Mistake { message: "Give this way to fail a name." } }

  var steps = List<Step>()
  for at, step in @steps {
    is_unused = step.id == unsaved and step.name.is_blank() and step.chance.is_blank()
    if not is_unused { steps.push(read_step(step, at + 1)) }
  }

  Mode { id: @id, name, score: read_score(@score), steps }
}

fn read_step(step: StepDraft, number: Int) -> Step fails Mistake {
  name = unicode.trim(step.name)
  if name.is_empty() {
    fail Mistake { message: "Say what happens in step {number}." }
  }

  if step.chance.is_blank() { return Step { id: step.id, name, estimate: none } }

  chance = typed.read_chance(step.chance) else fail Mistake {
    message: "Step {number} needs a chance above zero and up to 100%, such as 1 in 500, 20% or 0.2.",
  }

  Step { id: step.id, name, estimate: Estimate { chance, confidence: step.confidence } }
}

fn read_score(text: Str) -> Score? fails Mistake {
  if text.is_blank() { return none }

  typed.read_score(text)
    else fail Mistake { message: "The consequence score has to be a whole number from 1 to 1,000." }
}
