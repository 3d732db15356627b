import ../rules/risk { outlook }
import ../rules/samples { alder, repair }

type Pick = Int where 0 <= it <= 2
type Cards = List<(Stage, Pick)> where it.size <= 4

fn board_of(dam: Dam) -> Portfolio { Portfolio { budget: 0, dams: [dam], next_id: 99 } }

test "a chain's question says what deleting it then does" (
  cards: Cards,
  has_gap: (Bool, Bool),
  is_alone: Bool,
) {
  var dam = alder([])
  for at, (stage, pick) in cards {
    dam.repairs.push(repair(10 + at, stage, 100, step: [3, 4, 6][pick], percent: 50))
  }

  if has_gap.0 { dam.modes[0].steps[1].estimate = none }
  if has_gap.1 { dam.modes[1].score = none }
  var board = board_of(dam)
  if is_alone { board.remove_mode(dam.identity(), 5) }

  before = copy board.dams[0]
  question = question_for(board, dam, :mode(dam.modes[0]))
  board.remove_mode(dam.identity(), 2)
  after = board.dams[0]
  expect question.detail.contains("ranked")
    == (outlook(before) is none and outlook(after) is not none)
  for at, was in before.repairs {
    has_lost = after.repairs[at].cuts != was.cuts
    expect question.detail.contains(was.name) == has_lost
    expect question.detail.contains("{was.name}” ({was.stage.name})")
      == (has_lost and was.stage is :funded | :built)
  }
}

test "a repair's question says whether it's funded or built" {
  stage = each(Stage.all)
  dam = alder([repair(10, stage, 100, step: 4, percent: 50)])
  question = question_for(board_of(dam), dam, :repair(dam.repairs[0]))
  expect question.detail.contains("funded") == (stage == :funded)
  expect question.detail.contains("built") == (stage == :built)
}
