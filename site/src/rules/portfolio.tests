import ../example { example }
import ./dam { Cut }
import ./samples { alder, birch, repair, step }

fn sample() -> Portfolio {
  dams: List<Dam> = [alder([repair(10, :funded, 100, step: 4, percent: 50)]), birch([])]
  Portfolio { budget: 0, dams, next_id: 11 }
}

expect example.is_consistent() and blank.is_consistent()

test "a cut follows its step when the chain is reordered, and goes when the step does" {
  var office = sample()
  var flood = copy office.dams[0].modes[0]
  flood.steps = [step(4, 2), step(unsaved, 5), step(3, 100)]
  office.save_mode(1, flood)
  expect office.dams[0].modes[0].steps.map(it => it.id) == [4, 11, 3]
  expect office.dams[0].repairs[0].cuts == [Cut { step: 4, percent: 50 }]

  office.save_mode(1, Mode { ..flood, steps: [step(3, 100)] })
  expect office.dams[0].repairs[0].cuts.is_empty()
}

test "saving a repair can't change its stage" {
  var office = sample()
  office.save_repair(1, repair(10, :built, 200, step: 4, percent: 50))
  office.save_repair(1, repair(unsaved, :built, 300, step: 4, percent: 50))
  expect office.dams[0].repairs.map(it => (it.stage, it.cost)) == [(:funded, 200), (:proposed, 300)]
}

test "an edit that needs more ids than are left is refused whole" {
  var office = Portfolio { ..sample(), next_id: max_id - 2, is_example: true }
  before = copy office
  var mode = Mode { id: unsaved, name: "", score: 1, steps: [step(unsaved, 2), step(unsaved, 2)] }
  expect office.save_mode(1, mode) fails Refusal.out_of_ids
  expect office == before

  mode.steps.truncate(1)
  office.save_mode(1, mode)
  full = copy office
  expect office.save_dam(unsaved, "Cedar", "") fails Refusal.out_of_ids
  expect office.save_repair(
    1,
    repair(unsaved, :proposed, 1, step: 4, percent: 5),
  ) fails Refusal.out_of_ids
  expect office == full and from_json(json.encode(office)) == full
}

test "two steps that are saved under one id are told apart" {
  var office = sample()
  office.save_mode(1, Mode { id: 2, name: "Flood", score: 1, steps: [step(4, 2), step(4, 5)] })
  expect office.dams[0].modes[0].steps.map(it => it.id) == [4, 11]
}

test "shared ids and stray cuts are inconsistent" {
  var office = sample()
  match each(0..4) {
    0 => office.dams[1].modes[0].steps[0].id = 3
    1 => office.next_id = 10
    2 => office.dams[0].repairs[0].cuts[0].step = 9
    else => office.dams[0].repairs[0].cuts.push(Cut { step: 4, percent: 10 })
  }

  expect not office.is_consistent()
}

// These ids are few, so that edits often meet, and often name something that has gone.
type FewIds = Id where it <= 13

type Edit =
  | save_dam(FewIds)
  | remove_dam(FewIds)
  | save_mode(FewIds, Set<FewIds>)
  | remove_mode(FewIds)
  | save_repair(FewIds, FewIds)
  | move(FewIds, Stage)

fn apply(edit office: Portfolio, change: Edit) {
  match change {
    :save_dam(id) => office.save_dam(id, "Dam", "")
    :remove_dam(id) => office.remove_dam(id)
    :save_mode(id, ids) => {
      var mode = Mode { id, name: "Mode", score: 1, steps: [] }
      for it in ids { mode.steps.push(step(it, 2)) }
      office.save_mode(1, mode)
    }
    :remove_mode(id) => office.remove_mode(1, id)
    :save_repair(id, cut) => office.save_repair(1, repair(id, :built, 1, step: cut, percent: 50))
    :move(id, to) => office.move_repair(1, id, to)
  }
}

test "edits keep a portfolio consistent, and a refused one changes nothing" (changes: List<Edit>) {
  var office = sample()
  for change in changes {
    before = copy office
    apply(edit office, change) catch _ { expect office == before }
    expect office.is_consistent()
  }
}
