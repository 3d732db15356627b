import ../example { example }
import ./dam { CutPercent, Score }
import ./model { plain_risk }
import ./samples { alder, birch, repair, step }

const on_alder = Identity { id: 1 }

fn sample() -> Portfolio {
  dams: List<Dam> = [alder([repair(10, :funded, 100, step: 4, percent: 50)]), birch([])]
  Portfolio { budget: 0, dams, next_id: 11 }
}

expect example.is_consistent() and blank.is_consistent()

// Earlier releases saved this field.
expect from_json(`{"budget":0,"dams":[],"next_id":1,"is_example":true}`) == blank

test "a cut follows its step when the chain is reordered, and goes when the step does" {
  var office = sample()
  var flood = copy office.dams[0].modes[0]
  flood.steps = [step(4, 2), step(unsaved, 5), step(3, 100)]
  office.save_mode(on_alder, flood)
  expect office.dams[0].modes[0].steps.map(it => it.id) == [4, 11, 3]
  expect office.dams[0].repairs[0].cuts == [Cut { step: 4, percent: 50 }]

  office.save_mode(on_alder, Mode { ..flood, steps: [step(3, 100)] })
  expect office.dams[0].repairs[0].cuts.is_empty()
}

test "saving a repair can't change its stage" {
  var office = sample()
  office.save_repair(on_alder, repair(10, :built, 200, step: 4, percent: 50))
  office.save_repair(on_alder, repair(unsaved, :built, 300, step: 4, percent: 50))
  expect office.dams[0].repairs.map(it => (it.stage, it.cost)) == [(:funded, 200), (:proposed, 300)]
}

test "saving a repair keeps the mark that it has now, and a new one has none" {
  var office = sample()
  office.move_repair(on_alder, 10, :studied)
  in_form = Repair { ..office.dams[0].repairs[0], mark: each(none, some(Mark.required)) }
  office.mark_repair(on_alder, 10, :ruled_out)
  office.save_repair(on_alder, in_form)
  office.save_repair(on_alder, Repair { ..in_form, id: unsaved })
  expect office.dams[0].repairs.map(it => it.mark) == [some(:ruled_out), none]
}

test "a mark lasts until its repair is funded, and doesn't come back" {
  mark = each(Mark.all)
  var office = sample()
  expect office.mark_repair(on_alder, 10, mark) fails Refusal.is_committed
  office.move_repair(on_alder, 10, :studied)
  office.mark_repair(on_alder, 10, mark)
  for (stage, is_kept) in [
    (Stage.proposed, true),
    (Stage.studied, true),
    (Stage.funded, false),
    (Stage.studied, false),
  ] {
    office.move_repair(on_alder, 10, stage)
    expect office.dams[0].repairs[0].mark == if is_kept { mark } else { none }
  }
}

test "an edit that needs more ids than are left is refused whole" {
  var office = Portfolio { ..sample(), next_id: max_id - 2 }
  before = copy office
  var mode = Mode { id: unsaved, name: "", score: 1, steps: [step(unsaved, 2), step(unsaved, 2)] }
  expect office.save_mode(on_alder, mode) fails Refusal.out_of_ids
  expect office == before

  mode.steps.truncate(1)
  office.save_mode(on_alder, mode)
  full = copy office
  expect office.save_dam(Identity { id: unsaved }, "Cedar", "") fails Refusal.out_of_ids
  expect office.save_repair(
    on_alder,
    repair(unsaved, :proposed, 1, step: 4, percent: 5),
  ) fails Refusal.out_of_ids
  expect office == full and from_json(json.encode(office)) == full
}

test "two steps that are saved under one id are told apart" {
  var office = sample()
  office.save_mode(on_alder, Mode {
    id: 2,
    name: "Flood",
    score: 1,
    steps: [step(4, 2), step(4, 5)],
  })

  expect office.dams[0].modes[0].steps.map(it => it.id) == [4, 11]
}

test "shared ids and stray cuts are inconsistent" {
  var office = sample()
  match each(0..4) {
    0 => office.dams[1].modes[0].steps[0].id = 3
    1 => office.next_id = 10
    2 => office.dams[0].repairs[0].cuts[0].step = 9
    else => office.dams[0].repairs[0].cuts.push(Cut { step: 4, percent: 10 })
  }

  expect not office.is_consistent()
}

// An edit names each thing by its position, so that most edits find something to change. The
// positions after the last stand for something new, and for an id that's gone or is of another
// kind.
type Pick = Int where 0 <= it <= 13
type Picks = List<Pick> where it.size <= 4

fn choose(ids: List<Id>, pick: Pick) -> Id {
  choices = ids + [unsaved, Id(pick)]
  choices[pick % choices.size]
}

type Edit =
  | save_dam
  | remove_dam
  | save_mode(mode: Pick, score: Score?, steps: Picks)
  | remove_mode(Pick)
  | save_repair(repair: Pick, stage: Stage, steps: Picks, percent: CutPercent)
  | remove_repair(Pick)
  | move(Pick, Stage)
  | advance(Pick)
  | mark(Pick, Mark?)

// Makes an edit, and checks that it's refused only if it should be, and otherwise does what it
// says. `cards` has the stage that each repair ought to be at.
fn apply(edit office: Portfolio, edit cards: Map<Id, Stage>, on: Pick, change: Edit) {
  id = choose(office.dams.map(it => it.id), on)
  dam = Identity { id }
  is_there = office.dam(id) is not none
  was = copy (office.dam(id) else Dam { id, name: "", about: "", modes: [], repairs: [] })
  (modes, repairs) = (was.modes.map(it => it.id), was.repairs.map(it => it.id))
  steps = was.modes.flat_map(it => it.steps).map(it => it.id)

  match change {
    :save_dam => if attempt(
      edit office,
      is_there or id == unsaved,
      (edit it) => it.save_dam(dam, "Dam", ""),
    ) {
      expect (office.dam(id) else office.dams.last())?.name == "Dam"
    }
    :remove_dam => {
      _ = attempt(edit office, is_there, (edit it) => it.remove_dam(dam))
      cards.retain((card, _) => not repairs.has(card))
    }
    :save_mode(pick, score, links) => {
      mode = Mode {
        id: choose(modes, pick),
        name: "Mode",
        score,
        steps: links.map(it => step(choose(steps, it), it + 1)),
      }

      is_valid = is_there and (mode.id == unsaved or modes.has(mode.id))
      if not attempt(edit office, is_valid, (edit it) => it.save_mode(dam, mode)) { return }
      saved = dam_in(office, id).modes[modes.find(mode.id) else modes.size]
      expect saved.score == score
        and saved.steps.map(it => it.estimate) == mode.steps.map(it => it.estimate)
      expect_cuts_kept(was, dam_in(office, id))
    }
    :remove_mode(pick) => {
      mode = choose(modes, pick)
      if not attempt(edit office, modes.has(mode), (edit it) => it.remove_mode(dam, mode)) {
        return
      }

      expect dam_in(office, id).modes == was.modes.filter(it => it.id != mode)
      expect_cuts_kept(was, dam_in(office, id))
    }
    :save_repair(pick, stage, links, percent) => {
      cuts = links.map(it => Cut { step: choose(steps, it), percent })
      entered = Repair { id: choose(repairs, pick), name: "Repair", cost: percent, stage, cuts }
      is_valid = is_there and (entered.id == unsaved or repairs.has(entered.id))
      if not attempt(edit office, is_valid, (edit it) => it.save_repair(dam, entered)) { return }
      saved = dam_in(office, id).repairs[repairs.find(entered.id) else repairs.size]
      expect saved.cost == entered.cost
        and Set.of(saved.cuts) == Set.of(cuts.filter(it => steps.has(it.step)))
      if entered.id == unsaved { cards[saved.id] = :proposed }
    }
    :remove_repair(pick) => {
      card = choose(repairs, pick)
      _ = attempt(edit office, repairs.has(card), (edit it) => it.remove_repair(dam, card))
      if repairs.has(card) { _ = cards.swap_remove(card) }
    }
    :move(pick, to) => {
      card = choose(repairs, pick)
      is_valid = repairs.has(card) and (Int(cards[card]) - Int(to)).abs() == 1
      if attempt(edit office, is_valid, (edit it) => it.move_repair(dam, card, to)) {
        cards[card] = to
      }
    }
    :mark(pick, mark) => {
      card = choose(repairs, pick)
      is_valid = repairs.has(card) and cards[card] is :proposed | :studied
      if attempt(edit office, is_valid, (edit it) => it.mark_repair(dam, card, mark)) {
        expect dam_in(office, id).repairs.first_where(it => it.id == card)?.mark == mark
      }
    }
    :advance(pick) => {
      from = cards.get(choose(repairs, pick)) else return
      apply(edit office, edit cards, on, :move(pick, Stage.all[min(Int(from) + 1, 3)]))
    }
  }
}

// Returns whether the edit was made.
fn attempt(
  edit office: Portfolio,
  is_valid: Bool,
  change: fn(edit Portfolio) fails Refusal,
) -> Bool {
  before = copy office
  change(edit office) catch _ {
    expect not is_valid and office == before
    return false
  }

  expect is_valid
  true
}

fn dam_in(office: Portfolio, id: Id) -> Dam { office.dam(id) else panic("the edit found it") }

// A change to a chain takes away only the cuts to the steps that it removes.
fn expect_cuts_kept(was: Dam, now: Dam) {
  steps = now.modes.flat_map(it => it.steps).map(it => it.id)
  expect now.repairs
    == was.repairs.map(it => Repair { ..it, cuts: it.cuts.filter(cut => steps.has(cut.step)) })
}

fn expect_risks(dam: Dam, cards: Map<Id, Stage>) {
  risks = outlook(dam) else return
  built = cards.keys().filter(id => cards[id] == :built)
  funded = cards.keys().filter(id => cards[id] == :funded)
  expect (F64(risks.today) / 1e12 - plain_risk([dam], built)).abs() < 1e-8
  expect (F64(risks.forecast) / 1e12 - plain_risk([dam], built + funded)).abs() < 1e-8
}

test "edits to any dam keep the board consistent, and its risks at a plain model's" (
  changes: List<(Pick, Edit)>,
) {
  dams: List<Dam> = [
    alder([
      repair(10, :funded, 100, step: 4, percent: 50),
      repair(11, :proposed, 100, step: 6, percent: 30),
    ]),
    birch([
      repair(12, :built, 100, step: 9, percent: 20),
      repair(13, :studied, 100, step: 9, percent: 70),
    ]),
  ]
  var office = Portfolio { budget: 0, dams, next_id: 14 }
  var cards = Map.of(dams.flat_map(dam => dam.repairs), it => (it.id, it.stage))
  for (on, change) in changes {
    apply(edit office, edit cards, on, change)
    expect office.is_consistent() and from_file(json.encode(office)) == office
    expect Map.of(office.dams.flat_map(dam => dam.repairs), it => (it.id, it.stage)) == cards
    for dam in office.dams { expect_risks(dam, cards) }
  }
}
