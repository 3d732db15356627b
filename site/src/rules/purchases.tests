import ./dam { CutPercent }
import ./model { plain_risk }
import ./risk { one_point }
import ./samples { alder, birch, faint, hundredths, repair, repair_for }

fn removed(dam: Dam) -> List<(Id, Risk?)> {
  purchases_on(dam).map(it => (it.repair.id, it.removes))
}

fn figure(id: Id, count: Int) -> (Id, Risk?) { (id, hundredths(count)) }

test "of two repairs to one step, the better buy is counted first, wherever it was entered" {
  stage = each(Stage.funded, Stage.built)
  dam = alder([
    repair(10, stage, 4_000_000, step: 4, percent: 75),
    repair(11, stage, 1_000_000, step: 4, percent: 50),
    repair(12, stage, 5_000_000, step: 4, percent: 60),
  ])

  expect removed(dam) == [figure(11, 200), figure(10, 100), figure(12, 0)]
  expect purchases_on(dam).map(it => it.value()) == [200, 25, 0].map(it => some(hundredths(it)))
}

test "of two that are just alike, the one that was entered first has the credit" {
  dam = alder([11, 10].map(id => repair(id, :built, 100, step: 4, percent: 50)))
  expect removed(dam) == [figure(11, 200), figure(10, 0)]
}

test "a funded repair works on what the built ones left, and open ones don't count" {
  dam = alder([
    repair(10, each(Stage.proposed, Stage.studied), 1, step: 3, percent: 99),
    repair(11, :funded, 100, step: 3, percent: 75),
    repair(12, :built, 9_000_000, step: 4, percent: 50),
  ])

  expect removed(dam) == [figure(12, 200), figure(11, 150)]
}

test "a repair on an unassessed dam has no figure, even if its own chain is complete" {
  var dam = alder([repair(10, each(Stage.funded, Stage.built), 100, step: 4, percent: 50)])
  dam.modes[1].score = none
  expect removed(dam) == [(10, none)] and purchases_on(dam)[0].value() is none
}

test "the last trillionth of a point is credited once" {
  var dam = faint()
  for edit it in dam.repairs { it.stage = :built }

  expect removed(dam) == [(24, 0), (25, 1)]
}

// Repairs 20, 12 and 11 each remove 1, though 11 is the best buy and is counted first.
test "ties are listed as they were entered, and the unknown come after one that removes nothing" {
  var unknown = birch([
    repair(31, :funded, 900, step: 9, percent: 50),
    repair(30, :built, 900, step: 9, percent: 50),
    repair(29, :built, 100, step: 9, percent: 90),
  ])
  unknown.modes[0].score = none
  var known = birch([repair(20, :built, 5000, step: 9, percent: 50)])
  known.modes[0].score = 200
  overlapping = alder([
    repair(13, :funded, 100, step: 6, percent: 90),
    repair(12, :built, 900, step: 4, percent: 50),
    repair(11, :built, 100, step: 4, percent: 25),
    repair(10, :built, 999, step: 4, percent: 10),
  ])

  expect list_purchases([unknown, known, overlapping]).map(it => (it.repair.id, it.removes)) == [
    figure(20, 100),
    figure(12, 100),
    figure(11, 100),
    figure(10, 0),
    (30, none),
    (29, none),
    figure(13, 90),
    (31, none),
  ]
}

data Sketch { stage: Stage, thousands: u8, cuts: [CutPercent?; 3] }

fn dam_from(sketches: [Sketch]) -> Dam {
  var dam = alder([])
  for at, sketch in sketches {
    cost = 1000 * (Int(sketch.thousands) + 1)
    dam.repairs.push(repair_for(dam, 10 + at, sketch.stage, cost, sketch.cuts))
  }

  dam
}

test "each figure is what a model in floats gives, for the best buy that's left" (
  sketches: [Sketch; 6],
) {
  dam = dam_from(sketches)
  bought = purchases_on(dam)
  expect bought.map(it => it.repair).sorted_by(it => it.id)
    == dam.repairs.filter(it => it.stage is :funded | :built)

  var done = List<Id>()
  for at, purchase in bought {
    gains = bought[at..].map(it => {
      plain_risk([dam], done) - plain_risk([dam], done + [it.repair.id])
    })

    expect (F64(purchase.removes else -1) / F64(one_point) - gains[0]).abs() < 1e-8
    for later, other in bought[at..] {
      expect Int(other.repair.stage) <= Int(purchase.repair.stage)
      if other.repair.stage == purchase.repair.stage {
        expect gains[later] / F64(other.repair.cost) < gains[0] / F64(purchase.repair.cost) + 1e-11
      }
    }

    done.push(purchase.repair.id)
  }
}
