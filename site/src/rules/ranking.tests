import ./dam { CutPercent, Id, Stage }
import ./model { plain_risk }
import ./samples { alder, birch, faint, hundredths, repair, repair_for }

// Repair 10 buys 2 points for $100, 12 buys 1.5 for $100, and 11 would buy 3 for $120 by itself.
fn dams_at_stages(stage_of_10: Stage, stage_of_11: Stage) -> List<Dam> {
  [
    alder([
      repair(10, stage_of_10, 100, step: 4, percent: 50),
      repair(11, stage_of_11, 120, step: 3, percent: 75),
    ]),
    birch([repair(12, :studied, 100, step: 9, percent: 50)]),
  ]
}

fn order(dams: [Dam]) -> List<Id> { rank_repairs(dams).map(credit => credit.repair.id) }

test "funding one repair reorders the others" {
  expect order(dams_at_stages(:studied, :studied)) == [11, 12, 10]
  expect order(dams_at_stages(:funded, :studied)) == [12, 11]
}

test "an unassessed dam and its repairs are left out of both orders and of the total" {
  var dams = dams_at_stages(:funded, :studied)
  dams[0].modes[1].score = none
  register = rank_dams(dams)

  expect order(dams) == [12]
  expect register.unassessed.map(dam => dam.name) == ["Alder"]
  expect register.total()?.today == hundredths(300)
  expect rank_dams(dams[..1]).total() is none
  expect committed_dollars(dams) == 100
}

test "dams are ranked by today's risk, whatever has been funded" {
  names = rank_dams(dams_at_stages(:funded, :funded).reversed()).rated.map(it => it.dam.name)
  expect names == ["Alder", "Birch"]
  expect rank_dams(dams_at_stages(:built, :built)).rated[0].dam.name == "Birch"
}

test "the funding line stops at the first repair that doesn't fit" {
  ranking = rank_repairs(dams_at_stages(:studied, :studied))
  expect [-5, 119, 120, 219, 220, 999].map(it => funding_line(ranking, it)) == [0, 0, 1, 1, 2, 3]
}

test "a repair stays below the one that its benefit takes as done, even if it's worth more" {
  ranking = rank_repairs([faint()] + dams_at_stages(:studied, :studied))
  expect ranking.map(it => it.repair.id) == [11, 12, 10, 24, 25]
  expect ranking[3..].map(it => it.benefit) == [0, 1]
  expect funding_line(ranking, 1_000_000) == 3
}

type Tenths = Int where 0 <= it <= 9
data Sketch { is_on_birch: Bool, stage: Stage, price: Tenths, cuts: [Tenths; 3] }

fn dams_from(sketches: [Sketch]) -> List<Dam> {
  var dams: List<Dam> = [alder([]), birch([])]
  for at, sketch in sketches {
    edit dam = dams[if sketch.is_on_birch { 1 } else { 0 }]
    depths = sketch.cuts.map(tenths => CutPercent.of(tenths * 10))
    dam.repairs.push(repair_for(dam, 10 + at, sketch.stage, (sketch.price + 1) * 100_000, depths))
  }

  dams
}

test "each place has the best buy that's left, at a plain model's benefit" (sketches: [Sketch; 7]) {
  dams = dams_from(sketches)
  repairs = dams.flat_map(it => it.repairs)
  var done = repairs.filter(it => it.stage is :funded | :built).map(it => it.id)

  for credit in rank_repairs(dams) {
    before = plain_risk(dams, done)
    benefit = before - plain_risk(dams, done + [credit.repair.id])
    expect (F64(credit.benefit) / 1e12 - benefit).abs() < 1e-9
    for other in repairs {
      rival = (before - plain_risk(dams, done + [other.id])) / F64(other.cost)
      expect rival <= benefit / F64(credit.repair.cost) + 1e-15
    }

    done.push(credit.repair.id)
  }

  expect done.sorted() == repairs.map(it => it.id).sorted()
}
