import ../helpers { csv_rows }
import ../rules/curve { buy_down }
import ../rules/dam { Cost, CutPercent, Dam, Dollars, Mode, Repair, Score, Stage, Step }
import ../rules/estimate { Estimate }
import ../rules/ledger { ledger }
import ../rules/plan { best_plan }
import ../rules/ranking { rank_dams }
import ../rules/samples { repair_for }
import ./figures

data ChainSketch { score: Score, estimates: [Estimate; 2] }
data RepairSketch { name: Text, cost: Cost, stage: Stage, cuts: [CutPercent?; 4] }
data DamSketch { chains: [ChainSketch; 2], repairs: [RepairSketch; 4] }

// Its steps have the four ids after its own.
fn dam_from(id: Int, sketch: DamSketch) -> Dam {
  var dam = Dam { id, name: "Dam {id}", about: "", modes: [], repairs: [] }
  for at, chain in sketch.chains {
    steps = List.filled_by(2, link => Step {
      id: id + 1 + 2 * at + link,
      name: "Step",
      estimate: chain.estimates[link],
    })

    dam.modes.push(Mode { id: id + 5 + at, name: "Mode", score: chain.score, steps })
  }

  for at, it in sketch.repairs {
    made = repair_for(dam, id + 7 + at, it.stage, it.cost, it.cuts)
    dam.repairs.push(Repair { ..made, name: it.name })
  }

  dam
}

test "with any numbers in range, a board is ranked, and only nothing reads as 0" (
  sketches: [DamSketch; 2],
) {
  dams: List<Dam> = [dam_from(1, sketches[0]), dam_from(21, sketches[1])]
  board = Portfolio { budget: 0, dams, next_id: 41 }
  expect board.is_consistent()

  ranked = rank_repairs(dams)
  total = rank_dams(dams).total() else panic("the sketches have no gaps")
  for stop in buy_down(total.forecast, ranked) { expect figures.points(stop.risk) != "0" }
  for credit in ranked {
    expect (figures.points(credit.value) == "0") == (credit.benefit == 0)
  }

  for line in dams.flat_map(dam => ledger(dam)) {
    expect (figures.share(line.amount, total.unrepaired) == "0%") == (line.amount == 0)
  }

  rows = csv_rows(ranking_csv(board))[1..]
  expect rows.map(row => row[4]) == ranked.map(credit => "{credit.repair.cost}")
}

test "with any numbers in range, the CSV's figures add up to what's been removed" (
  sketches: [DamSketch; 2],
) {
  dams: List<Dam> = [dam_from(1, sketches[0]), dam_from(21, sketches[1])]
  text = purchases_csv(Portfolio { budget: 0, dams, next_id: 41 })
  rows = csv_rows(text)[1..]
  total = rank_dams(dams).total() else panic("the sketches have no gaps")
  for (stage, fall) in [
    ("Built", total.unrepaired - total.today),
    ("Funded", total.today - total.forecast),
  ] {
    listed = rows.filter(row => row[2] == stage).map(row => row[4].to_float() else panic("known"))
    expect listed.sum(points => (points * F64(one_point)).round()) == F64(fall)
  }
}

test "with any numbers in range, a board gets the best plan" (
  sketches: [DamSketch; 2],
  left: Dollars,
) {
  dams: List<Dam> = [dam_from(1, sketches[0]), dam_from(21, sketches[1])]
  plan = best_plan(dams, left) else panic("nothing is required")
  expect plan.is_best and figures.points(plan.forecast) != "0"

  text = plan_csv(Portfolio { budget: 0, dams, next_id: 41 }, plan)
  rows = csv_rows(text)[1..]
  expect rows.map(row => row[4]) == plan.entries.map(entry => "{entry.repair.cost}")
}
