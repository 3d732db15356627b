// Small dams for the tests, with numbers that are easy to work through by hand.
import ./dam { Cost, Cut, CutPercent, Dam, Id, Mode, Repair, Stage, Step }
import ./estimate { Confidence, Estimate, certain }
import ./risk { Risk, one_point }

pub fn step(id: Id, one_in: Int, confidence: Confidence = :firm) -> Step {
  Step { id, name: "Step {id}", estimate: Estimate { chance: certain / one_in, confidence } }
}

pub fn repair(id: Id, stage: Stage, cost: Cost, step: Id, percent: CutPercent) -> Repair {
  Repair { id, name: "Repair {id}", cost, stage, cuts: [Cut { step, percent }] }
}

// A repair for a dam, with a depth for each of its steps in order. A depth of none leaves that step
// uncut, and any beyond the dam's last step are unused.
pub fn repair_for(dam: Dam, id: Id, stage: Stage, cost: Cost, depths: [CutPercent?]) -> Repair {
  var cuts = List<Cut>()
  for at, it in dam.modes.flat_map(mode => mode.steps) {
    if depths[at] is some(percent) { cuts.push(Cut { step: it.id, percent }) }
  }

  Repair { id, name: "Repair {id}", cost, stage, cuts }
}

// Its flood has a risk of 800 / 100 / 2 = 4 points, and its leak has 500 / 500 = 1.
pub fn alder(repairs: List<Repair>) -> Dam {
  flood = Mode { id: 2, name: "Flood", score: 800, steps: [step(3, 100), step(4, 2)] }
  leak = Mode { id: 5, name: "Leak", score: 500, steps: [step(6, 500)] }
  Dam { id: 1, name: "Alder", about: "", modes: [flood, leak], repairs }
}

// Its one way to fail has a risk of 300 / 100 = 3 points.
pub fn birch(repairs: List<Repair>) -> Dam {
  slide = Mode { id: 8, name: "Slide", score: 300, steps: [step(9, 100)] }
  Dam { id: 7, name: "Birch", about: "", modes: [slide], repairs }
}

// Its risk is 2 trillionths of a point. Either repair alone leaves 1.2, which is rounded up to 2,
// and both leave 0.72, which is rounded up to 1. So the one that comes second is worth more.
pub fn faint() -> Dam {
  steps: List<Step> = [step(22, 1_000_000), step(23, 500_000)]
  repairs: List<Repair> = [
    repair(24, :studied, 100_000, step: 22, percent: 40),
    repair(25, :studied, 100_000, step: 23, percent: 40),
  ]
  quake = Mode { id: 21, name: "Quake", score: 1, steps }
  Dam { id: 20, name: "Faint", about: "", modes: [quake], repairs }
}

// Each has a risk of 1 point. A patch would cut 40% of it for $300k, and a rebuild 90% for $1M.
pub fn patch_or_rebuild(dam_count: Int) -> List<Dam> {
  List.filled_by(dam_count, at => {
    id = 1 + at * 5
    flood = Mode { id: id + 1, name: "Flood", score: 100, steps: [step(id + 2, 100)] }
    repairs: List<Repair> = [
      Repair { ..repair(id + 3, :studied, 300_000, step: id + 2, percent: 40), name: "Patch" },
      Repair { ..repair(id + 4, :studied, 1_000_000, step: id + 2, percent: 90), name: "Rebuild" },
    ]
    Dam { id, name: "Dam {at + 1}", about: "", modes: [flood], repairs }
  })
}

// Birch with 30 repairs that can all be afforded, which is too many to try in every mix. The last
// takes 90% off its risk.
pub fn crowded() -> List<Dam> {
  [birch(List.filled_by(30, at => repair(10 + at, :studied, 100_000, step: 9, percent: 61 + at)))]
}

pub fn hundredths(count: Int) -> Risk { Risk(count) * one_point / 100 }
