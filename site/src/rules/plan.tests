import random
import ../example { example }
import ./credit { Credit }
import ./dam { CutPercent, Mark, Mode, Stage, Step }
import ./model { plain_risk }
import ./ranking { committed_dollars }
import ./risk { one_point }
import ./samples { alder, birch, faint, patch_or_rebuild, repair, repair_for, step }

fn marked(names: [Str], mark: Mark) -> List<Dam> {
  var dams = example.dams
  for edit dam in dams {
    for edit it in dam.repairs {
      if names.has(it.name) { it.mark = mark }
    }
  }

  dams
}

fn plan_for(dams: [Dam], budget: Int) -> Plan {
  best_plan(dams, budget - committed_dollars(dams)) else panic("the budget is enough")
}

fn names(plan: Plan) -> List<Text> { plan.entries.map(it => it.repair.name) }

// In ten-thousandths of a point.
fn points(count: Int) -> Risk { Risk(count) * one_point / 10_000 }

const sluice = "Plug the sluice"
const hoists = "Replace the gate hoists"
const spillway = "Widen the spillway"
const slabs = "Anchor and seal the slabs"
const crest = "Armor the crest"
const lake = "Lower the lake by six feet"
const buttress = "Buttress the crib with rock"
const boom = "Install a log boom"

test "the example's plan" {
  plan = plan_for(example.dams, 6_000_000)
  expect names(plan) == [sluice, hoists, spillway, slabs] and plan.is_best
  expect plan.entries.map(it => it.benefit)
    == [6840, 12_000, 25_920, 7000].map(it => some(points(it)))
  expect plan.cost == 4_470_000 and plan.forecast == points(21_990)
}

test "a repair that's ruled out is left out" {
  plan = plan_for(marked([spillway], :ruled_out), 6_000_000)
  expect names(plan) == [sluice, hoists, crest, lake, slabs]
  expect plan.entries[2].benefit == points(21_600) and plan.entries[3].benefit == points(3870)
  expect plan.cost == 4_020_000 and plan.forecast == points(22_440)
}

test "an unassessed dam's required repair is paid for, and comes last with no benefit" {
  plan = plan_for(marked([buttress], :required), 6_000_000)
  expect names(plan) == [sluice, hoists, spillway, lake, buttress]
    and plan.entries[4].benefit is none
  expect plan.cost == 4_220_000 and plan.forecast == points(25_120)
}

test "there's no plan just when the money is short" {
  dams = marked(["Densify the fill", "Anchor the blocks"], :required)
  expect best_plan(dams, 4_500_000) is none and shortfall(dams, 4_500_000) == 2_500_000
  expect best_plan(dams, 6_999_999) is none and best_plan(dams, 7_000_000)?.cost == 7_000_000
  expect best_plan(example.dams, -500_000) is none and shortfall(example.dams, -500_000) == 500_000
  expect plan_for(example.dams, each(1_500_000, 1_600_000)).entries.is_empty()
  expect plan_for([], 0).is_best
}

test "a useless repair is left out of an ample budget, unless it's required" {
  plan = plan_for(example.dams, 30_000_000)
  ranked = rank_repairs(example.dams).map(it => it.repair.name)
  expect names(plan).sorted() == ranked.filter(it => it != boom).sorted()
  expect plan.cost == 15_320_000 and plan.forecast == points(9016)

  ordered = plan_for(marked([boom], :required), 30_000_000)
  expect names(ordered) == ranked
    and ordered.cost == 15_920_000
    and ordered.forecast == points(9016)
}

test "a smaller budget gets another mix" {
  plan = plan_for(example.dams, 4_500_000)
  expect names(plan) == [sluice, hoists, crest, lake]
  expect plan.cost == 2_820_000 and plan.forecast == points(29_440)
}

test "two repairs that are worth something only together are taken together" {
  expect plan_for([faint()], 200_000).cost == 200_000 and plan_for([faint()], 199_999).cost == 0
}

type Quarters = Int where 0 <= it <= 3
data Sketch { dam: Quarters, stage: Stage, mark: Mark?, price: Quarters, cuts: [Quarters; 3] }
type Money = Int where -1 <= it <= 16

// Few prices and depths make many ties. Alder gets half the repairs, and Cedar is unassessed.
fn dams_from(sketches: [Sketch]) -> List<Dam> {
  cedar = Dam { id: 30, name: "Cedar", about: "", modes: [], repairs: [] }
  var dams: List<Dam> = [birch([]), cedar, alder([])]
  for at, sketch in sketches {
    edit dam = dams[min(sketch.dam, 2)]
    depths = sketch.cuts.map(quarters => CutPercent.of(quarters * 25))
    var made = repair_for(dam, 10 + at, sketch.stage, sketch.price + 1, depths)
    if made.is_open() { made.mark = sketch.mark }
    dam.repairs.push(made)
  }

  dams
}

// Tries every set, in the order that README.md gives for ties.
fn plain_plan(dams: [Dam], dollars: Int) -> List<Id>? {
  var sets: List<List<Repair>> = [[]]
  for dam in dams.sorted_by(dam => -(dam.repairs.map(it => it.cost).max() else 0)) {
    for it in dam.repairs {
      with_it = sets.map(set => set + [it])
      if it.mark == :required { sets = copy with_it }
      if it.mark is none and it.is_open() and dam.is_assessed() { sets.append(with_it) }
    }
  }

  sets
    .filter(set => set.sum(it => it.cost) <= dollars)
    .min_by(set => (plain_forecast(dams, set.map(it => it.id)), set.sum(it => it.cost)))
    .map(set => set.map(it => it.id).sorted())
}

// In millionths of a point, which is exact for these dams.
fn plain_forecast(dams: [Dam], ids: [Id]) -> Int {
  committed = dams.flat_map(it => it.repairs).filter(it => not it.is_open()).map(it => it.id)
  (plain_risk(dams.filter(it => it.is_assessed()), committed + ids) * 1e6).round().to_int_clamped()
}

test "the plan is the set that a plain model picks, with its benefits" (
  sketches: [Sketch; 8],
  dollars: Money,
) {
  dams = dams_from(sketches)
  found = best_plan(dams, dollars)
  expect found?.entries.map(it => it.repair.id).sorted() == plain_plan(dams, dollars)
  plan = found else return

  var done = List<Id>()
  for entry in plan.entries {
    fall = plain_forecast(dams, done) - plain_forecast(dams, done + [entry.repair.id])
    expect entry.benefit == if entry.dam.id == 30 { none } else { some(Risk(fall) * 1_000_000) }
    done.push(entry.repair.id)
  }

  expect plan.is_best and plan.forecast == Risk(plain_forecast(dams, done)) * 1_000_000
  expect plan.cost == plan.entries.sum(it => it.repair.cost)
}

test "marks change no risk, ranking or funding line" (sketches: [Sketch; 8], dollars: Money) {
  dams = dams_from(sketches)
  plain = selection.without_marks(dams)
  (ranked, plain_ranked) = (rank_repairs(dams), rank_repairs(plain))
  expect ranked.map(it => Credit { ..it, repair: Repair { ..it.repair, mark: none } })
    == plain_ranked
  expect funding_line(ranked, dollars) == funding_line(plain_ranked, dollars)
  expect ranking.rank_dams(dams).total() == ranking.rank_dams(plain).total()
}

test "400 dams that are all alike get the best mix, and the first of them get the rebuilds" {
  plan = plan_for(patch_or_rebuild(400), 200_000_000)
  expect plan.is_best and plan.cost == 199_800_000 and plan.forecast == points(1_830_000)
  expect plan.entries.sorted_by(it => it.dam.id).map(it => it.repair.name)
    == List<Text>.filled(114, "Rebuild") + List<Text>.filled(286, "Patch")
}

// Each has three chains of two steps, and repairs that cost from $20k to $20M.
fn varied(dam_count: Int, repair_count: Int, seed: Int) -> List<Dam> {
  var rng = random.new(seed), dams = List<Dam>()
  for at in 0..dam_count {
    var dam = Dam { id: 1 + at * 100, name: "", about: "", modes: [], repairs: [] }
    for id in [dam.id + 1, dam.id + 3, dam.id + 5] {
      steps: List<Step> = [step(id, 20 + rng.below(500)), step(id + 1, 1 + rng.below(10))]
      dam.modes.push(Mode { id: id + 6, name: "", score: 1 + rng.below(1000), steps })
    }

    for id in dam.id + 20..dam.id + 20 + repair_count {
      cost = (20_000 + rng.below(180_000)) * 10.pow(rng.below(3))
      dam.repairs.push(
        repair(id, :studied, cost, step: dam.id + 1 + rng.below(6), percent: 1 + rng.below(99))
      )
    }

    dams.push(dam)
  }

  dams
}

fn line_forecast(dams: [Dam], dollars: Int) -> Risk {
  ranked = rank_repairs(dams)
  now = ranking.rank_dams(dams).total() else panic("the dams are assessed")
  now.forecast - ranked[..funding_line(ranked, dollars)].sum(it => it.benefit)
}

test "400 varied dams with six repairs each get the best plan" {
  set_time_limit(120s)
  (dams, dollars) = (varied(400, 6, seed: 1), each(50_000_000, 1_500_000_000))
  plan = plan_for(dams, dollars)
  expect plan.is_best and plan.cost <= dollars and plan.forecast < line_forecast(dams, dollars)
}

test "a search that's cut short says so, and is no worse than the funding line" {
  (dams, dollars) = (varied(60, 6, seed: each(1..4)), 90_000_000)
  plan = best_plan(dams, dollars, tries: 0) else panic("nothing is required")
  expect not plan.is_best and plan.cost <= dollars and plan.forecast <= line_forecast(dams, dollars)
}

test "a dam with too many sets to measure gets a plan that says so, and keeps to its marks" {
  set_time_limit(120s)
  var dams = varied(1, 40, seed: 1)
  plan = plan_for(dams, 10_000_000)
  expect not plan.is_best and plan.forecast <= line_forecast(dams, 10_000_000)

  unwanted = plan.entries[0].repair.id
  wanted = dams[0].repairs.first_where(it => it.cost < 5_000_000 and not plan.picked.has(it.id))?.id
  for edit it in dams[0].repairs {
    it.mark = if it.id == unwanted {
      :ruled_out
    } else if it.id == wanted {
      :required
    } else {
      none
    }
  }

  ids = plan_for(dams, 10_000_000).entries.map(it => some(it.repair.id))
  expect ids.has(wanted) and not ids.has(unwanted)
}

test "a dam with hundreds of repairs gets a plan" {
  set_time_limit(120s)
  dams = varied(1, 300, seed: 1)
  expect plan_for(dams, 50_000_000).forecast <= line_forecast(dams, 50_000_000)
}

test "a dam with a dozen repairs, or with many that can't be afforded, gets the best plan" {
  expect plan_for(varied(1, 12, seed: 1), 100_000_000).is_best
  expect plan_for(varied(1, 40, seed: 1), 300_000).is_best
}
