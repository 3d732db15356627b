// How much risk a dam has once some of its repairs are counted.
//
// All the arithmetic is in whole numbers, so credits add up exactly. It always rounds up, so a
// small risk never turns into none.
import ./dam { Cut, Dam, Id, Mode, Repair, Score, Stage, Step, max_score }
import ./estimate { Chance, certain }

part proofs/risk

// The consequence points that are expected in a year, in trillionths of a point.
pub type Risk = i128

pub const one_point = 1_000_000_000_000

type ModeRisk = Int where 1 <= it <= max_score * one_point
type Percent = Int where 0 <= it <= 99

// Two repairs that cut the same step may well stop the same failures, so only the deeper counts.
pub fn deepest_cut(cuts: [Cut], step: Id) -> Percent {
  claim every cut in cuts { cut.step != step or cut.percent <= result }
  claim result == 0 or any cut in cuts { cut.step == step and cut.percent == result }

  var deepest: Percent = 0
  for cut in cuts {
    if cut.step == step and cut.percent > deepest { deepest = cut.percent }
  }

  deepest
}

// Takes a chance's share of an amount.
fn share(amount: ModeRisk, chance: Chance) -> ModeRisk {
  claim result <= amount
  claim (result - 1) * certain < amount * chance <= result * certain

  Int((i128(amount) * chance + certain - 1) / certain)
}

// The chance that's left after some cuts. Until a step has an estimate, nothing rules it out.
pub fn chance_left(step: Step, cuts: [Cut]) -> Chance {
  claim result == exact_chance(step, cuts).ceil_div(100)

  chance = step.estimate?.chance else certain
  (chance * (100 - deepest_cut(cuts, step.id))).ceil_div(100)
}

fn chain_risk(loss: ModeRisk, steps: [Step], cuts: [Cut]) -> ModeRisk {
  claim result == rounded_chain(loss, steps, cuts)

  var risk = loss
  for step in steps { risk = share(risk, chance_left(step, cuts)) }

  risk
}

// The same by recursion, which suits a lemma, but would run out of stack on a long chain.
spec fn rounded_chain(loss: ModeRisk, steps: [Step], cuts: [Cut]) -> Int {
  claim 1 <= result <= loss

  step = steps.last() else return loss
  (
    rounded_chain(loss, steps[..steps.size - 1], cuts) * exact_chance(step, cuts).ceil_div(100)
  ).ceil_div(certain)
}

// A step's chance after its deepest cut, with no rounding, in hundredths of a trillionth.
spec fn exact_chance(step: Step, cuts: [Cut]) -> Int {
  claim 1 <= result <= 100 * certain

  deepest = cuts.filter(cut => cut.step == step.id).map(cut => cut.percent).max() else 0
  (step.estimate?.chance else certain) * (100 - deepest)
}

// With no rounding, a whole chain happens in `ways(…)` out of `all_ways(…)`.
spec fn ways(steps: [Step], cuts: [Cut]) -> Int {
  claim 1 <= result <= all_ways(steps)

  step = steps.last() else return 1
  ways(steps[..steps.size - 1], cuts) * exact_chance(step, cuts)
}

spec fn all_ways(steps: [Step]) -> Int {
  claim result >= 1

  if steps.is_empty() { 1 } else { all_ways(steps[..steps.size - 1]) * 100 * certain }
}

// The most that rounding may add to a chain's risk, in trillionths of a point.
pub spec fn rounding(score: Score, steps: [Step]) -> Int { steps.size * (score + 1) }

// A risk is the score times all the chances. It's never less, and is more only by the rounding.
spec fn is_right_size(risk: Int, score: Score, steps: [Step], cuts: [Cut]) -> Bool {
  exact = score * one_point * ways(steps, cuts)
  exact <= risk * all_ways(steps) <= exact + rounding(score, steps) * all_ways(steps)
}

fn worst_risk(mode: Mode, cuts: [Cut]) -> ModeRisk {
  chain_risk((mode.score else max_score) * one_point, mode.steps, cuts)
}

// The risk of one way to fail, or none if it's missing an estimate.
pub fn mode_risk(mode: Mode, cuts: [Cut]) -> Risk? {
  claim (result is none) == has_gap(mode)
  claim if result is some(risk) and mode.score is some(score) {
    is_right_size(risk, score, mode.steps, cuts)
  }

  proof rounding_is_slight(mode.score else max_score, mode.steps, cuts)
  if mode.is_complete() { Risk(worst_risk(mode, cuts)) } else { none }
}

// The chance that a whole chain happens in a year, or none if it's missing an estimate.
pub fn yearly_chance(mode: Mode, cuts: [Cut]) -> Chance? {
  claim (result is none) == has_gap(mode)
  claim if result is some(chance) { is_right_size(chance, 1, mode.steps, cuts) }

  proof rounding_is_slight(1, mode.steps, cuts)
  if mode.is_complete() { Chance.of(chain_risk(certain, mode.steps, cuts)) } else { none }
}

// The risk of all the ways to fail. No caller can ask this of a dam that's unassessed.
pub fn risk_after(dam: Dam, cuts: [Cut]) -> Risk {
  proved require dam.is_assessed()
  claim result > 0
  claim result == dam.modes.sum(mode => mode_risk(mode, cuts) else 0)

  dam.modes.sum(mode => Risk(worst_risk(mode, cuts)))
}

// The cuts of the repairs that have got at least as far as a stage.
fn cuts_from(repairs: [Repair], stage: Stage) -> List<Cut> {
  claim every repair in repairs {
    Int(repair.stage) < Int(stage) or every cut in repair.cuts { result.has(cut) }
  }

  claim every cut in result {
    any repair in repairs { Int(repair.stage) >= Int(stage) and repair.cuts.has(cut) }
  }

  repairs.filter(repair => Int(repair.stage) >= Int(stage)).flat_map(repair => repair.cuts)
}

pub fn built_cuts(dam: Dam) -> List<Cut> {
  claim every cut: Cut {
    result.has(cut) == any it in dam.repairs { it.stage == :built and it.cuts.has(cut) }
  }

  cuts_from(dam.repairs, :built)
}

pub fn committed_cuts(dam: Dam) -> List<Cut> {
  claim every cut: Cut {
    result.has(cut) == any it in dam.repairs { it.stage is :funded | :built and it.cuts.has(cut) }
  }

  cuts_from(dam.repairs, :funded)
}

// A dam's risk with no repairs, with those that are built, and with those that are funded too.
pub data Outlook { unrepaired: Risk, today: Risk, forecast: Risk }

// Returns none for a dam that's unassessed.
pub fn outlook(dam: Dam) -> Outlook? {
  claim (result is none) == (dam.modes.is_empty() or any mode in dam.modes { has_gap(mode) })
  claim if result is some(risks) { 0 < risks.forecast <= risks.today <= risks.unrepaired }
  claim if result is some(risks) {
    risks.unrepaired == risk_after(dam, [])
      and risks.today == risk_after(dam, built_cuts(dam))
      and risks.forecast == risk_after(dam, committed_cuts(dam))
  }

  if not dam.is_assessed() { return none }
  proof more_cuts_never_add_risk(dam, [], built_cuts(dam))
  proof more_cuts_never_add_risk(dam, built_cuts(dam), committed_cuts(dam))

  Outlook {
    unrepaired: risk_after(dam, []),
    today: risk_after(dam, built_cuts(dam)),
    forecast: risk_after(dam, committed_cuts(dam)),
  }
}

spec fn has_gap(mode: Mode) -> Bool {
  mode.score is none or mode.steps.size == 0 or any step in mode.steps { step.estimate is none }
}

// Each of the cuts has been made, to the same depth or deeper.
pub spec fn is_covered(cuts: [Cut], made: [Cut]) -> Bool {
  every cut in cuts {
    any other in made { other.step == cut.step and other.percent >= cut.percent }
  }
}

// Whatever order they come in, and however often each is repeated.
pub proof fn more_cuts_never_add_risk(dam: Dam, fewer: [Cut], more: [Cut]) {
  require dam.is_assessed()
  require is_covered(fewer, more)
  claim risk_after(dam, more) <= risk_after(dam, fewer)

  prove every mode in dam.modes { worst_risk(mode, more) <= worst_risk(mode, fewer) } by {
    chain_shrinks((mode.score else max_score) * one_point, mode.steps, fewer, more)
  }
}

// The cut is the deepest yet to one of a chain's steps, and 1% of that chain's risk is more than
// its rounding.
pub spec fn makes_a_difference(cut: Cut, mode: Mode, made: [Cut]) -> Bool {
  (any step in mode.steps { step.id == cut.step })
    and (every other in made { other.step != cut.step or other.percent < cut.percent })
    and mode.score is some(score)
    and rounded_chain(score * one_point, mode.steps, made) > 100 * rounding(score, mode.steps)
}

pub proof fn a_deeper_cut_lowers_risk(dam: Dam, fewer: [Cut], more: [Cut], cut: Cut, mode: Mode) {
  require dam.is_assessed() and dam.modes.has(mode)
  require every other in fewer { more.has(other) }
  require more.has(cut) and makes_a_difference(cut, mode, fewer)
  claim risk_after(dam, more) < risk_after(dam, fewer)

  prove every other in dam.modes { worst_risk(other, more) <= worst_risk(other, fewer) } by {
    chain_shrinks((other.score else max_score) * one_point, other.steps, fewer, more)
  }

  chain_falls(mode.score else max_score, mode.steps, fewer, more, cut)
}
