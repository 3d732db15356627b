// How much risk a dam has once some of its repairs are counted.
//
// All the arithmetic is in whole numbers, so credits add up exactly. It always rounds up, so a
// small risk never turns into none.
import ./dam { Cut, Dam, Id, Mode, Repair, Stage, Step, max_score }
import ./estimate { Chance, certain }

// The consequence points that are expected in a year, in trillionths of a point.
pub type Risk = i128

pub const one_point = 1_000_000_000_000

type ModeRisk = Int where 1 <= it <= max_score * one_point
type Percent = Int where 0 <= it <= 99

// Two repairs that cut the same step may well stop the same failures, so only the deeper counts.
pub fn deepest_cut(cuts: [Cut], step: Id) -> Percent {
  claim every cut in cuts { cut.step != step or cut.percent <= result }
  claim result == 0 or any cut in cuts { cut.step == step and cut.percent == result }

  var deepest: Percent = 0
  for cut in cuts {
    if cut.step == step and cut.percent > deepest { deepest = cut.percent }
  }

  deepest
}

// Takes a chance's share of an amount.
fn share(amount: ModeRisk, chance: Chance) -> ModeRisk {
  claim result <= amount
  claim (result - 1) * certain < amount * chance <= result * certain

  Int((i128(amount) * chance + certain - 1) / certain)
}

// The chance that's left after some cuts. Until a step has an estimate, nothing rules it out.
pub fn chance_left(step: Step, cuts: [Cut]) -> Chance {
  chance = step.estimate?.chance else certain
  (chance * (100 - deepest_cut(cuts, step.id))).ceil_div(100)
}

fn chain_risk(loss: ModeRisk, steps: [Step], cuts: [Cut]) -> ModeRisk {
  step = steps.first() else return loss
  chain_risk(share(loss, chance_left(step, cuts)), steps[1..], cuts)
}

fn worst_risk(mode: Mode, cuts: [Cut]) -> ModeRisk {
  chain_risk((mode.score else max_score) * one_point, mode.steps, cuts)
}

// The risk of one way to fail, or none if it's missing an estimate.
pub fn mode_risk(mode: Mode, cuts: [Cut]) -> Risk? {
  if mode.is_complete() { Risk(worst_risk(mode, cuts)) } else { none }
}

// The chance that a whole chain happens in a year, or none if it's missing an estimate.
pub fn yearly_chance(mode: Mode, cuts: [Cut]) -> Chance? {
  if mode.is_complete() { Chance.of(chain_risk(certain, mode.steps, cuts)) } else { none }
}

// The risk of all the ways to fail. No caller can ask this of a dam that's unassessed.
pub fn risk_after(dam: Dam, cuts: [Cut]) -> Risk {
  proved require dam.is_assessed()
  claim result > 0

  dam.modes.sum(mode => Risk(worst_risk(mode, cuts)))
}

// The cuts of the repairs that have got at least as far as a stage.
fn cuts_from(repairs: [Repair], stage: Stage) -> List<Cut> {
  claim every repair in repairs {
    Int(repair.stage) < Int(stage) or every cut in repair.cuts { result.has(cut) }
  }

  claim every cut in result {
    any repair in repairs { Int(repair.stage) >= Int(stage) and repair.cuts.has(cut) }
  }

  repairs.filter(repair => Int(repair.stage) >= Int(stage)).flat_map(repair => repair.cuts)
}

pub fn built_cuts(dam: Dam) -> List<Cut> { cuts_from(dam.repairs, :built) }

pub fn committed_cuts(dam: Dam) -> List<Cut> { cuts_from(dam.repairs, :funded) }

// A dam's risk with no repairs, with those that are built, and with those that are funded too.
pub data Outlook { unrepaired: Risk, today: Risk, forecast: Risk }

// Returns none for a dam that's unassessed.
pub fn outlook(dam: Dam) -> Outlook? {
  claim (result is none) == (dam.modes.is_empty() or any mode in dam.modes { has_gap(mode) })
  claim if result is some(risks) { 0 < risks.forecast <= risks.today <= risks.unrepaired }

  if not dam.is_assessed() { return none }
  proof more_cuts_never_add_risk(dam, [], built_cuts(dam))
  proof more_cuts_never_add_risk(dam, built_cuts(dam), committed_cuts(dam))

  Outlook {
    unrepaired: risk_after(dam, []),
    today: risk_after(dam, built_cuts(dam)),
    forecast: risk_after(dam, committed_cuts(dam)),
  }
}

spec fn has_gap(mode: Mode) -> Bool {
  mode.score is none or mode.steps.size == 0 or any step in mode.steps { step.estimate is none }
}

// Whatever order they come in, and however often each is repeated.
pub proof fn more_cuts_never_add_risk(dam: Dam, fewer: [Cut], more: [Cut]) {
  require dam.is_assessed()
  require every cut in fewer { more.has(cut) }
  claim risk_after(dam, more) <= risk_after(dam, fewer)

  prove every mode in dam.modes { worst_risk(mode, more) <= worst_risk(mode, fewer) } by {
    loss = (mode.score else max_score) * one_point
    chain_shrinks(loss, loss, mode.steps, fewer, more)
  }
}

proof fn chain_shrinks(small: ModeRisk, large: ModeRisk, steps: [Step], fewer: [Cut], more: [Cut]) {
  require small <= large
  require every cut in fewer { more.has(cut) }
  claim chain_risk(small, steps, more) <= chain_risk(large, steps, fewer)

  if steps.first() is some(step) {
    (low, high) = (chance_left(step, more), chance_left(step, fewer))

    // More cuts can only deepen this step's, and so leave it no likelier.
    prove low <= high
    chain_shrinks(share(small, low), share(large, high), steps[1..], fewer, more)
  }
}
