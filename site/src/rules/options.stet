// The sets of one dam's repairs that a plan chooses among.
import ./credit { credits }
import ./dam { Dam, Id }
import ./front { Point }
import ./selection { cost_on, is_optional, risk_on }
import ./stages { at_stage }

// A dam with no more optional repairs than this has every set of them measured.
const ordinary_repairs = 6

// The dams with more share this equally. A set takes one for each of its dam's steps and repairs.
const crowded_allowance = 2_000_000

// Each set of picks has a point, whose cost leaves out the required repairs. The first is empty.
// It `is_complete` if every set that the money could pay for is there.
pub data Options { sets: List<List<Id>>, points: List<Point>, is_complete: Bool }

// The share of the allowance that each crowded dam gets.
pub fn allowance_for(dams: [Dam]) -> Int {
  crowded = dams.count(dam => dam.repairs.count(it => is_optional(dam, it)) > ordinary_repairs)
  crowded_allowance / max(crowded, 1)
}

pub fn options_for(dam: Dam, money: Int, allowance: Int) -> Options {
  size = dam.modes.sum(mode => mode.steps.size) + dam.repairs.size
  all = every_set(dam, money, max(allowance / max(size, 1), 2.pow(ordinary_repairs)))
  is_complete = all is not none
  sets = all else likely_sets(dam, money)
  required = cost_on(dam, [])
  points = sets.map(set => Point { cost: cost_on(dam, set) - required, risk: risk_on(dam, set) })
  Options { sets, points, is_complete }
}

// Those without a repair come before those with it, which is what settles a tie. Returns none if
// there are more than `most`.
fn every_set(dam: Dam, money: Int, most: Int) -> List<List<Id>>? {
  var sets: List<List<Id>> = [[]]
  limit = cost_on(dam, []) + money
  for repair in dam.repairs {
    if not is_optional(dam, repair) { continue }
    sets.append(sets.map(set => set + [repair.id]).filter(set => cost_on(dam, set) <= limit))
    if sets.size > most { return none }
  }

  sets
}

// The dam's best buys down to each place, with any one more.
fn likely_sets(dam: Dam, money: Int) -> List<List<Id>> {
  repairs = dam.repairs
    .map(it => if it.mark == :required { at_stage(it, :funded) } else { it })
    .filter(it => not it.is_open() or (it.mark is none and it.cost <= money))
  ranked = credits(Dam { ..dam, repairs }).map(credit => credit.repair.id)

  var sets: List<List<Id>> = [[]]
  for place in 0..ranked.size {
    sets.append(ranked[place..].map(id => ranked[..place] + [id]))
  }

  sets
}
