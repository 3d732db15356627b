// The sets of one dam's repairs that a plan chooses among.
import ./credit { credits }
import ./dam { Dam, Id }
import ./front { Point, covers }
import ./selection { cost_on, cost_with, is_optional, is_taken, risk_on, risk_with }
import ./stages { at_stage }

part proofs/options

// A dam with no more optional repairs than this has every set of them measured.
const ordinary_repairs = 6

// The dams with more share this equally. A set takes one for each of its dam's steps and repairs.
const crowded_allowance = 2_000_000

// Each set of picks has a point, whose cost leaves out the required repairs. The first is empty.
// It `is_complete` if every set that the money could pay for is there.
pub data Options { sets: List<List<Id>>, points: List<Point>, is_complete: Bool }

// The share of the allowance that each crowded dam gets.
pub fn allowance_for(dams: [Dam]) -> Int {
  crowded = dams.count(dam => dam.repairs.count(it => is_optional(dam, it)) > ordinary_repairs)
  crowded_allowance / max(crowded, 1)
}

pub fn options_for(dam: Dam, money: Int, allowance: Int) -> Options {
  claim if result.is_complete { has_every_set(result.points, dam, money) }

  size = dam.modes.sum(mode => mode.steps.size) + dam.repairs.size
  most = max(allowance / max(size, 1), 2.pow(ordinary_repairs))
  all = every_set(dam, money, most)
  is_complete = all is not none
  sets = all else likely_sets(dam, money, most)
  required = cost_on(dam, [])
  points = sets.map(set => Point { cost: cost_on(dam, set) - required, risk: risk_on(dam, set) })
  prove if is_complete { has_every_set(points, dam, money) } by {
    all_are_measured(dam, money, sets, points)
  }

  Options { sets, points, is_complete }
}

// Whatever is picked, if the money pays for it, one of the points is as good.
pub spec fn has_every_set(points: [Point], dam: Dam, money: Int) -> Bool {
  every picked: List<Id> {
    extra = cost_with(dam, picked) - cost_with(dam, [])
    extra > money or covers(points, extra, risk_with(dam, picked))
  }
}

// Those without a repair come before those with it, which is what settles a tie. Returns none if
// there are more than `most`.
fn every_set(dam: Dam, money: Int, most: Int) -> List<List<Id>>? {
  claim if result is some(sets) { stand_for_all(sets, dam, dam.repairs.size, money) }

  var sets: List<List<Id>> = [[]]
  limit = cost_on(dam, []) + money
  for at, repair in dam.repairs {
    invariant stand_for_all(sets, dam, at, money)

    if not is_optional(dam, repair) { continue }
    spec before = sets
    with_it = sets.map(set => set + [repair.id])
    sets.append(with_it.filter(set => cost_on(dam, set) <= limit))
    proof one_more_repair(dam, at, money, before, with_it, sets)
    if sets.size > most { return none }
  }

  sets
}

// Each repair alone, and the dam's best buys down to each place with one of the next few.
fn likely_sets(dam: Dam, money: Int, most: Int) -> List<List<Id>> {
  repairs = dam.repairs
    .map(it => if it.mark == :required { at_stage(it, :funded) } else { it })
    .filter(it => not it.is_open() or (it.mark is none and it.cost <= money))
  ranked = credits(Dam { ..dam, repairs }).map(credit => credit.repair.id)

  var sets: List<List<Id>> = [[]]
  for place in 0..ranked.size {
    end = if place == 0 {
      ranked.size
    } else {
      min(place + most.ceil_div(ranked.size), ranked.size)
    }

    sets.append(ranked[place..end].map(id => ranked[..place] + [id]))
  }

  sets
}
