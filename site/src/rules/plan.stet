// The best use of the money that's left.
import ./credit { Credit, credits, cuts_through, fits_in_a_list }
import ./dam { Dam, Id, Identity, Repair, Stage }
import ./front { Part, Point, Rival, cost_of, risk_of }
import ./options { allowance_for, fewer_cost_less, has_every_set, options_for }
import ./ranking { funding_line, rank_repairs }
import ./risk { Risk, committed_cuts, is_covered, more_cuts_never_add_risk, risk_after }
import ./search { is_unbeaten, search }
import ./selection {
  cost_on, cost_with, cuts_with, is_taken, narrowed, risk_before, risk_on, risk_with, taken,
}

part proofs/plan

// Using them all up takes from 5 to 12 seconds in a browser.
const max_tries = 40_000_000

// A repair on an unassessed dam has no `benefit`.
pub data Entry { dam: Identity, repair: Repair, benefit: Risk? }

// `entries` are the repairs of the set that was `picked`. `forecast` is that of the assessed dams.
pub data Plan { picked: List<Id>, entries: List<Entry>, cost: Int, forecast: Risk, is_best: Bool }

// How much more it would take to pay for the required repairs. It's above zero if there's no plan.
pub fn shortfall(dams: [Dam], dollars: Int) -> Int {
  claim result
    == dams.sum(dam => dam.repairs.filter(it => it.mark == :required).sum(it => it.cost)) - dollars

  dams.sum(dam => cost_on(dam, [])) - dollars
}

// `dollars` is what's left to spend, which may be less than nothing.
pub fn best_plan(dams: [Dam], dollars: Int, tries: Int = max_tries) -> Plan? {
  claim (result is none) == (shortfall(dams, dollars) > 0)
  claim if result is some(plan) {
    plan.cost <= dollars
      and plan.cost == cost_for(dams, plan.picked)
      and plan.forecast == forecast_for(dams, plan.picked)
  }

  claim if result is some(plan) and plan.is_best {
    is_the_least(plan.forecast, plan.cost, dams, dollars)
  }

  claim if result is some(plan) { lists(plan.entries, dams, plan.picked) }

  // It has every required repair, and none that's ruled out or already funded.
  claim if result is some(plan) {
    (every dam in dams {
      every repair in dam.repairs {
        repair.mark != :required or any entry in plan.entries { entry.repair == repair }
      }
    })
      and every entry in plan.entries { entry.repair.is_open() and entry.repair.mark != :ruled_out }
  }

  // No risk is credited twice: the known benefits add up to just the fall in the forecast.
  claim if result is some(plan) {
    plan.entries.sum(entry => entry.benefit else 0)
        == dams.sum(dam => risk_before(dam)) - plan.forecast
      and plan.entries.sum(entry => entry.repair.cost) == plan.cost
  }

  // Even a plan that has settled is as good as the repairs above the funding line, if they fit.
  claim if result is some(plan) and cost_for(dams, above_the_line(dams, dollars)) <= dollars {
    plan.forecast <= forecast_for(dams, above_the_line(dams, dollars))
  }

  if shortfall(dams, dollars) > 0 { return none }

  // The search only proposes. Each set is measured here, and taken if it fits and is better.
  (found, least) = propose(dams, dollars, tries)
  var picked = List<Id>(), total = measure(dams, [])
  for other in [found, above_the_line(dams, dollars)] {
    rival = measure(dams, other)
    if rival.cost <= dollars and (rival.risk, rival.cost) < (total.risk, total.cost) {
      (picked, total) = (other, rival)
    }
  }

  entries = entries_for(dams, picked)
  Plan { picked, entries, cost: total.cost, forecast: total.risk, is_best: least == total }
}

pub spec fn cost_for(dams: [Dam], picked: [Id]) -> Int { dams.sum(dam => cost_with(dam, picked)) }

pub spec fn forecast_for(dams: [Dam], picked: [Id]) -> Int {
  dams.sum(dam => risk_with(dam, picked))
}

// No set that the money pays for has a lower forecast, or the same one for less.
spec fn is_the_least(forecast: Int, cost: Int, dams: [Dam], dollars: Int) -> Bool {
  every picked: List<Id> {
    if cost_for(dams, picked) <= dollars {
      forecast < forecast_for(dams, picked)
        or (forecast == forecast_for(dams, picked) and cost <= cost_for(dams, picked))
    }
  }
}

fn measure(dams: [Dam], picked: [Id]) -> Point {
  claim result.cost == cost_for(dams, picked) and result.risk == forecast_for(dams, picked)
  claim every dam in dams {
    not dam.is_assessed() or fits_in_a_list(cuts_with(dam, picked))
  }

  Point { cost: dams.sum(dam => cost_on(dam, picked)), risk: dams.sum(dam => risk_on(dam, picked)) }
}

fn above_the_line(dams: [Dam], dollars: Int) -> List<Id> {
  ranked = rank_repairs(dams)
  ranked[..funding_line(ranked, dollars)].map(credit => credit.repair.id)
}

// Returns some picks, and the best that any set can do, if the search was able to tell.
fn propose(dams: [Dam], dollars: Int, tries: Int) -> (List<Id>, Point?) {
  claim if result.1 is some(least) { is_the_least(least.risk, least.cost, dams, dollars) }

  required = dams.sum(dam => cost_on(dam, []))
  (money, allowance) = (dollars - required, allowance_for(dams))

  // Until the dear repairs are settled, little can be said about the money for the cheap ones.
  in_order = dams.sorted_by(dam => -(dam.repairs.map(it => it.cost).max() else 0))
  all = in_order.map(dam => options_for(dam, money, allowance))
  groups = all.map(it => it.points)
  choice = search(groups, money, tries)

  var picked = List<Id>()
  for at, pick in choice.picks { picked.extend(all[at].sets[pick]) }

  if not choice.is_best or not all.all(it => it.is_complete) { return (picked, none) }
  proof every_set_is_a_rival(dams, in_order, groups, dollars, choice.total)
  (picked, Point { cost: required + choice.total.cost, risk: choice.total.risk })
}

// The set's repairs as they'd be ranked by themselves, and then those that can't be ranked.
fn entries_for(dams: [Dam], picked: [Id]) -> List<Entry> {
  proved require every dam in dams {
    not dam.is_assessed() or fits_in_a_list(cuts_with(dam, picked))
  }

  claim lists(result, dams, picked)
  claim result.sum(entry => entry.benefit else 0)
    == dams.sum(dam => risk_before(dam)) - forecast_for(dams, picked)
  claim result.sum(entry => entry.repair.cost) == cost_for(dams, picked)

  identities = Map.of(dams, dam => (dam.id, dam.identity()))
  slim = dams.map(dam => narrowed(dam, picked))
  ranked = rank_repairs(slim)
  known =
    ranked.map(it => Entry { dam: identities[it.dam], repair: it.repair, benefit: it.benefit })
  unknown = dams.map(dam => unknown_entries(dam, picked))

  spec by_dam = slim.map(dam => credits(dam))
  prove every at in 0..dams.size { is_credited(by_dam[at], dams[at], picked) } by {
    credits_add_up(dams[at], slim[at], picked, by_dam[at])
  }

  proof entries_add_up(dams, picked, by_dam, unknown)
  proof all_are_listed(dams, picked, by_dam, unknown, ranked, known)
  known + unknown.flat_map(entries => entries)
}

fn unknown_entries(dam: Dam, picked: [Id]) -> List<Entry> {
  claim are_unknown(result, dam, picked)

  if dam.is_assessed() { return [] }
  taken(dam, picked).map(repair => Entry { dam: dam.identity(), repair, benefit: none })
}

// The entries have all of the set's repairs and no others, with a benefit just if the dam is
// assessed.
spec fn lists(entries: [Entry], dams: [Dam], picked: [Id]) -> Bool {
  (every dam in dams {
    every repair in dam.repairs {
      not is_taken(dam, repair, picked) or any entry in entries { entry.repair == repair }
    }
  })
    and every entry in entries {
      any dam in dams {
        dam.repairs.has(entry.repair)
          and is_taken(dam, entry.repair, picked)
          and (entry.benefit is not none) == dam.is_assessed()
      }
    }
}
