// What each funded or built repair has bought. They share out the risk as open repairs do, with
// the best buy first, so that none of it is removed twice.
import ./credit { best_buy, fits_in_a_list, gain, per_million, worth }
import ./dam { Cut, Dam, Id, Repair, Stage }
import ./risk { Risk, built_cuts, committed_cuts, more_cuts_never_add_risk, outlook, risk_after }

part proofs/purchases

// A repair on an unassessed dam has no figure for what it `removes`.
pub data Purchase { dam: Id, repair: Repair, removes: Risk? }

// What it removes for each million dollars.
pub fn Purchase.value(self) -> Risk? {
  claim (result is none) == (@removes is none)
  claim if @removes is some(risk) and risk >= 0 and result is some(value) {
    value == (Int(risk) * 1_000_000).ceil_div(@repair.cost)
  }

  @removes.map(risk => per_million(risk, @repair.cost))
}

// The built repairs are measured from no repairs at all, and the funded ones from today's risk.
pub fn purchases_on(dam: Dam) -> List<Purchase> {
  claim is_permutation(result.map(it => it.repair), dam.repairs.filter(it => not it.is_open()))
  claim every it in result { belongs_to(it, dam) }

  // No risk is removed twice: the figures add up to just what the dam's risk has fallen by.
  claim if outlook(dam) is some(risks) {
    removed_by(purchases_at(result, :built)) == risks.unrepaired - risks.today
      and removed_by(purchases_at(result, :funded)) == risks.today - risks.forecast
  }

  claim if dam.is_assessed() {
    is_shared_out(dam, [], purchases_at(result, :built))
      and is_shared_out(dam, built_cuts(dam), purchases_at(result, :funded))
  }

  built = share_out(dam, :built, [])
  funded = share_out(dam, :funded, built_cuts(dam))
  proof stages_stay_apart(built, funded)
  prove if dam.is_assessed() {
    risk_after(dam, cuts_through([], built)) == risk_after(dam, built_cuts(dam))
      and risk_after(dam, cuts_through(built_cuts(dam), funded))
        == risk_after(dam, committed_cuts(dam))
  } by {
    // Whatever order they're counted in, the built repairs end at today's risk, and the funded ones
    // at the forecast.
    order_leaves_the_same_risk(dam, :built, [], built, built_cuts(dam))
    order_leaves_the_same_risk(dam, :funded, built_cuts(dam), funded, committed_cuts(dam))
  }

  built + funded
}

// Measures the repairs at one stage, on the risk that's left once `made` is in place.
fn share_out(dam: Dam, stage: Stage, made: [Cut]) -> List<Purchase> {
  claim is_permutation(result.map(it => it.repair), dam.repairs.filter(it => it.stage == stage))
  claim every it in result { belongs_to(it, dam) and it.repair.stage == stage }
  claim if dam.is_assessed() {
    is_shared_out(dam, made, result)
      and fits_in_a_list(cuts_through(made, result))
      and removed_by(result) == risk_after(dam, made) - risk_after(dam, cuts_through(made, result))
  }

  var waiting = dam.repairs.filter(it => it.stage == stage)
  if not dam.is_assessed() {
    return waiting.map(repair => Purchase { dam: dam.id, repair, removes: none })
  }

  var bought = List<Purchase>(), counted: List<Cut> = made
  while not waiting.is_empty() {
    invariant counted == cuts_through(made, bought)
    invariant is_permutation(
      bought.map(it => it.repair) + waiting,
      dam.repairs.filter(it => it.stage == stage),
    )
    invariant every at in 0..bought.size { is_measured(dam, made, bought, at) }
    invariant every at in 0..bought.size {
      (every later in bought[at..] { beats(dam, made, bought, at, later.repair) })
        and every repair in waiting { beats(dam, made, bought, at, repair) }
    }

    invariant removed_by(bought) == risk_after(dam, made) - risk_after(dam, counted)

    (best, benefit) = best_buy(dam, counted, waiting)
    repair = waiting.remove(best)
    bought.push(Purchase { dam: dam.id, repair, removes: benefit })
    counted.extend(repair.cuts)
  }

  bought
}

// `removes` adds up the figures that are known, and is none if there aren't any.
pub data Total { removes: Risk?, unknown_count: Int }

pub fn total_of(purchases: [Purchase]) -> Total {
  claim result.unknown_count == purchases.count(it => it.removes is none)
  claim (result.removes is none) == every it in purchases { it.removes is none }
  claim if result.removes is some(sum) { sum == removed_by(purchases) }

  known = purchases.filter_map(it => it.removes)
  Total {
    removes: if known.is_empty() { none } else { known.sum() },
    unknown_count: purchases.size - known.size,
  }
}

// The built repairs and then the funded ones, each with the most removed first and the unknown
// last. Ties stay in the order of the dams, and of their repairs.
pub fn list_purchases(dams: [Dam]) -> List<Purchase> {
  claim is_permutation(result, dams.flat_map(dam => purchases_on(dam)))
  claim every at in 1..result.size { may_precede(result[at - 1], result[at]) }

  dams.flat_map(as_entered)
    .sorted_by(it => (it.repair.stage != :built, it.removes is none, -(it.removes else 0)))
}

fn as_entered(dam: Dam) -> List<Purchase> {
  purchases_on(dam).sorted_by(it => {
    dam.repairs.find_where(repair => repair.id == it.repair.id) else panic("it's the dam's own")
  })
}

// It has a figure just if its dam is assessed, and never one that's less than nothing.
spec fn belongs_to(purchase: Purchase, dam: Dam) -> Bool {
  purchase.dam == dam.id
    and (purchase.removes is not none) == dam.is_assessed()
    and (purchase.removes else 0) >= 0
}

spec fn purchases_at(purchases: [Purchase], stage: Stage) -> [Purchase] {
  purchases.filter(it => it.repair.stage == stage)
}

spec fn removed_by(purchases: [Purchase]) -> Int { purchases.sum(it => it.removes else 0) }

spec fn cuts_through(made: [Cut], purchases: [Purchase]) -> [Cut] {
  made + purchases.flat_map(it => it.repair.cuts)
}

// Each figure is what its repair takes from the risk that those before it left, and none of those
// after it would have been a better buy.
spec fn is_shared_out(dam: Dam, made: [Cut], bought: [Purchase]) -> Bool {
  require dam.is_assessed()

  (every at in 0..bought.size { is_measured(dam, made, bought, at) })
    and every at in 0..bought.size {
      every later in bought[at..] { beats(dam, made, bought, at, later.repair) }
    }
}

spec fn is_measured(dam: Dam, made: [Cut], bought: [Purchase], at: Int) -> Bool {
  require dam.is_assessed() and 0 <= at < bought.size

  before = cuts_through(made, bought[..at])
  fits_in_a_list(before + bought[at].repair.cuts)
    and (bought[at].removes else 0) == gain(dam, before, bought[at].repair)
}

spec fn beats(dam: Dam, made: [Cut], bought: [Purchase], at: Int, rival: Repair) -> Bool {
  require dam.is_assessed() and 0 <= at < bought.size

  before = cuts_through(made, bought[..at])
  fits_in_a_list(before) and worth(dam, before, rival) <= worth(dam, before, bought[at].repair)
}

spec fn may_precede(first: Purchase, next: Purchase) -> Bool {
  if (first.repair.stage == :built) != (next.repair.stage == :built) {
    return first.repair.stage == :built
  }

  less = next.removes else return true
  first.removes is some(more) and more >= less
}
