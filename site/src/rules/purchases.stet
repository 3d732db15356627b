// What each funded or built repair has bought. They share out the risk as open repairs do, with
// the best buy first, so that none of it is removed twice.
import ./credit { Credit, cuts_through, fits_in_a_list, is_shared_out, per_million, share_out }
import ./dam { Cut, Dam, Id, Repair, Stage }
import ./risk { Risk, built_cuts, committed_cuts, more_cuts_never_add_risk, outlook, risk_after }

part proofs/purchases

// A repair on an unassessed dam has no figure for what it `removes`.
pub data Purchase { dam: Id, repair: Repair, removes: Risk? }

// What it removes for each million dollars.
pub fn Purchase.value(self) -> Risk? {
  claim (result is none) == (@removes is none)
  claim if @removes is some(risk) and risk >= 0 and result is some(value) {
    value == (Int(risk) * 1_000_000).ceil_div(@repair.cost)
  }

  @removes.map(risk => per_million(risk, @repair.cost))
}

// The built repairs are measured from no repairs at all, and the funded ones from today's risk.
pub fn purchases_on(dam: Dam) -> List<Purchase> {
  claim is_permutation(result.map(it => it.repair), dam.repairs.filter(it => not it.is_open()))
  claim every it in result { belongs_to(it, dam) }

  // No risk is removed twice: the figures add up to just what the dam's risk has fallen by.
  claim if outlook(dam) is some(risks) {
    removed_by(purchases_at(result, :built)) == risks.unrepaired - risks.today
      and removed_by(purchases_at(result, :funded)) == risks.today - risks.forecast
  }

  claim if dam.is_assessed() {
    are_shares(dam, [], purchases_at(result, :built))
      and are_shares(dam, built_cuts(dam), purchases_at(result, :funded))
  }

  (built, funded) = (repairs_at(dam, :built), repairs_at(dam, :funded))
  prove is_permutation(built + funded, dam.repairs.filter(it => not it.is_open()))
  if not dam.is_assessed() {
    return (built + funded).map(repair => Purchase { dam: dam.id, repair, removes: none })
  }

  removed = share_out(dam, [], built)
  to_remove = share_out(dam, built_cuts(dam), funded)

  // Whatever order they're counted in, the built repairs end at today's risk, and the funded ones
  // at the forecast.
  proof order_leaves_the_same_risk(dam, :built, [], removed, built_cuts(dam))
  proof order_leaves_the_same_risk(dam, :funded, built_cuts(dam), to_remove, committed_cuts(dam))

  (has_bought, will_buy) = (as_purchases(removed), as_purchases(to_remove))
  proof stages_stay_apart(has_bought, will_buy)
  has_bought + will_buy
}

fn repairs_at(dam: Dam, stage: Stage) -> List<Repair> {
  dam.repairs.filter(it => it.stage == stage)
}

fn as_purchases(given: [Credit]) -> List<Purchase> {
  claim result.map(it => it.repair) == given.map(it => it.repair)
  claim removed_by(result) == given.sum(it => it.benefit)

  given.map(it => Purchase { dam: it.dam, repair: it.repair, removes: it.benefit })
}

// `removes` adds up the figures that are known, and is none if there aren't any.
pub data Total { removes: Risk?, unknown_count: Int }

pub fn total_of(purchases: [Purchase]) -> Total {
  claim result.unknown_count == purchases.count(it => it.removes is none)
  claim (result.removes is none) == every it in purchases { it.removes is none }
  claim if result.removes is some(sum) { sum == removed_by(purchases) }

  known = purchases.filter_map(it => it.removes)
  Total {
    removes: if known.is_empty() { none } else { known.sum() },
    unknown_count: purchases.size - known.size,
  }
}

// The built repairs and then the funded ones, each with the most removed first and the unknown
// last. Ties stay in the order of the dams, and of their repairs.
pub fn list_purchases(dams: [Dam]) -> List<Purchase> {
  claim is_permutation(result, dams.flat_map(dam => purchases_on(dam)))
  claim every at in 1..result.size { may_precede(result[at - 1], result[at]) }

  dams.flat_map(as_entered)
    .sorted_by(it => (it.repair.stage != :built, it.removes is none, -(it.removes else 0)))
}

fn as_entered(dam: Dam) -> List<Purchase> {
  purchases_on(dam).sorted_by(it => {
    dam.repairs.find_where(repair => repair.id == it.repair.id) else panic("it's the dam's own")
  })
}

// It has a figure just if its dam is assessed, and never one that's less than nothing.
spec fn belongs_to(purchase: Purchase, dam: Dam) -> Bool {
  purchase.dam == dam.id
    and (purchase.removes is not none) == dam.is_assessed()
    and (purchase.removes else 0) >= 0
}

spec fn purchases_at(purchases: [Purchase], stage: Stage) -> [Purchase] {
  purchases.filter(it => it.repair.stage == stage)
}

spec fn removed_by(purchases: [Purchase]) -> Int { purchases.sum(it => it.removes else 0) }

// They have the repairs and the figures of some credits that keep the rule for sharing out.
spec fn are_shares(dam: Dam, made: [Cut], bought: [Purchase]) -> Bool {
  require dam.is_assessed()

  any given: List<Credit> {
    is_shared_out(dam, made, given) and bought.size == given.size and every at, credit in given {
      bought[at].repair == credit.repair and bought[at].removes == credit.benefit
    }
  }
}

spec fn may_precede(first: Purchase, next: Purchase) -> Bool {
  if (first.repair.stage == :built) != (next.repair.stage == :built) {
    return first.repair.stage == :built
  }

  less = next.removes else return true
  first.removes is some(more) and more >= less
}
