// What each funded or built repair has bought. They share out the risk as open repairs do, with
// the best buy first, so that none of it is removed twice.
import ./credit { best_buy, per_million }
import ./dam { Cut, Dam, Id, Repair, Stage }
import ./risk { Risk, built_cuts }

// A repair on an unassessed dam has no figure for what it `removes`.
pub data Purchase { dam: Id, repair: Repair, removes: Risk? }

// What it removes for each million dollars.
pub fn Purchase.value(self) -> Risk? { @removes.map(risk => per_million(risk, @repair.cost)) }

// The built repairs are measured from no repairs at all, and the funded ones from today's risk.
pub fn purchases_on(dam: Dam) -> List<Purchase> {
  share_out(dam, :built, []) + share_out(dam, :funded, built_cuts(dam))
}

// Measures the repairs at one stage, on the risk that's left once `made` is in place.
fn share_out(dam: Dam, stage: Stage, made: [Cut]) -> List<Purchase> {
  var waiting = dam.repairs.filter(it => it.stage == stage)
  if not dam.is_assessed() {
    return waiting.map(repair => Purchase { dam: dam.id, repair, removes: none })
  }

  var bought = List<Purchase>(), counted: List<Cut> = made
  while not waiting.is_empty() {
    (best, benefit) = best_buy(dam, counted, waiting)
    repair = waiting.remove(best)
    bought.push(Purchase { dam: dam.id, repair, removes: benefit })
    counted.extend(repair.cuts)
  }

  bought
}

// `removes` adds up the figures that are known, and is none if there aren't any.
pub data Total { removes: Risk?, unknown_count: Int }

pub fn total_of(purchases: [Purchase]) -> Total {
  known = purchases.filter_map(it => it.removes)
  Total {
    removes: if known.is_empty() { none } else { known.sum() },
    unknown_count: purchases.size - known.size,
  }
}

// The built repairs and then the funded ones, each with the most removed first and the unknown
// last. Ties stay in the order of the dams, and of their repairs.
pub fn list_purchases(dams: [Dam]) -> List<Purchase> {
  dams.flat_map(as_entered)
    .sorted_by(it => (it.repair.stage != :built, it.removes is none, -(it.removes else 0)))
}

fn as_entered(dam: Dam) -> List<Purchase> {
  purchases_on(dam).sorted_by(it => {
    dam.repairs.find_where(repair => repair.id == it.repair.id) else panic("it's the dam's own")
  })
}
