// Shares out a dam's risk among some of its repairs, so that none of it is removed twice.
import ./dam { Cost, Cut, Dam, Id, Repair }
import ./risk { Risk, committed_cuts, is_covered, more_cuts_never_add_risk, risk_after }

// What a repair adds to those that come before it. `value` is that benefit per million dollars.
//
// `turn` counts the repairs that come before it, and `priority` is the lowest value among
// those and its own. That's its own value, unless rounding has made it worth more than one of them.
pub data Credit { dam: Id, repair: Repair, benefit: Risk, value: Risk, turn: Size, priority: Risk }

// It rounds up, as a risk does, so a small benefit is never worth nothing.
pub fn per_million(benefit: Risk, cost: Cost) -> Risk { (benefit * 1_000_000 + cost - 1) / cost }

// What a repair would remove from the risk that's left once `counted` is in place.
pub fn added_benefit(dam: Dam, counted: [Cut], repair: Repair) -> Risk {
  proved require dam.is_assessed()
  claim 0 <= result < risk_after(dam, counted)
  claim if is_covered(repair.cuts, counted) { result == 0 }

  with_repair = counted + repair.cuts
  proof more_cuts_never_add_risk(dam, counted, with_repair)
  prove if is_covered(repair.cuts, counted) {
    risk_after(dam, counted) <= risk_after(dam, with_repair)
  } by {
    more_cuts_never_add_risk(dam, with_repair, counted)
  }

  risk_after(dam, counted) - risk_after(dam, with_repair)
}

// Returns the position of the best buy, and its benefit. A tie goes to the first.
fn best_buy(dam: Dam, counted: [Cut], waiting: [Repair]) -> (Size, Risk) {
  proved require dam.is_assessed() and waiting.size > 0
  claim result.0 < waiting.size and fits_in_a_list(counted + waiting[result.0].cuts)
  claim result.1 >= 0 and result.1 == gain(dam, counted, waiting[result.0])
  claim if is_covered(waiting[result.0].cuts, counted) { result.1 == 0 }
  claim every other in waiting {
    worth(dam, counted, other) <= worth(dam, counted, waiting[result.0])
  }

  // Each repair starts from the same risk, so that's worked out once.
  left = risk_after(dam, counted)
  var best: Size = 0, best_benefit: Risk = 0, best_value: Risk = -1
  for at, repair in waiting {
    invariant if at == 0 {
      best_value == -1
    } else {
      best < at
        and fits_in_a_list(counted + waiting[best].cuts)
        and best_benefit >= 0
        and best_benefit == gain(dam, counted, waiting[best])
        and best_value == worth(dam, counted, waiting[best])
    }

    invariant every other in waiting[..at] { worth(dam, counted, other) <= best_value }

    with_repair = counted + repair.cuts
    proof more_cuts_never_add_risk(dam, counted, with_repair)
    benefit = left - risk_after(dam, with_repair)
    value = per_million(benefit, repair.cost)
    if value > best_value { (best, best_benefit, best_value) = (at, benefit, value) }
  }

  prove best_benefit == added_benefit(dam, counted, waiting[best])
  (best, best_benefit)
}

// The one rule for sharing the credit, whatever stage the repairs are at. It starts from the risk
// that's left once `made` is in place, takes the best buy, counts that as done, and measures the
// rest again, until none is left.
pub fn share_out(dam: Dam, made: [Cut], take waiting: List<Repair>) -> List<Credit> {
  proved require dam.is_assessed()
  spec repairs = old waiting
  claim is_permutation(result.map(credit => credit.repair), repairs)
  claim every credit in result { credit.dam == dam.id and credit.benefit >= 0 }
  claim is_shared_out(dam, made, result)
  claim every at in 0..result.size { is_in_turn(result, at) }

  // However much it costs, a repair that removes any risk is worth more than one that removes none.
  claim every credit in result { (credit.value > 0) == (credit.benefit > 0) }

  // Together they're credited with just what doing all of them would remove.
  claim fits_in_a_list(cuts_through(made, result))
    and result.sum(credit => credit.benefit)
      == risk_after(dam, made) - risk_after(dam, cuts_through(made, result))

  var given = List<Credit>(), counted: List<Cut> = made
  while not waiting.is_empty() {
    invariant counted == cuts_through(made, given)
    invariant is_permutation(given.map(credit => credit.repair) + waiting, repairs)
    invariant every at in 0..given.size { is_measured(dam, made, given, at) }
    invariant every at in 0..given.size {
      (every later in given[at..] { beats(dam, made, given, at, later.repair) })
        and every repair in waiting { beats(dam, made, given, at, repair) }
    }

    invariant given.sum(credit => credit.benefit)
      == risk_after(dam, made) - risk_after(dam, counted)

    (best, benefit) = best_buy(dam, counted, waiting)
    repair = waiting.remove(best)
    value = per_million(benefit, repair.cost)
    priority = min(value, given.last()?.priority else value)
    given.push(Credit { dam: dam.id, repair, benefit, value, turn: given.size, priority })
    counted.extend(repair.cuts)
  }

  given
}

// The open repairs share out the forecast. An unassessed dam has none, so its repairs get no
// credit.
pub fn credits(dam: Dam) -> List<Credit> {
  claim if not dam.is_assessed() { result.is_empty() }
  claim every credit in result { credit.dam == dam.id and credit.benefit >= 0 }
  claim if dam.is_assessed() {
    is_permutation(result.map(credit => credit.repair), dam.repairs.filter(it => it.is_open()))
  }

  claim if dam.is_assessed() { is_shared_out(dam, committed_cuts(dam), result) }
  claim every at in 0..result.size { is_in_turn(result, at) }
  claim every credit in result { (credit.value > 0) == (credit.benefit > 0) }
  claim if dam.is_assessed() {
    result.sum(credit => credit.benefit)
      == risk_after(dam, committed_cuts(dam))
        - risk_after(dam, cuts_through(committed_cuts(dam), result))
  }

  // A proof that builds on these has to know that the dam's cuts fit in a list.
  claim if dam.is_assessed() { committed_cuts(dam) returns _ }

  if not dam.is_assessed() { return [] }
  share_out(dam, committed_cuts(dam), dam.repairs.filter(it => it.is_open()))
}

// Each credit is what its repair takes from the risk that those before it left, and none of those
// after it would have been a better buy.
pub spec fn is_shared_out(dam: Dam, made: [Cut], given: [Credit]) -> Bool {
  require dam.is_assessed()

  (every at in 0..given.size { is_measured(dam, made, given, at) }) and every at in 0..given.size {
    every later in given[at..] { beats(dam, made, given, at, later.repair) }
  }
}

// The cuts that were made to begin with, and then those of these repairs.
pub spec fn cuts_through(made: [Cut], given: [Credit]) -> [Cut] {
  made + given.flat_map(credit => credit.repair.cuts)
}

// A proof's lists have no limit, and the code's do.
pub spec fn fits_in_a_list(cuts: [Cut]) -> Bool { cuts.size <= Size.max_items() }

// What a repair would take from its dam's risk, once some cuts are made.
pub spec fn gain(dam: Dam, done: [Cut], repair: Repair) -> Int {
  require dam.is_assessed()

  if not fits_in_a_list(done + repair.cuts) { return 0 }
  risk_after(dam, done) - risk_after(dam, done + repair.cuts)
}

// The same for each million dollars.
pub spec fn worth(dam: Dam, done: [Cut], repair: Repair) -> Int {
  require dam.is_assessed()

  (gain(dam, done, repair) * 1_000_000).ceil_div(repair.cost)
}

pub spec fn beats(dam: Dam, made: [Cut], given: [Credit], at: Int, rival: Repair) -> Bool {
  require dam.is_assessed() and 0 <= at < given.size

  worth(dam, cuts_through(made, given[..at]), rival) <= given[at].value
}

pub spec fn is_measured(dam: Dam, made: [Cut], given: [Credit], at: Int) -> Bool {
  require dam.is_assessed() and 0 <= at < given.size

  before = cuts_through(made, given[..at])
  credit = given[at]
  fits_in_a_list(before + credit.repair.cuts)
    and credit.benefit == risk_after(dam, before) - risk_after(dam, before + credit.repair.cuts)
    and credit.value == (Int(credit.benefit) * 1_000_000).ceil_div(credit.repair.cost)
}

pub spec fn is_in_turn(given: [Credit], at: Int) -> Bool {
  require 0 <= at < given.size

  credit = given[at]
  credit.turn == at
    and credit.priority
      == if at == 0 { credit.value } else { min(credit.value, given[at - 1].priority) }
}
