// Carries the search's claim, and the ranking's, over to a plan.
part of plan

proof fn every_set_is_a_rival(
  dams: [Dam],
  in_order: [Dam],
  groups: [List<Point>],
  dollars: Int,
  total: Point,
) {
  spec required = cost_for(dams, [])

  require is_permutation(in_order, dams) and groups.size == in_order.size
  require every at, dam in in_order { has_every_set(groups[at], dam, dollars - required) }
  require is_unbeaten(total, groups, dollars - required)

  claim is_the_least(total.risk, required + total.cost, dams, dollars)

  prove every picked: List<Id> {
    if cost_for(dams, picked) <= dollars {
      total.risk < forecast_for(dams, picked)
        or (total.risk == forecast_for(dams, picked)
          and required + total.cost <= cost_for(dams, picked))
    }
  } by {
    rival = Rival { parts: in_order.map(dam => part_for(dam, picked)) }
    parts_add_up(in_order, picked)
    prove every dam in in_order { cost_with(dam, []) <= cost_with(dam, picked) } by {
      fewer_cost_less(dam, [], picked)
    }

    prove cost_of(rival.parts) == cost_for(dams, picked) - required
    prove every part in rival.parts { 0 <= part.cost <= dollars - required }
  }
}

spec fn part_for(dam: Dam, picked: [Id]) -> Part {
  Part { cost: cost_with(dam, picked) - cost_with(dam, []), risk: risk_with(dam, picked) }
}

proof fn parts_add_up(dams: [Dam], picked: [Id]) {
  spec parts = dams.map(dam => part_for(dam, picked))
  claim cost_of(parts) == cost_for(dams, picked) - cost_for(dams, [])
  claim risk_of(parts) == forecast_for(dams, picked)
}

// The credits are those of the set's repairs on the dam, and add up to what those remove.
spec fn is_credited(given: [Credit], dam: Dam, picked: [Id]) -> Bool {
  given.sum(credit => credit.benefit) == risk_before(dam) - risk_with(dam, picked)
    and if dam.is_assessed() {
      is_permutation(
        given.map(credit => credit.repair),
        dam.repairs.filter(it => is_taken(dam, it, picked)),
      ) and given.sum(credit => credit.repair.cost) == cost_with(dam, picked)
    } else {
      given.is_empty()
    }
}

spec fn are_unknown(entries: [Entry], dam: Dam, picked: [Id]) -> Bool {
  (every entry in entries { entry.benefit is none })
    and if dam.is_assessed() {
      entries.is_empty()
    } else {
      entries.map(entry => entry.repair) == dam.repairs.filter(it => is_taken(dam, it, picked))
        and entries.sum(entry => entry.repair.cost) == cost_with(dam, picked)
    }
}

proof fn credits_add_up(dam: Dam, slim: Dam, picked: [Id], given: [Credit]) {
  require slim == narrowed(dam, picked) and given == credits(slim)
  require not dam.is_assessed() or fits_in_a_list(cuts_with(dam, picked))
  claim is_credited(given, dam, picked)

  if dam.is_assessed() {
    narrowing_keeps(dam, picked, dam.repairs)
    permutation_sum(
      given.map(credit => credit.repair),
      dam.repairs.filter(it => is_taken(dam, it, picked)),
      it => it.cost,
    )
    prove given.sum(credit => credit.repair.cost) == cost_with(dam, picked)
    filter_same(slim.repairs, it => not it.is_open(), it => Int(it.stage) >= Int(Stage.funded))
    prove committed_cuts(slim) == dam.repairs.filter(it => not it.is_open()).flat_map(it => it.cuts)
    prove cuts_with(dam, picked) == slim.repairs.flat_map(it => it.cuts)
    prove risk_before(dam) == risk_after(slim, committed_cuts(slim))
    same_cuts(slim, given)
    more_cuts_never_add_risk(
      slim,
      cuts_through(committed_cuts(slim), given),
      cuts_with(dam, picked),
    )
    more_cuts_never_add_risk(
      slim,
      cuts_with(dam, picked),
      cuts_through(committed_cuts(slim), given),
    )
    prove risk_with(dam, picked) == risk_after(slim, cuts_through(committed_cuts(slim), given))
  }
}

// Once every open repair has been credited, the cuts are those of all the dam's repairs.
proof fn same_cuts(dam: Dam, given: [Credit]) {
  spec all = dam.repairs.flat_map(it => it.cuts)
  spec through = cuts_through(committed_cuts(dam), given)

  require committed_cuts(dam) returns _
  require is_permutation(given.map(credit => credit.repair), dam.repairs.filter(it => it.is_open()))

  claim is_covered(all, through) and is_covered(through, all)

  prove every cut in through { all.has(cut) }
  prove every repair in dam.repairs {
    not repair.is_open() or any credit in given { credit.repair == repair }
  }
}

proof fn entries_add_up(dams: [Dam], picked: [Id], by_dam: [List<Credit>], others: [List<Entry>]) {
  spec known = by_dam.flat_map(given => given)
  spec unknown = others.flat_map(it => it)

  require by_dam.size == dams.size and others.size == dams.size
  require every at in 0..dams.size {
    is_credited(by_dam[at], dams[at], picked) and are_unknown(others[at], dams[at], picked)
  }

  claim known.sum(credit => credit.benefit)
    == dams.sum(dam => risk_before(dam)) - forecast_for(dams, picked)
  claim known.sum(credit => credit.repair.cost) + unknown.sum(entry => entry.repair.cost)
    == cost_for(dams, picked)

  if dams.size > 0 {
    last = dams.size - 1
    entries_add_up(dams[..last], picked, by_dam[..last], others[..last])
  }
}

proof fn narrowing_keeps(dam: Dam, picked: [Id], repairs: [Repair]) {
  spec kept = repairs.filter(it => not it.is_open() or is_taken(dam, it, picked))
  claim kept.filter(it => it.is_open()) == repairs.filter(it => is_taken(dam, it, picked))
  claim kept.filter(it => not it.is_open()) == repairs.filter(it => not it.is_open())

  if repairs.size > 0 { narrowing_keeps(dam, picked, repairs[..repairs.size - 1]) }
}

proof fn all_are_listed(
  dams: [Dam],
  picked: [Id],
  by_dam: [List<Credit>],
  others: [List<Entry>],
  ranked: [Credit],
  known: [Entry],
) {
  spec unknown = others.flat_map(it => it)

  require by_dam.size == dams.size and others.size == dams.size
  require every at in 0..dams.size {
    is_credited(by_dam[at], dams[at], picked) and are_unknown(others[at], dams[at], picked)
  }

  require is_permutation(ranked, by_dam.flat_map(given => given)) and known.size == ranked.size
  require every at, credit in ranked {
    known[at].repair == credit.repair and known[at].benefit == credit.benefit
  }

  claim lists(known + unknown, dams, picked)
  claim (known + unknown).sum(entry => entry.benefit else 0) == ranked.sum(credit => credit.benefit)

  prove every at in 0..dams.size {
    every repair in dams[at].repairs {
      if is_taken(dams[at], repair, picked) {
        any entry in known + unknown { entry.repair == repair }
      }
    }
  } by {
    if dams[at].is_assessed() {
      prove by_dam[at].map(credit => credit.repair).has(repair)
      prove any credit in ranked { credit.repair == repair }
    } else {
      prove others[at].map(entry => entry.repair).has(repair)
      prove any entry in unknown { entry.repair == repair }
    }
  }

  prove every credit in ranked {
    any dam in dams {
      dam.repairs.has(credit.repair) and is_taken(dam, credit.repair, picked) and dam.is_assessed()
    }
  } by {
    if by_dam.find_where(given => given.has(credit)) is some(at) {
      prove by_dam[at].map(it => it.repair).has(credit.repair)
      prove dams[at].repairs.filter(it => is_taken(dams[at], it, picked)).has(credit.repair)
    }
  }

  prove every entry in unknown {
    entry.benefit is none and any dam in dams {
      dam.repairs.has(entry.repair)
        and is_taken(dam, entry.repair, picked)
        and not dam.is_assessed()
    }
  } by {
    if others.find_where(entries => entries.has(entry)) is some(at) {
      prove others[at].map(it => it.repair).has(entry.repair)
    }
  }

  prove unknown.sum(entry => entry.benefit else 0) == 0
  prove known.sum(entry => entry.benefit else 0) == ranked.sum(credit => credit.benefit)
}
