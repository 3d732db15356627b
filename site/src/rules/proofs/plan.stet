// Carries the search's claim, and the ranking's, over to a plan.
part of plan

proof fn every_set_is_a_rival(
  dams: [Dam],
  in_order: [Dam],
  groups: [List<Point>],
  dollars: Int,
  total: Point,
) {
  spec required = cost_for(dams, [])

  require is_permutation(in_order, dams) and groups.size == in_order.size
  require every at, dam in in_order { has_every_set(groups[at], dam, dollars - required) }
  require is_unbeaten(total, groups, dollars - required)

  claim is_the_least(total.risk, required + total.cost, dams, dollars)

  prove every picked: List<Id> {
    if cost_for(dams, picked) <= dollars {
      total.risk < forecast_for(dams, picked)
        or (total.risk == forecast_for(dams, picked)
          and required + total.cost <= cost_for(dams, picked))
    }
  } by {
    rival = Rival { parts: in_order.map(dam => part_for(dam, picked)) }
    parts_add_up(in_order, picked)
    prove every dam in in_order { cost_with(dam, []) <= cost_with(dam, picked) } by {
      fewer_cost_less(dam, [], picked)
    }

    prove cost_of(rival.parts) == cost_for(dams, picked) - required
    prove risk_of(rival.parts) == forecast_for(dams, picked)
    prove every part in rival.parts { 0 <= part.cost <= dollars - required }
    prove is_choice(rival.parts, groups)
  }
}

spec fn part_for(dam: Dam, picked: [Id]) -> Part {
  Part { cost: cost_with(dam, picked) - cost_with(dam, []), risk: risk_with(dam, picked) }
}

proof fn parts_add_up(dams: [Dam], picked: [Id]) {
  spec parts = dams.map(dam => part_for(dam, picked))
  claim cost_of(parts) == cost_for(dams, picked) - cost_for(dams, [])
  claim risk_of(parts) == forecast_for(dams, picked)
}
