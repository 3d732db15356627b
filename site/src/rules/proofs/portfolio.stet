// Carries the rules of stages.stet over to the board's edits.
part of portfolio

// The two rules about stages, for an edit that may meet the conditions of either.
proof fn risks_follow_stages(a: Dam, b: Dam) {
  require a.modes == b.modes
  claim if has_all(a, b, :built) and has_all(b, a, :built) {
    outlook(a)?.today == outlook(b)?.today
  }

  claim if has_all(a, b, :funded) and has_all(b, a, :funded) {
    outlook(a)?.forecast == outlook(b)?.forecast
  }

  if has_all(a, b, :built) and has_all(b, a, :built) {
    stages.only_built_repairs_change_today(a, b)
  }

  if has_all(a, b, :funded) and has_all(b, a, :funded) {
    stages.open_repairs_never_change_the_forecast(a, b)
  }
}

// A dam has each of another's repairs that has got as far as a stage.
spec fn has_all(dam: Dam, other: Dam, stage: Stage) -> Bool {
  every repair in other.repairs { Int(repair.stage) < Int(stage) or dam.repairs.has(repair) }
}

proof fn funding_keeps_ids(before: [Dam], after: [Dam], picked: [Id]) {
  require after.size == before.size
    and every at, was in before { is_funded(was, after[at], picked) }
  claim every id: Id {
    after.sum(dam => uses(dam, id)) == before.sum(dam => uses(dam, id))
  }

  if before.size > 0 {
    last = before.size - 1
    funding_keeps_ids(before[..last], after[..last], picked)
    prove every id: Id { uses(after[last], id) == uses(before[last], id) }
  }
}
