// Why the sets of a dam's repairs stand for whatever could be picked, on any dam.
part of options

// The set has nothing that wasn't picked, and all that was among the dam's first few repairs.
spec fn stands_for(set: [Id], picked: [Id], dam: Dam, done: Int) -> Bool {
  require 0 <= done <= dam.repairs.size

  (every id in set { picked.has(id) }) and every at in 0..done {
    if is_optional(dam, dam.repairs[at]) and picked.has(dam.repairs[at].id) {
      set.has(dam.repairs[at].id)
    }
  }
}

spec fn stand_for_all(sets: [List<Id>], dam: Dam, done: Int, money: Int) -> Bool {
  require 0 <= done <= dam.repairs.size

  every picked: List<Id> {
    if cost_with(dam, picked) <= cost_with(dam, []) + money {
      any set in sets { stands_for(set, picked, dam, done) }
    }
  }
}

proof fn one_more_repair(
  dam: Dam,
  at: Int,
  money: Int,
  before: [List<Id>],
  with_it: [List<Id>],
  after: [List<Id>],
) {
  require 0 <= at < dam.repairs.size and stand_for_all(before, dam, at, money)
  require with_it.size == before.size
    and every place, set in before { with_it[place] == set + [dam.repairs[at].id] }
  require every set in before { after.has(set) }
  require every set in with_it {
    cost_with(dam, set) > cost_with(dam, []) + money or after.has(set)
  }

  claim stand_for_all(after, dam, at + 1, money)

  prove every picked: List<Id> {
    if cost_with(dam, picked) <= cost_with(dam, []) + money {
      any set in after { stands_for(set, picked, dam, at + 1) }
    }
  } by {
    if before.find_where(set => stands_for(set, picked, dam, at)) is some(place) {
      if picked.has(dam.repairs[at].id) { fewer_cost_less(dam, with_it[place], picked) }
    }
  }
}

pub proof fn fewer_cost_less(dam: Dam, fewer: [Id], more: [Id]) {
  require every id in fewer { more.has(id) }
  claim cost_with(dam, fewer) <= cost_with(dam, more)
}

proof fn all_are_measured(dam: Dam, money: Int, sets: [List<Id>], points: [Point]) {
  require stand_for_all(sets, dam, dam.repairs.size, money)
  require points.size == sets.size and every at, set in sets {
    points[at].cost == cost_with(dam, set) - cost_with(dam, [])
      and points[at].risk == risk_with(dam, set)
  }

  claim has_every_set(points, dam, money)

  prove every picked: List<Id> {
    extra = cost_with(dam, picked) - cost_with(dam, [])
    extra > money or covers(points, extra, risk_with(dam, picked))
  } by {
    if sets.find_where(set => stands_for(set, picked, dam, dam.repairs.size)) is some(at) {
      filter_same(
        dam.repairs,
        it => not it.is_open() or is_taken(dam, it, sets[at]),
        it => not it.is_open() or is_taken(dam, it, picked),
      )
    }
  }
}
