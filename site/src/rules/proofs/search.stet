// Why a full sweep misses nothing: it always has a point that's as good as any rival is so far.
part of search

spec fn is_contender(parts: [Part], fronts: [List<Point>], money: Int, ceiling: Int) -> Bool {
  is_choice(parts, fronts) and cost_of(parts) <= money and risk_of(parts) <= ceiling
}

spec fn keeps_up(
  points: [Point],
  fronts: [List<Point>],
  done: Int,
  money: Int,
  ceiling: Int,
) -> Bool {
  require 0 <= done <= fronts.size

  every rival: Rival {
    if is_contender(rival.parts, fronts, money, ceiling) {
      covers(points, cost_of(rival.parts[..done]), risk_of(rival.parts[..done]))
    }
  }
}

// Only what the bounds rule out has been dropped.
spec fn keeps_allowed(
  kept: [Point],
  all: [Point],
  bounds: [Bound],
  money: Int,
  ceiling: Int,
) -> Bool {
  every point in all {
    not allow(bounds, money - point.cost, ceiling - point.risk) or kept.has(point)
  }
}

proof fn one_more_group(
  fronts: [List<Point>],
  at: Int,
  money: Int,
  ceiling: Int,
  points: [Point],
  others: [Bound],
  options: [Point],
  next: [Point],
  ahead: [Bound],
  kept: [Point],
) {
  require 0 <= at < fronts.size and keeps_up(points, fronts, at, money, ceiling)
  require are_bounds(others, fronts.without(at)) and are_bounds(ahead, fronts[at + 1..])
  require keeps_allowed(options, fronts[at], others, money, ceiling)
  require is_combined(next, points, options, money)
  require keeps_allowed(kept, next, ahead, money, ceiling)
  claim keeps_up(kept, fronts, at + 1, money, ceiling)

  prove every rival: Rival {
    if is_contender(rival.parts, fronts, money, ceiling) {
      covers(kept, cost_of(rival.parts[..at + 1]), risk_of(rival.parts[..at + 1]))
    }
  } by {
    parts = rival.parts
    survives(
      options,
      fronts[at],
      others,
      money,
      ceiling,
      parts[at].cost,
      parts[at].risk,
      parts.without(at),
      fronts.without(at),
    )

    // The option that's as good as the rival's has survived, and so their sum is there to be kept.
    prove covers(next, cost_of(parts[..at + 1]), risk_of(parts[..at + 1]))
    survives(
      kept,
      next,
      ahead,
      money,
      ceiling,
      cost_of(parts[..at + 1]),
      risk_of(parts[..at + 1]),
      parts[at + 1..],
      fronts[at + 1..],
    )
  }
}

// A point that's as good as some of a contender's parts is kept, since the rest could follow it.
proof fn survives(
  kept: [Point],
  all: [Point],
  bounds: [Bound],
  money: Int,
  ceiling: Int,
  cost: Int,
  risk: Int,
  rest: [Part],
  groups: [List<Point>],
) {
  require keeps_allowed(kept, all, bounds, money, ceiling) and covers(all, cost, risk)
  require are_bounds(bounds, groups) and is_contender(rest, groups, money - cost, ceiling - risk)
  claim covers(kept, cost, risk)

  if all.first_where(it => it.cost <= cost and it.risk <= risk) is some(point) {
    bounds_hold(bounds, groups, rest, money - point.cost, ceiling - point.risk)
  }
}
