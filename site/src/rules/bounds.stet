// How low the risk could still go, so that the search can drop what can't win.
//
// Put a price on money, in risk per $1M. A choice's *weight* is its risk plus the price of its
// cost, and no choice weighs less than the lightest options of its groups do together. That holds
// at any price, so picking the prices well only makes the search quicker.
import ./front { Part, Point, cost_of, is_choice, risk_of }
import ./risk { Risk }

// Weights are in millionths of a Risk, so that nothing is rounded.
const million = 1_000_000

// At this price, no choice from some groups weighs less than `floor`.
pub data Bound { price: Risk, floor: i128 } where price >= 0

// The bounds on a choice from all the groups, from the lowest price to the highest.
pub fn bounds_on(groups: [List<Point>], money: Int) -> List<Bound> {
  claim are_bounds(result, groups)

  telling_prices(groups, money)
    .map(price => Bound { price, floor: groups.sum(group => lightest(group, price)) })
}

// The bounds on the rest of the groups, once one has been taken out.
pub fn apart_from(bounds: [Bound], group: [Point]) -> List<Bound> {
  claim result.size == bounds.size and every at, bound in bounds {
    result[at].price == bound.price
      and result[at].floor == bound.floor - least_weight(group, bound.price)
  }

  bounds.map(it => Bound { price: it.price, floor: it.floor - lightest(group, it.price) })
}

fn lightest(group: [Point], price: Risk) -> i128 {
  claim result == least_weight(group, price)

  group.map(it => it.risk * million + price * it.cost).min() else 0
}

pub spec fn least_weight(group: [Point], price: Int) -> Int {
  claim every point in group { result <= weight(point, price) }
  claim if group.is_empty() {
    result == 0
  } else {
    any point in group { result == weight(point, price) }
  }

  last = group.last() else return 0
  if group.size == 1 { return weight(last, price) }
  min(least_weight(group[..group.size - 1], price), weight(last, price))
}

spec fn weight(point: Point, price: Int) -> Int { point.risk * million + price * point.cost }

pub spec fn are_bounds(bounds: [Bound], groups: [List<Point>]) -> Bool {
  every bound in bounds {
    bound.floor == groups.sum(group => least_weight(group, bound.price))
  }
}

// No bound rules out a choice with this cost and this risk.
pub spec fn allow(bounds: [Bound], cost: Int, risk: Int) -> Bool {
  every bound in bounds { bound.floor <= risk * million + bound.price * cost }
}

// A bound never rules out a choice that can be made, or any that's worse.
pub proof fn bounds_hold(
  bounds: [Bound],
  groups: [List<Point>],
  parts: [Part],
  cost: Int,
  risk: Int,
) {
  require are_bounds(bounds, groups) and is_choice(parts, groups)
  require cost_of(parts) <= cost and risk_of(parts) <= risk
  claim allow(bounds, cost, risk)

  prove every bound in bounds { bound.floor <= risk * million + bound.price * cost } by {
    weights_add_up(groups, parts, bound.price)
  }
}

proof fn weights_add_up(groups: [List<Point>], parts: [Part], price: Int) {
  require is_choice(parts, groups) and price >= 0
  claim groups.sum(group => least_weight(group, price))
    <= risk_of(parts) * million + price * cost_of(parts)

  if parts.last() is some(part) {
    last = parts.size - 1
    weights_add_up(groups[..last], parts[..last], price)
    if groups[last].first_where(it => it.cost <= part.cost and it.risk <= part.risk)
        is some(option) {
      mul_monotonic(option.cost, part.cost, price)
    }
  }
}

// A point, and the least risk that the rest of a choice could end it at, in millionths.
pub data Hope { point: Point, least_risk: i128 }

// The points of a front that might still end at the ceiling or below it, for the money.
pub fn hopeful(front: [Point], bounds: [Bound], money: Int, ceiling: Risk) -> List<Hope> {
  claim every point in front {
    not allow(bounds, money - point.cost, ceiling - point.risk)
      or any hope in result { hope.point == point }
  }

  var hopes = List<Hope>(), at: Size = 0
  for point in front {
    // The less money a point leaves, the higher is the price that says most about it.
    var least_risk = bounds[at].least_risk(point, money)
    while bounds.get(at + 1)?.least_risk(point, money) is some(higher) and higher >= least_risk {
      (at, least_risk) = (at + 1, higher)
    }

    if least_risk <= ceiling * million { hopes.push(Hope { point, least_risk }) }
  }

  hopes
}

fn Bound.least_risk(self, point: Point, money: Int) -> i128 {
  point.risk * million + @floor - @price * (money - point.cost)
}

// Going from one of a group's options to a dearer one. Its value is per $1M.
data Upgrade { cost: Int, value: Risk }

const near_the_end = [0, 1, 2, 3, 5, 8, 13, 21, 34]
const spread_count = 48

// A bound is tightest at the value of the upgrade where the money runs out. So most prices come
// from near there, and the rest are for choices that have spent much more or less than that would.
fn telling_prices(fronts: [List<Point>], money: Int) -> List<Risk> {
  ranked = fronts.flat_map(front => upgrades(front)).sorted_by(it => -it.value)
  var paid: Size = 0, spent = 0
  while ranked.get(paid) is some(next) and spent + next.cost <= money {
    (paid, spent) = (paid + 1, spent + next.cost)
  }

  var prices: List<Risk> = [0]
  for at, step in ranked {
    if near_the_end.has((Int(at) - paid).abs()) or at % ranked.size.ceil_div(spread_count) == 0 {
      prices.push(step.value)
    }
  }

  prices.sorted()
}

// The steps down a front, with any that's a worse buy than the next joined to it.
fn upgrades(front: [Point]) -> List<Upgrade> {
  var hull = List<Point>()
  for point in front {
    while hull is [.., before, last] and upgrade(before, last).value <= upgrade(last, point).value {
      _ = hull.pop()
    }

    hull.push(point)
  }

  List.filled_by(max(hull.size - 1, 0), at => upgrade(hull[at], hull[at + 1]))
}

fn upgrade(from: Point, to: Point) -> Upgrade {
  cost = to.cost - from.cost
  Upgrade { cost, value: (from.risk - to.risk) * million / cost }
}
