// How low the risk could still go, so that the search can drop what can't win.
//
// Put a price on money, in risk per $1M. A choice's *weight* is its risk plus the price of its
// cost, and no choice weighs less than the lightest options of its groups do together. That holds
// at any price, so picking the prices well only makes the search quicker.
import ./front { Point }
import ./risk { Risk }

// Weights are in millionths of a Risk, so that nothing is rounded.
const million = 1_000_000

// At this price, no choice from some groups weighs less than `floor`.
pub data Bound { price: Risk, floor: i128 } where price >= 0

// The bounds on a choice from all the groups, from the lowest price to the highest.
pub fn bounds_on(groups: [List<Point>], money: Int) -> List<Bound> {
  telling_prices(groups, money)
    .map(price => Bound { price, floor: groups.sum(group => lightest(group, price)) })
}

// The bounds on the rest of the groups, once one has been taken out.
pub fn apart_from(bounds: [Bound], group: [Point]) -> List<Bound> {
  bounds.map(it => Bound { price: it.price, floor: it.floor - lightest(group, it.price) })
}

fn lightest(group: [Point], price: Risk) -> i128 {
  group.map(it => it.risk * million + price * it.cost).min() else 0
}

// A point, and the least risk that the rest of a choice could end it at, in millionths.
pub data Hope { point: Point, least_risk: i128 }

// The points of a front that might still end at the ceiling or below it, for the money.
pub fn hopeful(front: [Point], bounds: [Bound], money: Int, ceiling: Risk) -> List<Hope> {
  var hopes = List<Hope>(), at: Size = 0
  for point in front {
    // The less money a point leaves, the higher is the price that says most about it.
    var least_risk = bounds[at].least_risk(point, money)
    while bounds.get(at + 1)?.least_risk(point, money) is some(higher) and higher >= least_risk {
      (at, least_risk) = (at + 1, higher)
    }

    if least_risk <= ceiling * million { hopes.push(Hope { point, least_risk }) }
  }

  hopes
}

fn Bound.least_risk(self, point: Point, money: Int) -> i128 {
  point.risk * million + @floor - @price * (money - point.cost)
}

// Going from one of a group's options to a dearer one. Its value is per $1M.
data Upgrade { cost: Int, value: Risk }

const near_the_end = [0, 1, 2, 3, 5, 8, 13, 21, 34]
const spread_count = 48

// A bound is tightest at the value of the upgrade where the money runs out. So most prices come
// from near there, and the rest are for choices that have spent much more or less than that would.
fn telling_prices(fronts: [List<Point>], money: Int) -> List<Risk> {
  ranked = fronts.flat_map(front => upgrades(front)).sorted_by(it => -it.value)
  var paid: Size = 0, spent = 0
  while ranked.get(paid) is some(next) and spent + next.cost <= money {
    (paid, spent) = (paid + 1, spent + next.cost)
  }

  var prices: List<Risk> = [0]
  for at, step in ranked {
    if near_the_end.has((Int(at) - paid).abs()) or at % ranked.size.ceil_div(spread_count) == 0 {
      prices.push(step.value)
    }
  }

  prices.sorted()
}

// The steps down a front, with any that's a worse buy than the next joined to it.
fn upgrades(front: [Point]) -> List<Upgrade> {
  var hull = List<Point>()
  for point in front {
    while hull is [.., before, last] and upgrade(before, last).value <= upgrade(last, point).value {
      _ = hull.pop()
    }

    hull.push(point)
  }

  List.filled_by(max(hull.size - 1, 0), at => upgrade(hull[at], hull[at + 1]))
}

fn upgrade(from: Point, to: Point) -> Upgrade {
  cost = to.cost - from.cost
  Upgrade { cost, value: (from.risk - to.risk) * million / cost }
}
