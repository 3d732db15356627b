// The trade-off between cost and risk: of many ways to spend, the ones that no other betters.
import ./risk { Risk }

pub data Point { cost: Int, risk: Risk }

// One of the points is no dearer and no riskier than this.
pub spec fn covers(points: [Point], cost: Int, risk: Int) -> Bool {
  any point in points { point.cost <= cost and point.risk <= risk }
}

// One way to choose from some groups, to compare the search's with. It has a part for each.
pub spec data Part { cost: Int, risk: Int }
pub spec data Rival { parts: List<Part> }

// Each part does no better than one of its group's options.
pub spec fn is_choice(parts: [Part], groups: [List<Point>]) -> Bool {
  parts.size == groups.size and every at in 0..parts.size {
    parts[at].cost >= 0 and covers(groups[at], parts[at].cost, parts[at].risk)
  }
}

pub spec fn cost_of(parts: [Part]) -> Int { parts.sum(part => part.cost) }

pub spec fn risk_of(parts: [Part]) -> Int { parts.sum(part => part.risk) }

// The points that are worth having, from the cheapest to the least risky.
pub fn front_of(points: [Point]) -> List<Point> {
  claim every point in points { covers(result, point.cost, point.risk) }

  var front = List<Point>()
  for point in points.sorted_by(it => (it.cost, it.risk)) { add(edit front, point) }
  front
}

fn add(edit front: List<Point>, point: Point) {
  if front.last() is some(last) and last.cost <= point.cost and last.risk <= point.risk { return }
  front.push(point)
}

// The front of each point with each option added to it, as far as the money goes.
pub fn combine(front: [Point], options: [Point], money: Int) -> List<Point> {
  claim is_combined(result, front, options, money)

  if options.size > 1 {
    half = options.size / 2
    return merge(combine(front, options[..half], money), combine(front, options[half..], money))
  }

  option = options.first() else return []
  front
    .filter(it => it.cost + option.cost <= money)
    .map(it => Point { cost: it.cost + option.cost, risk: it.risk + option.risk })
}

pub spec fn is_combined(sums: [Point], front: [Point], options: [Point], money: Int) -> Bool {
  every point in front {
    every option in options {
      point.cost + option.cost > money
        or covers(sums, point.cost + option.cost, point.risk + option.risk)
    }
  }
}

fn merge(first: [Point], second: [Point]) -> List<Point> {
  claim every point in first + second { covers(result, point.cost, point.risk) }

  var front = List<Point>(), taken: Size = 0
  for point in second {
    while taken < first.size and comes_before(first[taken], point) {
      add(edit front, first[taken])
      taken += 1
    }

    add(edit front, point)
  }

  for point in first[taken..] { add(edit front, point) }
  front
}

fn comes_before(a: Point, b: Point) -> Bool {
  a.cost < b.cost or (a.cost == b.cost and a.risk <= b.risk)
}
