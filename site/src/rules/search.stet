// Takes one option from each group, for the least risk that some money can buy.
//
// A *sweep* goes through the groups in turn, and keeps the front of all that could be chosen so
// far, less the points that can't end as low as the best choice that's known. Narrow sweeps keep
// only a few points, and find a good choice quickly. That leaves a full one little to keep.
import ./bounds { Bound, Hope, allow, apart_from, are_bounds, bounds_hold, bounds_on, hopeful }
import ./front {
  Part, Point, Rival, combine, cost_of, covers, front_of, is_choice, is_combined, risk_of,
}
import ./risk { Risk }

part proofs/search

const narrowest = 16
const widths = [narrowest, 64, 384, Int.max_value()]

// A *try* is one point with one option. Keeping a point takes about as long as this many.
const upkeep = 10

// Each try may make a point, so this bounds the memory that one group can take.
const max_tries_at_once = 2_000_000

// `picks` has the position of an option in each group, and `total` is what they add up to.
pub data Choice { picks: List<Size>, total: Point, is_best: Bool }

// Each group's first option has to be free. Of equal choices, it takes the earliest option that it
// can from the last group, then from the one before that, and so on. Once it has used up its tries,
// it settles for the best that it has seen.
pub fn search(groups: [List<Point>], money: Int, tries: Int) -> Choice {
  claim if result.is_best { is_unbeaten(result.total, groups, money) }

  fronts = groups.map(group => front_of(group))
  bounds = bounds_on(fronts, money)
  var tries_left = tries
  var best = Choice {
    picks: groups.map(_ => 0),
    total: Point { cost: 0, risk: groups.sum(group => group[0].risk) },
    is_best: false,
  }

  for width in widths {
    invariant not best.is_best

    swept = sweep(fronts, bounds, money, best.total.risk, width, edit tries_left)
    if swept.last.min_by(it => (it.risk, it.cost)) is some(total)
        and (total.risk, total.cost) <= (best.total.risk, best.total.cost) {
      picks = trace_back(groups, swept.earlier, total)
      best = Choice { picks, total, is_best: swept.is_full }
    }

    if best.is_best or tries_left <= 0 { break }
  }

  best
}

// No choice that the money pays for has less risk, or as little for less.
pub spec fn is_unbeaten(total: Point, groups: [List<Point>], money: Int) -> Bool {
  every rival: Rival {
    if is_choice(rival.parts, groups) and cost_of(rival.parts) <= money {
      total.risk < risk_of(rival.parts)
        or (total.risk == risk_of(rival.parts) and total.cost <= cost_of(rival.parts))
    }
  }
}

// The front before each group, and after the last. It `is_full` if none of them was thinned.
data Sweep { earlier: List<List<Point>>, last: List<Point>, is_full: Bool }

fn sweep(
  fronts: [List<Point>],
  bounds: [Bound],
  money: Int,
  ceiling: Risk,
  width: Int,
  edit tries_left: Int,
) -> Sweep {
  proved require are_bounds(bounds, fronts)
  claim if result.is_full { keeps_up(result.last, fronts, fronts.size, money, ceiling) }

  var earlier = List<List<Point>>(), is_full = true
  var hopes: List<Hope> = [Hope { point: Point { cost: 0, risk: 0 }, least_risk: 0 }]
  var ahead: List<Bound> = bounds
  for at, front in fronts {
    // `ahead` bounds just the groups that are still to come.
    invariant are_bounds(ahead, fronts[at..])
    invariant if is_full {
      keeps_up(hopes.map(it => it.point), fronts, at, money, ceiling)
    }

    others = apart_from(bounds, front)
    options = hopeful(front, others, money, ceiling).map(it => it.point)
    room = max(min(width, min(tries_left, max_tries_at_once) / (options.size + upkeep)), narrowest)
    tries_left -= hopes.size * upkeep + min(hopes.size, room) * options.size
    if hopes.size > room { (hopes, is_full) = (thinned(hopes, room), false) }

    points = hopes.map(it => it.point)
    ahead = apart_from(ahead, front)
    next = combine(points, options, money)
    hopes = hopeful(next, ahead, money, ceiling)
    prove if is_full {
      keeps_up(hopes.map(it => it.point), fronts, at + 1, money, ceiling)
    } by {
      one_more_group(
        fronts,
        at,
        money,
        ceiling,
        points,
        others,
        options,
        next,
        ahead,
        hopes.map(it => it.point),
      )
    }

    earlier.push(points)
  }

  Sweep { earlier, last: hopes.map(it => it.point), is_full }
}

// The most hopeful of each stretch. Those that are best overall tend to share one false hope.
fn thinned(hopes: [Hope], room: Int) -> List<Hope> {
  var kept = List<Hope>()
  for stretch in hopes.chunks(hopes.size.ceil_div(room)) {
    if stretch.min_by(it => it.least_risk) is some(hope) { kept.push(hope) }
  }

  kept
}

// Finds the options that one of a sweep's last points was made of.
fn trace_back(groups: [List<Point>], earlier: [List<Point>], total: Point) -> List<Size> {
  var picks = List<Size>(), rest = total
  for at, options in reverse groups {
    pick = options.find_where(option => has_point(earlier[at], without(rest, option)))
      else panic("each point was made from one in the front before")
    picks.push(pick)
    rest = without(rest, options[pick])
  }

  picks.reversed()
}

fn without(total: Point, part: Point) -> Point {
  Point { cost: total.cost - part.cost, risk: total.risk - part.risk }
}

fn has_point(front: [Point], point: Point) -> Bool {
  front.get(front.partition_point(it => it.cost < point.cost)) == point
}
