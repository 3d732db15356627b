import random

// Small numbers make many ties.
type Small = Int where 0 <= it <= 6
type Extras = List<(Small, Small)> where it.size <= 3
type Sketches = List<(Small, Extras)> where it.size <= 5
type Money = Int where 0 <= it <= 20

fn total_of(groups: [List<Point>], picks: [Size]) -> Point {
  var total = Point { cost: 0, risk: 0 }
  for at, pick in picks {
    total.cost += groups[at][pick].cost
    total.risk += groups[at][pick].risk
  }

  total
}

test "it finds what trying every choice does, ties included" (sketches: Sketches, money: Money) {
  groups = sketches.map(((free, extras)) => {
    [Point { cost: 0, risk: free }] + extras.map(((cost, risk)) => Point { cost, risk })
  })

  // The last group changes slowest, so the first of several equal choices is the one to take.
  var choices: List<List<Size>> = [[]]
  for group in groups {
    choices =
      List.filled_by(group.size, pick => choices.map(it => it + [Size(pick)])).flat_map(it => it)
  }

  picks = choices
      .filter(it => total_of(groups, it).cost <= money)
      .min_by(it => (total_of(groups, it).risk, total_of(groups, it).cost))
    else panic("the first options are free")
  expect search(groups, money, 1_000_000)
    == Choice { picks, total: total_of(groups, picks), is_best: true }
}

// Every option is nearly as good a buy as the others, so the bounds drop little.
fn close_call(seed: Int) -> List<List<Point>> {
  var rng = random.new(seed), groups = List<List<Point>>()
  for _ in 0..30 {
    var group: List<Point> = [Point { cost: 0, risk: 100_000 }]
    for _ in 0..3 {
      cost = 1 + rng.below(90)
      group.push(Point { cost, risk: 100_000 - cost * 1000 - rng.below(20) })
    }

    groups.push(group)
  }

  groups
}

// The least risk for each sum of money, a dollar at a time.
fn least_risks(groups: [List<Point>], money: Int) -> List<Risk> {
  var least = List.filled(money + 1, Risk(0))
  for group in groups {
    least = List.filled_by(money + 1, dollars => {
      group.filter(it => it.cost <= dollars).map(it => it.risk + least[dollars - it.cost]).min()
        else panic("the first option is free")
    })
  }

  least
}

test "a close call takes the wider sweeps, and with too few tries it says that it has settled" {
  (groups, money) = (close_call(each(1..6)), each(300, 1100))
  least = least_risks(groups, money)

  found = search(groups, money, 10_000_000)
  expect found.is_best and found.total == total_of(groups, found.picks)
  expect found.total.risk == least[money] and least.find(least[money]) == found.total.cost

  settled = search(groups, money, 100)
  expect not settled.is_best and settled.total == total_of(groups, settled.picks)
  expect settled.total.cost <= money
}
