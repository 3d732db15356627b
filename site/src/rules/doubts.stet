// Finds the places in the ranking that depend on shaky estimates. Each such estimate is tried at
// both ends of its range, one at a time, and the whole ranking is worked out again.
import ./credit { Credit, credits }
import ./dam { Dam, Id, Mode, Step }
import ./estimate { End, Estimate }
import ./ranking { merge, rank_repairs }

// Where a repair lands in a trial that moves it. Places count from 1. A repair that isn't
// `is_revalued` is worth what it was, and has only had others go past it.
pub data Move { repair: Id, from: Int, to: Int, is_revalued: Bool }

// A shaky estimate, and all the moves that it causes at either end.
pub data Doubt { key step: Id, dam: Id, name: Text, estimate: Estimate, moves: List<Move> }

pub fn Doubt.farthest_move(self) -> Int { @moves.map(distance).max() else 0 }

fn distance(move: Move) -> Int { (move.to - move.from).abs() }

fn with_step_at(dam: Dam, id: Id, end: End) -> Dam {
  claim result == Dam { ..dam, modes: result.modes } and result.modes.size == dam.modes.size
  claim every at, mode in dam.modes { is_tried(mode, result.modes[at], id, end) }

  modes = dam.modes.map(mode => Mode {
    ..mode,
    steps: mode.steps.map(step => if step.id == id { step_at(step, end) } else { step }),
  })

  Dam { ..dam, modes }
}

fn step_at(step: Step, end: End) -> Step {
  estimate = step.estimate else return step
  Step { ..step, estimate: Estimate { ..estimate, chance: estimate.at(end) } }
}

// The two are the same but for one step's chance, which is at an end of its range.
spec fn is_tried(was: Mode, now: Mode, id: Id, end: End) -> Bool {
  now == Mode { ..was, steps: now.steps }
    and now.steps.size == was.steps.size
    and every at, step in was.steps {
      now.steps[at]
        == if step.id == id and step.estimate is some(it) {
          Step { ..step, estimate: Estimate { ..it, chance: it.at(end) } }
        } else {
          step
        }
    }
}

// The ranking as it would be with one estimate at one end of its range.
pub fn trial(dams: [Dam], step: Id, end: End) -> List<Credit> {
  rank_repairs(dams.map(dam => with_step_at(dam, step, end)))
}

// Every shaky estimate of an assessed dam, with the one that moves a repair the farthest first.
pub fn find_doubts(dams: [Dam]) -> List<Doubt> {
  // A trial changes just one dam, so the others' credits are only worked out once.
  var by_dam = dams.map(dam => credits(dam))
  usual = places_in(merge(by_dam))

  var doubts = List<Doubt>()
  for at, dam in dams {
    if not dam.is_assessed() { continue }
    for step in dam.modes.flat_map(mode => mode.steps) {
      estimate = step.estimate else continue
      if estimate.confidence == :firm { continue }

      var moves = List<Move>()
      for end in End.all {
        by_dam[at] = credits(with_step_at(dam, step.id, end))
        moves.append(moves_in(merge(by_dam), usual))
      }

      doubts.push(Doubt { step: step.id, dam: dam.id, name: step.name, estimate, moves })
    }

    by_dam[at] = credits(dam)
  }

  doubts.sorted_by(doubt => -doubt.farthest_move())
}

pub data Place { number: Int, value: i128 }

pub fn places_in(ranking: [Credit]) -> Map<Id, Place> {
  claim every credit in ranking { result.has(credit.repair.id) }
  claim every id, place in result { is_place(ranking, id, place) }

  var places = Map<Id, Place>()
  for at, credit in ranking {
    places[credit.repair.id] = Place { number: at + 1, value: credit.value }
  }

  places
}

spec fn is_place(ranking: [Credit], repair: Id, place: Place) -> Bool {
  ranking.get(place.number - 1) is some(credit)
    and credit.repair.id == repair
    and credit.value == place.value
}

spec fn is_found(move: Move, tried: [Credit], usual: Map<Id, Place>) -> Bool {
  move.from != move.to
    and tried.get(move.to - 1) is some(now)
    and now.repair.id == move.repair
    and usual.get(move.repair) is some(was)
    and was.number == move.from
    and move.is_revalued == (was.value != now.value)
}

fn moves_in(tried: [Credit], usual: Map<Id, Place>) -> List<Move> {
  claim every move: Move { result.has(move) == is_found(move, tried, usual) }

  var moves = List<Move>()
  for at, credit in tried {
    invariant every move: Move {
      moves.has(move) == (move.to <= at and is_found(move, tried, usual))
    }

    repair = credit.repair.id
    was = usual.get(repair) else panic("a trial ranks the same repairs")
    if was.number == at + 1 { continue }
    moves.push(Move {
      repair,
      from: was.number,
      to: at + 1,
      is_revalued: was.value != credit.value,
    })
  }

  moves
}

// The best and the worst place that a repair takes in any trial. If an estimate moves it by
// changing its own benefit, `rests_on` is the step whose estimate does that the most.
pub data Sway { best: Int, worst: Int, rests_on: Id? = none }

// A repair that no trial moves has no entry.
pub fn sways(doubts: [Doubt]) -> Map<Id, Sway> {
  claim every doubt in doubts {
    every move in doubt.moves { covers(result, move) }
  }

  claim every repair, sway in result { is_earned(doubts, repair, sway) }

  var found = Map<Id, Sway>(), farthest = Map<Id, Int>()
  for at, doubt in doubts {
    invariant every done in doubts[..at] {
      every move in done.moves { covers(found, move) }
    }

    invariant every repair, sway in found { is_earned(doubts, repair, sway) }
    invariant every repair, _ in farthest { found.get(repair)?.rests_on is not none }

    for count, move in doubt.moves {
      invariant every done in doubts[..at] {
        every it in done.moves { covers(found, it) }
      }

      invariant every it in doubt.moves[..count] { covers(found, it) }
      invariant every repair, sway in found { is_earned(doubts, repair, sway) }
      invariant every repair, _ in farthest { found.get(repair)?.rests_on is not none }

      edit sway = found.get_or_insert(move.repair, Sway { best: move.from, worst: move.from })
      sway.best = min(sway.best, move.to)
      sway.worst = max(sway.worst, move.to)
      if move.is_revalued and distance(move) > (farthest.get(move.repair) else 0) {
        farthest[move.repair] = distance(move)
        sway.rests_on = doubt.step
      }
    }
  }

  found
}

// The move is within its repair's range, and makes it shaky if it changes its value.
spec fn covers(found: Map<Id, Sway>, move: Move) -> Bool {
  found.get(move.repair) is some(sway)
    and sway.best <= move.to <= sway.worst
    and if move.is_revalued and move.from != move.to { sway.rests_on is not none }
}

// Some move reaches each end of the range, and the step that's blamed does change the repair's
// value.
spec fn is_earned(doubts: [Doubt], repair: Id, sway: Sway) -> Bool {
  reaches(doubts, repair, sway.best)
    and reaches(doubts, repair, sway.worst)
    and if sway.rests_on is some(step) { revalues(doubts, repair, step) }
}

spec fn reaches(doubts: [Doubt], repair: Id, place: Int) -> Bool {
  any doubt in doubts {
    any move in doubt.moves {
      move.repair == repair and (move.from == place or move.to == place)
    }
  }
}

spec fn revalues(doubts: [Doubt], repair: Id, step: Id) -> Bool {
  any doubt in doubts {
    doubt.step == step and any move in doubt.moves { move.repair == repair and move.is_revalued }
  }
}
