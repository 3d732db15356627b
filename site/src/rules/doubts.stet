// Finds the places in the ranking that depend on shaky estimates. Each such estimate is tried at
// both ends of its range, one at a time, and the whole ranking is worked out again.
import ./credit { Credit, credits }
import ./dam { Dam, Id }
import ./estimate { End, Estimate }
import ./ranking { merge, rank_repairs }

// Where a repair lands in a trial that moves it. Places count from 1. A repair that isn't
// `is_revalued` is worth what it was, and has only had others go past it.
pub data Move { repair: Id, from: Int, to: Int, is_revalued: Bool }

// A shaky estimate, and all the moves that it causes at either end.
pub data Doubt { key step: Id, dam: Id, name: Text, estimate: Estimate, moves: List<Move> }

pub fn Doubt.farthest_move(self) -> Int { @moves.map(distance).max() else 0 }

fn distance(move: Move) -> Int { (move.to - move.from).abs() }

fn with_step_at(take dam: Dam, id: Id, end: End) -> Dam {
  for edit mode in dam.modes {
    for edit step in mode.steps {
      if step.id == id and edit step.estimate is some(estimate) {
        estimate.chance = estimate.at(end)
      }
    }
  }

  dam
}

// The ranking as it would be with one estimate at one end of its range.
pub fn trial(dams: [Dam], step: Id, end: End) -> List<Credit> {
  rank_repairs(dams.map(dam => with_step_at(dam, step, end)))
}

// Every shaky estimate of an assessed dam, with the one that moves a repair the farthest first.
pub fn find_doubts(dams: [Dam]) -> List<Doubt> {
  // A trial changes just one dam, so the others' credits are only worked out once.
  var by_dam = dams.map(dam => credits(dam))
  usual = places_in(merge(by_dam))

  var doubts = List<Doubt>()
  for at, dam in dams {
    if not dam.is_assessed() { continue }
    for step in dam.modes.flat_map(mode => mode.steps) {
      estimate = step.estimate else continue
      if estimate.confidence == :firm { continue }

      var moves = List<Move>()
      for end in End.all {
        by_dam[at] = credits(with_step_at(copy dam, step.id, end))
        moves.append(moves_in(merge(by_dam), usual))
      }

      doubts.push(Doubt { step: step.id, dam: dam.id, name: step.name, estimate, moves })
    }

    by_dam[at] = credits(dam)
  }

  doubts.sorted_by(doubt => -doubt.farthest_move())
}

pub data Place { number: Int, value: i128 }

pub fn places_in(ranking: [Credit]) -> Map<Id, Place> {
  var places = Map<Id, Place>()
  for at, credit in ranking {
    places[credit.repair.id] = Place { number: at + 1, value: credit.value }
  }

  places
}

fn moves_in(tried: [Credit], usual: Map<Id, Place>) -> List<Move> {
  var moves = List<Move>()
  for at, credit in tried {
    repair = credit.repair.id
    was = usual.get(repair) else panic("a trial ranks the same repairs")
    if was.number == at + 1 { continue }
    moves.push(Move {
      repair,
      from: was.number,
      to: at + 1,
      is_revalued: was.value != credit.value,
    })
  }

  moves
}

// The best and the worst place that a repair takes in any trial. If an estimate moves it by
// changing its own benefit, `rests_on` is the step whose estimate does that the most.
pub data Sway { best: Int, worst: Int, rests_on: Id? = none }

// A repair that no trial moves has no entry.
pub fn sways(doubts: [Doubt]) -> Map<Id, Sway> {
  var found = Map<Id, Sway>(), farthest = Map<Id, Int>()
  for doubt in doubts {
    for move in doubt.moves {
      edit sway = found.get_or_insert(move.repair, Sway { best: move.from, worst: move.from })
      sway.best = min(sway.best, move.to)
      sway.worst = max(sway.worst, move.to)
      if move.is_revalued and distance(move) > (farthest.get(move.repair) else 0) {
        farthest[move.repair] = distance(move)
        sway.rests_on = doubt.step
      }
    }
  }

  found
}
