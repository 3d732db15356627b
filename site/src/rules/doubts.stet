// Finds the places in the ranking that depend on shaky estimates. Each such estimate is tried at
// both ends of its range, one at a time, and the whole ranking is worked out again.
import ./consistency { has_step, is_sound, no_two_share, uses }
import ./credit { Credit, credits }
import ./dam { Dam, Id, Mode, Step }
import ./estimate { End, Estimate }
import ./ranking { merge, rank_repairs }

part proofs/doubts

// Where a repair lands in a trial that moves it. Places count from 1. A repair that isn't
// `is_revalued` is worth what it was, and has only had others go past it.
pub data Move { repair: Id, from: Int, to: Int, is_revalued: Bool }

// A shaky estimate, and all the moves that it causes at either end.
pub data Doubt { key step: Id, dam: Id, name: Text, estimate: Estimate, moves: List<Move> }

pub fn Doubt.farthest_move(self) -> Int { @moves.map(distance).max() else 0 }

fn distance(move: Move) -> Int { (move.to - move.from).abs() }

fn with_step_at(dam: Dam, id: Id, end: End) -> Dam {
  claim result == Dam { ..dam, modes: result.modes } and result.modes.size == dam.modes.size
  claim every at, mode in dam.modes { is_tried(mode, result.modes[at], id, end) }

  modes = dam.modes.map(mode => Mode {
    ..mode,
    steps: mode.steps.map(step => if step.id == id { step_at(step, end) } else { step }),
  })

  Dam { ..dam, modes }
}

fn step_at(step: Step, end: End) -> Step {
  estimate = step.estimate else return step
  Step { ..step, estimate: Estimate { ..estimate, chance: estimate.at(end) } }
}

// The two are the same but for one step's chance, which is at an end of its range.
spec fn is_tried(was: Mode, now: Mode, id: Id, end: End) -> Bool {
  now == Mode { ..was, steps: now.steps }
    and now.steps.size == was.steps.size
    and every at, step in was.steps {
      now.steps[at]
        == if step.id == id and step.estimate is some(it) {
          Step { ..step, estimate: Estimate { ..it, chance: it.at(end) } }
        } else {
          step
        }
    }
}

// The ranking as it would be with one estimate at one end of its range.
pub fn trial(dams: [Dam], step: Id, end: End) -> List<Credit> {
  rank_repairs(dams.map(dam => with_step_at(dam, step, end)))
}

// Every shaky estimate of an assessed dam, with the one that moves a repair the farthest first.
pub fn find_doubts(dams: [Dam]) -> List<Doubt> {
  claim every id: Id {
    (any doubt in result { doubt.step == id }) == any dam in dams { is_doubted(dam, id) }
  }

  claim if share_no_step(dams) {
    every doubt in result {
      lists_moves(
        doubt.moves,
        trial(dams, doubt.step, :lower),
        trial(dams, doubt.step, :higher),
        places_in(rank_repairs(dams)),
      )
    }
  }

  // A trial changes just one dam, so the others' credits are only worked out once.
  var by_dam = dams.map(dam => credits(dam))
  spec untried = by_dam
  usual = places_in(merge(by_dam))

  var doubts = List<Doubt>()
  for at in 0..dams.size {
    invariant by_dam == untried
    invariant every id: Id {
      (any doubt in doubts { doubt.step == id }) == any dam in dams[..at] { is_doubted(dam, id) }
    }

    invariant if share_no_step(dams) {
      every doubt in doubts {
        lists_moves(
          doubt.moves,
          trial(dams, doubt.step, :lower),
          trial(dams, doubt.step, :higher),
          usual,
        )
      }
    }

    doubts.append(doubts_of(dams, at, edit by_dam, usual))
  }

  doubts.sorted_by(doubt => -doubt.farthest_move())
}

// Tries one dam's shaky estimates. It puts each trial's credits in `by_dam`, and then restores it.
fn doubts_of(
  dams: [Dam],
  at: Size,
  edit by_dam: List<List<Credit>>,
  usual: Map<Id, Place>,
) -> List<Doubt> {
  proved require at < dams.size and by_dam.size == dams.size
  proved require every other, given in by_dam { given == credits(dams[other]) }
  spec untried = old by_dam
  claim by_dam == untried
  claim every id: Id {
    (any doubt in result { doubt.step == id }) == is_doubted(dams[at], id)
  }

  claim if share_no_step(dams) {
    every doubt in result {
      lists_moves(
        doubt.moves,
        trial(dams, doubt.step, :lower),
        trial(dams, doubt.step, :higher),
        usual,
      )
    }
  }

  dam = dams[at]
  var doubts = List<Doubt>()
  if not dam.is_assessed() { return doubts }

  steps = dam.modes.flat_map(mode => mode.steps)
  for count, step in steps {
    invariant by_dam.size == dams.size and by_dam == untried.with_item_at(at, by_dam[at])
    invariant every id: Id {
      (any doubt in doubts { doubt.step == id })
        == any it in steps[..count] { it.id == id and is_shaky(it) }
    }

    invariant if share_no_step(dams) {
      every doubt in doubts {
        lists_moves(
          doubt.moves,
          trial(dams, doubt.step, :lower),
          trial(dams, doubt.step, :higher),
          usual,
        )
      }
    }

    estimate = step.estimate else continue
    if estimate.confidence == :firm { continue }

    by_dam[at] = credits(with_step_at(dam, step.id, :lower))
    lower = merge(by_dam)
    proof a_trial_changes_one_dam(dams, by_dam, at, step.id, :lower)
    by_dam[at] = credits(with_step_at(dam, step.id, :higher))
    higher = merge(by_dam)
    proof a_trial_changes_one_dam(dams, by_dam, at, step.id, :higher)

    moves = moves_in(lower, usual) + moves_in(higher, usual)
    prove lists_moves(moves, lower, higher, usual)
    doubts.push(Doubt { step: step.id, dam: dam.id, name: step.name, estimate, moves })
  }

  by_dam[at] = credits(dam)
  doubts
}

spec fn is_shaky(step: Step) -> Bool { step.estimate is some(it) and it.confidence != :firm }

spec fn is_doubted(dam: Dam, id: Id) -> Bool {
  dam.is_assessed() and any mode in dam.modes {
    any step in mode.steps { step.id == id and is_shaky(step) }
  }
}

spec fn share_no_step(dams: [Dam]) -> Bool {
  every i, one in dams {
    every j, other in dams {
      every id: Id {
        i == j or not (has_step(one.modes, id) and has_step(other.modes, id))
      }
    }
  }
}

// These are all the moves in the two trials, and no others.
spec fn lists_moves(
  moves: [Move],
  lower: [Credit],
  higher: [Credit],
  usual: Map<Id, Place>,
) -> Bool {
  opaque
  every move: Move {
    moves.has(move) == (is_found(move, lower, usual) or is_found(move, higher, usual))
  }
}

pub data Place { number: Int, value: i128 }

pub fn places_in(ranking: [Credit]) -> Map<Id, Place> {
  claim every credit in ranking { result.has(credit.repair.id) }
  claim every id, place in result { is_place(ranking, id, place) }

  var places = Map<Id, Place>()
  for at, credit in ranking {
    places[credit.repair.id] = Place { number: at + 1, value: credit.value }
  }

  places
}

spec fn is_place(ranking: [Credit], repair: Id, place: Place) -> Bool {
  ranking.get(place.number - 1) is some(credit)
    and credit.repair.id == repair
    and credit.value == place.value
}

spec fn is_found(move: Move, tried: [Credit], usual: Map<Id, Place>) -> Bool {
  move.from != move.to
    and tried.get(move.to - 1) is some(now)
    and now.repair.id == move.repair
    and usual.get(move.repair) is some(was)
    and was.number == move.from
    and move.is_revalued == (was.value != now.value)
}

fn moves_in(tried: [Credit], usual: Map<Id, Place>) -> List<Move> {
  claim every move: Move { result.has(move) == is_found(move, tried, usual) }

  var moves = List<Move>()
  for at, credit in tried {
    repair = credit.repair.id
    was = usual.get(repair) else panic("a trial ranks the same repairs")
    if was.number == at + 1 { continue }
    moves.push(Move {
      repair,
      from: was.number,
      to: at + 1,
      is_revalued: was.value != credit.value,
    })
  }

  moves
}

// The best and the worst place that a repair takes in any trial. If an estimate moves it by
// changing its own benefit, `rests_on` is the step whose estimate does that the most.
pub data Sway { best: Int, worst: Int, rests_on: Id? = none }

// A repair that no trial moves has no entry.
pub fn sways(doubts: [Doubt]) -> Map<Id, Sway> {
  claim every doubt in doubts {
    every move in doubt.moves { covers(result, move) }
  }

  claim every repair, sway in result { is_earned(doubts, repair, sway) }

  var found = Map<Id, Sway>(), farthest = Map<Id, Int>()
  for at, doubt in doubts {
    invariant every done in doubts[..at] {
      every move in done.moves { covers(found, move) }
    }

    invariant every repair, sway in found { is_earned(doubts, repair, sway) }
    invariant every repair, _ in farthest { found.get(repair)?.rests_on is not none }

    for count, move in doubt.moves {
      invariant every done in doubts[..at] {
        every it in done.moves { covers(found, it) }
      }

      invariant every it in doubt.moves[..count] { covers(found, it) }
      invariant every repair, sway in found { is_earned(doubts, repair, sway) }
      invariant every repair, _ in farthest { found.get(repair)?.rests_on is not none }

      edit sway = found.get_or_insert(move.repair, Sway { best: move.from, worst: move.from })
      sway.best = min(sway.best, move.to)
      sway.worst = max(sway.worst, move.to)
      if move.is_revalued and distance(move) > (farthest.get(move.repair) else 0) {
        farthest[move.repair] = distance(move)
        sway.rests_on = doubt.step
      }
    }
  }

  found
}

// The move is within its repair's range, and makes it shaky if it changes its value.
spec fn covers(found: Map<Id, Sway>, move: Move) -> Bool {
  found.get(move.repair) is some(sway)
    and sway.best <= move.to <= sway.worst
    and if move.is_revalued and move.from != move.to { sway.rests_on is not none }
}

// Some move reaches each end of the range, and the step that's blamed does change the repair's
// value.
spec fn is_earned(doubts: [Doubt], repair: Id, sway: Sway) -> Bool {
  starts_within(doubts, repair, sway)
    and reaches(doubts, repair, sway.best)
    and reaches(doubts, repair, sway.worst)
    and if sway.rests_on is some(step) { revalues(doubts, repair, step) }
}

spec fn starts_within(doubts: [Doubt], repair: Id, sway: Sway) -> Bool {
  any doubt in doubts {
    any move in doubt.moves {
      move.repair == repair and sway.best <= move.from <= sway.worst
    }
  }
}

spec fn reaches(doubts: [Doubt], repair: Id, place: Int) -> Bool {
  any doubt in doubts {
    any move in doubt.moves {
      move.repair == repair and (move.from == place or move.to == place)
    }
  }
}

spec fn revalues(doubts: [Doubt], repair: Id, step: Id) -> Bool {
  any doubt in doubts {
    doubt.step == step and any move in doubt.moves { move.repair == repair and move.is_revalued }
  }
}

// The lemmas below leave out a board that's too large to work through.
spec fn can_be_tried(dams: [Dam]) -> Bool {
  (find_doubts(dams) returns _)
    and (sways(find_doubts(dams)) returns _)
    and (rank_repairs(dams) returns _)
    and (places_in(rank_repairs(dams)) returns _)
    and every step: Id {
      (trial(dams, step, :lower) returns _) and (trial(dams, step, :higher) returns _)
    }
}

// No label hides a move. Take any trial, and a repair's position without it and with it.
pub proof fn labels_cover_every_trial(
  dams: [Dam],
  next_id: Id,
  step: Id,
  end: End,
  from: Size,
  to: Size,
) {
  require is_sound(dams, next_id) and can_be_tried(dams)
  require any dam in dams { is_doubted(dam, step) }

  spec usual = rank_repairs(dams)
  spec tried = trial(dams, step, end)

  require from < usual.size and to < tried.size and usual[from].repair.id == tried[to].repair.id

  claim match sways(find_doubts(dams)).get(usual[from].repair.id) {
    none => to == from
    some(sway) => sway.best <= to + 1 <= sway.worst
      and (to == from or tried[to].value == usual[from].value or sway.rests_on is not none)
  }

  sound_boards_share_no_id(dams, next_id)
  (doubts, repair) = (find_doubts(dams), usual[from].repair.id)
  prove places_in(usual).get(repair) == Place { number: from + 1, value: usual[from].value }
  move = Move {
    repair,
    from: from + 1,
    to: to + 1,
    is_revalued: tried[to].value != usual[from].value,
  }

  if to != from {
    prove is_found(move, tried, places_in(usual))
    prove any doubt in doubts { doubt.step == step }
    if doubts.first_where(it => it.step == step) is some(doubt) {
      has_just_its_moves(dams, doubt, move)
      prove doubt.moves.has(move) by { cases end }
      prove covers(sways(doubts), move)
    }
  } else {
    prove every doubt in doubts {
      every it in doubt.moves {
        if it.repair == repair { it.from == from + 1 }
      }
    } by {
      has_just_its_moves(dams, doubt, it)
    }
  }
}

// One of this step's two trials makes the move.
spec fn causes(dams: [Dam], step: Id, move: Move) -> Bool {
  opaque
  usual = places_in(rank_repairs(dams))
  is_found(move, trial(dams, step, :lower), usual)
    or is_found(move, trial(dams, step, :higher), usual)
}

// No label makes one up, either.
pub proof fn every_label_has_its_trials(dams: [Dam], next_id: Id, repair: Id, sway: Sway) {
  require is_sound(dams, next_id) and can_be_tried(dams)
  require sways(find_doubts(dams)).get(repair) == sway
  claim sway.best < sway.worst
  claim is_reached(dams, repair, sway.best) and is_reached(dams, repair, sway.worst)
  claim if sway.rests_on is some(step) {
    any move: Move {
      causes(dams, step, move) and move.repair == repair and move.is_revalued
    }
  }

  sound_boards_share_no_id(dams, next_id)
  prove every doubt in find_doubts(dams) {
    every move in doubt.moves { causes(dams, doubt.step, move) and move.from != move.to }
  } by {
    has_just_its_moves(dams, doubt, move)
  }

  prove is_earned(find_doubts(dams), repair, sway)
}

spec fn is_reached(dams: [Dam], repair: Id, place: Int) -> Bool {
  any step: Id {
    any move: Move {
      causes(dams, step, move)
        and move.repair == repair
        and (move.from == place or move.to == place)
    }
  }
}
