// Why the shortcut in find_doubts finds the same moves as ranking each trial afresh.
part of doubts

// The other dams don't have the step, so their credits stay as they were.
proof fn a_trial_changes_one_dam(
  dams: [Dam],
  by_dam: [List<Credit>],
  at: Size,
  step: Id,
  end: End,
) {
  require at < dams.size and by_dam.size == dams.size and has_step(dams[at].modes, step)
  require by_dam[at] == credits(with_step_at(dams[at], step, end))
  require every other, given in by_dam { other == at or given == credits(dams[other]) }
  claim if share_no_step(dams) { merge(by_dam) == trial(dams, step, end) }

  if share_no_step(dams) {
    prove every other, dam in dams {
      if other != at { with_step_at(dam, step, end) == dam }
    }
  }
}

proof fn sound_boards_share_no_id(dams: [Dam], next_id: Id) {
  require is_sound(dams, next_id)
  claim share_no_step(dams)
  claim rank_repairs(dams).all_distinct(credit => credit.repair.id)

  prove every i in 0..dams.size {
    every j in 0..dams.size {
      every id: Id {
        if i != j {
          not (has_step(dams[i].modes, id) and has_step(dams[j].modes, id))
        }
      }
    }
  } by {
    no_two_share(dams, next_id, i, j, id)
  }

  ranking = rank_repairs(dams)
  prove every id: Id { ranking.count(it => it.repair.id == id) <= 1 } by { credited_once(dams, id) }

  prove every j in 0..ranking.size {
    every i in 0..j { ranking[i].repair.id != ranking[j].repair.id }
  } by {
    id = ranking[i].repair.id
    prove ranking[..j].count(it => it.repair.id == id) >= 1
    prove ranking[..j].count(it => it.repair.id == id)
        + ranking[j..].count(it => it.repair.id == id)
      == ranking.count(it => it.repair.id == id)
    prove ranking[j..].count(it => it.repair.id == id) == 0
  }
}

proof fn credited_once(dams: [Dam], id: Id) {
  claim dams.flat_map(dam => credits(dam)).count(it => it.repair.id == id)
    <= dams.sum(dam => uses(dam, id))

  if dams.last() is some(dam) {
    credited_once(dams[..dams.size - 1], id)
    prove credits(dam).map(it => it.repair).count(it => it.id == id)
      <= dam.repairs.count(it => it.id == id)
    prove credits(dam).count(it => it.repair.id == id) <= uses(dam, id)
  }
}

proof fn has_just_its_moves(dams: [Dam], doubt: Doubt, move: Move) {
  require share_no_step(dams) and can_be_tried(dams) and find_doubts(dams).has(doubt)
  claim doubt.moves.has(move) == causes(dams, doubt.step, move)
  claim if doubt.moves.has(move) { move.from != move.to }

  is_listed(
    move,
    doubt.moves,
    trial(dams, doubt.step, :lower),
    trial(dams, doubt.step, :higher),
    places_in(rank_repairs(dams)),
  )
}

proof fn is_listed(
  move: Move,
  moves: [Move],
  lower: [Credit],
  higher: [Credit],
  usual: Map<Id, Place>,
) {
  require lists_moves(moves, lower, higher, usual)
  claim moves.has(move) == (is_found(move, lower, usual) or is_found(move, higher, usual))
}
