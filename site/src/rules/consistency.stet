// What the rankings and the screens take for granted about a board: everything has an id of its
// own, and a repair cuts only its own dam's steps, once each.
import ./dam { Cut, Dam, Id, Mode }

pub spec fn is_sound(dams: [Dam], next_id: Id) -> Bool {
  next_id > 0
    and (every id: Id {
      dams.sum(dam => uses(dam, id)) <= if 0 < id < next_id { 1 } else { 0 }
    })
    and every dam in dams {
      every repair in dam.repairs { cuts_fit(repair.cuts, dam.modes) }
    }
}

// How many things in a dam have an id, counting the dam itself.
pub spec fn uses(dam: Dam, id: Id) -> Int {
  claim result >= 0

  (if dam.id == id { 1 } else { 0 })
    + dam.modes.sum(mode => uses_in_mode(mode, id))
    + dam.repairs.count(it => it.id == id)
}

pub spec fn uses_in_mode(mode: Mode, id: Id) -> Int {
  claim result >= 0

  (if mode.id == id { 1 } else { 0 }) + mode.steps.count(it => it.id == id)
}

pub spec fn cuts_fit(cuts: [Cut], modes: [Mode]) -> Bool {
  cuts.all_distinct(cut => cut.step) and every cut in cuts { has_step(modes, cut.step) }
}

pub spec fn has_step(modes: [Mode], id: Id) -> Bool {
  any mode in modes {
    any step in mode.steps { step.id == id }
  }
}

// This is the condition of the claims about the order of the ranking.
pub proof fn dams_have_their_own_ids(dams: [Dam], next_id: Id) {
  require is_sound(dams, next_id)
  claim dams.all_distinct(dam => dam.id)

  prove every j in 0..dams.size {
    every i in 0..j { dams[i].id != dams[j].id }
  } by {
    no_two_share(dams, next_id, i, j, dams[i].id)
  }
}

pub proof fn no_two_share(dams: [Dam], next_id: Id, one: Size, other: Size, id: Id) {
  require is_sound(dams, next_id) and one < dams.size and other < dams.size and one != other
  claim uses(dams[one], id) == 0 or uses(dams[other], id) == 0
}

pub fn are_consistent(dams: [Dam], next_id: Id) -> Bool {
  claim result == is_sound(dams, next_id)

  ids = all_ids(dams)
  next_id > 0 and are_distinct(ids) and ids.all(id => 0 < id < next_id) and dams.all(has_sound_cuts)
}

pub fn all_ids(dams: [Dam]) -> List<Id> {
  claim every id: Id { result.count_of(id) == dams.sum(dam => uses(dam, id)) }

  dams.flat_map(ids_in)
}

fn ids_in(dam: Dam) -> List<Id> {
  claim every id: Id { result.count_of(id) == uses(dam, id) }

  dam.modes.flat_map(ids_in_mode) + dam.repairs.map(it => it.id) + [dam.id]
}

fn ids_in_mode(mode: Mode) -> List<Id> {
  claim every id: Id { result.count_of(id) == uses_in_mode(mode, id) }

  mode.steps.map(it => it.id) + [mode.id]
}

pub fn step_ids(dam: Dam) -> List<Id> {
  claim every id: Id { result.has(id) == has_step(dam.modes, id) }

  dam.modes.flat_map(mode => mode.steps.map(step => step.id))
}

fn has_sound_cuts(dam: Dam) -> Bool {
  claim result == every repair in dam.repairs { cuts_fit(repair.cuts, dam.modes) }

  steps = step_ids(dam)
  dam.repairs.all(repair => {
    cut_steps = repair.cuts.map(cut => cut.step)
    are_distinct(cut_steps) and cut_steps.all(step => steps.has(step))
  })
}

fn are_distinct(ids: [Id]) -> Bool {
  claim result == ids.all_distinct(id => id)
  claim result == every id: Id { ids.count_of(id) <= 1 }

  var seen = Set<Id>()
  for at, id in ids {
    invariant every other: Id {
      seen.has(other) == ids[..at].has(other) and ids[..at].count_of(other) <= 1
    }

    if seen.has(id) { return false }
    seen.add(id)
  }

  true
}
