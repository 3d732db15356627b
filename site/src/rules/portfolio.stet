// Everything that the office keeps, and the ways that it can be edited.
import json { Json }
import ./dam { Dam, Dollars, Id, Mode, Repair, Stage }
import ./stages { Refusal }

// The id of something that's still in a form. It gets its own when it's saved.
pub const unsaved: Id = 0

pub data Portfolio { budget: Dollars, dams: List<Dam>, next_id: Id, is_example: Bool = false }
pub Portfolio is Json

pub const blank = Portfolio { budget: 0, dams: [], next_id: 1 }

// Returns none for text that's damaged in any way.
pub fn from_json(text: Str) -> Portfolio? {
  found = try json.try_decode<Portfolio>(text)
  if found.is_consistent() { found } else { none }
}

pub fn Portfolio.dam(self, id: Id) -> read Dam? { @dams.first_where(dam => dam.id == id) }

// Another tab may have deleted the dam.
fn Portfolio.position_of(self, id: Id) -> Size {
  @dams.find_where(dam => dam.id == id) else fail Refusal.gone
}

fn Portfolio.new_id(edit self) -> Id {
  @next_id += 1
  @next_id - 1
}

pub fn Portfolio.save_dam(edit self, id: Id, name: Str, about: Str) {
  // Once someone names a dam of their own, the board can't be called made up.
  @is_example = false
  if id == unsaved {
    dam = Dam { id: @new_id(), name, about, modes: [], repairs: [] }
    return @dams.push(dam)
  }

  at = @position_of(id)
  (@dams[at].name, @dams[at].about) = (name, about)
}

pub fn Portfolio.remove_dam(edit self, id: Id) { @dams.retain(dam => dam.id != id) }

// A step that was there before keeps its id, and so the repairs that cut it.
pub fn Portfolio.save_mode(edit self, dam: Id, take mode: Mode) {
  at = @position_of(dam)
  if mode.id == unsaved {
    mode.id = @new_id()
    @dams[at].modes.push(Mode { ..mode, steps: [] })
  }

  place = @dams[at].modes.find_where(it => it.id == mode.id) else fail Refusal.gone
  known = @dams[at].modes[place].steps.map(step => step.id)
  for edit step in mode.steps {
    if not known.has(step.id) { step.id = @new_id() }
  }

  @dams[at].modes[place] = mode
  drop_stray_cuts(edit @dams[at])
}

pub fn Portfolio.remove_mode(edit self, dam: Id, mode: Id) {
  at = @position_of(dam)
  @dams[at].modes.retain(it => it.id != mode)
  drop_stray_cuts(edit @dams[at])
}

// Saving never moves a card. A new one is proposed, and any other stays where it is.
pub fn Portfolio.save_repair(edit self, dam: Id, repair: Repair) {
  at = @position_of(dam)
  if repair.id == unsaved {
    id = @new_id()
    @dams[at].repairs.push(Repair { ..repair, id, stage: :proposed })
  } else {
    edit saved = @dams[at].repairs.first_where(it => it.id == repair.id) else fail Refusal.gone
    saved = Repair { ..repair, stage: saved.stage }
  }

  drop_stray_cuts(edit @dams[at])
}

pub fn Portfolio.remove_repair(edit self, dam: Id, repair: Id) {
  at = @position_of(dam)
  @dams[at].repairs.retain(it => it.id != repair)
}

pub fn Portfolio.move_repair(edit self, dam: Id, repair: Id, to: Stage) {
  at = @position_of(dam)
  stages.move_repair(edit @dams[at], repair, to)
}

fn step_ids(dam: Dam) -> List<Id> { dam.modes.flat_map(mode => mode.steps.map(step => step.id)) }

fn drop_stray_cuts(edit dam: Dam) {
  steps = step_ids(dam)
  for edit repair in dam.repairs { repair.cuts.retain(cut => steps.has(cut.step)) }
}

// Everything has an id of its own, and a repair cuts only its own dam's steps, once each. The edits
// above keep this true, but a file may have been written by hand.
pub fn Portfolio.is_consistent(self) -> Bool {
  ids = @dams.flat_map(
    dam => step_ids(dam) + dam.modes.map(it => it.id) + dam.repairs.map(it => it.id) + [dam.id]
  )
  @next_id > unsaved
    and are_distinct(ids)
    and ids.all(id => unsaved < id < @next_id)
    and @dams.all(has_sound_cuts)
}

fn has_sound_cuts(dam: Dam) -> Bool {
  steps = step_ids(dam)
  dam.repairs.all(repair => {
    cut_steps = repair.cuts.map(cut => cut.step)
    are_distinct(cut_steps) and cut_steps.all(step => steps.has(step))
  })
}

fn are_distinct(ids: [Id]) -> Bool { Set.of(ids).size == ids.size }
