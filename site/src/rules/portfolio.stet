// Everything that the office keeps, and the ways that it can be edited.
import json { Json }
import ./dam { Dam, Dollars, Id, Mode, Repair, Stage, Step, max_id }
import ./stages { Refusal }

// The id of something that's still in a form. It gets its own when it's saved.
pub const unsaved: Id = 0

pub data Portfolio { budget: Dollars, dams: List<Dam>, next_id: Id, is_example: Bool = false }
pub Portfolio is Json

pub const blank = Portfolio { budget: 0, dams: [], next_id: 1 }

// Returns none for text that's damaged in any way.
pub fn from_json(text: Str) -> Portfolio? {
  found = try json.try_decode<Portfolio>(text)
  if found.is_consistent() { found } else { none }
}

// Someone who writes a file by hand may give it a huge `next_id`, which would leave no room to add
// anything. A modest one is kept, so that a link to a deleted dam doesn't lead to a new one.
pub fn from_file(text: Str) -> Portfolio? {
  var found = try from_json(text)
  if found.next_id > max_id / 2 { found.next_id = (found.ids().max() else unsaved) + 1 }
  found
}

pub fn Portfolio.dam(self, id: Id) -> read Dam? { @dams.first_where(dam => dam.id == id) }

// Another tab may have deleted the dam.
fn Portfolio.position_of(self, id: Id) -> Size {
  @dams.find_where(dam => dam.id == id) else fail Refusal.gone
}

// Only a file that was written by hand comes anywhere near the last id.
fn new_id(edit next_id: Id) -> Id {
  if next_id == max_id { fail Refusal.out_of_ids }
  next_id += 1
  next_id - 1
}

pub fn Portfolio.save_dam(edit self, id: Id, name: Str, about: Str) {
  claim never panics

  if id == unsaved {
    dam = Dam { id: new_id(edit @next_id), name, about, modes: [], repairs: [] }
    @dams.push(dam)
  } else {
    at = @position_of(id)
    (@dams[at].name, @dams[at].about) = (name, about)
  }

  // Once someone names a dam of their own, the board can't be called made up.
  @is_example = false
}

pub fn Portfolio.remove_dam(edit self, id: Id) {
  claim never panics

  @dams.retain(dam => dam.id != id)
}

pub fn Portfolio.save_mode(edit self, dam: Id, mode: Mode) {
  claim never panics

  at = @position_of(dam)

  // The ids may run out partway, so none is taken until there are enough.
  var next_id: Id = @next_id
  if mode.id == unsaved {
    id = new_id(edit next_id)
    steps = with_ids(mode.steps, [], edit next_id)
    @dams[at].modes.push(Mode { ..mode, id, steps })
  } else {
    place = @dams[at].modes.find_where(it => it.id == mode.id) else fail Refusal.gone
    steps = with_ids(mode.steps, @dams[at].modes[place].steps, edit next_id)
    @dams[at].modes[place] = Mode { ..mode, steps }
  }

  @next_id = next_id
  drop_stray_cuts(edit @dams[at])
}

// A step that was there before keeps its id, and so the repairs that cut it.
fn with_ids(entered: [Step], known: [Step], edit next_id: Id) -> List<Step> {
  var steps = List<Step>()
  for step in entered {
    is_kept = known.any(it => it.id == step.id) and not steps.any(it => it.id == step.id)
    steps.push(Step { ..step, id: if is_kept { step.id } else { new_id(edit next_id) } })
  }

  steps
}

pub fn Portfolio.remove_mode(edit self, dam: Id, mode: Id) {
  claim never panics

  at = @position_of(dam)
  @dams[at].modes.retain(it => it.id != mode)
  drop_stray_cuts(edit @dams[at])
}

// Saving never moves a card. A new one is proposed, and any other stays where it is.
pub fn Portfolio.save_repair(edit self, dam: Id, repair: Repair) {
  claim never panics

  at = @position_of(dam)
  if repair.id == unsaved {
    id = new_id(edit @next_id)
    @dams[at].repairs.push(Repair { ..repair, id, stage: :proposed })
  } else {
    edit saved = @dams[at].repairs.first_where(it => it.id == repair.id) else fail Refusal.gone
    saved = Repair { ..repair, stage: saved.stage }
  }

  drop_stray_cuts(edit @dams[at])
}

pub fn Portfolio.remove_repair(edit self, dam: Id, repair: Id) {
  claim never panics

  at = @position_of(dam)
  @dams[at].repairs.retain(it => it.id != repair)
}

pub fn Portfolio.move_repair(edit self, dam: Id, repair: Id, to: Stage) {
  claim never panics

  at = @position_of(dam)
  stages.move_repair(edit @dams[at], repair, to)
}

fn step_ids(dam: Dam) -> List<Id> { dam.modes.flat_map(mode => mode.steps.map(step => step.id)) }

fn Portfolio.ids(self) -> List<Id> {
  @dams.flat_map(
    dam => step_ids(dam) + dam.modes.map(it => it.id) + dam.repairs.map(it => it.id) + [dam.id]
  )
}

fn drop_stray_cuts(edit dam: Dam) {
  steps = step_ids(dam)
  for edit repair in dam.repairs { repair.cuts.retain(cut => steps.has(cut.step)) }
}

// Everything has an id of its own, and a repair cuts only its own dam's steps, once each. The edits
// above keep this true, but a file may have been written by hand.
pub fn Portfolio.is_consistent(self) -> Bool {
  ids = @ids()
  @next_id > unsaved
    and are_distinct(ids)
    and ids.all(id => unsaved < id < @next_id)
    and @dams.all(has_sound_cuts)
}

fn has_sound_cuts(dam: Dam) -> Bool {
  steps = step_ids(dam)
  dam.repairs.all(repair => {
    cut_steps = repair.cuts.map(cut => cut.step)
    are_distinct(cut_steps) and cut_steps.all(step => steps.has(step))
  })
}

fn are_distinct(ids: [Id]) -> Bool { Set.of(ids).size == ids.size }
