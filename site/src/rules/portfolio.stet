// Everything that the office keeps, and the ways that it can be edited.
import json { Json }
import ./board_file { Flaw, find_flaw }
import ./consistency { all_ids, are_consistent, has_step, step_ids, uses }
import ./dam { Cut, Dam, Dollars, Id, Identity, Mark, Mode, Repair, Stage, Step, max_id }
import ./refusal { Refusal }
import ./risk { deepest_cut, outlook }
import ./selection { funded, is_funded }
import ./stages { is_moved }

part proofs/portfolio

// The id of something that's still in a form. It gets its own when it's saved.
pub const unsaved: Id = 0

pub data Portfolio { budget: Dollars, dams: List<Dam>, next_id: Id }
pub Portfolio is Json { removed = ["is_example"] }

pub const blank = Portfolio { budget: 0, dams: [], next_id: 1 }

// Returns none for text that's damaged in any way.
pub fn from_json(text: Str) -> Portfolio? {
  claim if result is some(board) { board.is_sound() }

  found = try json.try_decode<Portfolio>(text)
  if found.is_consistent() { found } else { none }
}

// Someone who writes a file by hand may give it a huge `next_id`, which would leave no room to add
// anything. A modest one is kept, so that a link to a deleted dam doesn't lead to a new one.
pub fn from_file(text: Str) -> Portfolio fails Flaw {
  claim succeeds == (find_flaw(text) is none and from_json(text) is not none)
  claim if succeeds { result.is_sound() }
  claim if succeeds {
    from_json(text)?.dams == result.dams and from_json(text)?.budget == result.budget
  }

  if find_flaw(text) is some(flaw) { fail flaw }
  var found = from_json(text) else fail Flaw.damaged
  if found.next_id > max_id / 2 { found.next_id = (all_ids(found.dams).max() else unsaved) + 1 }
  found
}

// Undo and redo bring back another version, but not the ids that have been used since, so an old
// link or form can't lead to something newer. Only a file can leap over half of the ids, and taking
// that back mustn't leave the board without any.
pub fn Portfolio.restore(edit self, take version: Portfolio) {
  spec before = old self
  spec wanted = old version
  claim @dams == wanted.dams and @budget == wanted.budget
  claim if wanted.is_sound() { @is_sound() }
  claim @next_id >= before.next_id or before.next_id - wanted.next_id > max_id / 2

  if @next_id - version.next_id <= max_id / 2 { version.next_id = max(@next_id, version.next_id) }
  self = version
}

// With a new stamp, none of these dams can be taken for one that was on the board before.
pub fn Portfolio.with_stamp(self, stamp: Int?) -> Portfolio {
  claim result.budget == @budget and result.next_id == @next_id and result.dams.size == @dams.size
  claim every at, dam in @dams { result.dams[at] == Dam { ..dam, stamp } }

  Portfolio { ..self, dams: @dams.map(dam => Dam { ..dam, stamp }) }
}

// Whether two boards hold the same work, whatever their stamps and whichever ids they've used up.
pub fn Portfolio.reads_as(self, other: Portfolio) -> Bool {
  @budget == other.budget and @with_stamp(none).dams == other.with_stamp(none).dams
}

pub fn Portfolio.dam(self, id: Id) -> read Dam? { @dams.first_where(dam => dam.id == id) }

// For an id from a ranking, a plan or another figure of this same board, so its dam is there.
pub fn Portfolio.dam_name(self, id: Id) -> Text {
  @dam(id)?.name else panic("the dam is on the board")
}

// A dam that was seen earlier, as it is now.
pub fn Portfolio.latest(self, seen: Dam) -> read Dam? {
  @dams.first_where(it => it.identity() == seen.identity())
}

// Another tab may have deleted a dam, or opened a board that has another with its id.
pub fn Portfolio.why_missing(self, dam: Id) -> Refusal {
  if @dam(dam) is none { :gone } else { :replaced }
}

fn Portfolio.position_of(self, dam: Identity) -> Size {
  @dams.find_where(it => it.identity() == dam) else fail @why_missing(dam.id)
}

// Only a file that was written by hand comes anywhere near the last id.
fn new_id(edit next_id: Id) -> Id {
  if next_id == max_id { fail Refusal.out_of_ids }
  next_id += 1
  next_id - 1
}

pub fn Portfolio.save_dam(edit self, dam: Identity, name: Str, about: Str) {
  spec before = old self
  claim never panics
  claim if old @is_sound() { @is_sound() }
  claim succeeds
    == if dam.id == unsaved { before.next_id < max_id } else { place_of(before, dam) is not none }
  claim if fails { self == before } else { @budget == before.budget }

  // A new dam starts with no estimates, so it's unassessed.
  claim if succeeds and dam.id == unsaved {
    @dams
      == before.dams
        + [Dam { id: before.next_id, name, about, modes: [], repairs: [], stamp: dam.stamp }]
  }

  claim if succeeds and dam.id != unsaved and place_of(before, dam) is some(place) {
    @dams == before.dams.with_item_at(place, Dam { ..before.dams[place], name, about })
  }

  if dam.id == unsaved {
    id = new_id(edit @next_id)
    @dams.push(Dam { id, name, about, modes: [], repairs: [], stamp: dam.stamp })
  } else {
    at = @position_of(dam)
    (@dams[at].name, @dams[at].about) = (name, about)
  }
}

pub fn Portfolio.remove_dam(edit self, dam: Identity) {
  claim never panics
  claim if old @is_sound() { @is_sound() }
  claim @dams == (old @dams).filter(it => it.identity() != dam) and @budget == old @budget
  claim succeeds == (place_of(old self, dam) is not none)
  claim if fails { self == old self }

  _ = @position_of(dam)
  @dams.retain(it => it.identity() != dam)
}

pub fn Portfolio.save_mode(edit self, dam: Identity, mode: Mode) {
  spec before = old self
  claim never panics
  claim if old @is_sound() { @is_sound() }
  claim if fails { self == before }
  claim changes_only(dam, before, self) and moves_no_card(before, self)
  claim if place_of(before, dam) is none { fails }
  claim if succeeds and mode.id != unsaved and place_of(before, dam) is some(place) {
    before.dams[place].modes.any(it => it.id == mode.id)
  }

  // No gap is filled or dropped on the way, and the dam's other chains stay as they were.
  claim if succeeds and place_of(before, dam) is some(place) {
    has_saved(before.dams[place].modes, @dams[place].modes, mode)
  }

  at = @position_of(dam)

  // The ids may run out partway, so none is taken until there are enough.
  var next_id: Id = @next_id
  if mode.id == unsaved {
    id = new_id(edit next_id)
    steps = with_ids(mode.steps, [], edit next_id)
    @dams[at].modes.push(Mode { ..mode, id, steps })
  } else {
    place = @dams[at].modes.find_where(it => it.id == mode.id) else fail Refusal.gone
    steps = with_ids(mode.steps, @dams[at].modes[place].steps, edit next_id)
    @dams[at].modes[place] = Mode { ..mode, steps }
  }

  @next_id = next_id
  drop_stray_cuts(edit @dams[at])
}

// The chain takes the place of the one with its id, or else goes at the end.
spec fn has_saved(before: [Mode], after: [Mode], mode: Mode) -> Bool {
  at = if mode.id == unsaved {
    before.size
  } else {
    before.find_where(it => it.id == mode.id) else -1
  }

  after.size == max(before.size, at + 1)
    and (every other, was in before { other == at or after[other] == was })
    and after.get(at) is some(saved)
    and saved.name == mode.name
    and saved.score == mode.score
    and differ_only_in_ids(saved.steps, mode.steps)
}

spec fn differ_only_in_ids(saved: [Step], entered: [Step]) -> Bool {
  saved.size == entered.size
    and every at, step in entered { saved[at] == Step { ..step, id: saved[at].id } }
}

// A step that was there before keeps its id, and so the repairs that cut it.
fn with_ids(entered: [Step], known: [Step], edit next_id: Id) -> List<Step> {
  spec first = old next_id
  claim if succeeds { differ_only_in_ids(result, entered) }
  claim if succeeds {
    next_id >= first and every id: Id {
      result.count(it => it.id == id)
        <= known.count(it => it.id == id) + if first <= id < next_id { 1 } else { 0 }
    }
  }

  var steps = List<Step>()
  for step in entered {
    is_kept = known.any(it => it.id == step.id) and not steps.any(it => it.id == step.id)
    steps.push(Step { ..step, id: if is_kept { step.id } else { new_id(edit next_id) } })
  }

  steps
}

pub fn Portfolio.remove_mode(edit self, dam: Identity, mode: Id) {
  spec before = old self
  claim never panics
  claim if old @is_sound() { @is_sound() }
  claim if fails { self == before }
  claim changes_only(dam, before, self) and moves_no_card(before, self)
  claim if place_of(before, dam) is some(place) {
    succeeds == before.dams[place].modes.any(it => it.id == mode)
      and @dams[place].modes == before.dams[place].modes.filter(it => it.id != mode)
  } else {
    fails
  }

  at = @position_of(dam)
  if not @dams[at].modes.any(it => it.id == mode) { fail Refusal.gone }
  @dams[at].modes.retain(it => it.id != mode)
  drop_stray_cuts(edit @dams[at])
}

// Saving never moves or marks a card. A new one is proposed, and any other stays as it is.
pub fn Portfolio.save_repair(edit self, dam: Identity, repair: Repair) {
  spec before = old self
  claim never panics
  claim if old @is_sound() { @is_sound() }
  claim if fails { self == before }
  claim changes_only(dam, before, self) and moves_no_card(before, self)
  claim (repair.id != unsaved and has_reached(before, repair.id, :built))
    or every place, was in before.dams { outlook(@dams[place])?.today == outlook(was)?.today }
  claim (repair.id != unsaved and has_reached(before, repair.id, :funded))
    or every place, was in before.dams { outlook(@dams[place])?.forecast == outlook(was)?.forecast }

  claim succeeds
    == (place_of(before, dam) is some(place)
      and if repair.id == unsaved {
        before.next_id < max_id
      } else {
        any it in before.dams[place].repairs { it.id == repair.id }
      })

  at = @position_of(dam)
  cuts = cuts_that_fit(repair.cuts, step_ids(@dams[at]))
  if repair.id == unsaved {
    id = new_id(edit @next_id)
    @dams[at].repairs.push(Repair { ..repair, id, cuts, stage: :proposed, mark: none })
  } else {
    edit saved = @dams[at].repairs.first_where(it => it.id == repair.id) else fail Refusal.gone
    saved = Repair { ..repair, cuts, stage: saved.stage, mark: saved.mark }
  }

  proof risks_follow_stages(before.dams[at], @dams[at])
}

// The deepest cut to each of these steps. Another tab may have deleted a step since the form
// opened.
fn cuts_that_fit(cuts: [Cut], steps: [Id]) -> List<Cut> {
  claim result.all_distinct(cut => cut.step) and every cut in result { steps.has(cut.step) }

  var kept = List<Cut>()
  for cut in cuts {
    if not steps.has(cut.step) or kept.any(it => it.step == cut.step) { continue }
    if cut.percent == deepest_cut(cuts, cut.step) { kept.push(cut) }
  }

  kept
}

pub fn Portfolio.remove_repair(edit self, dam: Identity, repair: Id) {
  spec before = old self
  claim never panics
  claim if old @is_sound() { @is_sound() }
  claim if fails { self == before }
  claim changes_only(dam, before, self)
  claim has_reached(before, repair, :built)
    or every place, was in before.dams { outlook(@dams[place])?.today == outlook(was)?.today }
  claim has_reached(before, repair, :funded)
    or every place, was in before.dams { outlook(@dams[place])?.forecast == outlook(was)?.forecast }
  claim if place_of(before, dam) is some(place) {
    succeeds == before.dams[place].repairs.any(it => it.id == repair)
      and @dams[place].repairs == before.dams[place].repairs.filter(it => it.id != repair)
  } else {
    fails
  }

  at = @position_of(dam)
  if not @dams[at].repairs.any(it => it.id == repair) { fail Refusal.gone }
  @dams[at].repairs.retain(it => it.id != repair)
  proof risks_follow_stages(before.dams[at], @dams[at])
}

pub fn Portfolio.move_repair(edit self, dam: Identity, repair: Id, to: Stage) {
  spec before = old self
  claim never panics
  claim if old @is_sound() { @is_sound() }
  claim if fails { self == before }
  claim changes_only(dam, before, self)
  claim to == :built
    or has_reached(before, repair, :built)
    or every place, was in before.dams { outlook(@dams[place])?.today == outlook(was)?.today }
  claim to is :funded | :built
    or has_reached(before, repair, :funded)
    or every place, was in before.dams { outlook(@dams[place])?.forecast == outlook(was)?.forecast }
  claim if place_of(before, dam) is some(place)
      and before.dams[place].repairs.find_where(it => it.id == repair) is some(card) {
    succeeds == ((Int(before.dams[place].repairs[card].stage) - Int(to)).abs() == 1)
      and (fails or is_moved(before.dams[place], @dams[place], card, to))
  } else {
    fails
  }

  at = @position_of(dam)
  stages.move_repair(edit @dams[at], repair, to)
  proof risks_follow_stages(before.dams[at], @dams[at])
}

// A mark of none clears the one that's there.
pub fn Portfolio.mark_repair(edit self, dam: Identity, repair: Id, mark: Mark?) {
  spec before = old self
  claim never panics
  claim if old @is_sound() { @is_sound() }
  claim if fails { self == before }
  claim changes_only(dam, before, self)
  claim every place, was in before.dams {
    outlook(@dams[place])?.today == outlook(was)?.today
      and outlook(@dams[place])?.forecast == outlook(was)?.forecast
  }

  claim if place_of(before, dam) is some(place)
      and before.dams[place].repairs.find_where(it => it.id == repair) is some(card) {
    succeeds == before.dams[place].repairs[card].is_open()
      and (fails or is_marked(before.dams[place], @dams[place], card, mark))
  } else {
    fails
  }

  at = @position_of(dam)
  card = @dams[at].repairs.find_where(it => it.id == repair) else fail Refusal.gone
  if not @dams[at].repairs[card].is_open() { fail Refusal.is_committed }
  @dams[at].repairs[card].mark = mark
  proof risks_follow_stages(before.dams[at], @dams[at])
}

// The two are the same but for one open repair's mark.
spec fn is_marked(before: Dam, after: Dam, at: Int, mark: Mark?) -> Bool {
  before.repairs.get(at) is some(repair)
    and repair.is_open()
    and after == Dam { ..before, repairs: after.repairs }
    and after.repairs == before.repairs.with_item_at(at, Repair { ..repair, mark })
}

// Funds the studied repairs of a plan that was made for this board.
pub fn Portfolio.fund(edit self, picked: [Id]) {
  spec before = old self
  claim if old @is_sound() { @is_sound() }
  claim @budget == before.budget and @dams.size == before.dams.size
  claim every at, was in before.dams { is_funded(was, @dams[at], picked) }

  @dams = @dams.map(dam => funded(dam, picked))
  proof funding_keeps_ids(before.dams, @dams, picked)
}

spec fn place_of(board: Portfolio, dam: Identity) -> Int? {
  board.dams.find_where(it => it.identity() == dam)
}

// The budget and all the other dams are as they were.
spec fn changes_only(dam: Identity, before: Portfolio, after: Portfolio) -> Bool {
  after.budget == before.budget
    and after.dams.size == before.dams.size
    and every at, was in before.dams {
      after.dams[at].identity() == was.identity()
        and (was.identity() == dam or after.dams[at] == was)
    }
}

// Every card is still there, with the same stage and mark. A new one is proposed and unmarked.
spec fn moves_no_card(before: Portfolio, after: Portfolio) -> Bool {
  after.dams.size == before.dams.size and every at, was in before.dams {
    after.dams[at].repairs.size >= was.repairs.size and every card, now in after.dams[at].repairs {
      if was.repairs.get(card) is some(it) {
        now.id == it.id and now.stage == it.stage and now.mark == it.mark
      } else {
        now.stage == :proposed and now.mark is none
      }
    }
  }
}

spec fn has_reached(board: Portfolio, repair: Id, stage: Stage) -> Bool {
  any dam in board.dams {
    any it in dam.repairs { it.id == repair and Int(it.stage) >= Int(stage) }
  }
}

fn drop_stray_cuts(edit dam: Dam) {
  spec was = old dam
  claim dam == Dam { ..was, repairs: dam.repairs } and dam.repairs.size == was.repairs.size
  claim every at, it in dam.repairs {
    it == Repair { ..was.repairs[at], cuts: it.cuts }
      and it.cuts == was.repairs[at].cuts.filter(cut => has_step(was.modes, cut.step))
  }

  steps = step_ids(dam)
  for edit repair in dam.repairs { repair.cuts.retain(cut => steps.has(cut.step)) }
}

// The edits above keep this true, but a file may have been written by hand.
pub fn Portfolio.is_consistent(self) -> Bool {
  claim result == @is_sound()

  are_consistent(@dams, @next_id)
}

spec fn Portfolio.is_sound(self) -> Bool { consistency.is_sound(@dams, @next_id) }
