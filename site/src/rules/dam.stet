// What engineers record about a dam: the ways that it might fail, and the repairs that could help.
import json { Json }
import ./estimate { Estimate }

pub const max_id = 1_000_000_000
pub const max_score = 1_000
pub const max_dollars = 100_000_000_000

pub type Id = Int where 0 <= it <= max_id
pub type Score = Int where 1 <= it <= max_score, "must be from 1 to 1,000"
pub type Dollars = Int where 0 <= it <= max_dollars, "must be from $0 to $100 billion"
pub type Cost = Int where 1 <= it <= max_dollars, "must be from $1 to $100 billion"

// No repair makes a step impossible, so a cut stops short of 100.
pub type CutPercent = Int where 1 <= it <= 99, "must be from 1 to 99"

// One link of a chain. The first has a chance per year, and each later one has a chance given that
// all those before it have happened.
pub data Step { key id: Id, name: Text, estimate: Estimate? }

// One way to fail, which happens only if every one of its steps does.
pub data Mode { key id: Id, name: Text, score: Score?, steps: List<Step> }

pub table Stage | label: Str {
  proposed      | "Proposed"
  studied       | "Studied"
  funded        | "Funded"
  built         | "Built"
}

// How much a repair lowers the chance of one step.
pub data Cut { step: Id, percent: CutPercent }

// What the plan has to do about a repair, whatever it's worth.
pub table Mark | label: Str {
  required     | "Required"
  ruled_out    | "Ruled out"
}

// A funded or built repair can't have a mark.
pub data Repair {
  key id: Id,
  name: Text,
  cost: Cost,
  stage: Stage,
  cuts: List<Cut>,
  mark: Mark? = none,
} where mark is none or stage is :proposed | :studied

// Every board counts its ids from the same start, so a dam is also given a random `stamp` when it
// comes onto one. Those that an earlier version stored have none.
pub data Dam {
  key id: Id,
  name: Text,
  about: Text,
  modes: List<Mode>,
  repairs: List<Repair>,
  stamp: Int? = none,
}

pub Dam is Json

// What tells a dam from every other, on this board or any that takes its place.
pub data Identity { id: Id, stamp: Int? = none }

pub fn Dam.identity(self) -> Identity {
  claim result.id == @id and result.stamp == @stamp

  Identity { id: @id, stamp: @stamp }
}

// A repair is open until money has been committed to it.
pub fn Repair.is_open(self) -> Bool {
  claim result == (Int(@stage) < Int(Stage.funded))

  @stage is :proposed | :studied
}

pub fn Mode.is_complete(self) -> Bool {
  @score is not none and not @steps.is_empty() and @steps.all(step => step.estimate is not none)
}

// A dam with no failure modes hasn't been found safe. Nobody has looked yet.
pub fn Dam.is_assessed(self) -> Bool {
  not @modes.is_empty() and @modes.all(mode => mode.is_complete())
}

pub fn Dam.repairs_that_cut(self, steps: [Id]) -> List<Repair> {
  @repairs.filter(repair => repair.cuts.any(cut => steps.has(cut.step)))
}
