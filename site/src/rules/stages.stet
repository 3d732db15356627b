// How a repair's card moves, and what a move may do to its dam's risks.
import ./dam { Cut, Dam, Id, Mode, Repair, Stage }
import ./refusal { Refusal }
import ./risk {
  a_deeper_cut_lowers_risk, built_cuts, committed_cuts, makes_a_difference,
  more_cuts_never_add_risk, outlook,
}

pub table next_stage(stage: Stage) -> Stage? {
  :proposed => :studied
  :studied  => :funded
  :funded   => :built
  :built    => none
}

// A card can also go back, to correct a mistake or when funding is withdrawn.
pub fn previous_stage(stage: Stage) -> Stage? {
  Stage.all.first_where(other => next_stage(other) == stage)
}

// Moves a card by one stage, so nothing is funded unstudied or built unfunded.
pub fn move_repair(edit dam: Dam, id: Id, to: Stage) {
  spec before = old dam
  spec found = before.repairs.find_where(it => it.id == id)
  claim succeeds == (found is some(at) and (Int(before.repairs[at].stage) - Int(to)).abs() == 1)
  claim if fails { identical(dam, before) }
  claim if succeeds and found is some(at) { is_moved(before, dam, at, to) }

  position = dam.repairs.find_where(it => it.id == id) else fail Refusal.gone
  from = dam.repairs[position].stage
  if next_stage(from) != to and next_stage(to) != from { fail Refusal.skips_a_stage }
  dam.repairs[position] = at_stage(dam.repairs[position], to)
}

// Funding a repair clears its mark, and nothing remembers what that was.
pub fn at_stage(repair: Repair, stage: Stage) -> Repair {
  claim result.stage == stage
  claim result.mark == if result.is_open() { repair.mark } else { none }
  claim Repair { ..result, stage: repair.stage, mark: repair.mark } == repair

  Repair { ..repair, stage, mark: if stage is :funded | :built { none } else { repair.mark } }
}

// The two are the same but for one repair's stage, and the mark that funding clears.
pub spec fn is_moved(before: Dam, after: Dam, at: Int, to: Stage) -> Bool {
  after == Dam { ..before, repairs: after.repairs }
    and after.repairs.size == before.repairs.size
    and every other, repair in before.repairs {
      after.repairs[other] == if other == at { at_stage(repair, to) } else { repair }
    }
}

// Whatever happens to the repairs that aren't built, today's risk stays as it is.
pub proof fn only_built_repairs_change_today(a: Dam, b: Dam) {
  require a.modes == b.modes
  require every repair in a.repairs { repair.stage != :built or b.repairs.has(repair) }
  require every repair in b.repairs { repair.stage != :built or a.repairs.has(repair) }
  claim outlook(a)?.today == outlook(b)?.today

  if a.is_assessed() {
    more_cuts_never_add_risk(a, built_cuts(a), built_cuts(b))
    more_cuts_never_add_risk(a, built_cuts(b), built_cuts(a))
  }
}

// Whatever happens to the proposed and studied repairs, the forecast stays as it is.
pub proof fn open_repairs_never_change_the_forecast(a: Dam, b: Dam) {
  require a.modes == b.modes
  require every repair in a.repairs {
    repair.stage is :proposed | :studied or b.repairs.has(repair)
  }

  require every repair in b.repairs {
    repair.stage is :proposed | :studied or a.repairs.has(repair)
  }

  claim outlook(a)?.forecast == outlook(b)?.forecast

  if a.is_assessed() {
    more_cuts_never_add_risk(a, committed_cuts(a), committed_cuts(b))
    more_cuts_never_add_risk(a, committed_cuts(b), committed_cuts(a))
  }
}

// The forecast is a promise: once all that's funded has been built, it's today's risk.
pub proof fn the_forecast_comes_true(now: Dam, later: Dam) {
  require later.modes == now.modes and later.repairs.size == now.repairs.size
  require every at, repair in now.repairs {
    later.repairs[at]
      == if repair.stage == :funded { Repair { ..repair, stage: :built } } else { repair }
  }

  claim outlook(later)?.today == outlook(now)?.forecast

  if now.is_assessed() {
    more_cuts_never_add_risk(now, committed_cuts(now), built_cuts(later))
    more_cuts_never_add_risk(now, built_cuts(later), committed_cuts(now))
  }
}

pub proof fn building_lowers_today(before: Dam, after: Dam, at: Size, cut: Cut, mode: Mode) {
  require before.is_assessed() and at < before.repairs.size and is_moved(before, after, at, :built)
  require before.repairs[at].cuts.has(cut) and before.modes.has(mode)
  require makes_a_difference(cut, mode, built_cuts(before))
  claim outlook(before) is some(was) and outlook(after) is some(now) and now.today < was.today

  a_deeper_cut_lowers_risk(before, built_cuts(before), built_cuts(after), cut, mode)
}

pub proof fn funding_lowers_the_forecast(before: Dam, after: Dam, at: Size, cut: Cut, mode: Mode) {
  require before.is_assessed() and at < before.repairs.size and is_moved(before, after, at, :funded)
  require before.repairs[at].cuts.has(cut) and before.modes.has(mode)
  require makes_a_difference(cut, mode, committed_cuts(before))
  claim outlook(before) is some(was) and outlook(after) is some(now) and now.forecast < was.forecast

  a_deeper_cut_lowers_risk(before, committed_cuts(before), committed_cuts(after), cut, mode)
}
