// What a set of open repairs would cost, and the forecast that it would leave.
//
// A set is given by the ids that were *picked* for it. It has the required repairs whether they
// were picked or not, and picking one that isn't optional adds nothing, so no set breaks a mark.
import ./credit { fits_in_a_list }
import ./dam { Cut, Dam, Id, Repair }
import ./risk { Risk, outlook, risk_after }
import ./stages { at_stage }

// A plan is free to take this repair or leave it. An unassessed dam's has no benefit to weigh.
pub fn is_optional(dam: Dam, repair: Repair) -> Bool {
  repair.is_open() and repair.mark is none and dam.is_assessed()
}

pub fn is_taken(dam: Dam, repair: Repair, picked: [Id]) -> Bool {
  claim result == match repair.mark {
    some(:required) => true
    some(:ruled_out) => false
    none => repair.stage is :proposed | :studied and dam.is_assessed() and picked.has(repair.id)
  }

  repair.mark == :required or (picked.has(repair.id) and is_optional(dam, repair))
}

pub fn taken(dam: Dam, picked: [Id]) -> List<Repair> {
  dam.repairs.filter(repair => is_taken(dam, repair, picked))
}

pub spec fn cost_with(dam: Dam, picked: [Id]) -> Int {
  claim result >= 0

  dam.repairs.sum(repair => if is_taken(dam, repair, picked) { repair.cost } else { 0 })
}

pub fn cost_on(dam: Dam, picked: [Id]) -> Int {
  claim result == cost_with(dam, picked)

  dam.repairs.sum(repair => if is_taken(dam, repair, picked) { repair.cost } else { 0 })
}

// The cuts of the built and funded repairs, and of the set's.
pub spec fn cuts_with(dam: Dam, picked: [Id]) -> [Cut] {
  dam.repairs
    .filter(repair => not repair.is_open() or is_taken(dam, repair, picked))
    .flat_map(repair => repair.cuts)
}

// An unassessed dam is left out of every forecast, so it adds nothing to one.
pub spec fn risk_with(dam: Dam, picked: [Id]) -> Int {
  cuts = cuts_with(dam, picked)
  if dam.is_assessed() and fits_in_a_list(cuts) { risk_after(dam, cuts) } else { 0 }
}

// The same with no set at all, not even the required repairs.
pub spec fn risk_before(dam: Dam) -> Int {
  cuts = dam.repairs.filter(repair => not repair.is_open()).flat_map(repair => repair.cuts)
  if dam.is_assessed() and fits_in_a_list(cuts) { risk_after(dam, cuts) } else { 0 }
}

// That's the forecast that the other screens show.
pub proof fn risk_before_is_the_forecast(dam: Dam) {
  claim risk_before(dam) == (outlook(dam)?.forecast else 0)
}

pub fn risk_on(dam: Dam, picked: [Id]) -> Risk {
  claim result == risk_with(dam, picked)
  claim not dam.is_assessed() or fits_in_a_list(cuts_with(dam, picked))

  if not dam.is_assessed() { return 0 }

  counted = dam.repairs.filter(repair => not repair.is_open() or is_taken(dam, repair, picked))
  risk_after(dam, counted.flat_map(repair => repair.cuts))
}

// The dam as it would be if the set's were its only open repairs.
pub fn narrowed(dam: Dam, picked: [Id]) -> Dam {
  Dam {
    ..dam,
    repairs: dam.repairs.filter(repair => not repair.is_open() or is_taken(dam, repair, picked)),
  }
}

// The dam once the set's studied repairs are funded.
pub fn funded(dam: Dam, picked: [Id]) -> Dam {
  claim is_funded(dam, result, picked)

  repairs = dam.repairs.map(repair => {
    if repair.stage == :studied and is_taken(dam, repair, picked) {
      at_stage(repair, :funded)
    } else {
      repair
    }
  })

  Dam { ..dam, repairs }
}

// The two are the same, but that the set's studied repairs are funded and have no mark.
pub spec fn is_funded(before: Dam, after: Dam, picked: [Id]) -> Bool {
  after == Dam { ..before, repairs: after.repairs }
    and after.repairs.size == before.repairs.size
    and every at, repair in before.repairs {
      after.repairs[at]
        == if repair.stage == :studied and is_taken(before, repair, picked) {
          Repair { ..repair, stage: :funded, mark: none }
        } else {
          repair
        }
    }
}

// Funding leaves today's risk alone. If the whole set was studied, its forecast comes about.
pub proof fn funding_keeps_its_word(before: Dam, after: Dam, picked: [Id]) {
  require is_funded(before, after, picked)
  claim outlook(after)?.today == outlook(before)?.today
  claim if every repair in taken(before, picked) { repair.stage == :studied } {
    risk_before(after) == risk_with(before, picked)
  }

  stages.only_built_repairs_change_today(before, after)
  if every repair in taken(before, picked) { repair.stage == :studied } {
    funds_the_same_cuts(before, after, picked, before.repairs.size)
  }
}

proof fn funds_the_same_cuts(before: Dam, after: Dam, picked: [Id], count: Int) {
  require is_funded(before, after, picked) and 0 <= count <= before.repairs.size
  require every repair in before.repairs {
    not is_taken(before, repair, picked) or repair.stage == :studied
  }

  claim after.repairs[..count].filter(it => not it.is_open()).flat_map(it => it.cuts)
    == before.repairs[..count]
      .filter(it => not it.is_open() or is_taken(before, it, picked))
      .flat_map(it => it.cuts)

  if count > 0 { funds_the_same_cuts(before, after, picked, count - 1) }
}

pub fn without_marks(dams: [Dam]) -> List<Dam> {
  dams.map(dam => Dam {
    ..dam,
    repairs: dam.repairs.map(repair => Repair { ..repair, mark: none }),
  })
}
