// How a change has moved the repairs that were in the ranking both before and after it.
import ./credit { Credit }
import ./dam { Id }
import ./risk { Risk }

// `places` is negative for a fall.
pub data Shift { places: Int, value_before: Risk }

// Moving up into the place of a repair that has left doesn't count as a rise.
pub fn between(before: [Credit], after: [Credit]) -> Map<Id, Shift> {
  (earlier, later) = (also_in(before, after), also_in(after, before))
  var shifts = Map<Id, Shift>()
  for id, (was_at, value_before) in earlier {
    (is_at, value) = later.get(id) else continue
    if is_at != was_at or value != value_before {
      shifts[id] = Shift { places: was_at - is_at, value_before }
    }
  }

  shifts
}

// The position and the value of each repair, among those that the other ranking has too. Another
// board uses the same ids for other repairs, so their names have to match as well.
fn also_in(ranking: [Credit], other: [Credit]) -> Map<Id, (Int, Risk)> {
  shared = Set.of(other.map(credit => (credit.repair.id, credit.repair.name)))
  var found = Map<Id, (Int, Risk)>()
  for credit in ranking {
    (id, name) = (credit.repair.id, credit.repair.name)
    if shared.has((id, name)) { found[id] = (found.size, credit.value) }
  }

  found
}
