// Everything that the office keeps.
import json { Json }
import ./dam { Dam, Dollars, Id, Stage }
import ./stages { Refusal }

// Every dam, failure mode, step and repair has an id of its own, which is less than `next_id`.
pub data Portfolio { budget: Dollars, dams: List<Dam>, next_id: Id, is_example: Bool = false }
pub Portfolio is Json

pub fn Portfolio.dam(self, id: Id) -> read Dam? { @dams.first_where(dam => dam.id == id) }

// Another tab may have deleted the dam.
fn Portfolio.position_of(self, id: Id) -> Size {
  @dams.find_where(dam => dam.id == id) else fail Refusal.gone
}

pub fn Portfolio.move_repair(edit self, dam: Id, repair: Id, to: Stage) {
  at = @position_of(dam)
  stages.move_repair(edit @dams[at], repair, to)
}
