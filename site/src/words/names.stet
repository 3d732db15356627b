// Names a repair along with its dam, since many dams may have a repair of the same name.
import ../rules/credit { Credit }
import ../rules/portfolio { Portfolio }

pub fn full_name(board: Portfolio, credit: Credit) -> Text {
  "“{credit.repair.name}” ({board.dam_name(credit.dam)})"
}
