// Says what funded and built repairs have bought.
import ../rules/dam { Stage }
import ../rules/purchases { Purchase, Total }
import ./figures

pub const unknown_benefit = "Benefit unknown: its dam is unassessed"

pub fn on_card(purchase: Purchase) -> Text {
  (some(risk), some(value)) = (purchase.removes, purchase.value()) else return unknown_benefit
  verb = if purchase.repair.stage == :built { "Has removed" } else { "Will remove" }
  "{verb} {figures.points(risk)} points a year, or {figures.points(value)} per $1M"
}

pub fn in_heading(stage: Stage, total: Total) -> Text {
  verb = if stage == :built { "Removed" } else { "Will remove" }
  amount = total.removes.map(it => "{figures.points(it)} points a year") else "an unknown amount"
  "{verb} {amount}"
}

pub fn left_out(total: Total) -> Text {
  "Leaves out {total.unknown_count.with_noun("repair", "repairs")} of unknown benefit"
}
