// Says what funded and built repairs have bought.
import ../rules/purchases { Purchase }
import ./figures

pub const unknown_benefit = "Benefit unknown: its dam is unassessed"

pub fn on_card(purchase: Purchase) -> Text {
  (some(risk), some(value)) = (purchase.removes, purchase.value()) else return unknown_benefit
  verb = if purchase.repair.stage == :built { "Has removed" } else { "Will remove" }
  "{verb} {figures.points(risk)} points a year, or {figures.points(value)} per $1M"
}
