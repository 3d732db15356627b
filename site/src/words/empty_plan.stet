// Says why a plan has no repairs in it.
import ../rules/dam { Dam, Repair }
import ../rules/selection { is_optional }
import ./figures

// `dollars` is what's left to spend.
pub fn why_empty(dams: [Dam], dollars: Int, is_best: Bool) -> Text {
  open = dams.flat_map(dam => dam.repairs.filter(it => it.is_open()))
  optional = dams.flat_map(dam => dam.repairs.filter(it => is_optional(dam, it)))
  left = "the {figures.dollars(dollars)} that's left"

  if open.is_empty() { return "No repair is proposed or studied." }
  if optional.is_empty() {
    return "Every proposed or studied repair is {why_barred(open)}."
  }

  affordable = open.filter(it => it.cost <= dollars)
  if affordable.is_empty() { return "Nothing fits in {left}." }
  if optional.all(it => it.cost > dollars) {
    return "Every repair that fits in {left} is {why_barred(affordable)}."
  }

  if not is_best {
    return "Nothing was found that fits in {left} and lowers the forecast."
  }

  subject = if affordable.size < open.size {
    "Nothing that fits in {left}"
  } else {
    "Nothing that's proposed or studied"
  }

  barred = affordable.filter(it => not optional.has(it))
  if barred.is_empty() { return "{subject} would lower the forecast." }
  "{subject} would lower the forecast, leaving aside what's {why_barred(barred)}."
}

// For open repairs that a plan can't choose, none of which is required.
fn why_barred(repairs: [Repair]) -> Str {
  ruled_out = repairs.count(it => it.mark == :ruled_out)
  if ruled_out == repairs.size { return "ruled out" }
  if ruled_out == 0 { "on an unassessed dam" } else { "ruled out or on an unassessed dam" }
}
