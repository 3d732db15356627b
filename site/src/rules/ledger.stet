// Accounts for all of a dam's risk: who removes each part of it, and what nobody does.
import ./credit { credits }
import ./dam { Dam }
import ./risk { Risk, outlook }

pub type Layer = built | funded | open | left

pub data Line { layer: Layer, name: Text, amount: Risk }

// An unassessed dam has no lines.
pub fn ledger(dam: Dam) -> List<Line> {
  claim every line in result { line.amount >= 0 }
  claim if outlook(dam) is some(risks) { result.sum(line => line.amount) == risks.unrepaired }

  // However many repairs there are, they're never credited with all the risk, or with more.
  claim if dam.is_assessed() {
    result.last() is some(line) and line.layer == :left and line.amount > 0
  }

  risks = outlook(dam) else return []
  given = credits(dam)

  var lines: List<Line> = [
    Line {
      layer: :built,
      name: "Removed by built repairs",
      amount: risks.unrepaired - risks.today,
    },
    Line {
      layer: :funded,
      name: "Funded, but not yet built",
      amount: risks.today - risks.forecast,
    },
  ]
  lines.append(given.map(it => Line { layer: :open, name: it.repair.name, amount: it.benefit }))
  left = risks.forecast - given.sum(it => it.benefit)
  lines.push(Line { layer: :left, name: "Left after every repair", amount: left })
  lines
}
