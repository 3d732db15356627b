// Puts the whole state's dams and repairs in order.
import ./credit { Credit, credits }
import ./dam { Dam }
import ./risk { Outlook, outlook }

// The open repairs, with the best buy first. A repair only ever changes the worth of others on its
// own dam, so each dam's credits can be worked out alone. Ties stay in the order of the dams.
pub fn rank_repairs(dams: [Dam]) -> List<Credit> {
  claim is_permutation(result, dams.flat_map(dam => credits(dam)))
  claim every at in 1..result.size { result[at - 1].priority >= result[at].priority }
  claim every credit in result {
    any dam in dams { dam.id == credit.dam and dam.is_assessed() }
  }

  merge(dams.map(dam => credits(dam)))
}

pub fn merge(by_dam: [List<Credit>]) -> List<Credit> {
  by_dam.flat_map(given => given).sorted_by(credit => -credit.priority)
}

pub data RatedDam { dam: Dam, risks: Outlook }

// Every dam is in one list or the other, and only those that are assessed have a place in an order.
pub data Register { rated: List<RatedDam>, unassessed: List<Dam> }

pub fn rank_dams(dams: [Dam]) -> Register {
  claim result.unassessed == dams.filter(dam => not dam.is_assessed())
  claim is_permutation(result.rated.map(it => it.dam), dams.filter(dam => dam.is_assessed()))
  claim every it in result.rated { outlook(it.dam) == it.risks }
  claim every at in 1..result.rated.size {
    result.rated[at - 1].risks.today >= result.rated[at].risks.today
  }

  var rated = List<RatedDam>(), unassessed = List<Dam>()
  for dam in dams {
    if outlook(dam) is some(risks) {
      rated.push(RatedDam { dam, risks })
    } else {
      unassessed.push(dam)
    }
  }

  rated.sort_by(it => -it.risks.today)
  Register { rated, unassessed }
}

// The risk of the assessed dams together. With none of them there's no figure, and not a zero.
pub fn Register.total(self) -> Outlook? {
  if @rated.is_empty() { return none }

  Outlook {
    unrepaired: @rated.sum(it => it.risks.unrepaired),
    today: @rated.sum(it => it.risks.today),
    forecast: @rated.sum(it => it.risks.forecast),
  }
}

// The cost of every funded or built repair, on unassessed dams too.
pub fn committed_dollars(dams: [Dam]) -> Int {
  dams.sum(dam => dam.repairs.sum(repair => if repair.is_open() { 0 } else { repair.cost }))
}

// How many repairs from the top some money pays for. It never skips one to reach a cheaper one,
// since each benefit takes those above it as done, and it stops at any that would add nothing.
pub fn funding_line(ranking: [Credit], dollars: Int) -> Size {
  claim result <= ranking.size
  claim result == 0 or cost_of(ranking[..result]) <= dollars
  claim every credit in ranking[..result] { credit.benefit > 0 }
  claim result == ranking.size
    or ranking[result].benefit <= 0
    or cost_of(ranking[..result + 1]) > dollars

  var spent = 0
  for at, credit in ranking {
    spent += credit.repair.cost
    if spent > dollars or credit.benefit <= 0 { return at }
  }

  ranking.size
}

spec fn cost_of(ranking: [Credit]) -> Int { ranking.sum(credit => credit.repair.cost) }
