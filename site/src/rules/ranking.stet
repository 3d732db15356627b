// Puts the whole state's dams and repairs in order.
import ./credit {
  Credit, beats, credits, cuts_through, fits_in_a_list, is_in_turn, is_measured, gain, worth,
}
import ./dam { Cut, Dam, Id }
import ./risk { Outlook, committed_cuts, outlook, risk_after }

part proofs/ranking

// The open repairs, with the best buy first. A repair only ever changes the worth of others on its
// own dam, so each dam's credits can be worked out alone. Ties stay in the order of the dams.
pub fn rank_repairs(dams: [Dam]) -> List<Credit> {
  claim is_permutation(result, dams.flat_map(dam => credits(dam)))
  claim every at in 1..result.size { result[at - 1].priority >= result[at].priority }
  claim every credit in result { credit.priority <= credit.value }
  claim every credit in result {
    any dam in dams { dam.id == credit.dam and dam.is_assessed() }
  }

  // Each benefit takes the dam's earlier repairs as done, so they have to stay above it.
  claim if dams.all_distinct(dam => dam.id) {
    every dam in dams { of_dam(result, dam.id) == credits(dam) }
  }

  claim if dams.all_distinct(dam => dam.id) { ties_follow(result, dams) }

  by_dam = dams.map(dam => credits(dam))
  ranking = merge(by_dam)
  proof merging_keeps_order(dams, by_dam, ranking)
  ranking
}

spec fn position(dams: [Dam], id: Id) -> Int { dams.find_where(it => it.id == id) else dams.size }

spec fn ties_follow(ranking: [Credit], dams: [Dam]) -> Bool {
  every j in 0..ranking.size {
    every i in 0..j {
      if ranking[i].priority == ranking[j].priority {
        position(dams, ranking[i].dam) <= position(dams, ranking[j].dam)
      }
    }
  }
}

pub spec fn of_dam(ranking: [Credit], dam: Id) -> [Credit] { ranking.filter(it => it.dam == dam) }

pub fn merge(by_dam: [List<Credit>]) -> List<Credit> {
  by_dam.flat_map(given => given).sorted_by(credit => -credit.priority)
}

// The cuts that a dam has once the top of a ranking is done.
spec fn cuts_after(top: [Credit], dam: Dam) -> [Cut] {
  cuts_through(committed_cuts(dam), of_dam(top, dam.id))
}

// A benefit takes as done all the repairs above it, and no open repair below it.
pub proof fn each_benefit_follows_those_above(dams: [Dam], ranking: [Credit], dam: Dam, at: Size) {
  require dams.all_distinct(it => it.id) and ranking == rank_repairs(dams)
  require dams.has(dam) and at < ranking.size and ranking[at].dam == dam.id
  claim dam.is_assessed()
    and ranking[at].benefit == gain(dam, cuts_after(ranking[..at], dam), ranking[at].repair)

  splits_at(ranking, at, dam.id)
  turn = of_dam(ranking[..at], dam.id).size
  prove credits(dam)[turn] == ranking[at]
  prove is_measured(dam, committed_cuts(dam), credits(dam), turn)
}

// No repair further down, on any dam, would have been a better buy in its place.
pub proof fn each_place_has_the_best_buy(
  dams: [Dam],
  ranking: [Credit],
  dam: Dam,
  at: Size,
  later: Size,
) {
  require dams.all_distinct(it => it.id) and ranking == rank_repairs(dams)
  require dams.has(dam) and at <= later < ranking.size and ranking[later].dam == dam.id

  spec rival = ranking[later].repair
  claim dam.is_assessed() and worth(dam, cuts_after(ranking[..at], dam), rival) <= ranking[at].value

  splits_at(ranking, at, dam.id)
  given = credits(dam)
  turn = of_dam(ranking[..at], dam.id).size
  prove given[turn..].has(ranking[later])
  prove beats(dam, committed_cuts(dam), given, turn, rival)
  next_in_turn_is_no_better(dams, ranking, dam, at)
}

// Wherever the money runs out, the benefits above the line add up to what those repairs remove.
pub proof fn the_top_delivers_its_benefits(dams: [Dam], ranking: [Credit], dam: Dam, line: Size) {
  require dams.all_distinct(it => it.id) and ranking == rank_repairs(dams)
  require dams.has(dam) and dam.is_assessed() and line <= ranking.size

  spec paid = of_dam(ranking[..line], dam.id)
  claim fits_in_a_list(cuts_through(committed_cuts(dam), paid))
    and paid.sum(it => it.benefit)
      == risk_after(dam, committed_cuts(dam))
        - risk_after(dam, cuts_through(committed_cuts(dam), paid))

  splits_at(ranking, line, dam.id)
  benefits_add_up(dam, credits(dam), paid.size)
}

pub data RatedDam { dam: Dam, risks: Outlook }

// Every dam is in one list or the other, and only those that are assessed have a place in an order.
pub data Register { rated: List<RatedDam>, unassessed: List<Dam> }

pub fn rank_dams(dams: [Dam]) -> Register {
  claim result.unassessed == dams.filter(dam => not dam.is_assessed())
  claim is_permutation(result.rated.map(it => it.dam), dams.filter(dam => dam.is_assessed()))
  claim every it in result.rated { outlook(it.dam) == it.risks }
  claim every at in 1..result.rated.size {
    result.rated[at - 1].risks.today >= result.rated[at].risks.today
  }

  var rated = List<RatedDam>(), unassessed = List<Dam>()
  for dam in dams {
    if outlook(dam) is some(risks) {
      rated.push(RatedDam { dam, risks })
    } else {
      unassessed.push(dam)
    }
  }

  rated.sort_by(it => -it.risks.today)
  Register { rated, unassessed }
}

// The risk of the assessed dams together. With none of them there's no figure, and not a zero.
pub fn Register.total(self) -> Outlook? {
  claim (result is none) == @rated.is_empty()
  claim if result is some(total) {
    total.today == @rated.sum(it => it.risks.today)
      and total.forecast == @rated.sum(it => it.risks.forecast)
  }

  if @rated.is_empty() { return none }

  Outlook {
    unrepaired: @rated.sum(it => it.risks.unrepaired),
    today: @rated.sum(it => it.risks.today),
    forecast: @rated.sum(it => it.risks.forecast),
  }
}

// The cost of every funded or built repair, on unassessed dams too.
pub fn committed_dollars(dams: [Dam]) -> Int {
  claim result
    == dams.sum(dam => dam.repairs.filter(it => it.stage is :funded | :built).sum(it => it.cost))

  dams.sum(dam => dam.repairs.sum(repair => if repair.is_open() { 0 } else { repair.cost }))
}

// How many repairs from the top some money pays for. It never skips one to reach a cheaper one,
// since each benefit takes those above it as done, and it stops at any that would add nothing.
pub fn funding_line(ranking: [Credit], dollars: Int) -> Size {
  claim result <= ranking.size
  claim result == 0 or cost_of(ranking[..result]) <= dollars
  claim every credit in ranking[..result] { credit.benefit > 0 }
  claim result == ranking.size
    or ranking[result].benefit <= 0
    or cost_of(ranking[..result + 1]) > dollars

  var spent = 0
  for at, credit in ranking {
    spent += credit.repair.cost
    if spent > dollars or credit.benefit <= 0 { return at }
  }

  ranking.size
}

spec fn cost_of(ranking: [Credit]) -> Int { ranking.sum(credit => credit.repair.cost) }
