// How the forecast would fall as money goes to the ranked repairs in turn.
import ./credit { Credit }
import ./risk { Risk }

pub data Stop { spent: Int, risk: Risk }

// There's a stop before the first repair, and one after each.
pub fn buy_down(forecast: Risk, ranking: [Credit]) -> List<Stop> {
  claim result.size == ranking.size + 1
  claim every at, stop in result {
    stop.spent == ranking[..at].sum(it => it.repair.cost)
      and stop.risk == forecast - ranking[..at].sum(it => it.benefit)
  }

  var stop = Stop { spent: 0, risk: forecast }
  var stops: List<Stop> = [stop]
  for credit in ranking {
    stop = Stop { spent: stop.spent + credit.repair.cost, risk: stop.risk - credit.benefit }
    stops.push(stop)
  }

  stops
}
