import ./dam { Cut }
import ./estimate { Confidence, certain }
import ./samples { alder, birch, repair, step }

// Per $100, repair 10 buys 2 points, 12 buys 1.5, 11 buys 0.9 and 13 buys 0.015.
fn dams_with(confidences: [Confidence; 4]) -> List<Dam> {
  var first = alder([
    repair(10, :studied, 100, step: 4, percent: 50),
    repair(11, :studied, 100, step: 6, percent: 90),
  ])
  var second = birch([
    repair(12, :studied, 100, step: 9, percent: 50),
    repair(13, :studied, 2000, step: 9, percent: 60),
  ])
  first.modes[0].steps = [step(3, 100, confidences[0]), step(4, 2, confidences[1])]
  first.modes[1].steps = [step(6, 500, confidences[2])]
  second.modes[0].steps = [step(9, 100, confidences[3])]
  [first, second]
}

test "firm estimates move nothing" { expect find_doubts(dams_with([:firm; 4])).is_empty() }

test "a repair rests on an estimate that changes its worth, and its neighbors are only passed" {
  found = sways(find_doubts(dams_with([:firm, :firm, :shaky, :firm])))

  // At three times the chance, repair 11 buys 2.7 and comes first. At a third it stays third.
  expect found.get(11) == Sway { best: 1, worst: 3, rests_on: 6 }
  expect found.get(10) == Sway { best: 1, worst: 2 }
  expect found.get(12) == Sway { best: 2, worst: 3 }
  expect found.get(13) is none
}

test "a repair rests on the estimate that moves it farthest" {
  var dams = dams_with([:shaky, :very_shaky, :firm, :firm])
  dams[0].repairs[1].cost = 200

  // Repair 11 now buys 0.45, so 10 stays above it at a third, and falls below it at a tenth.
  expect find_doubts(dams).map(it => (it.step, it.farthest_move())) == [(4, 2), (3, 1)]
  expect sways(find_doubts(dams)).get(10) == Sway { best: 1, worst: 3, rests_on: 4 }
}

test "a chance is never tried above certainty" {
  expect trial(dams_with([:firm, :very_shaky, :firm, :firm]), 4, :higher)[0].benefit
    == samples.hundredths(400)
}

test "each range is just what ranking every trial afresh gives" (confidences: [Confidence; 4]) {
  dams = dams_with(confidences)
  steps: List<Id> = [3, 4, 6, 9]
  trials = steps.flat_map(id => End.all.map(end => trial(dams, id, end))) + [rank_repairs(dams)]
  found = sways(find_doubts(dams))

  for credit in rank_repairs(dams) {
    id = credit.repair.id
    places =
      trials.filter_map(tried => tried.find_where(it => it.repair.id == id)).map(at => at + 1)
    if found.get(id) is some(sway) {
      expect (some(sway.best), some(sway.worst)) == (places.min(), places.max())
    } else {
      expect places.min() == places.max()
    }
  }
}

// The trials as README.md gives them, with none of the code that moves an estimate.
fn plain_trials(dams: List<Dam>) -> List<(Id, List<Credit>)> {
  var trials = List<(Id, List<Credit>)>()
  for d, dam in dams {
    for m, mode in dam.modes {
      for s, link in mode.steps {
        guess = link.estimate else continue
        times = match guess.confidence {
          :firm => continue
          :shaky => 3.0
          :very_shaky => 10.0
        }

        for chance in [(F64(guess.chance) / times).ceil(), F64(guess.chance) * times] {
          var tried = copy dams
          tried[d].modes[m].steps[s].estimate = Estimate {
            chance: chance.to_int_clamped(1, certain),
          }

          trials.push((link.id, rank_repairs(tried)))
        }
      }
    }
  }

  trials
}

type Price = Int where 1 <= it <= 12

test "every label is what plain trials give" (
  confidences: [Confidence; 4],
  prices: [Price; 4],
  has_gap: Bool,
) {
  var dams = dams_with(confidences)
  for at, price in prices { dams[at / 2].repairs[at % 2].cost = price * 100 }
  dams[0].repairs[1].cuts.push(Cut { step: 3, percent: 20 })
  if has_gap { dams[1].modes[0].score = none }
  (trials, found) = (plain_trials(dams), sways(find_doubts(dams)))

  for usual, credit in rank_repairs(dams) {
    var best = usual, worst = usual, causes = List<(Id, Int)>()
    for (link, tried) in trials {
      at = tried.find_where(it => it.repair == credit.repair) else panic("it has been ranked")
      (best, worst) = (min(best, at), max(worst, at))
      if at != usual and tried[at].value != credit.value { causes.push((link, (at - usual).abs())) }
    }

    expect found.has(credit.repair.id) == (best < worst)
    sway = found.get(credit.repair.id) else continue
    expect (sway.best, sway.worst) == (best + 1, worst + 1)
    expect (sway.rests_on is none) == causes.is_empty()
    if sway.rests_on is some(link) {
      expect causes.has((link, causes.map(it => it.1).max() else 0))
    }
  }
}

test "an estimate is tried at 3 or 10 times lower and higher, and never at zero" {
  (confidence, chance, ends) = each(
    (Confidence.firm, 600, [600, 600]),
    (:shaky, 600, [200, 1800]),
    (:very_shaky, 600, [60, 6000]),
    (:very_shaky, 1, [1, 10]),
  )
  expect End.all.map(end => Int(Estimate { chance, confidence }.at(end))) == ends
}
