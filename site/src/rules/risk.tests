import ./samples { alder, hundredths, repair, step }

test "a dam's risk is the sum of its chains, each times its score" {
  expect outlook(alder([]))?.today == hundredths(500)
}

test "a built repair lowers today's risk, a funded one only the forecast, and the rest neither" {
  repairs = [
    repair(10, :built, 1, step: 4, percent: 50),
    repair(11, :funded, 1, step: 6, percent: 90),
    repair(12, :studied, 1, step: 3, percent: 99),
    repair(13, :proposed, 1, step: 3, percent: 99),
  ]

  expect outlook(alder(repairs))
    == Outlook { unrepaired: hundredths(500), today: hundredths(300), forecast: hundredths(210) }
}

test "of two cuts to one step only the deeper counts, while cuts along a chain multiply" {
  half = Cut { step: 4, percent: 50 }
  expect risk_after(alder([]), [half, Cut { step: 4, percent: 75 }, half]) == hundredths(200)
  expect risk_after(alder([]), [half, Cut { step: 3, percent: 75 }]) == hundredths(150)
}

test "any gap leaves a dam unassessed" {
  var dam = alder([])
  match each(0..4) {
    0 => dam.modes.clear()
    1 => dam.modes[1].steps.clear()
    2 => dam.modes[1].score = none
    else => dam.modes[0].steps[1].estimate = none
  }

  expect outlook(dam) is none
}

test "a chain of tiny chances still has some risk" {
  mode = Mode { id: 1, name: "", score: 1, steps: [step(2, certain), step(3, certain)] }
  expect mode_risk(mode, []) == 1
}
