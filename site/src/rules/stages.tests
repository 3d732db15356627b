import ./samples { alder, hundredths, repair }

test "a card's way forward lowers the forecast first, and today's risk last" {
  var dam = alder([repair(10, :proposed, 100, step: 4, percent: 50)])
  for (stage, today, forecast) in [
    (Stage.studied, 500, 500),
    (:funded, 500, 300),
    (:built, 300, 300),
  ] {
    move_repair(edit dam, 10, stage)
    expect outlook(dam)?.today == hundredths(today)
    expect outlook(dam)?.forecast == hundredths(forecast)
  }
}

test "a card can't skip a stage, and can go back by one" {
  var dam = alder([repair(10, :studied, 100, step: 4, percent: 50)])
  expect move_repair(edit dam, 10, :built) fails Refusal.skips_a_stage
  expect move_repair(edit dam, 99, :funded) fails Refusal.gone
  move_repair(edit dam, 10, :proposed)
  expect move_repair(edit dam, 10, :funded) fails Refusal.skips_a_stage
}

expect Stage.all.map(previous_stage) == [none, some(:proposed), some(:studied), some(:funded)]
