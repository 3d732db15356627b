import ./dam { Stage }
import ./samples { alder, hundredths, repair }

fn benefits(repairs: List<Repair>) -> List<(Id, Risk)> {
  credits(alder(repairs)).map(credit => (credit.repair.id, credit.benefit))
}

test "the second of two repairs to one step is credited only with its deeper cut" {
  repairs = [
    repair(10, :studied, 4_000_000, step: 4, percent: 75),
    repair(11, :studied, 1_000_000, step: 4, percent: 50),
  ]

  expect benefits(repairs) == [(11, hundredths(200)), (10, hundredths(100))]
  expect credits(alder(repairs)).map(it => it.value) == [hundredths(200), hundredths(25)]
}

test "a repair further along a chain works on what the first left" {
  repairs = [
    repair(10, :studied, 100, step: 3, percent: 75),
    repair(11, :proposed, 100, step: 4, percent: 50),
    repair(12, :proposed, 100, step: 6, percent: 60),
  ]

  expect benefits(repairs) == [(10, hundredths(300)), (12, hundredths(60)), (11, hundredths(50))]
}

test "a repair that's covered by a funded or a built one gets nothing" {
  repairs = [
    repair(10, each(Stage.funded, Stage.built), 900, step: 4, percent: 75),
    repair(11, :studied, 100, step: 4, percent: 50),
  ]

  expect benefits(repairs) == [(11, 0)]
}
