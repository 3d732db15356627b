test "opening a form and saving it changes nothing" (score: Score?, estimates: List<Estimate?>) {
  var mode = Mode { id: 1, name: "Flood", score, steps: [] }
  for at, estimate in estimates { mode.steps.push(Step { id: at + 2, name: "Rain", estimate }) }
  expect draft_of(mode).read() == mode
}
