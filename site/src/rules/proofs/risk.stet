// How a chain's rounded risk follows its exact one. Each induction takes off the last step.
part of risk

proof fn rounding_is_slight(score: Score, steps: [Step], cuts: [Cut]) {
  claim is_right_size(rounded_chain(score * one_point, steps, cuts), score, steps, cuts)

  if steps.last() is some(step) {
    earlier = steps[..steps.size - 1]
    rounding_is_slight(score, earlier, cuts)
    mul_monotonic(ways(earlier, cuts), all_ways(earlier), score)
    one_more_step(
      rounded_chain(score * one_point, earlier, cuts),
      score * one_point * ways(earlier, cuts),
      all_ways(earlier),
      rounding(score, earlier),
      score,
      exact_chance(step, cuts),
    )
  }
}

// Rounding a chance up adds at most `score` to the error, and rounding the product adds at most 1.
proof fn one_more_step(risk: Int, top: Int, bottom: Int, error: Int, score: Int, chance: Int) {
  require bottom >= 1 and error >= 0 and 1 <= chance <= 100 * certain
  require 0 <= top <= score * one_point * bottom
  require top <= risk * bottom <= top + error * bottom

  spec rounded = chance.ceil_div(100)
  spec next = (risk * rounded).ceil_div(certain)
  claim top * chance <= next * bottom * 100 * certain
  claim next * bottom * 100 * certain <= top * chance + (error + score + 1) * bottom * 100 * certain

  mul_monotonic(chance, 100 * rounded, top)
  mul_monotonic(top, risk * bottom, rounded)
  mul_monotonic(risk * rounded, next * certain, bottom)
  mul_monotonic(100 * rounded, chance + 100, top)
  mul_monotonic(rounded, certain, error * bottom)
}

proof fn chain_shrinks(loss: ModeRisk, steps: [Step], fewer: [Cut], more: [Cut]) {
  require is_covered(fewer, more)
  claim rounded_chain(loss, steps, more) <= rounded_chain(loss, steps, fewer)
  claim ways(steps, more) <= ways(steps, fewer)

  if steps.last() is some(step) {
    // More cuts can only deepen this step's, and so leave it no likelier.
    prove exact_chance(step, more) <= exact_chance(step, fewer)
    chain_shrinks(loss, steps[..steps.size - 1], fewer, more)
  }
}

// A deeper cut takes at least 1% off the exact chance.
proof fn ways_fall(steps: [Step], fewer: [Cut], more: [Cut], cut: Cut) {
  require more.has(cut) and any step in steps { step.id == cut.step }
  require every other in fewer {
    more.has(other) and (other.step != cut.step or other.percent < cut.percent)
  }

  claim 100 * ways(steps, more) <= 99 * ways(steps, fewer)

  (earlier, step) = (steps[..steps.size - 1], steps[steps.size - 1])
  if step.id == cut.step {
    prove 100 * exact_chance(step, more) <= 99 * exact_chance(step, fewer)
    chain_shrinks(1, earlier, fewer, more)
  } else {
    prove exact_chance(step, more) <= exact_chance(step, fewer)
    ways_fall(earlier, fewer, more, cut)
  }
}

proof fn chain_falls(score: Score, steps: [Step], fewer: [Cut], more: [Cut], cut: Cut) {
  require more.has(cut) and any step in steps { step.id == cut.step }
  require every other in fewer {
    more.has(other) and (other.step != cut.step or other.percent < cut.percent)
  }

  spec loss = score * one_point

  require rounded_chain(loss, steps, fewer) > 100 * rounding(score, steps)

  claim rounded_chain(loss, steps, more) < rounded_chain(loss, steps, fewer)

  ways_fall(steps, fewer, more, cut)
  rounding_is_slight(score, steps, fewer)
  rounding_is_slight(score, steps, more)

  // So the new risk is at most 99% of the old one, plus the rounding.
  prove (100 * rounded_chain(loss, steps, more)) * all_ways(steps)
    <= (99 * rounded_chain(loss, steps, fewer) + 100 * rounding(score, steps)) * all_ways(steps)
}
