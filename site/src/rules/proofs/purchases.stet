// Why the figures at each stage add up to the fall in the dam's risk.
part of purchases

proof fn stages_stay_apart(built: [Purchase], funded: [Purchase]) {
  require every it in built { it.repair.stage == :built }
  require every it in funded { it.repair.stage == :funded }
  claim purchases_at(built + funded, :built) == built
    and purchases_at(built + funded, :funded) == funded

  filter_all(built, it => it.repair.stage == :built)
  filter_none(funded, it => it.repair.stage == :built)
  filter_none(built, it => it.repair.stage == :funded)
  filter_all(funded, it => it.repair.stage == :funded)
}

// `all` has the cuts that were `made` and those of the stage's repairs, in any order.
proof fn order_leaves_the_same_risk(
  dam: Dam,
  stage: Stage,
  made: [Cut],
  given: [Credit],
  all: [Cut],
) {
  spec through = cuts_through(made, given)

  require dam.is_assessed() and fits_in_a_list(through) and fits_in_a_list(all)
  require is_permutation(given.map(it => it.repair), dam.repairs.filter(it => it.stage == stage))
  require every cut: Cut {
    all.has(cut)
      == (made.has(cut) or any it in dam.repairs { it.stage == stage and it.cuts.has(cut) })
  }

  claim risk_after(dam, through) == risk_after(dam, all)

  prove every it in given { dam.repairs.has(it.repair) and it.repair.stage == stage }
  prove every cut in all { through.has(cut) }
  more_cuts_never_add_risk(dam, through, all)
  more_cuts_never_add_risk(dam, all, through)
}
