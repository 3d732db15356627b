// Why sorting all the credits together leaves each dam's in their order.
part of ranking

proof fn only_its_own(by_dam: [List<Credit>], at: Int, dam: Id) {
  require every other, given in by_dam {
    every credit in given { (credit.dam == dam) == (other == at) }
  }

  claim of_dam(by_dam.flat_map(given => given), dam)
    == if 0 <= at < by_dam.size { by_dam[at] } else { [] }

  if by_dam.last() is some(last) {
    rest = by_dam[..by_dam.size - 1]
    only_its_own(rest, at, dam)
    filter_join(rest.flat_map(given => given), last, it => it.dam == dam)
    if at == rest.size {
      filter_all(last, it => it.dam == dam)
    } else {
      filter_none(last, it => it.dam == dam)
    }
  }
}

proof fn sorting_keeps_turns(ranking: [Credit], all: [Credit], dam: Id) {
  require keeps_ties(ranking, all, (a, b) => -a.priority < -b.priority)
  require is_sorted(ranking)
  require every at in 0..of_dam(all, dam).size { is_in_turn(of_dam(all, dam), at) }
  claim of_dam(ranking, dam) == of_dam(all, dam)

  given = of_dam(all, dam)
  priorities_fall(given)
  turns_rise_in_filter(all, dam)
  prove every j in 0..ranking.size {
    every i in 0..j {
      if ranking[i].dam == dam and ranking[j].dam == dam { ranking[i].turn < ranking[j].turn }
    }
  } by {
    tied_items_kept_order(ranking, all, i, j, (a, b) => -a.priority < -b.priority)
    prove given.has(ranking[i]) and given.has(ranking[j])
  }

  turns_rise_in_filter(ranking, dam)
  permutation_filter(ranking, all, it => it.dam == dam)
  permutation_sorted(of_dam(ranking, dam), given, (a, b) => a.turn < b.turn)
}

proof fn priorities_fall(given: [Credit]) {
  require every at in 0..given.size { is_in_turn(given, at) }
  claim is_sorted(given)
}

spec fn turns_rise(ranking: [Credit], dam: Id) -> Bool {
  every j in 0..ranking.size {
    every i in 0..j {
      if ranking[i].dam == dam and ranking[j].dam == dam { ranking[i].turn < ranking[j].turn }
    }
  }
}

proof fn turns_rise_in_filter(ranking: [Credit], dam: Id) {
  claim turns_rise(ranking, dam) == turns_rise(of_dam(ranking, dam), dam)

  if ranking.size > 0 { turns_rise_in_filter(ranking[..ranking.size - 1], dam) }
}

proof fn splits_at(ranking: [Credit], at: Int, dam: Id) {
  require 0 <= at <= ranking.size

  spec above = of_dam(ranking[..at], dam)
  claim of_dam(ranking, dam) == above + of_dam(ranking[at..], dam)
  claim of_dam(ranking, dam)[..above.size] == above
}

proof fn benefits_add_up(dam: Dam, given: [Credit], count: Int) {
  require dam.is_assessed() and 0 <= count <= given.size
  require every at in 0..given.size { is_measured(dam, committed_cuts(dam), given, at) }
  claim fits_in_a_list(cuts_through(committed_cuts(dam), given[..count]))
    and given[..count].sum(it => it.benefit)
      == risk_after(dam, committed_cuts(dam))
        - risk_after(dam, cuts_through(committed_cuts(dam), given[..count]))

  if count > 0 { benefits_add_up(dam, given, count - 1) }
}

proof fn merging_keeps_order(dams: [Dam], by_dam: [List<Credit>], ranking: [Credit]) {
  spec all = by_dam.flat_map(given => given)

  require by_dam.size == dams.size
  require every at, given in by_dam {
    every turn, credit in given { credit.dam == dams[at].id and is_in_turn(given, turn) }
  }

  require is_sorted(ranking) and keeps_ties(ranking, all, (a, b) => -a.priority < -b.priority)

  claim if dams.all_distinct(dam => dam.id) {
    ties_follow(ranking, dams) and every at, dam in dams { of_dam(ranking, dam.id) == by_dam[at] }
  }

  if dams.all_distinct(dam => dam.id) {
    prove every at in 0..dams.size { of_dam(ranking, dams[at].id) == by_dam[at] } by {
      only_its_own(by_dam, at, dams[at].id)
      sorting_keeps_turns(ranking, all, dams[at].id)
    }

    joined_in_order(dams, by_dam)
  }
}

proof fn joined_in_order(dams: [Dam], by_dam: [List<Credit>]) {
  require every at, given in by_dam {
    every credit in given { position(dams, credit.dam) == at }
  }

  spec all = by_dam.flat_map(given => given)
  claim every credit in all { position(dams, credit.dam) < by_dam.size }
  claim every j in 0..all.size {
    every i in 0..j { position(dams, all[i].dam) <= position(dams, all[j].dam) }
  }

  if by_dam.size > 0 { joined_in_order(dams, by_dam[..by_dam.size - 1]) }
}

spec fn is_sorted(ranking: [Credit]) -> Bool {
  every j in 0..ranking.size {
    every i in 0..j { ranking[i].priority >= ranking[j].priority }
  }
}

// A repair that's worth more than its priority ties with the one before it on its dam, and no other
// dam's repair can come between those two.
proof fn next_in_turn_is_no_better(dams: [Dam], ranking: [Credit], dam: Dam, at: Int) {
  require dams.has(dam) and 0 <= at < ranking.size

  spec given = of_dam(ranking, dam.id)
  spec turn = of_dam(ranking[..at], dam.id).size

  require is_sorted(ranking) and ties_follow(ranking, dams)
  require ranking[at].priority <= ranking[at].value
  require turn < given.size and is_in_turn(given, turn)

  claim given[turn].value <= ranking[at].value

  splits_at(ranking, at, dam.id)
}
