// The figures that the screens read. Each follows from the office's board, and none is stored.
import ./office
import ./rules/doubts
import ./rules/plan
import ./rules/ranking
import ./rules/selection { without_marks }
import ./rules/shifts

// What follows reads only this, so a new budget doesn't run every trial again.
live dams = office.portfolio.dams
pub live ranked = ranking.rank_repairs(@dams)
pub live all_doubts = doubts.find_doubts(@dams)
pub live sways = doubts.sways(@all_doubts)
pub live register = ranking.rank_dams(@dams)
pub live committed = ranking.committed_dollars(@dams)

live ranked_before = ranking.rank_repairs(office.dams_before)
pub live latest_shifts = shifts.between(@ranked_before, @ranked)

// A card that looks itself up in these is drawn again only when its own entry changes.
pub live places = doubts.places_in(@ranked)
pub live dams_by_id = Map.of(@dams, dam => (dam.id, dam))

// This is negative once more has been committed than the budget allows.
pub live dollars_left = office.budget - @committed
pub live funding_line = ranking.funding_line(@ranked, @dollars_left)

// A live value is only worked out when it's read, so these cost the other screens nothing. A plan
// can be funded, so it goes by the budget that's saved.
pub live dollars_to_plan = office.portfolio.budget - @committed
pub live best_plan = plan.best_plan(@dams, @dollars_to_plan)
pub live shortfall = plan.shortfall(@dams, @dollars_to_plan)
pub live has_marks = @dams.any(dam => dam.repairs.any(it => it.mark is not none))

// This stays the same as marks come and go, so its plan isn't searched for again.
live unmarked_dams = without_marks(@dams)
pub live unmarked_plan = plan.best_plan(@unmarked_dams, @dollars_to_plan)
