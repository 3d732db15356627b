// The portfolio that's saved in this browser, and all that follows from it.
import storage
import ./example { example }
import ./rules/dam { Id, Stage }
import ./rules/ranking

live saved = storage.slot("portfolio", example)

pub live portfolio = @saved.value
pub live ranked = ranking.rank_repairs(@portfolio.dams)
pub live register = ranking.rank_dams(@portfolio.dams)
pub live committed = ranking.committed_dollars(@portfolio.dams)

// This is negative once more has been committed than the budget allows.
pub live dollars_left = @portfolio.budget - @committed
pub live funding_line = ranking.funding_line(@ranked, @dollars_left)

pub fn move_repair(dam: Id, repair: Id, to: Stage) {
  @saved.change(it => it.move_repair(dam, repair, to))
}
