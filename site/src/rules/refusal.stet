// Why a change to the board wasn't made, and what the person is told.

pub type Refusal =
  | gone
  | replaced
  | skips_a_stage
  | is_committed
  | nothing_to_fund
  | out_of_ids
  | changed_elsewhere
  | not_yet_shown

pub Refusal is Shown {
  fn text(self) -> LogLine {
    match self {
      :gone => "That has been deleted, perhaps in another tab."
      :replaced => "That dam is no longer on the board. It was replaced, perhaps by a file opened in another tab."
      :skips_a_stage => "A repair moves one stage at a time: proposed, studied, funded, built."
      :is_committed =>
        "That repair has been funded, perhaps in another tab, so it can't have a mark."
      :nothing_to_fund => "The plan no longer has a studied repair, so nothing was funded."
      :out_of_ids => "This board has used up its ids, so nothing more can be added to it."
      :changed_elsewhere => "Another tab has just changed the board, so nothing was changed here. If that keeps happening, reload the page."
      :not_yet_shown => "That came before the page had shown the last change, so it was refused. Check the screen, and try again."
    }
  }
}
