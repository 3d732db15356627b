// The changes that a person can make. Each tells them how it went.
import clock
import widgets/dialog
import widgets/toasts
import ./analysis
import ./example { example }
import ./office
import ./presses
import ./rules/dam { Dam, Dollars, Id, Identity, Mark, Mode, Repair, Stage }
import ./rules/plan { Plan }
import ./rules/portfolio { Portfolio, blank, unsaved }
import ./rules/refusal { Refusal }
import ./words/deletion { Target, question_for }
import ./words/funding { can_fund, funding_question, to_be_funded }
import ./words/question { Question }

// Returns false if the change was refused.
fn make(news: Str, change: pure fn(edit Portfolio) fails Refusal) -> ignorable Bool {
  office.change(news, change) catch refusal { return refuse(refusal) }

  toasts.show(news, duration: 3s)
  true
}

pub fn refuse(refusal: Refusal) -> ignorable Bool {
  // These have to outlast the pause in which a large board takes in another tab's change.
  duration = if refusal is :changed_elsewhere | :not_yet_shown { 15s } else { 5s }
  toasts.show("{refusal}", kind: :error, duration: duration)
  false
}

// A press that came early may have been aimed at another repair, so it's refused.
fn is_press_in_time() -> Bool { not presses.was_early() or refuse(:not_yet_shown) }

pub fn move_repair(dam: Identity, repair: Repair, to: Stage) {
  if not is_press_in_time() { return }
  make("“{repair.name}” is now {to.name}.", it => it.move_repair(dam, repair.id, to))
}

pub fn mark_repair(dam: Identity, repair: Id, name: Str, mark: Mark?) {
  if not is_press_in_time() { return }
  state = mark.map(it => "is now {it.label.lower_ascii()}") else "now has no mark"
  make("“{name}” {state}.", it => it.mark_repair(dam, repair, mark))
}

pub fn set_budget(dollars: Dollars) {
  office.set_budget(dollars) catch refusal { refuse(refusal) }
}

fn new_stamp() -> Int { clock.random_id(1_000_000_000_000_000) }

pub fn save_dam(dam: Identity, name: Str, about: Str) -> Bool {
  stamped = if dam.id == unsaved { Identity { ..dam, stamp: new_stamp() } } else { dam }
  make("Saved “{name}”.", it => it.save_dam(stamped, name, about))
}

pub fn save_mode(dam: Identity, mode: Mode) -> Bool {
  make("Saved “{mode.name}”.", it => it.save_mode(dam, mode))
}

pub fn save_repair(dam: Identity, repair: Repair) -> Bool {
  make("Saved “{repair.name}”.", it => it.save_repair(dam, repair))
}

// Asks first, and returns false if that's declined or there's nothing left to delete.
pub fn delete(dam: Dam, target: Target) -> Bool {
  // Another tab may change the board while a question is up, and then it's asked afresh.
  var agreed: Question? = none
  loop {
    question = question_for(office.portfolio, dam, target) catch refusal { return refuse(refusal) }
    if agreed == question { break }
    if not await dialog.confirm(
      question.title,
      detail: question.detail,
      accept: question.accept,
      is_destructive: true,
    ) {
      return false
    }

    agreed = question
  }

  from = dam.identity()
  match target {
    :whole => make("Deleted “{dam.name}”.", it => it.remove_dam(from))
    :mode(mode) => make("Deleted “{mode.name}”.", it => it.remove_mode(from, mode.id))
    :repair(repair) => make("Deleted “{repair.name}”.", it => it.remove_repair(from, repair.id))
  }
}

// Asks first, and asks again if another tab has changed the plan by the time of the yes.
pub fn fund_plan() -> ignorable Bool {
  var agreed: Plan? = none
  loop {
    plan = copy (analysis.best_plan else return refuse(:nothing_to_fund))
    if not can_fund(plan) { return refuse(:nothing_to_fund) }

    if agreed == plan {
      news = "Funded {to_be_funded(plan)}."
      is_funded = office.fund(plan.picked, news) catch refusal { return refuse(refusal) }
      if not is_funded { continue }
      toasts.show(news, duration: 3s)
      return true
    }

    question = funding_question(office.portfolio, plan)
    why = if agreed is none { "" } else { "The plan has changed in another tab. " }
    if not await dialog.confirm(
      question.title,
      detail: "{why}{question.detail}",
      accept: question.accept,
    ) {
      return false
    }

    if not is_press_in_time() { return false }
    agreed = plan
  }
}

// No dam in the new board is taken for one in the old, however alike they are.
pub fn replace_portfolio(fresh: Portfolio, news: Str) {
  stamped = fresh.with_stamp(new_stamp())
  make(news, it => it = stamped)
}

pub fn start_empty() { start_over(blank, "Started an empty board.") }

pub fn load_example() { start_over(example, "Loaded the example.") }

// Asks first, if there's work to lose.
action start_over(fresh: Portfolio, news: Text) {
  skip if running

  has_work = not office.portfolio.reads_as(example) and not office.portfolio.dams.is_empty()
  detail = "Save it to a file first if you'll want it again."
  if has_work
      and not await dialog.confirm(
        "Replace this board?",
        detail: detail,
        accept: "Replace",
        is_destructive: true,
      ) {
    return
  }

  replace_portfolio(fresh, news)
}

pub fn undo() {
  undone = office.undo() catch refusal {
    refuse(refusal)
    return
  }

  if undone is some(news) {
    toasts.show("Undone: {news}", duration: 3s)
  } else {
    explain_lost_undo()
  }
}

pub fn redo() {
  redone = office.redo() catch refusal {
    refuse(refusal)
    return
  }

  if redone is some(news) {
    toasts.show("Redone: {news}", duration: 3s)
  } else {
    explain_lost_undo()
  }
}

// For a press of Undo or Redo that finds nothing to do. Another tab's change takes both away, which
// this one may not have shown yet.
pub fn explain_lost_undo() {
  if office.was_changed_elsewhere and presses.was_early() { refuse(:changed_elsewhere) }
}
