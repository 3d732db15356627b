// The changes that a person can make. Each goes to the office, and tells them how it went.
import clock
import widgets/dialog
import widgets/toasts
import ./analysis
import ./example { example }
import ./office
import ./presses
import ./rules/dam { Dam, Dollars, Id, Identity, Mark, Mode, Repair, Stage }
import ./rules/plan { Plan }
import ./rules/portfolio { Portfolio, blank, unsaved }
import ./rules/refusal { Refusal }
import ./words/deletion { Target, question_for }
import ./words/funding { can_fund, funding_question, to_be_funded }
import ./words/question { Question }

// Returns whether the change was made, and says so either way.
fn make(news: Str, change: pure fn(edit Portfolio) fails Refusal) -> ignorable Bool {
  office.change(news, change) catch refusal {
    show_refusal(refusal)
    return false
  }

  show_news(news)
  true
}

// A press that came early may have been aimed at another repair, so it's refused.
fn make_if_in_time(news: Str, change: pure fn(edit Portfolio) fails Refusal) {
  if presses.take_timing() == :early { show_refusal(:not_yet_shown) } else { make(news, change) }
}

fn show_news(news: Str) { toasts.show(news, duration: 3s) }

pub fn show_refusal(refusal: Refusal) {
  // These have to outlast the pause in which a large board takes in another tab's change.
  duration = if refusal is :changed_elsewhere | :not_yet_shown { 15s } else { 5s }
  toasts.show("{refusal}", kind: :error, duration: duration)
}

pub fn move_repair(dam: Identity, repair: Repair, to: Stage) {
  make_if_in_time("“{repair.name}” is now {to.name}.", it => it.move_repair(dam, repair.id, to))
}

pub fn mark_repair(dam: Identity, repair: Id, name: Str, mark: Mark?) {
  state = mark.map(it => "is now {it.label.lower_ascii()}") else "now has no mark"
  make_if_in_time("“{name}” {state}.", it => it.mark_repair(dam, repair, mark))
}

pub fn set_budget(dollars: Dollars) {
  office.set_budget(dollars) catch refusal { show_refusal(refusal) }
}

fn new_stamp() -> Int { clock.random_id(1_000_000_000_000_000) }

pub fn save_dam(dam: Identity, name: Str, about: Str) -> Bool {
  stamped = if dam.id == unsaved { Identity { ..dam, stamp: new_stamp() } } else { dam }
  make("Saved “{name}”.", it => it.save_dam(stamped, name, about))
}

pub fn save_mode(dam: Identity, mode: Mode) -> Bool {
  make("Saved “{mode.name}”.", it => it.save_mode(dam, mode))
}

pub fn save_repair(dam: Identity, repair: Repair) -> Bool {
  make("Saved “{repair.name}”.", it => it.save_repair(dam, repair))
}

fn ask(question: Question) -> Bool {
  await dialog.confirm(
    question.title,
    detail: question.detail,
    accept: question.accept,
    is_destructive: question.is_destructive,
  )
}

// Another tab may change the board while a question is up. So this looks again after each yes, and
// asks again if what it finds has changed. Returns what was agreed to, or none for a no or a
// refusal.
fn agreement<T: Equal + Copy + Owned>(
  look: fn() -> T fails Refusal,
  ask_about: fn(T, Bool) -> Bool fails Refusal,
) -> T? {
  {
    var subject = await look(), has_changed = false
    while await ask_about(subject, has_changed) {
      latest = await look()
      if latest == subject { return latest }
      (subject, has_changed) = (latest, true)
    }
  } catch refusal {
    show_refusal(refusal)
  }

  none
}

// Asks first, and returns whether it was deleted.
pub fn delete(dam: Dam, target: Target) -> Bool {
  agreed = await agreement(
    () => question_for(office.portfolio, dam, target),
    (question, _) => await ask(question),
  )
  if agreed is none { return false }

  from = dam.identity()
  match target {
    :whole => make("Deleted “{dam.name}”.", it => it.remove_dam(from))
    :mode(mode) => make("Deleted “{mode.name}”.", it => it.remove_mode(from, mode.id))
    :repair(repair) => make("Deleted “{repair.name}”.", it => it.remove_repair(from, repair.id))
  }
}

pub fn fund_plan() {
  plan = await agreement(plan_to_fund, ask_to_fund) else return
  make("Funded {to_be_funded(plan)}.", it => it.fund(plan.picked))
}

fn plan_to_fund() -> Plan fails Refusal {
  if analysis.best_plan is some(plan) and can_fund(plan) { return plan }
  fail Refusal.nothing_to_fund
}

fn ask_to_fund(plan: Plan, has_changed: Bool) -> Bool fails Refusal {
  if not await ask(funding_question(office.portfolio, plan, has_changed)) { return false }
  if presses.take_timing() == :early { fail Refusal.not_yet_shown }

  // The plan may only seem the same because this tab was frozen, and has missed another's change.
  if analysis.best_plan == plan { office.catch_up() }
  true
}

// No dam in the new board is taken for one in the old, however alike they are.
pub fn replace_portfolio(fresh: Portfolio, news: Str) {
  stamped = fresh.with_stamp(new_stamp())
  make(news, it => it = stamped)
}

pub fn start_empty() { start_over(blank, "Started an empty board.") }

pub fn load_example() { start_over(example, "Loaded the example.") }

const replacing = Question {
  title: "Replace this board?",
  detail: "Save it to a file first if you'll want it again.",
  accept: "Replace",
  is_destructive: true,
}

// Asks first, if there's work to lose.
action start_over(fresh: Portfolio, news: Text) {
  skip if running

  has_work = not office.portfolio.reads_as(example) and not office.portfolio.dams.is_empty()
  if not has_work or await ask(replacing) { replace_portfolio(fresh, news) }
}

pub fn undo() { retrace("Undone", office.undo) }

pub fn redo() { retrace("Redone", office.redo) }

// `step` returns the words for the change that it undid or redid, if there was one.
fn retrace(verb: Str, step: fn() -> Text? fails Refusal) {
  retraced = step() catch refusal {
    show_refusal(refusal)
    return
  }

  if retraced is some(news) { show_news("{verb}: {news}") } else { explain_lost_undo() }
}

// For a press of Undo or Redo that finds nothing to do. Another tab's change takes both away, which
// this one may not have shown yet.
pub fn explain_lost_undo() {
  if office.was_changed_elsewhere and presses.take_timing() == :early {
    show_refusal(:changed_elsewhere)
  }
}
