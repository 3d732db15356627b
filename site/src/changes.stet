// The changes that a person can make. Each tells them how it went.
import widgets/toasts
import ./office
import ./rules/dam { Id, Mode, Repair, Stage }
import ./rules/portfolio { Portfolio }
import ./rules/stages { Refusal }

// Returns false if the change was refused.
fn make(news: Str, change: pure fn(edit Portfolio) fails Refusal) -> ignorable Bool {
  office.change(news, change) catch refusal {
    toasts.show("{refusal}", kind: :error)
    return false
  }

  toasts.show(news, duration: 3s)
  true
}

pub fn move_repair(dam: Id, repair: Repair, to: Stage) {
  make("“{repair.name}” is now {to.name}.", it => it.move_repair(dam, repair.id, to))
}

pub fn save_dam(id: Id, name: Str, about: Str) -> Bool {
  make("Saved “{name}”.", it => it.save_dam(id, name, about))
}

pub fn remove_dam(id: Id, name: Str) { make("Deleted “{name}”.", it => it.remove_dam(id)) }

pub fn save_mode(dam: Id, mode: Mode) -> Bool {
  make("Saved “{mode.name}”.", it => it.save_mode(dam, mode))
}

pub fn remove_mode(dam: Id, mode: Mode) {
  make("Deleted “{mode.name}”.", it => it.remove_mode(dam, mode.id))
}

pub fn save_repair(dam: Id, repair: Repair) -> Bool {
  make("Saved “{repair.name}”.", it => it.save_repair(dam, repair))
}

pub fn remove_repair(dam: Id, repair: Repair) {
  make("Deleted “{repair.name}”.", it => it.remove_repair(dam, repair.id))
}

pub fn replace_portfolio(fresh: Portfolio, news: Str) { make(news, it => it = fresh) }

pub fn undo() {
  if office.undo() is some(news) { toasts.show("Undone: {news}", duration: 3s) }
}

pub fn redo() {
  if office.redo() is some(news) { toasts.show("Redone: {news}", duration: 3s) }
}
