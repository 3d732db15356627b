// Makes a change to the portfolio, and tells the person how it went.
import widgets/toasts
import ./office
import ./rules/portfolio { Portfolio }
import ./rules/stages { Refusal }

// Returns false if the change was refused.
pub fn make(news: Str, change: pure fn(edit Portfolio) fails Refusal) -> ignorable Bool {
  office.change(news, change) catch refusal {
    toasts.show("{refusal}", kind: :error)
    return false
  }

  toasts.show(news, duration: 3s)
  true
}

pub fn undo() {
  if office.undo() is some(news) { toasts.show("Undone: {news}", duration: 3s) }
}

pub fn redo() {
  if office.redo() is some(news) { toasts.show("Redone: {news}", duration: 3s) }
}
