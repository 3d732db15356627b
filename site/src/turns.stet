// Keeps a tab from writing over a save that it can't see yet.
//
// Chromium gives each tab its own copy of the storage, and updates that only when the tab is idle.
// So a busy tab can read a board that's seconds old. A cookie is always read afresh, so the turns
// at writing are counted both there and in storage, and a tab whose copy has fewer is behind.
import browser
import ./rules/refusal { Refusal }

const count_key = "turns"

// A tab that has just opened has missed nothing, even if a crash has set the stored count back.
var count_at_opening = cookie_count()

// Its end is stored after whatever was written during it, so other tabs hear of them in that order.
pub unique type Turn { number: Int } cleanup store_count(number)

pub fn is_behind() -> Bool { cookie_count() > heard_count() }

// The turn lasts as long as the result is held, and any other tab is refused meanwhile.
pub fn begin() -> Turn fails Refusal {
  if is_behind() { fail Refusal.changed_elsewhere }

  number = heard_count() + 1
  set_cookie_count(number)
  Turn { number }
}

fn heard_count() -> Int {
  max(@count_at_opening, count_in(Storage.get(:local, count_key)))
}

// If storage is full the turn is given back, or every tab would wait to hear of it for ever.
fn store_count(number: Int) {
  if not Storage.set(:local, count_key, "{number}") { set_cookie_count(number - 1) }
}

fn count_in(text: Str?) -> Int { text?.to_int() else 0 }

// A host's ports share their cookies, but not their storage.
fn cookie_prefix() -> Text { "dam_board_turns{window.location.port}=" }

fn cookie_count() -> Int {
  prefix = cookie_prefix()
  cookies = document.cookie
  count_in(cookies.split(';').list().filter_map(it => it.trim().strip_prefix(prefix)).first())
}

fn set_cookie_count(count: Int) {
  document.cookie = "{cookie_prefix()}{count}; path=/; samesite=strict"
}
