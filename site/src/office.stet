// The board that's saved in this browser, and its history. Every change to it goes through here.
import storage
import extra/undo
import ./example { example }
import ./rules/dam { Dam, Dollars }
import ./rules/portfolio { Portfolio, from_json }
import ./rules/refusal { Refusal }
import ./turns

pub const storage_key = "portfolio"

// What shows while no board can be read. Its stamp tells its dams from an earlier version's.
const stand_in = example.with_stamp(0)

// A portfolio, and the words for the change that led to it.
data Version { portfolio: Portfolio, news: Text }

var history = undo.History<Version>.new(max_steps: 200)
var latest_news = ""
pub var change_count = 0

// The dams as they were before the latest change, or empty if that was another tab's.
pub var dams_before = List<Dam>()

// Whether the latest change was another tab's.
pub var was_changed_elsewhere = false

// The budget under the slider's thumb, which isn't saved until it's let go.
var tried_budget: Int? = none

live saved = storage.slot(
  storage_key,
  stand_in,
  from_text: from_json,
  shows_notice: false,
  on.outside_change: forget_history(),
)

pub live portfolio = @saved.value
pub live budget = @tried_budget else @portfolio.budget
pub live is_unreadable = @saved.is_unreadable
pub live has_save_failed = @saved.has_failed
pub live can_undo = @history.can_undo()
pub live can_redo = @history.can_redo()

// Each edit in portfolio.stet is proved to keep this. It would catch a change made some other way.
tested claim @portfolio.is_consistent()

// Saves a change, and returns the board as it was. A change is meant for the board that this tab
// has, so it's refused if another tab has saved a different one, which this tab then takes in.
fn save(make_change: pure fn(edit Portfolio) fails Refusal) -> Portfolio fails Refusal {
  _turn = turns.begin()
  seen = copy @portfolio
  @saved.change(it => {
    is_seen = it == seen

    // The change's own refusal comes first, since it says more.
    make_change(edit it)
    if not is_seen { fail Refusal.changed_elsewhere }
  }) catch refusal {
    @saved.read_again()
    fail refusal
  }

  seen
}

// Saves a change, and records it for Undo.
pub fn change(news: Str, make_change: pure fn(edit Portfolio) fails Refusal) fails Refusal {
  before = save(make_change)
  if before == @saved.value { return }

  note_change_from(before)
  @history.record(Version { portfolio: before, news: replace(edit @latest_news, news) })
}

// Takes in a save that this tab hasn't heard of. A tab that's behind can't read that save yet, and
// its next change is refused.
pub fn catch_up() {
  if not turns.is_behind() { @saved.read_again() }
}

// For when the stored board has been removed. Until it's told to, the slot won't put a change that
// it's holding in the place of anything but the text that it read.
pub fn store_held_change() {
  if @saved.has_failed { @saved.set(@saved.value) }
}

pub fn try_budget(dollars: Int?) { @tried_budget = dollars }

pub fn set_budget(dollars: Dollars) fails Refusal {
  @tried_budget = none
  change("The budget was changed.", it => it.budget = dollars)
}

// Returns the words for the change that it undid.
pub fn undo() -> Text? fails Refusal {
  news = copy @latest_news
  var version = Version { portfolio: @portfolio, news }
  if not @history.undo(edit version) { return none }
  restore(version)
  news
}

pub fn redo() -> Text? fails Refusal {
  var version = Version { portfolio: @portfolio, news: @latest_news }
  if not @history.redo(edit version) { return none }
  restore(version)
  version.news
}

fn restore(version: Version) fails Refusal {
  before = save(it => it.restore(version.portfolio)) catch refusal {
    forget_history()
    fail refusal
  }

  note_change_from(before)
  @latest_news = version.news
}

fn note_change_from(before: Portfolio) {
  @dams_before = before.dams
  @tried_budget = none
  @change_count += 1
  @was_changed_elsewhere = false
}

// An undo after another tab's change would erase that change.
fn forget_history() {
  @was_changed_elsewhere = true
  @history.clear()
  @dams_before.clear()
  @tried_budget = none
}
