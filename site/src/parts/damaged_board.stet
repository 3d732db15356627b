// Offers the text of each stored board that couldn't be read, since it may be the only copy.
import storage
import widgets/dialog
import ../changes
import ../downloads { download }
import ../office { storage_key }
import ../rules/portfolio { from_json }
import ../turns

pub view DamagedBoards() {
  var texts = List<Text>()
  live other_tabs = storage.watch(storage_key, on.outside_change: look())

  fn look() {
    @texts = damaged_keys().filter_map(key => Storage.get(:local, key))
  }

  task follow_this_tab {
    restart on office.is_unreadable, office.change_count

    look()
  }

  action ask_to_discard(text: Text) {
    skip if running

    if await dialog.confirm(
      "Discard the damaged board's text?",
      detail: "It may be the only copy, and Undo won't bring it back.",
      accept: "Discard it for good",
      is_destructive: true,
    ) {
      discard(text) catch refusal { changes.show_refusal(refusal) }
      look()
    }
  }

  if @texts.is_empty() { return }

  <div class="alert danger damaged" role="alert">
    <p>
      if office.is_unreadable {
        "The board that was saved here couldn't be read, so this is the example. If you have it in a file, open that from the File menu."
      } else {
        "A board that was saved here couldn't be read."
      }
      " The damaged text is kept until you discard it, and may be worth mending."
    </p>
    <ul>
      for at, text in @texts key at {
        <li class="row">
          <button class="small" on.click={download("damaged-board.txt", text)}>
            "Download the text"
          </button>
          <button class="small" on.click={ask_to_discard(text)}>"Discard the text"</button>
          <small>{text.size.with_noun("byte", "bytes")}</small>
        </li>
      }
    </ul>
  </div>
}

// A text stays under the board's own key until the next save moves it to "portfolio.unread", or to
// "portfolio.unread.2" and so on if that's taken.
fn damaged_keys() -> List<Text> {
  var keys = Storage.keys(:local).filter(key => key.starts_with("{storage_key}.unread"))
  if office.is_unreadable
      and Storage.get(:local, storage_key) is some(text)
      and from_json(text) is none {
    keys.push(storage_key)
  }

  keys
}

// It goes by the text, which may have moved while the question was up.
pub fn discard(text: Str) {
  _turn = turns.begin()
  for key in damaged_keys() {
    if Storage.get(:local, key) != text { continue }
    _ = Storage.set(:local, key, none)
    if key == storage_key { office.store_held_change() }
  }
}
