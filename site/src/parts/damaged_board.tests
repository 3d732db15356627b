import test_tabs { BrowserTab, css, open_tab }
import ../helpers { board_text, one_dam, open_file, open_stored, ranked_names }

with test_tabs

fn cut_short() -> Text {
  whole = board_text(one_dam())
  whole.first_bytes(whole.size - 20)
}

fn press(tab: BrowserTab, button: Str, row: Int = 1) {
  tab.click(css(".damaged li:nth-child({row}) button", text: button))
}

// Downloads all that the page offers.
fn offered(tab: BrowserTab) -> List<Text> {
  earlier = tab.downloads().size
  for row in 1..=tab.count(css(".damaged li")) { press(tab, "Download the text", row: row) }
  tab.downloads()[earlier..].map(it => it.text())
}

fn discard_first(tab: BrowserTab) {
  press(tab, "Discard the text")
  tab.click("Discard it for good")
}

test "a damaged board is offered after a change and a reload, until it's discarded" {
  tab = open_stored(cut_short())
  tab.click("Fund: Plug the sluice")
  tab.reload()
  expect tab.is_visible("Download the text")
  tab.click("Download the text")
  expect tab.downloads().map(it => it.text()) == [cut_short()]

  discard_first(tab)
  tab.reload()
  expect tab.count(css("main .alert")) == 0
  expect ranked_names(tab).size == 10 and not ranked_names(tab).has("Plug the sluice")
}

type Move = change | reload | damage | decline | discard

test "the page offers just the damaged texts that haven't been discarded" {
  set_time_limit(120s)
  var kept: List<Text> = [cut_short()], is_replaced = false
  tab = open_stored(kept[0])
  for at, move in [each(Move.change, :decline), each(Move.all), each(Move.all)] {
    match move {
      :change => {
        open_file(tab, board_text(one_dam()))
        is_replaced = true
      }
      :reload => tab.reload()
      :damage => if is_replaced {
        kept.push("Damage {at}")
        tab.store(:local, "portfolio", "Damage {at}")
        is_replaced = false
      }
      :decline => if not kept.is_empty() {
        press(tab, "Discard the text")
        tab.click("Cancel")
      }
      :discard => if offered(tab).first() is some(text) {
        discard_first(tab)
        kept.retain(it => it != text)
      }
    }

    expect offered(tab).sorted() == kept.sorted()
  }

  tab.reload()
  expect offered(tab).sorted() == kept.sorted()
}

test "the download is exactly what was stored" {
  text = each("", " \r\n\t", "\u{feff}\{“Alder” 🌊\u{0}", `{"budget":0,"dams":[],"next_id":0}`)
  tab = open_stored(text)
  if each(false, true) { tab.click("Fund: Plug the sluice") }
  expect offered(tab) == [text]
}

test "every tab follows the offer, and discards only the text that it asked about" {
  tab = open_stored("First")
  other = open_tab("/")
  press(tab, "Discard the text")
  other.click("Fund: Plug the sluice")
  other.store(:local, "portfolio", "Second")
  tab.click("Discard it for good")
  expect offered(tab) == ["Second"] and offered(other) == ["Second"]
}

test "discarding a text spares the board that another tab has just stored in its place" {
  tab = open_stored("First")
  tab.store(:local, "portfolio", board_text(one_dam()), is_heard: false)
  discard_first(tab)
  tab.reload()
  expect ranked_names(tab) == ["Boom"]
}

test "damage that a tab hadn't heard of is offered once it has saved over it" {
  tab = open_tab("/")
  tab.store(:local, "portfolio", "First", is_heard: false)
  tab.click("Fund: Plug the sluice")
  expect offered(tab) == ["First"]
}

test "with storage full the text is still offered, and discarding it loses no change" {
  tab = open_stored("First")
  tab.set_storage_full(true)
  tab.click("Fund: Plug the sluice")
  expect offered(tab) == ["First"]
  tab.set_storage_full(false)
  discard_first(tab)
  expect tab.count(css("main .alert")) == 0
  tab.click("Fund: Armor the crest")
  tab.reload()
  expect ranked_names(tab).size == 9 and tab.count(css("main .alert")) == 0
}
