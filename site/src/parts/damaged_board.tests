import test_tabs { BrowserTab, css, open_tab }
import ../helpers { board_text, one_dam, ranked_names }

with test_tabs

fn cut_short() -> Text {
  whole = board_text(one_dam())
  whole.first_bytes(whole.size - 20)
}

fn open_damaged(text: Str) -> BrowserTab {
  tab = open_tab("/")
  tab.store(:local, "portfolio", text)
  tab.reload()
  tab
}

fn discard(tab: BrowserTab) {
  tab.click("Discard the text")
  tab.click("Discard it for good")
}

test "a damaged board is offered after a change and a reload, until it's discarded" {
  tab = open_damaged(cut_short())
  tab.click("Fund: Plug the sluice")
  tab.reload()
  expect tab.is_visible("Download the text")
  tab.click("Download the text")
  expect tab.downloads().map(it => it.text()) == [cut_short()]

  discard(tab)
  tab.reload()
  expect tab.count(css("main .alert")) == 0
  expect ranked_names(tab).size == 10 and not ranked_names(tab).has("Plug the sluice")
}
