import test_tabs { BrowserTab, css, open_tab }
import ./helpers { open_with, ranked_names, stored, two_dams }

with test_tabs

fn says_it_is_behind(tab: BrowserTab) -> Bool {
  tab.count(css(".toast"), showing: "Another tab") > 0
}

// As when the browser is killed, and loses its last minute of storage but not its cookies.
test "a tab whose stored count stays behind is refused, until it's reloaded" {
  tab = open_with(two_dams())
  tab.click("Fund: Boom")
  before = stored(tab)
  tab.store(:local, count_key, each(none, some("0"), some("damaged")))
  tab.click("Fund: Wall")
  expect says_it_is_behind(tab) and stored(tab) == before
  tab.reload()
  tab.click("Fund: Wall")
  expect not says_it_is_behind(tab) and ranked_names(tab) == ["Drain"]
}

test "a turn that saves nothing doesn't hold up another tab" {
  (tab, other) = (open_with(two_dams(), "/repairs"), open_tab("/"))
  is_full = each(true, false)
  tab.set_storage_full(is_full)
  tab.click("Edit Boom")
  tab.click("Save")
  tab.set_storage_full(false)
  other.click("Fund: Wall")
  expect not says_it_is_behind(other) and ranked_names(other) == ["Drain", "Boom"]
}
