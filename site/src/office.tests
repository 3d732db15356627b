import json
import test_tabs { css, open_tab }
import ./helpers { board_text, open_with, ranked_names, stat, stored, two_dams }

with test_tabs

test "changes are undone and redone in order" {
  tab = open_with(two_dams())
  expect tab.is_disabled("Undo") and tab.is_disabled("Redo")
  tab.click("Fund: Boom")
  tab.click("Fund: Wall")
  tab.click("Undo")
  expect tab.is_visible("Undone: “Wall” is now funded.") and stat(tab, "forecast") == "5.50"
  tab.press("ctrl+z")
  expect tab.is_visible("Undone: “Boom” is now funded.") and stat(tab, "forecast") == "7.50"
  expect tab.is_disabled("Undo")
  tab.click("Redo")
  expect tab.is_visible("Redone: “Boom” is now funded.")
  tab.reload()
  expect ranked_names(tab) == ["Drain", "Wall"]
}

test "two tabs keep each other's changes, and neither can undo over the other" {
  first = open_with(two_dams())
  second = open_tab("/")
  first.click("Fund: Boom")
  second.click("Fund: Wall")
  expect ranked_names(first) == ["Drain"] and ranked_names(second) == ["Drain"]
  expect first.is_disabled("Undo") and second.is_enabled("Undo")
}

test "a reload asks first, just when the board has a change that isn't stored" {
  (is_first_stored, is_second_stored) = (each(false, true), each(false, true))
  tab = open_with(two_dams())
  tab.set_storage_full(not is_first_stored)
  tab.click("Fund: Boom")
  tab.set_storage_full(not is_second_stored)
  tab.click("Fund: Wall")

  // The board stays in memory from one screen to the next.
  tab.click("Repairs")
  expect tab.address() == "/repairs"
  tab.reload()
  expect tab.browser_messages().size == if is_second_stored { 0 } else { 1 }
}

// A tab misses the news while it's frozen, or while it holds a change that it couldn't store.
test "undo and redo don't erase a change that this tab hasn't heard of" {
  (button, is_frozen) = (each("Undo", "Redo"), each(true, false))
  tab = open_with(two_dams())
  tab.set_storage_full(not is_frozen)
  tab.click("Fund: Boom")
  if button == "Redo" {
    tab.click("Fund: Wall")
    tab.click("Undo")
  }

  tab.set_storage_full(false)
  theirs = json.encode(Portfolio { budget: 5, dams: two_dams(), next_id: 9999 })
  tab.store(:local, "portfolio", theirs, is_heard: not is_frozen)
  tab.click(button)
  expect tab.stored(:local, "portfolio") == theirs
}

const budget_field = "Budget, including what's funded or built"

// The other tab has changed everything that these would write.
test "no change is made to a board that this tab hasn't heard of" {
  (address, button, field, text) = each(
    ("/", "Fund: Boom", "", ""),
    ("/", "Mark studied: Drain", "", ""),
    ("/repairs", "Move back: Liner", "", ""),
    ("/plan", "Required: Wall", "", ""),
    ("/", "", budget_field, "9M"),
    ("/dams/1", "Edit the dam", "Name", "Typed"),
    ("/dams/1", "Edit Flood", "Name", "Typed"),
    ("/dams/1", "Edit Boom", "Name", "Typed"),
  )
  var changed = two_dams()
  tab = open_with(changed, address)
  changed[0].about = "Earthfill"
  changed[0].modes[0].score = 900
  changed[0].repairs[0].stage = :built
  changed[0].repairs[0].cost = 777_000
  changed[0].repairs[1].mark = :ruled_out
  changed[0].repairs[2].stage = :studied
  changed[1].repairs[0].stage = :funded
  theirs = board_text(changed, budget: 5_000_000)
  tab.store(:local, "portfolio", theirs, is_heard: false)

  if not button.is_empty() { tab.click(button) }
  if not field.is_empty() {
    tab.type(field, text)
    tab.press("enter")
  }

  expect stored(tab) == theirs
  expect tab.has_text(css(".toast"), "Another tab has just changed the board")
}

test "Undo goes back just 200 changes" {
  set_time_limit(5m)
  tab = open_tab("/")
  for thousands in 1..=201 {
    tab.type(budget_field, "{thousands}k")
    tab.press("enter")
  }

  for _ in 0..200 {
    expect tab.is_enabled("Undo")
    tab.click("Undo")
  }

  expect tab.is_disabled("Undo") and tab.value(budget_field) == "$1,000"
}
