import test_tabs { BrowserTab, css, open_tab, wait }
import ../helpers { board_text, open_with, stat, two_dams }

with test_tabs

fn cards(tab: BrowserTab, stage: Str) -> List<Text> { tab.texts(css("[data-stage={stage}] h3")) }

fn drag(tab: BrowserTab, name: Str, stage: Str) {
  tab.drag(css(".board h3", text: name), css("[data-stage={stage}] ul"))
}

test "cards are in their stages' columns, in the order of the ranking" {
  tab = open_with(two_dams(), "/repairs")
  expect cards(tab, "studied") == ["Wall", "Boom"]
  expect tab.texts(css(".total")) == ["1 for $1M", "2 for $2.2M", "None", "1 for $500k"]
  expect tab.texts(css(".effect")) == [
    "#2, at 1.50 per $1M",
    "#1, at 2.50 per $1M",
    "#3, at 0.500 per $1M",
    "Has removed 0.500 points a year, or 1.00 per $1M",
  ]
}

test "a card can be dragged to the next stage, but not past it" {
  tab = open_with(two_dams(), "/repairs")
  tab.resize(1280, 900)
  drag(tab, "Drain", "funded")
  expect tab.is_visible("A repair moves one stage at a time: proposed, studied, funded, built.")
  expect cards(tab, "proposed") == ["Drain"]
  wait(1s)
  drag(tab, "Boom", "funded")
  expect cards(tab, "funded") == ["Boom"]
  tab.click("Priorities")
  expect stat(tab, "forecast") == "5.50"
}

test "a move that's given up changes nothing" {
  tab = open_with(two_dams(), "/repairs")
  tab.press_in(css("[data-stage=proposed] li > button"), "space")
  tab.press("right")
  tab.press("escape")
  expect cards(tab, "proposed") == ["Drain"] and tab.is_disabled("Undo")
}

test "a card that's being moved follows another tab's change to it" {
  tab = open_with(two_dams(), "/repairs")
  tab.press_in(css("[data-stage=proposed] li > button"), "space")
  tab.press("right")
  var dams = two_dams()
  dams[1].repairs[0].stage = :funded
  tab.store(:local, "portfolio", board_text(dams))
  tab.press("escape")
  expect tab.texts(css("[data-stage=funded] .effect"))
    == ["Will remove 1.50 points a year, or 1.50 per $1M"]
}

test "moving a built repair back takes it out of today's risk, and leaves it in the forecast" {
  tab = open_with(two_dams(), "/repairs")
  tab.click("Move back: Liner")
  expect tab.is_visible("Will remove 0.500 points a year, or 1.00 per $1M")
  tab.click("Priorities")
  expect (stat(tab, "today"), stat(tab, "forecast")) == ("8.00", "7.50")
}

test "a card can be edited where it is" {
  tab = open_with(two_dams(), "/repairs")
  tab.click("Edit Boom")
  tab.type("Cost", "100k")
  tab.click("Save")
  expect cards(tab, "studied") == ["Boom", "Wall"]
}

test "the cards of an unassessed dam come first in their column" {
  var dams = two_dams()
  dams[1].modes[0].score = none
  dams[1].repairs[0].stage = :studied
  expect cards(open_with(dams, "/repairs"), "studied") == ["Drain", "Wall", "Boom"]
}

test "a card that's moved within its column goes back to its place, and the page says why" {
  tab = open_tab("/repairs")
  before = cards(tab, "studied")
  tab.press_in(css("[data-stage=studied] li:first-child > button"), "space")
  tab.press("down")
  tab.press("space")
  expect tab.is_visible("Cards are put in order for you. Drag one sideways to change its stage.")
  expect cards(tab, "studied") == before and tab.is_disabled("Undo")
}
