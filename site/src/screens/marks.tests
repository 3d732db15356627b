import test_tabs { BrowserTab, css, open_tab }
import ../example { example }
import ../helpers { choose, open_file, open_with, planned, ranked_names, stat, stored, two_dams }
import ../rules/samples { crowded }

with test_tabs

fn marks(tab: BrowserTab) -> List<Text> { tab.texts(css(".repair .mark")) }

test "ruling a repair out changes the plan, and nothing on Priorities but its row's mark" {
  tab = open_tab("/")
  before = tab.texts(css("main"))
  tab.click("Plan")
  expect tab.count(css("#unmarked")) == 0
  tab.click("Ruled out: Widen the spillway")
  expect planned(tab) == [
    "Plug the sluice",
    "Replace the gate hoists",
    "Armor the crest",
    "Lower the lake by six feet",
    "Anchor and seal the slabs",
  ]
  expect tab.texts(css(".planned .benefit")) == ["0.684", "1.20", "2.16", "0.387", "0.700"]
  expect ["cost", "after", "line", "unmarked"].map(id => stat(tab, id))
    == ["$4.02M", "2.24", "2.58", "2.20"]
  tab.click("Priorities")
  expect ranked_names(tab)[8] == "Widen the spillway"
  expect tab.texts(css("main"))
    == before.map(text => text.replace("$2.4M Studied", "$2.4M Studied Ruled out"))
}

test "a row on Priorities shows its mark, and keeps its place" {
  tab = open_tab("/")
  before = ranked_names(tab)
  expect tab.count(css(".entry .mark")) == 0
  for button in ["Plan", "Ruled out: Plug the sluice", "Required: Armor the crest", "Priorities"] {
    tab.click(button)
  }

  expect ranked_names(tab) == before
  expect (before[0], before[4]) == ("Plug the sluice", "Armor the crest")
  expect tab.texts(css(".entry:has(.mark) h3")) == ["Plug the sluice", "Armor the crest"]
  expect tab.texts(css(".entry .mark")) == ["Ruled out", "Required"]
}

test "a mark survives renaming, a reload and a file" {
  tab = open_tab("/plan")
  tab.click("Ruled out: Widen the spillway")
  tab.click("Repairs")
  tab.click("Edit Widen the spillway")
  tab.type("Name", "Widen it")
  tab.click("Save")
  tab.reload()
  expect tab.texts(css(".repair:has(.mark) h3")) == ["Widen it"] and marks(tab) == ["Ruled out"]

  choose(tab, "Save the board to a file")
  other = open_tab("/plan", browser: "other")
  open_file(other, tab.downloads()[0].text())
  expect other.attribute("Ruled out: Widen it", "aria-pressed") == "true"
  expect stat(other, "after") == "2.24"
}

test "a mark can be changed, cleared and undone" {
  tab = open_with(two_dams(), "/plan")
  for button in ["Required: Boom", "Ruled out: Boom", "No mark: Boom"] { tab.click(button) }

  for pressed in ["No mark", "Ruled out", "Required", "No mark"] {
    expect tab.texts(css(".marks [aria-pressed=true]")) == [pressed, "No mark", "No mark"]
    expect tab.count(css("#unmarked")) == if pressed == "No mark" { 0 } else { 1 }
    tab.press("ctrl+z")
  }

  expect tab.is_disabled("Undo")
}

test "a required repair on an unassessed dam costs money, and its benefit is unknown" {
  tab = open_tab("/plan")
  tab.click("Required: Buttress the crib with rock")
  expect planned(tab) == [
    "Plug the sluice",
    "Replace the gate hoists",
    "Widen the spillway",
    "Lower the lake by six feet",
    "Buttress the crib with rock",
  ]
  expect tab.texts(css(".planned .benefit")) == ["0.684", "1.20", "2.59", "0.387", "Unknown"]
  expect tab.texts(css(".planned tr:has(.mark) .name")) == ["Buttress the crib with rock"]
  expect stat(tab, "cost") == "$4.22M" and stat(tab, "after") == "2.51"
  expect tab.texts(css(".unassessed a")) == ["Wickett Mill"]
}

test "requiring too much leaves no plan, until a mark is cleared" {
  tab = open_tab("/plan")
  tab.click("Required: Densify the fill")
  tab.click("Required: Anchor the blocks")
  expect tab.texts(css("#shortfall")) == [
    "There's no plan: the budget is $2.5M short. It's $6M, and $1.5M is funded or built, with $7M more required.",
  ]
  expect planned(tab).is_empty()
  tab.click("No mark: Anchor the blocks")
  expect planned(tab).has("Densify the fill") and tab.count(css("#shortfall")) == 0
}

test "a required repair that adds nothing is in the plan" {
  tab = open_with(example.dams, "/plan", budget: 30_000_000)
  expect planned(tab).size == 10 and not planned(tab).has("Install a log boom")
  expect stat(tab, "cost") == "$15.3M" and stat(tab, "after") == "0.902"
  tab.click("Required: Install a log boom")
  expect planned(tab).size == 11 and planned(tab).has("Install a log boom")
  expect stat(tab, "cost") == "$15.9M" and stat(tab, "after") == "0.902"
}

test "funding a repair from its card clears its mark, which only Undo brings back" {
  tab = open_tab("/plan")
  tab.click("Ruled out: Plug the sluice")
  tab.click("Repairs")
  tab.click("Fund: Plug the sluice")
  expect tab.is_visible("Mark built: Plug the sluice") and marks(tab).is_empty()
  tab.click("Undo")
  expect tab.is_visible("Fund: Plug the sluice") and marks(tab) == ["Ruled out"]
  tab.click("Fund: Plug the sluice")
  tab.click("Move back: Plug the sluice")
  expect tab.is_visible("Fund: Plug the sluice") and marks(tab).is_empty()
}

test "a form that was open while another tab marked its repair keeps the mark" {
  tab = open_with(two_dams(), "/dams/1")
  tab.click("Edit Boom")
  tab.type("Name", "Log boom")
  open_tab("/plan").click("Required: Boom")
  tab.click("Save")
  expect tab.texts(css(".repair:has(.mark) h3")) == ["Log boom"]
}

test "a tab that hasn't heard that a repair is funded can't mark it" {
  tab = open_with(two_dams(), "/plan")
  theirs = stored(tab).replace(`"stage":"studied"`, `"stage":"funded"`)
  tab.store(:local, "portfolio", theirs, is_heard: false)
  tab.click("Required: Boom")
  expect tab.has_text(css(".toast"), "has been funded") and stored(tab) == theirs
}

test "repairs can be found by their dam, and by their mark" {
  tab = open_tab("/plan")
  tab.click("Ruled out: Densify the fill")
  tab.type(css(".marks input[type=search]"), "stillwater")
  expect tab.texts(css(".marks td strong")) == ["Lower the lake by six feet", "Densify the fill"]
  tab.click(css(".marks .row button", text: "Mark"))
  tab.click("Ruled out")
  expect tab.texts(css(".marks td strong")) == ["Densify the fill"]
}

test "the forecast without marks says when it may not be the best" {
  set_time_limit(120s)
  var dams = crowded()
  for at in 3..30 { dams[0].repairs[at].mark = :ruled_out }

  tab = open_with(dams, "/plan", budget: 10_000_000)
  expect tab.count(css("#settled")) == 0 and stat(tab, "after") == "1.11"
  expect tab.texts(css("#unmarked dd")) == ["0.300", "for $100k, and may not be the best"]
}
