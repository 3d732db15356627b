import test_tabs { BrowserTab, css, open_tab }
import ../helpers { board_text, open_file, open_with, ranked_names, stat, stored, two_dams }

with test_tabs

// It takes 2 from the flood, and 0.4 from the leak beyond what the liner has.
test "a new repair is proposed, and ranks where its form said" {
  tab = open_with(two_dams(), "/dams/1")
  tab.click("Propose a repair")
  tab.type("Name", "Drawdown")
  tab.type("Cost", "600k")
  tab.type("Cut to Step 3", "50")
  tab.type("Cut to Step 6", "90%")
  expect tab.is_visible("It would rank #1 of 4, at 4.00 per $1M.")
  tab.click("Save")
  tab.click("Priorities")
  expect ranked_names(tab) == ["Drawdown", "Drain", "Boom", "Wall"]
  expect tab.texts(css(".entry .value")) == ["4.00", "1.50", "1.00", "0.417"]
  expect tab.is_visible("Mark studied: Drawdown") and stat(tab, "forecast") == "7.50"
}

test "a mistake is explained, and nothing is saved" {
  (field, text, words) = each(
    ("Name", "", "a name"),
    ("Cost", "0", "Give a cost"),
    ("Cost", "a lot", "Give a cost"),
    ("Cut to Step 3", "100", "from 1 to 99"),
    ("Cut to Step 4", "0.5", "“Step 4”"),
  )
  tab = open_with(two_dams(), "/dams/1")
  tab.click("Edit Boom")
  tab.type(field, text)
  tab.click("Save")
  expect tab.has_text(css("dialog .alert"), words)
  tab.click("Cancel")
  expect tab.is_disabled("Undo")
}

test "saving a form doesn't take back a move that another tab made meanwhile" {
  tab = open_with(two_dams(), "/dams/1")
  tab.click("Edit Boom")
  tab.type("Cut to Step 4", "75")
  open_tab("/").click("Fund: Boom")
  tab.click("Save")
  expect stat(tab, "forecast") == "1.50"
}

test "deleting a built repair gives its risk back" {
  tab = open_with(two_dams(), "/dams/1")
  tab.click("Edit Liner")
  tab.click("Delete")
  tab.click("Delete the repair")
  expect stat(tab, "today") == "5.00"
}

fn save_spillway_cost(cost: Str) -> BrowserTab {
  tab = open_tab("/dams/100")
  tab.click("Edit Widen the spillway")
  tab.type("Cost", cost)
  tab.click("Save")
  tab
}

fn spillway_cost(tab: BrowserTab) -> Text { tab.texts(css(".repair .facts > :nth-child(2)"))[1] }

test "a cost that may have lost its M is refused, and the form says how to write it" {
  cost = each("2.4", "$2.4", "2", "850")
  tab = save_spillway_cost(cost)
  expect spillway_cost(tab) == "$2.4M" and tab.value("Cost") == cost
  expect tab.has_text(css("dialog .alert"), "as in 2.4M")
  expect tab.has_text(css("dialog .alert"), "as in $850")
  tab.click("Cancel")
  expect tab.is_disabled("Undo")
}

test "a cost whose size is plain is accepted" {
  (cost, shown) = each(
    ("2.4M", "$2.4M"),
    ("850k", "$850k"),
    ("0.5k", "$500"),
    ("1000", "$1k"),
    ("1,200,000", "$1.2M"),
    ("$850", "$850"),
  )
  tab = save_spillway_cost(cost)
  expect tab.count(css("dialog")) == 0 and spillway_cost(tab) == shown
}

test "a file's repair that costs $2 opens, and can be renamed" {
  var dams = two_dams()
  dams[0].repairs[0].cost = 2
  tab = open_tab("/repairs")
  open_file(tab, board_text(dams))
  tab.click("Edit Boom")
  tab.type("Name", "Log boom")
  tab.click("Save")
  expect stored(tab).contains(`"name":"Log boom","cost":2,`)
}

test "a cut of 0 is no cut" {
  tab = open_tab("/dams/100")
  tab.click("Edit Install a log boom")
  tab.type("Cut to Debris blocks the spillway", "0")
  tab.click("Save")
  expect stored(tab)
    .contains(`"name":"Install a log boom","cost":600000,"stage":"studied","cuts":[]`)

  tab.click("Priorities")
  last = "li:last-child > .entry"
  expect tab.texts(css("{last} :is(h3, .value, .benefit)"))
    == ["Install a log boom", "0", "Cuts no chance yet"]
  expect ranked_names(tab).size == 11 and tab.texts(css("{last} .place"))[0].starts_with("11")
}
