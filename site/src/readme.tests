// README.md's example and its board file, written out as it shows them.
import test_tabs { BrowserTab, css, open_tab }
import ./helpers { add_dam, choose, open_file, ranked_names, stat }
import ./rules/portfolio { from_file }

with test_tabs

const mill_pond = `
  {
    "budget": 3000000,
    "next_id": 7,
    "dams": [{
      "id": 1, "name": "Mill Pond", "about": "",
      "modes": [{
        "id": 2, "name": "Overtopping", "score": 800,
        "steps": [
          {"id": 3, "name": "A flood comes", "estimate": {"chance": 10000000000, "confidence": "firm"}},
          {"id": 4, "name": "The spillway blocks", "estimate": {"chance": 500000000000, "confidence": "firm"}}
        ]
      }],
      "repairs": [
        {"id": 5, "name": "Log boom", "cost": 500000, "stage": "funded", "cuts": [{"step": 4, "percent": 50}]},
        {"id": 6, "name": "Wider spillway", "cost": 2000000, "stage": "proposed", "cuts": [{"step": 4, "percent": 75}]}
      ]
    }]
  }
  `

fn propose(tab: BrowserTab, name: Str, cost: Str, cut: Str) {
  tab.click("Propose a repair")
  tab.type("Name", name)
  tab.type("Cost", cost)
  tab.type("Cut to The spillway blocks", cut)
  tab.click("Save")
}

fn totals(tab: BrowserTab) -> List<Text> { ["today", "forecast", "money"].map(id => stat(tab, id)) }

test "the example runs as shown, and makes the board that's in the file" {
  tab = open_tab("/")
  tab.click("Start your own board")
  add_dam(tab, "Mill Pond")

  tab.click("Add a way to fail")
  tab.type("Name", "Overtopping")
  tab.type("Step 1", "A flood comes")
  tab.type("Chance of step 1", "1 in 100")
  tab.type("Step 2", "The spillway blocks")
  tab.type("Chance of step 2", "50%")
  tab.type("Consequence score", "800")
  tab.click("Save")
  expect stat(tab, "today") == "4.00"

  propose(tab, "Log boom", "500k", "50")
  propose(tab, "Wider spillway", "2M", "75")

  tab.click("Priorities")
  tab.type("Budget, including what's funded or built", "3M")
  tab.press("enter")
  expect ranked_names(tab) == ["Log boom", "Wider spillway"]
  expect tab.texts(css(".entry .value")) == ["4.00", "0.500"]
  expect tab.texts(css(".entry .benefit"))
    == ["Removes 2.00", "Removes 1.00, or 3.00 if done first"]

  tab.click("Mark studied: Log boom")
  tab.click("Fund: Log boom")
  expect totals(tab) == ["4.00", "2.00", "$2.5M"]
  choose(tab, "Save the board to a file")
  expect from_file(tab.downloads()[0].text()) == from_file(mill_pond)

  tab.click("Repairs")
  tab.click("Mark built: Log boom")
  tab.click("Priorities")
  expect stat(tab, "today") == "2.00"
}

test "the board file opens as shown" {
  tab = open_tab("/")
  open_file(tab, mill_pond)
  expect totals(tab) == ["4.00", "2.00", "$2.5M"] and ranked_names(tab) == ["Wider spillway"]
}
