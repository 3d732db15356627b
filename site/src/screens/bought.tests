// What the cards, their headings and the CSV say that funded and built repairs have bought.
import test_tabs { BrowserTab, css, open_tab, wait }
import ../helpers { choose, downloaded_rows, one_dam, open_with, stored, two_dams }
import ../rules/dam { Dam, Stage }
import ../rules/samples { patch_or_rebuild }

with test_tabs

fn card(tab: BrowserTab, name: Str) -> Text {
  tab.texts(css(".repair:has([aria-label='Edit {name}']) .effect")).join(" | ")
}

fn column(tab: BrowserTab, stage: Str) -> List<Text> {
  tab.texts(css(".column[data-stage={stage}] .effect"))
}

fn total(tab: BrowserTab, stage: Str) -> Text {
  tab.texts(css(".column[data-stage={stage}] > header p")).join(". ")
}

fn csv_lines(tab: BrowserTab) -> List<Text> {
  choose(tab, "Download funded and built repairs as CSV")
  downloaded_rows(tab).map(row => row.join(","))
}

const headings = "Dam,Repair,Stage,Cost,Risk removed,Risk removed per $1M"
const monitors = "Has removed 0.450 points a year, or 3.00 per $1M"
const drains = "Has removed 0.750 points a year, or 1.67 per $1M"
const berm = "Will remove 1.19 points a year, or 1.32 per $1M"
const buttress = "Buttress the crib with rock"

test "the example's cards say what they've bought, on Repairs and on the dam's page" {
  tab = open_tab("/repairs")
  expect card(tab, "Add seepage monitors") == monitors and card(tab, "Lay toe drains") == drains
  expect card(tab, "Build a filter berm") == berm
  expect tab.texts(css(".bought"))
    == ["Will remove 1.19 points a year", "Removed 1.20 points a year"]
  tab.visit("/dams/100")
  expect card(tab, "Add seepage monitors") == monitors
  tab.visit("/dams/300")
  expect card(tab, "Build a filter berm") == berm
}

test "a funded repair has removed its figure once it's built, until that's undone" {
  tab = open_tab("/repairs")
  tab.click("Mark built: Build a filter berm")
  expect card(tab, "Build a filter berm") == "Has removed 1.19 points a year, or 1.32 per $1M"
  expect total(tab, "built") == "Removed 2.39 points a year" and total(tab, "funded") == ""
  tab.click("Undo")
  expect total(tab, "built") == "Removed 1.20 points a year"
  expect total(tab, "funded") == "Will remove 1.19 points a year"
  expect column(tab, "built") == [monitors, drains] and column(tab, "funded") == [berm]
}

test "a plan's repairs say what they will remove once it's funded" {
  tab = open_tab("/plan")
  for button in ["Fund the plan", "Fund", "Repairs"] { tab.click(button) }

  expect card(tab, "Plug the sluice") == "Will remove 0.684 points a year, or 5.70 per $1M"
  expect card(tab, "Replace the gate hoists") == "Will remove 1.20 points a year, or 1.60 per $1M"
  expect card(tab, "Widen the spillway") == "Will remove 2.59 points a year, or 1.08 per $1M"
  expect card(tab, "Anchor and seal the slabs")
    == "Will remove 0.700 points a year, or 0.583 per $1M"
  expect total(tab, "funded") == "Will remove 6.37 points a year"
  expect total(tab, "built") == "Removed 1.20 points a year"
}

test "the figures follow a new score and a new cost" {
  tab = open_tab("/dams/600")
  tab.click("Edit The downstream slope slides")
  tab.type("Consequence score", "500")
  tab.click("Save")
  expect card(tab, "Lay toe drains") == "Has removed 1.50 points a year, or 3.33 per $1M"
  tab.click("Repairs")
  expect total(tab, "built") == "Removed 1.95 points a year"
  tab.click("Edit Lay toe drains")
  tab.type("Cost", "900k")
  tab.click("Save")
  expect card(tab, "Lay toe drains") == "Has removed 1.50 points a year, or 1.67 per $1M"
}

test "a repair's benefit is unknown until its dam is assessed" {
  tab = open_tab("/repairs")
  tab.click("Mark studied: {buttress}")
  tab.click("Fund: {buttress}")
  expect card(tab, buttress) == "Benefit unknown: its dam is unassessed"
  expect total(tab, "funded")
    == "Will remove 1.19 points a year. Leaves out 1 repair of unknown benefit"
  tab.click("Mark built: Build a filter berm")
  expect total(tab, "funded")
    == "Will remove an unknown amount. Leaves out 1 repair of unknown benefit"

  // The toasts of three quick changes reach up over the form's buttons.
  wait(4s)
  tab.click("Wickett Mill")
  expect card(tab, buttress) == "Benefit unknown: its dam is unassessed"
  tab.click("Edit The crib breaks up in a flood")
  tab.type("Chance of step 2", "10%")
  tab.click("Save")
  expect card(tab, buttress) == "Will remove 1.60 points a year, or 3.20 per $1M"
  tab.click("Repairs")
  expect card(tab, buttress) == "Will remove 1.60 points a year, or 3.20 per $1M"
  expect total(tab, "funded") == "Will remove 1.60 points a year"
}

test "a total of nothing is 0 and not unknown, and an empty board has no totals" {
  var dams = two_dams()
  dams[0].modes[0].score = none
  dams[0].repairs[0].stage = :built
  dams[1].repairs[0].stage = :built
  dams[1].repairs[0].cuts = []
  tab = open_with(dams, "/repairs")
  expect card(tab, "Drain") == "Has removed 0 points a year, or 0 per $1M"
  expect total(tab, "built") == "Removed 0 points a year. Leaves out 2 repairs of unknown benefit"
  expect open_with([], "/repairs").count(css(".bought")) == 0
}

// Alone, the wall would remove 3 and the boom 2, of a chain's 4. Together they remove 3.5.
test "repairs that overlap share the credit, on both screens" {
  (stage, boom, wall) = each(
    (
      Stage.built,
      "Has removed 0.500 points a year, or 0.500",
      "Has removed 3.00 points a year, or 2.50",
    ),
    (
      Stage.funded,
      "Has removed 2.00 points a year, or 2.00",
      "Will remove 1.50 points a year, or 1.25",
    ),
  )
  var dams = two_dams()
  dams[0].repairs[0].stage = :built
  dams[0].repairs[1].stage = stage
  tab = open_with(dams, each("/repairs", "/dams/1"))
  expect (card(tab, "Boom"), card(tab, "Wall")) == ("{boom} per $1M", "{wall} per $1M")
}

test "the CSV has the built repairs and then the funded ones, with the unknown last" {
  tab = open_tab("/repairs")
  for button in ["Mark studied: {buttress}", "Fund: {buttress}", "Fund: Plug the sluice"] {
    tab.click(button)
  }

  expect csv_lines(tab) == [
    headings,
    "Osprey Creek,Lay toe drains,Built,450000,0.75,1.666666666667",
    "Harlow Reservoir,Add seepage monitors,Built,150000,0.45,3",
    "Stillwater Lake,Build a filter berm,Funded,900000,1.19,1.322222222223",
    "Tannery Pond,Plug the sluice,Funded,120000,0.684,5.7",
    "Wickett Mill,{buttress},Funded,500000,Unknown,Unknown",
  ]
}

test "with nothing funded or built, the CSV has only its headings" {
  expect csv_lines(open_with(each(List<Dam>(), one_dam()))) == [headings]
}

test "the CSV shares the credit as the cards do" {
  var dams = two_dams()
  for edit it in dams[0].repairs { it.stage = :built }

  tab = open_with(dams, "/repairs")
  expect total(tab, "built") == "Removed 4.00 points a year"
  expect csv_lines(tab)[1..] == [
    "Alder,Wall,Built,1200000,3,2.5",
    "Alder,Boom,Built,1000000,0.5,0.5",
    "Alder,Liner,Built,500000,0.5,1",
  ]
}

test "looking at the figures changes nothing" {
  tab = open_with(two_dams(), "/plan")
  (board, plan) = (stored(tab), tab.texts(css("main")))
  tab.click("Priorities")
  priorities = tab.texts(css("main"))
  tab.click("Repairs")
  expect csv_lines(tab).size == 2
  tab.click("Priorities")
  expect tab.texts(css("main")) == priorities
  tab.click("Plan")
  expect tab.texts(css("main")) == plan and stored(tab) == board and tab.is_disabled("Undo")
}

// Each patch has removed 0.4, and its rebuild will remove 0.5 more.
test "a board of 400 dams has its figures, and its last card can be moved" {
  set_time_limit(120s)
  var dams = patch_or_rebuild(400)
  for edit dam in dams {
    dam.repairs[0].stage = :built
    dam.repairs[1].stage = :funded
  }

  dams[399].repairs[1].name = "The last"
  tab = open_with(dams, "/repairs")
  tab.resize(1280, 800)
  expect total(tab, "built") == "Removed 160 points a year"
  expect total(tab, "funded") == "Will remove 200 points a year"
  tab.drag(css(".board h3", text: "The last"), css("[data-stage=built] li:last-child"))
  expect card(tab, "The last") == "Has removed 0.500 points a year, or 0.500 per $1M"
  expect csv_lines(tab)[1..3]
    == ["Dam 400,The last,Built,1000000,0.5,0.5", "Dam 1,Patch,Built,300000,0.4,1.333333333334"]
}
