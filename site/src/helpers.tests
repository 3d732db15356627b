// What the page tests share.
import csv
import json
import test_tabs { BrowserTab, css, open_blank_tab, role }
import ./rules/dam { Dam, Dollars, Mode, Repair, Stage }
import ./rules/portfolio { Portfolio }
import ./rules/samples { alder, birch, repair, step }

const usual_budget = 3_000_000

// Opens the page in a browser that has this text stored as its board.
pub fn open_stored(text: Str, address: Str = "/") -> BrowserTab {
  tab = open_blank_tab()
  tab.store(:local, "portfolio", text)
  tab.visit(address)
  tab
}

pub fn open_with(
  dams: List<Dam>,
  address: Str = "/",
  budget: Dollars = usual_budget,
) -> BrowserTab {
  open_stored(board_text(dams, budget), address)
}

pub fn board_text(dams: List<Dam>, budget: Dollars = usual_budget) -> Text {
  json.encode(Portfolio { budget, dams, next_id: 9999 })
}

pub fn stored(tab: BrowserTab) -> Text {
  tab.stored(:local, "portfolio") else panic("one is stored")
}

pub fn choose(tab: BrowserTab, item: Str) {
  tab.click("File")
  tab.click(role(:menuitem, item))
}

// A drop needs Chromium, which is slower than the simulated browser.
pub fn open_file(tab: BrowserTab, text: Str, is_dropped: Bool = false) {
  tab.add_file("board.json", "application/json", text.bytes)
  choose(tab, "Open a saved board")
  if is_dropped {
    tab.drop_files(css(".drop-zone"), ["board.json"])
  } else {
    tab.type(css("input[type=file]"), "board.json")
  }
}

pub fn csv_rows(text: Str) -> List<List<Text>> {
  csv.rows(text.strip_prefix("\u{feff}") else panic("a CSV has a byte order mark"), ',')
}

// The rows of the latest download, with its headings first.
pub fn downloaded_rows(tab: BrowserTab) -> List<List<Text>> {
  csv_rows(tab.downloads().last()?.text() else panic("one was downloaded"))
}

// The selector of the dialog that asks for a yes.
pub const question = "dialog.confirm"

fn named(name: Str, take made: Repair) -> Repair { Repair { ..made, name } }

// Alder's risk is 5, or 4.5 with its liner, and Birch's is 3. Done first, the wall would remove 3
// for $1.2M, the boom 2 for $1M and the drain 1.5 for $1M. The wall and the boom share a chain.
pub fn two_dams() -> List<Dam> {
  [
    alder([
      named("Boom", repair(10, :studied, 1_000_000, step: 4, percent: 50)),
      named("Wall", repair(11, :studied, 1_200_000, step: 3, percent: 75)),
      named("Liner", repair(13, :built, 500_000, step: 6, percent: 50)),
    ]),
    birch([named("Drain", repair(12, :proposed, 1_000_000, step: 9, percent: 50))]),
  ]
}

// Its one chain has a risk of 500 / 100 / 2 = 2.5, of which the boom would remove half.
pub fn one_dam(name: Str = "Alder") -> List<Dam> {
  flood = Mode { id: 2, name: "Flood", score: 500, steps: [step(3, 100, :very_shaky), step(4, 2)] }
  boom = named("Boom", repair(5, :studied, 1_000_000, step: 4, percent: 50))
  [Dam { id: 1, name, about: "", modes: [flood], repairs: [boom] }]
}

pub fn add_dam(tab: BrowserTab, name: Str) {
  tab.click("Dams")
  tab.click("Add a dam")
  tab.type("Name", name)
  tab.click("Save")
}

// Fills in the form for a new chain of one step, and leaves it open.
pub fn begin_chain(tab: BrowserTab, name: Str, chance: Str, score: Str) {
  tab.click("Add a way to fail")
  tab.type("Name", name)
  tab.type("Step 1", "It starts")
  tab.type("Chance of step 1", chance)
  tab.type("Consequence score", score)
}

pub fn stat(tab: BrowserTab, id: Str) -> Text { tab.texts(css("#{id} dd:first-of-type")).join("") }

pub fn ranked_names(tab: BrowserTab) -> List<Text> { tab.texts(css(".entry h3")) }

pub fn planned(tab: BrowserTab) -> List<Text> { tab.texts(css(".planned .name")) }
