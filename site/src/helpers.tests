// What the page tests share.
import json
import test_tabs { BrowserTab, css, open_tab }
import ./rules/dam { Dam, Repair, Stage }
import ./rules/portfolio { Portfolio }
import ./rules/samples { alder, birch, repair }

pub fn open_with(dams: List<Dam>, address: Str = "/") -> BrowserTab {
  tab = open_tab(address)
  tab.store(:local, "portfolio", json.encode(Portfolio { budget: 3_000_000, dams, next_id: 9999 }))
  tab.reload()
  tab
}

fn named(name: Str, take made: Repair) -> Repair { Repair { ..made, name } }

// Alder's risk is 5, or 4.5 with its liner, and Birch's is 3. Done first, the wall would remove 3
// for $1.2M, the boom 2 for $1M and the drain 1.5 for $1M. The wall and the boom share a chain.
pub fn two_dams() -> List<Dam> {
  [
    alder([
      named("Boom", repair(10, :studied, 1_000_000, step: 4, percent: 50)),
      named("Wall", repair(11, :studied, 1_200_000, step: 3, percent: 75)),
      named("Liner", repair(13, :built, 500_000, step: 6, percent: 50)),
    ]),
    birch([named("Drain", repair(12, :proposed, 1_000_000, step: 9, percent: 50))]),
  ]
}

pub fn stat(tab: BrowserTab, id: Str) -> Text { tab.texts(css("#{id} dd:first-of-type")).join("") }

pub fn ranked_names(tab: BrowserTab) -> List<Text> { tab.texts(css(".entry h3")) }
