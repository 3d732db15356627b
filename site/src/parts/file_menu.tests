import test_tabs { BrowserTab, css, open_tab }
import ../example { example }
import ../helpers {
  add_dam, board_text, choose, downloaded_rows, one_dam, open_file, open_with, ranked_names, stat,
  stored, two_dams,
}
import ../rules/dam { Dam, Dollars, Id, Repair, Score, Stage, max_dollars, max_id, max_score }
import ../rules/estimate { certain }
import ../rules/portfolio { Portfolio }
import ../rules/samples

with test_tabs

test "a saved board opens in another browser" {
  tab = open_with(two_dams())
  tab.click("Fund: Boom")
  choose(tab, "Save the board to a file")
  other = open_tab("/", browser: "other")
  open_file(other, tab.downloads()[0].text(), is_dropped: true)
  expect ranked_names(other) == ["Drain", "Wall"] and stat(other, "money") == "$1.5M"
  other.click("Undo")
  expect stat(other, "today") == "8.57"
}

test "a damaged file is refused" {
  tab = open_with(two_dams())
  good = tab.stored(:local, "portfolio") else panic("the helper stores one")
  (was, now) = each(
    ("\{", ""),
    (`"percent":50`, `"percent":100`),
    (`"id":12`, `"id":11`),
    (`"chance":10000000000`, `"chance":0`),
  )
  open_file(tab, good.replace(was, now))
  expect tab.has_text(css("dialog .alert"), "Nothing was changed")
  expect tab.stored(:local, "portfolio") == good
}

test "a file with a misspelled field, no confidence or a stray mark is refused, and the message says which" {
  (was, now, words) = each(
    (`"confidence":"very_shaky"`, `"confidance":"very_shaky"`, "“confidance”"),
    (`"score"`, `"scor"`, "“scor”"),
    (`,"confidence":"very_shaky"`, "", "a chance with no confidence"),
    (
      `"stage":"studied"`,
      `"stage":"funded","mark":"required"`,
      "a mark on a funded or built repair",
    ),
  )
  tab = open_with(two_dams())
  before = stored(tab)
  open_file(tab, board_text(one_dam()).replace(was, now))
  expect stored(tab) == before and tab.is_disabled("Undo")
  expect tab.has_text(css("dialog .alert"), words)
}

test "a file from an earlier version opens, and so does one with no score" {
  (was, now, today, unassessed) = each(
    (`"next_id":9999`, `"next_id":9999,"is_example":false`, "2.50", "0 dams"),
    (`"score":500,`, "", "Unknown", "1 dam"),
  )
  tab = open_with(two_dams())
  open_file(tab, board_text(one_dam()).replace(was, now))
  expect stat(tab, "today") == today and stat(tab, "unassessed") == unassessed
}

test "a board that's in the browser opens with an unknown field or no confidence" {
  tab = open_tab("/")
  tab.store(:local, "portfolio", board_text(one_dam()).replace("confidence", "confidance"))
  tab.reload()
  expect stat(tab, "today") == "2.50" and tab.count(css("main .alert")) == 0
}

fn add_a_dam_at_the_last_id(dams: List<Dam>) -> BrowserTab {
  tab = open_tab("/dams")
  open_file(tab, json.encode(Portfolio { budget: 0, dams, next_id: max_id }))
  add_dam(tab, "Cedar")
  tab
}

test "a dam can be added to a file whose next id is the last" {
  tab = add_a_dam_at_the_last_id(two_dams())
  expect tab.address() == "/dams/14" and tab.texts(css("h1")) == ["Cedar"]
}

test "a board with no ids left refuses a new dam, and can still be worked on" {
  var dams = two_dams()
  dams[1].id = max_id - 1
  tab = add_a_dam_at_the_last_id(dams)
  expect tab.is_visible("This board has used up its ids, so nothing more can be added to it.")
  tab.click("Cancel")
  tab.click("Priorities")
  tab.click("Fund: Boom")
  expect stat(tab, "forecast") == "5.50" and stat(tab, "unassessed") == "0 dams"
}

test "undoing a file leaves its addresses unused, unless it had taken most of the ids" {
  (id, address) = each((Id(20_000), "/dams/20001"), (max_id - 1, "/dams/9999"))
  var dams = two_dams()
  dams[1].id = id
  tab = open_with(two_dams(), "/dams")
  open_file(tab, json.encode(Portfolio { budget: 0, dams, next_id: id + 1 }))
  tab.click("Undo")
  add_dam(tab, "Cedar")
  expect tab.address() == address
}

test "every screen draws a board whose numbers are at the ends of their ranges" {
  set_time_limit(120s)
  (score, one_in, today) = each((Score(1), certain, "<0.00001"), (max_score, 1, "1,000"))
  cost: Dollars = each(1, max_dollars)
  var dam = samples.birch([samples.repair(10, :studied, cost, step: 9, percent: 99)])
  dam.modes[0].score = score
  dam.modes[0].steps = [samples.step(9, one_in, :very_shaky)]
  tab = open_with([dam])
  expect stat(tab, "today") == today and tab.count(css("svg .rule")) == 3
  for address in ["/", "/repairs", "/dams/7", "/shaky"] {
    tab.visit(address)
    expect tab.has_text(css("main"), "Repair 10")
  }

  tab.visit("/dams")
  expect tab.has_text(css("tbody"), today)
}

test "the spreadsheet has the ranking, and names the unassessed dams" {
  var dams = two_dams()
  dams[1].modes[0].steps = [samples.step(9, 100, :shaky)]
  dams.push(Dam { id: 20, name: "Cedar", about: "", modes: [], repairs: [] })
  tab = open_with(dams)
  choose(tab, "Download the ranking as CSV")
  expect downloaded_rows(tab)[1..].map(row => row.join(",")) == [
    ",Cedar,,,,,,,,Unassessed: its risk is unknown",
    "1,Alder,Wall,Studied,1200000,3,2.5,1,2,",
    "2,Birch,Drain,Proposed,1000000,1.5,1.5,1,2,Rests on a shaky estimate: Step 9",
    "3,Alder,Boom,Studied,1000000,0.5,0.5,3,3,",
  ]
}

test "starting over asks first only if there's work to lose" {
  tab = open_tab("/")
  tab.click("Start your own board")
  expect stat(tab, "today") == "Unknown" and not tab.is_visible("Start your own board")
  choose(tab, "Load the example")
  tab.click("Fund: Plug the sluice")
  choose(tab, "Start an empty board")
  tab.click("Cancel")
  expect ranked_names(tab).size == 10
  choose(tab, "Start an empty board")
  tab.click("Replace")
  expect ranked_names(tab).is_empty()
}

test "the example has no work to lose once a change to it is undone" {
  tab = open_tab("/")
  if each(false, true) { choose(tab, "Load the example") }
  add_dam(tab, "Cedar")
  tab.click("Undo")
  choose(tab, "Start an empty board")
  tab.click("Priorities")
  expect stat(tab, "today") == "Unknown"
}

test "a damaged save is reported, and isn't lost at the next change" {
  tab = open_tab("/")
  tab.store(:local, "portfolio", "\{\"budget\":")
  tab.reload()
  expect tab.has_text(css("main .alert"), "couldn't be read")
  tab.click("Fund: Plug the sluice")
  expect tab.stored(:local, "portfolio.unread") == "\{\"budget\":"
}

test "a change that can't be stored says so" {
  tab = open_with(two_dams())
  tab.set_storage_full(true)
  tab.click("Fund: Boom")
  expect tab.has_text(css("main .alert"), "couldn't save")
  expect ranked_names(tab) == ["Drain", "Wall"]
}

// Every board counts its ids from the same start, so another's repairs will often share them.
fn strangers(ids_from: [Dam]) -> List<Dam> {
  ids_from.map(dam => Dam {
    ..dam,
    repairs: dam.repairs.map(it => Repair { ..it, name: "Other {it.id}", cost: it.id * 1000 }),
  })
}

fn open_board(tab: BrowserTab, dams: List<Dam>) {
  open_file(tab, json.encode(Portfolio { budget: 0, dams, next_id: 9999 }))
}

test "a repair in a file isn't said to have moved from another board's place" {
  tab = open_with(two_dams())
  open_board(tab, strangers(two_dams()))
  expect ranked_names(tab).size == 3 and tab.count(css(".was, .shift")) == 0
}

test "however one board takes another's place, only the repairs that they share can have moved" {
  is_shared = each(false, true)
  var dams = strangers(example.dams)
  if is_shared { dams[4].repairs[0].name = "Plug the sluice" }
  tab = open_with(dams)
  if each(false, true) {
    open_board(tab, example.dams)
  } else {
    choose(tab, "Load the example")
    tab.click("Replace")
  }

  for button in ["Undo", "Redo"][..each(0..=2)] { tab.click(button) }
  expect tab.texts(css(".entry:has(.was, .shift) h3")).join("")
    == if is_shared { "Plug the sluice" } else { "" }
}

test "each download has its name, and just the CSVs begin with a byte order mark" {
  tab = open_tab("/plan")
  tab.click("Download as CSV")
  choose(tab, "Download the ranking as CSV")
  choose(tab, "Download funded and built repairs as CSV")
  choose(tab, "Save the board to a file")
  expect tab.downloads().map(it => (it.name, it.body.starts_with("\u{feff}"))) == [
    ("repair-plan.csv", true),
    ("repair-ranking.csv", true),
    ("funded-and-built.csv", true),
    ("dam-board.json", false),
  ]
}
