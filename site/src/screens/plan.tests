import test_tabs { BrowserTab, css, open_tab }
import ../example { example }
import ../helpers { downloaded_rows, open_with, planned, stat, two_dams }
import ../rules/dam { Dam }
import ../rules/samples { crowded, patch_or_rebuild }

with test_tabs

fn stats(tab: BrowserTab) -> List<Text> {
  ["cost", "left-over", "before", "after", "line"].map(id => stat(tab, id))
}

test "the example's plan, which changes nothing itself" {
  tab = open_tab("/")
  tab.click("Plan")
  expect tab.address() == "/plan"
  expect planned(tab) == [
    "Plug the sluice",
    "Replace the gate hoists",
    "Widen the spillway",
    "Anchor and seal the slabs",
  ]
  expect tab.texts(css(".planned .dam"))
    == ["Tannery Pond", "Cutler Falls", "Harlow Reservoir", "Juniper Gap"]
  expect tab.texts(css(".planned .stage")) == ["Studied", "Studied", "Studied", "Studied"]
  expect tab.texts(css(".planned .cost")) == ["$120k", "$750k", "$2.4M", "$1.2M"]
  expect tab.texts(css(".planned .benefit")) == ["0.684", "1.20", "2.59", "0.700"]
  expect stats(tab) == ["$4.47M", "$30k", "7.38", "2.20", "2.58"]
  expect tab.texts(css(".unassessed a")) == ["Wickett Mill"]
  expect tab.count(css("main .alert")) == 0
  expect tab.stored(:local, "portfolio") is none and tab.is_disabled("Undo")
}

test "with too little money there's no plan, or an empty one" {
  short = open_with(example.dams, "/plan", budget: 1_000_000)
  expect short.texts(css("#shortfall"))
    == ["There's no plan: the budget is $500k short. It's $1M, and $1.5M is funded or built."]
  expect short.count(css(".stats")) == 0 and planned(short).is_empty()
  expect short.is_disabled("Download as CSV")

  tab = open_with(example.dams, "/plan", budget: 1_600_000)
  expect tab.texts(css("#why-empty"))
    == ["The plan is empty. Nothing fits in the $100k that's left."]
  expect stats(tab) == ["$0", "$100k", "7.38", "7.38", "7.38"]
}

test "the plan follows a change in another tab" {
  tab = open_with(two_dams(), "/plan")
  expect planned(tab) == ["Wall", "Drain"] and tab.count(css(".unassessed")) == 0
  open_tab("/").click("Fund: Boom")
  expect planned(tab) == ["Drain"] and stats(tab) == ["$1M", "$500k", "5.50", "4.00", "4.00"]
}

test "with no assessed dam, the forecast is unknown and not zero" {
  tab = open_with(each([], two_dams().map(dam => Dam { ..dam, modes: [], repairs: [] })), "/plan")
  expect stats(tab) == ["$0", "$3M", "Unknown", "", ""]
  expect tab.has_text(css("#why-empty"), "No repair is proposed or studied.")
}

fn plan_rows(tab: BrowserTab) -> List<List<Text>> {
  tab.click("Download as CSV")
  downloaded_rows(tab)
}

test "the CSV has the list's exact figures, and no zero for an unknown benefit" {
  tab = open_tab("/plan")
  tab.click("Required: Buttress the crib with rock")
  expect plan_rows(tab).map(row => row.join("|")) == [
    "Place|Dam|Repair|Stage|Cost|Added benefit|Note",
    "1|Tannery Pond|Plug the sluice|Studied|120000|0.684|",
    "2|Cutler Falls|Replace the gate hoists|Studied|750000|1.2|",
    "3|Harlow Reservoir|Widen the spillway|Studied|2400000|2.592|",
    "4|Stillwater Lake|Lower the lake by six feet|Proposed|450000|0.387|",
    "5|Wickett Mill|Buttress the crib with rock|Proposed|500000|Unknown|Required. Its dam is unassessed",
  ]
}

test "400 dams get the best plan, with no warning" {
  set_time_limit(120s)
  tab = open_with(patch_or_rebuild(400), "/plan", budget: 200_000_000)
  expect stats(tab) == ["$200M", "$200k", "400", "183", "200"]
  expect tab.is_visible("for 400 repairs") and tab.count(css("main .alert")) == 0
  rows = plan_rows(tab)[1..]
  expect rows.count(row => row[2] == "Rebuild") == 114
    and rows.count(row => row[2] == "Patch") == 286
  expect Set.of(rows.map(row => row[1])).size == 400
}

test "a plan that may not be the best says so" {
  set_time_limit(120s)
  tab = open_with(crowded(), "/plan", budget: 10_000_000)
  expect tab.has_text(css("#settled"), "This plan may not be the best.")
  expect stat(tab, "after") == "0.300" and stat(tab, "line") == "0.300"
  expect plan_rows(tab)[1].last() == "This plan may not be the best"
}
