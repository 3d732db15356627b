import test_tabs { BrowserTab, css, open_tab }
import ../example { example }
import ../helpers { board_text, open_with, planned, question, stat, stored, two_dams }
import ../rules/dam { Dam, Repair }
import ../rules/samples { patch_or_rebuild }

with test_tabs

const fund = "Fund the plan"

fn question_title(tab: BrowserTab) -> Text { tab.texts(css("{question} h2")).join("") }

test "funding a plan makes its forecast the board's, and leaves today's risk alone" {
  tab = open_tab("/plan")
  tab.click(fund)
  expect question_title(tab) == "Fund 4 repairs for $4.47M?"
  expect tab.count(css(question), showing: "stay proposed") == 0
  tab.click("Fund")
  expect question_title(tab) == "" and stat(tab, "before") == "2.20" and tab.is_disabled(fund)
  expect tab.texts(css("#why-empty"))
    == ["The plan is empty. Nothing fits in the $30k that's left."]
  tab.click("Priorities")
  expect ["today", "forecast", "money"].map(id => stat(tab, id)) == ["8.57", "2.20", "$30k"]
}

test "proposed repairs are named and stay proposed, a no changes nothing, and one Undo is enough" {
  tab = open_with(example.dams, "/plan", budget: 4_500_000)
  before = stored(tab)
  expect stat(tab, "cost") == "$2.82M" and stat(tab, "after") == "2.94"
  tab.click(fund)
  expect question_title(tab) == "Fund 3 repairs for $2.37M?"
  expect tab.has_text(
    css(question),
    "1 repair still needs study, and will stay proposed: “Lower the lake by six feet” at Stillwater Lake.",
  )
  tab.click("Cancel")
  expect stored(tab) == before and tab.is_disabled("Undo")

  tab.click(fund)
  tab.click("Fund")
  expect stat(tab, "before") == "3.33" and planned(tab) == ["Lower the lake by six feet"]
  expect tab.texts(css(".planned .stage")) == ["Proposed"] and tab.is_disabled(fund)
  tab.click("Undo")
  expect stored(tab) == before and tab.is_disabled("Undo")
}

// Each dam has one repair. The first is studied, for $1M. The rest are proposed, and each is
// cheaper than the one before, so the plan lists the last first.
fn mostly_proposed(count: Int, name: Str = "Patch") -> List<Dam> {
  var dams = patch_or_rebuild(count + 1)
  for at, edit dam in dams {
    patch = Repair { ..dam.repairs[0], name, stage: :proposed, cost: 1000 - at }
    dam.repairs = if at == 0 { [dam.repairs[1]] } else { [patch] }
  }

  dams
}

test "the question names the plan's first ten proposed repairs, and counts the rest" {
  set_time_limit(120s)
  (count, rest) = each(
    (10, ""),
    (11, " Besides those named, 1 more needs study."),
    (300, " Besides those named, 290 more need study."),
  )
  tab = open_with(mostly_proposed(count), "/plan", budget: 6_000_000)
  tab.click(fund)
  names = List.filled_by(10, at => "“Patch” at Dam {count + 1 - at}").join(", ")
  expect tab.texts(css("{question} p")) == [
    "The plan's studied repairs will be funded, and one Undo reverses that. {count} repairs still need study, and will stay proposed: {names}.{rest}",
  ]
}

test "the question and both of its buttons are in view when it opens, however long the names" {
  set_time_limit(120s)
  tab = open_with(
    mostly_proposed(300, name: "Patch the wall. ".repeat(each(1, 20))),
    "/plan",
    budget: 6_000_000,
  )
  tab.resize(1280, 800)
  tab.click(fund)
  expect question_title(tab) == "Fund 1 repair for $1M?"
  frame = tab.bounding_box(css(question))
  expect frame.y >= 0.0 and frame.y + frame.height <= 800.0
  for part in ["h2", "button:first-of-type", "button:last-of-type"] {
    box = tab.bounding_box(css("{question} {part}"))
    expect box.y >= frame.y and box.y + box.height <= frame.y + frame.height
  }
}

test "nothing can be funded when there's no plan" {
  tab = open_tab("/plan")
  tab.click("Required: Densify the fill")
  expect tab.is_enabled(fund)
  tab.click("Required: Anchor the blocks")
  expect tab.is_disabled(fund)
}

test "funding clears the marks of what it funds, on an unassessed dam too, and no others" {
  var dams = two_dams()
  dams[0].modes[1].score = none
  dams[0].repairs[0].mark = :required
  dams[0].repairs[1].mark = :ruled_out
  dams[1].repairs[0].mark = :required
  tab = open_with(dams, "/plan")
  tab.click(fund)
  expect question_title(tab) == "Fund 1 repair for $1M?"
  tab.click("Fund")
  dams[0].repairs[0].mark = none
  dams[0].repairs[0].stage = :funded
  expect stored(tab) == board_text(dams)
}

// The first plan is the wall and the drain. A frozen tab doesn't hear of the other's change.
test "if another tab changes the plan while the question is up, it's asked again" {
  is_heard = each(true, false)
  var dams = two_dams()
  asked = match each(0..3) {
    0 => {
      dams[0].repairs[1].mark = :ruled_out
      "Fund 1 repair for $1M?"
    }
    1 => {
      dams[1].repairs[0].stage = :studied
      "Fund 2 repairs for $2.2M?"
    }
    else => {
      dams[0].modes[0].score = 900
      "Fund 1 repair for $1.2M?"
    }
  }

  tab = open_with(two_dams(), "/plan")
  tab.click(fund)
  expect question_title(tab) == "Fund 1 repair for $1.2M?"
  tab.store(:local, "portfolio", board_text(dams), is_heard: is_heard)
  tab.click("Fund")
  expect question_title(tab) == asked and stored(tab) == board_text(dams)
  expect tab.has_text(css(question), "The plan has changed")
  tab.click("Fund")
  expect question_title(tab) == "" and stored(tab).contains(`"stage":"funded"`)
}

test "another tab's change that leaves the plan alone is kept, and isn't asked about" {
  var dams = two_dams()
  tab = open_with(dams, "/plan")
  tab.click(fund)
  dams[0].about = "Earthfill"
  tab.store(:local, "portfolio", board_text(dams), is_heard: each(true, false))
  tab.click("Fund")
  dams[0].repairs[1].stage = :funded
  expect question_title(tab) == "" and stored(tab) == board_text(dams)
}

test "if two tabs agree to one plan, it's funded once" {
  (first, second) = (open_with(two_dams(), "/plan"), open_tab("/plan"))
  first.click(fund)
  second.click(fund)
  first.click("Fund")
  funded = stored(first)
  second.click("Fund")
  expect second.has_text(css(".toast"), "nothing was funded") and stored(second) == funded
}

test "a tab that couldn't store its last change can still fund the plan" {
  tab = open_with(two_dams(), "/plan")
  tab.set_storage_full(true)
  tab.click("Ruled out: Wall")
  tab.click(fund)
  tab.click("Fund")
  expect question_title(tab) == "" and stat(tab, "before") == "5.50"
}

test "a yes never hangs or funds another board's plan, whatever has become of the stored one" {
  (is_held, is_heard) = (each(true, false), each(true, false))
  theirs = each(board_text(two_dams(), budget: 1_500_000), "damaged")
  tab = open_with(two_dams(), "/plan")
  tab.set_storage_full(is_held)
  tab.click("Required: Wall")
  tab.set_storage_full(false)
  tab.click(fund)
  tab.store(:local, "portfolio", theirs, is_heard: is_heard)
  tab.click("Fund")

  // A tab that holds a change keeps to its own board, and says that it isn't saved.
  if is_held {
    expect stored(tab) == theirs and stat(tab, "before") == "4.50"
    expect tab.count(css("main .alert"), showing: "couldn't save") == 1
  } else if theirs == "damaged" {
    expect stat(tab, "before") == "4.50"
  } else {
    expect stored(tab) == theirs and question_title(tab) == "Fund 1 repair for $1M?"
  }
}

test "a plan of 400 repairs is funded as one change" {
  set_time_limit(120s)
  tab = open_with(patch_or_rebuild(400), "/plan", budget: 200_000_000)
  tab.click(fund)
  expect question_title(tab) == "Fund 400 repairs for $200M?"
  tab.click("Fund")
  expect stat(tab, "before") == "183"
  tab.click("Undo")
  expect stat(tab, "before") == "400"
}
