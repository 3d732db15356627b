import test_tabs { css, open_tab }
import ../example { example }
import ../helpers { open_with, ranked_names, stat, two_dams }
import ../rules/dam { Repair }
import ../rules/samples { faint, step }

with test_tabs

test "the ranking shows what each repair adds to those above it" {
  tab = open_with(two_dams())
  expect ranked_names(tab) == ["Wall", "Drain", "Boom"]
  expect tab.texts(css(".entry .value")) == ["2.50", "1.50", "0.500"]
  expect tab.texts(css(".entry .cost")) == ["$1.2M", "$1M", "$1M"]
  expect tab.texts(css(".entry .benefit"))
    == ["Removes 3.00", "Removes 1.50", "Removes 0.500, or 2.00 if done first"]
  expect tab.texts(css("li:has(.funding-line) h3")) == ["Boom"]
  expect ["today", "forecast", "money"].map(id => stat(tab, id)) == ["7.50", "7.50", "$2.5M"]
}

test "funding a repair reorders the rest and lowers the forecast, but not today's risk" {
  tab = open_with(two_dams())
  tab.click("Fund: Boom")
  tab.reload()
  expect ranked_names(tab) == ["Drain", "Wall"]
  expect tab.texts(css(".entry .value")) == ["1.50", "1.25"]
  expect ["today", "forecast", "money"].map(id => stat(tab, id)) == ["7.50", "5.50", "$1.5M"]
}

test "the repairs that a change has moved say so, and those that only close a gap don't" {
  tab = open_with(two_dams())
  tab.click("Fund: Boom")
  expect tab.texts(css(".shift")) == ["▲ 1", "▼ 1"]
  expect tab.texts(css(".was")) == ["Was 2.50."]
  tab.click("Undo")
  tab.click("Fund: Wall")
  expect tab.count(css(".shift")) == 0 and tab.count(css(".was")) == 0
}

test "a double click moves a card by one stage" {
  tab = open_with(two_dams())
  tab.double_click("Mark studied: Drain")
  expect tab.is_visible("Fund: Drain")
}

test "spending past the budget is shown" {
  tab = open_with(two_dams())
  for button in ["Fund: Boom", "Fund: Wall", "Mark studied: Drain", "Fund: Drain"] {
    tab.click(button)
  }

  expect tab.is_visible("Over budget") and stat(tab, "money") == "$700k"
}

test "with no dams, the risk is unknown and not zero" {
  expect stat(open_with([]), "today") == "Unknown"
}

test "an empty board doesn't say that no estimates are missing" {
  expect open_with([]).texts(css("#unassessed dd")) == ["0 dams", "No dam has been entered"]
  expect open_with(two_dams()).texts(css("#unassessed dd"))
    == ["0 dams", "No estimates are missing"]
}

test "“Nudged” is explained on the screen, when a repair is" {
  tab = open_tab("/")
  expect tab.count(css(".sway"), showing: "Nudged") > 0
  expect tab.has_text(css("#nudged"), "Nudged means that a repair's place could change")
  expect open_with(two_dams()).count(css("#nudged")) == 0
}

// The built monitors leave Harlow 2.88 + 0.3, and the others have 1.6, 1.94, 0.875, 0.72 and 0.25.
test "a first visit shows the example" {
  tab = open_tab("/")
  expect ["today", "forecast", "unassessed"].map(id => stat(tab, id)) == ["8.57", "7.38", "1 dam"]
}

test "the bars and the funding line follow the ranking" {
  tab = open_with(two_dams())
  expect tab.attribute(css("li:nth-child(1) .track > div"), "style") == "width: 100%;"
  expect tab.attribute(css("li:nth-child(2) .track > div"), "style") == "width: 60%;"
  expect tab.texts(css(".is-beyond h3")) == ["Boom"]
  expect tab.texts(css(".funding-line")) == ["The budget runs out here"]
  expect tab.is_visible("$500k is funded or built")
}

test "a repair whose risk has been taken gets no credit, and no money" {
  var dams = two_dams()
  dams[0].repairs[0].cuts[0].step = 3
  dams[0].repairs[0].cost = 100_000
  tab = open_with(dams)
  expect ranked_names(tab) == ["Boom", "Drain", "Wall"]
  tab.click("Fund: Wall")
  expect tab.texts(css(".entry .value")) == ["1.50", "0"]
  expect tab.texts(css(".entry .benefit"))
    == ["Removes 1.50", "Funded or built work already covers it"]
  expect tab.texts(css(".funding-line")) == ["Nothing below this line adds any benefit"]
}

test "a benefit that's lost in the rounding isn't put down to other repairs" {
  tab = open_with([faint()])
  expect ranked_names(tab) == ["Repair 24", "Repair 25"]
  expect tab.texts(css(".entry .benefit"))
    == ["Removes too little to measure", "Removes <0.00001, or 0 if done first"]
  expect tab.texts(css(".funding-line")) == ["The next repair adds too little to measure"]
}

test "the example's hint does what it says" {
  tab = open_tab("/")
  expect tab.has_text(css(".example"), "Try funding “Armor the crest”")
  tab.click("Fund: Armor the crest")
  expect tab.texts(css(".entry:has(.fell) h3")) == ["Install a log boom"]
}

// The drain takes 1.5 billionths of a point off Birch, which is a tiny amount for each of its $2B.
test "a repair that removes a little risk ranks above one that removes none" {
  var dams = two_dams()
  dams[0].repairs = [Repair { ..dams[0].repairs[0], cuts: [] }]
  dams[1].modes[0].steps = [step(9, 100_000_000_000)]
  dams[1].repairs[0].cost = 2_000_000_000
  tab = open_with(dams)
  expect ranked_names(tab) == ["Drain", "Boom"]
  expect tab.texts(css(".entry .value")) == ["<0.00001", "0"]
}

test "the example's dams are still called made up once a real one is added" {
  tab = open_tab("/dams")
  tab.click("Add a dam")
  tab.type("Name", "Cedar")
  tab.click("Save")
  tab.click("Priorities")
  expect tab.count(css(".example"), showing: "made up") == 1
}

type DamEdit = add | describe | rename | delete

test "the note covers just the example's dams that are left" {
  var left = example.dams.map(dam => dam.name), own = 0
  tab = open_tab("/")
  for at, change in [each(DamEdit.all), each(DamEdit.all)] {
    name = example.dams[at].name
    tab.click("Dams")
    if change != :add { tab.click(name) }
    tab.click(if change == :add { "Add a dam" } else { "Edit the dam" })
    if change == :delete {
      tab.click("Delete")
      tab.click("Delete the dam")
    } else {
      tab.type(if change == :describe { "Description" } else { "Name" }, "Cedar")
      tab.click("Save")
    }

    if change is :add | :rename { own += 1 }
    if change is :rename | :delete { left.retain(it => it != name) }
  }

  tab.click("Priorities")
  expect tab.count(css(".example"), showing: "These dams are made up.")
    == if own == 0 { 1 } else { 0 }
  if own > 0 {
    note = tab.texts(css(".example")).join("")
    expect example.dams.map(dam => dam.name).filter(name => note.contains(name)) == left
  }
}

test "there's no note once the example's last dam has gone" {
  tab = open_tab("/dams")
  for dam in example.dams {
    for button in [dam.name, "Edit the dam", "Delete", "Delete the dam"] { tab.click(button) }
  }

  tab.click("Priorities")
  expect tab.count(css(".example")) == 0
}
