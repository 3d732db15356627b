import test_tabs { css, open_tab, role, wait }
import ../helpers { open_with, two_dams }
import ../rules/dam { Dam }
import ../rules/samples

with test_tabs

// The drain buys 1.5 per $1M. At a third of the chance that's 0.5, and at three times it's 4.5.
// The boom is made to buy 0.556, and the wall still buys 2.5.
fn with_a_shaky_slide() -> List<Dam> {
  var dams = two_dams()
  dams[0].repairs[0].cost = 900_000
  dams[1].modes[0].steps = [samples.step(9, 100, :shaky)]
  dams
}

test "the ranking says which places rest on a shaky estimate, and links to it" {
  tab = open_with(with_a_shaky_slide())
  expect tab.texts(css(".sway")) == ["Nudged: #1 to #2", "Shaky: #1 to #3", "Nudged: #2 to #3"]
  tab.click("Shaky: #1 to #3")
  expect tab.texts(css("article h2")) == ["Step 9"]
  expect tab.texts(css(".reach")) == ["Moves a repair by 1 place"]
}

test "the chart has the ranking at each end, and threads between the right rows" {
  tab = open_with(with_a_shaky_slide(), "/shaky")
  expect tab.texts(css(".order h3 small")) == ["1 in 300", "1%", "3%"]
  expect tab.texts(css("#lower li span")) == ["Wall", "Boom", "Drain"]
  expect tab.texts(css("#usual li span")) == ["Wall", "Drain", "Boom"]
  expect tab.texts(css("#higher li span")) == ["Drain", "Wall", "Boom"]
  expect tab.texts(css("#lower .is-paid span")) == ["Wall", "Boom"]
  expect tab.attribute(css("#lower + svg .is-marked"), "d") == "M0 2.5 C1 2.5 1 1.5 2 1.5"
  expect tab.attribute(css("#usual + svg .is-marked"), "d") == "M0 1.5 C1 1.5 1 0.5 2 0.5"
  expect tab.texts(css(".outcomes li")) == [
    "At 1 in 300, the budget would go to “Boom” (Alder) in place of “Drain” (Birch).",
    "At 3%, the budget would go to the same repairs.",
  ]
}

test "another estimate can be chosen" {
  var dams = with_a_shaky_slide()
  dams[0].modes[1].steps = [samples.step(6, 500, :very_shaky)]
  tab = open_with(dams, "/shaky")
  tab.click(css(".doubts a", showing: "Moves no repair"))
  expect tab.texts(css(".order h3 small")) == ["1 in 5,000", "1 in 500", "2%"]
}

test "with firm estimates every place holds" {
  tab = open_with(two_dams())
  expect tab.count(css(".sway", text: "Holds its place")) == 3
  tab.click("Shaky estimates")
  expect tab.has_text(css(".empty"), "nothing to try")
}

// The $2.5M that's left pays for the wall and the boom, or else for the dearer drain alone.
test "each trial has a funding line of its own" {
  var dams = with_a_shaky_slide()
  dams[1].repairs[0].cost = 1_500_000
  tab = open_with(dams, "/shaky")
  expect tab.texts(css("#lower .is-paid span")) == ["Wall", "Boom"]
  expect tab.texts(css("#usual .is-paid span")) == ["Wall"]
  expect tab.texts(css("#higher .is-paid span")) == ["Drain"]
  expect tab.is_visible("At 1 in 300, the budget would also reach “Boom” (Alder).")
}

test "two repairs with one name are told apart by their dams" {
  var dams = with_a_shaky_slide()
  dams[1].repairs[0].name = "Boom"
  expect open_with(dams, "/shaky").texts(css(".outcomes li"))[0]
    == "At 1 in 300, the budget would go to “Boom” (Alder) in place of “Boom” (Birch)."
}

test "every list of the state's repairs says which dam each is for" {
  (address, rows, expected) = each(
    ("/", ".entry", "Alder Birch Alder"),
    ("/repairs", ".repair", "Birch Alder Alder Alder"),
    ("/shaky", "#lower li", "Alder Alder Birch"),
    ("/shaky", "#usual li", "Alder Birch Alder"),
    ("/shaky", "#higher li", "Birch Alder Alder"),
  )
  texts = open_with(with_a_shaky_slide(), address).texts(css(rows))
  named = texts.flat_map(text => ["Alder", "Birch"].filter(dam => text.contains(dam)))
  expect named.join(" ") == expected
}

// A long name is cut short, and on a phone the outer lists show none.
test "the keyboard can bring up the whole name of a row in the chart" {
  tab = open_with(with_a_shaky_slide(), "/shaky")
  tab.press_in(css("#lower li:first-child"), "tab")
  wait(1s)
  expect tab.texts(role(:tooltip)) == ["“Boom” (Alder)"]
}

test "the trials follow another tab that deletes a dam" {
  tab = open_with(with_a_shaky_slide(), "/shaky")
  other = open_tab(each("/dams/1", "/dams/7"))
  for button in ["Edit the dam", "Delete", "Delete the dam"] { other.click(button) }
  expect tab.texts(css("#usual li small, .empty")).size == 1
}
