import test_tabs { css, open_tab }
import ../helpers { open_with, stat, two_dams }

with test_tabs

test "a dam's ledger gives each part of its risk to one repair" {
  tab = open_with(two_dams())
  tab.click(css(".entry:has([aria-label='Fund: Wall']) .what a"))
  expect tab.texts(css(".ledger dt")) == [
    "Removed by built repairs",
    "Wall, if built",
    "Boom, if built",
    "Left after every repair",
    "Risk with no repairs",
  ]
  expect tab.texts(css(".ledger dd"))
    == ["0.500", "10%", "3.00", "60%", "0.500", "10%", "1.00", "20%", "5.00"]
  expect tab.attribute(css("rect.middle"), "y") == "70"
    and tab.attribute(css("rect.middle"), "height") == "10"
}

test "a chain shows today's chances, which funding leaves alone and building lowers" {
  tab = open_with(two_dams(), "/dams/1")
  expect tab.texts(css(".mode strong"))
    == ["1%", "50%", "800", "4.00", "1 in 1,000", "500", "0.500"]
  expect tab.is_visible("1 in 500 before repairs") and tab.is_visible("Yearly chance 1 in 200")

  tab.click("Fund: Boom")
  expect tab.texts(css(".mode strong"))[..4] == ["1%", "50%", "800", "4.00"]
  expect tab.is_visible("25% in the forecast") and tab.is_visible("−50% Boom (funded)")
  expect (stat(tab, "today"), stat(tab, "forecast")) == ("4.50", "2.50")
  expect tab.attribute(css("figure line:first-of-type"), "y1") == "10"
  expect tab.attribute(css("figure line:last-of-type"), "y1") == "50"

  tab.click("Mark built: Boom")
  expect tab.texts(css(".mode strong"))[..4] == ["1%", "25%", "800", "2.00"]
  expect stat(tab, "today") == "2.50" and tab.is_visible("#2 of 2 assessed")
}

test "an unassessed dam has no figure, and says what's missing" {
  var dams = two_dams()
  dams[0].modes[0].steps[1].estimate = none
  dams[0].modes[1].score = none
  tab = open_with(dams, "/dams/1")
  expect tab.texts(css(".unassessed li"))
    == ["“Step 4” has no estimate.", "“Leak” has no consequence score."]
  expect tab.texts(css(".product strong")) == ["Unknown", "Unknown"]
  expect tab.count(css("#today")) == 0
  expect tab.count(css(".effect", text: "Benefit unknown: its dam is unassessed")) == 3
}

test "a link to a dam that has gone says so" {
  expect open_with(two_dams(), "/dams/55").is_visible("This dam isn't on the board")
}

test "a double click moves a card back by one stage" {
  tab = open_tab("/dams/100")
  tab.double_click("Move back: Add seepage monitors")
  expect tab.texts(css(".repair:has([aria-label='Edit Add seepage monitors']) .stage"))
    == ["Funded"]
  tab.click("Priorities")
  expect (stat(tab, "today"), stat(tab, "forecast")) == ("9.02", "7.38")
}
