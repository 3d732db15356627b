import test_tabs { css }
import ../helpers { open_with, ranked_names, stat, two_dams }
import ../rules/samples

with test_tabs

test "dams are listed by today's risk, beside their forecasts" {
  tab = open_with(two_dams().reversed())
  tab.click("Fund: Wall")
  expect tab.texts(css("aside li a")) == ["Alder", "Birch"]
  expect tab.texts(css("aside li strong")) == ["4.50", "3.00"]
  expect tab.attribute(css("aside li:first-child .goes"), "style") == "width: 66.67%;"
  expect tab.attribute(css("aside li:first-child .stays"), "style") == "width: 33.33%;"
  tab.click("Dams")
  expect tab.texts(css("tbody td")) == [
    "1", "Alder", "", "4.50", "1.50", "Flood", "1", "2", "Birch", "", "3.00", "3.00", "Slide", "1",
  ]
}

test "the table sorts risks as numbers" {
  var dams = two_dams()
  dams[1].modes[0].score = 1000
  tab = open_with(dams, "/dams")
  expect tab.texts(css("tbody a")) == ["Birch", "Alder"]
  tab.click("Today")
  expect tab.texts(css("tbody strong")) == ["4.50", "10.0"]
}

test "an unassessed dam comes before all the rest, and has no place or figure" {
  var dams = two_dams()
  dams[1].modes[0].steps[0].estimate = none
  tab = open_with(dams)
  expect tab.texts(css("aside li strong")) == ["Unassessed", "4.50"]
  expect tab.is_visible("1 repair can't be ranked yet") and ranked_names(tab) == ["Wall", "Boom"]
  expect (stat(tab, "today"), stat(tab, "unassessed")) == ("4.50", "1 dam")
  tab.click("Dams")
  expect tab.texts(css(".unassessed li")) == ["Birch: “Step 9” has no estimate."]
  expect tab.texts(css("tbody a")) == ["Alder"]
}

// The leak would be the larger risk at 5, but its liner brings it down to 2.5.
test "the riskiest way to fail allows for built repairs" {
  var dams = two_dams()
  dams[0].modes[1].steps = [samples.step(6, 100)]
  expect open_with(dams, "/dams").texts(css("tbody tr:first-child td")).has("Flood")
}
