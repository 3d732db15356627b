import test_tabs { css, role }
import ../helpers { open_with, two_dams }

with test_tabs

test "a new dam needs a name, and starts out unassessed" {
  tab = open_with([], "/dams")
  tab.click("Add a dam")
  tab.type("Name", "  ")
  tab.click("Save")
  expect tab.is_visible("Give the dam a name.")
  tab.type("Name", " Cedar ")
  tab.click("Save")
  expect tab.texts(css("h1")) == ["Cedar"]
  expect tab.texts(css(".unassessed li")) == ["No way to fail has been entered."]
}

test "Escape asks before it throws typing away" {
  tab = open_with(two_dams(), "/dams/1")
  tab.click("Edit the dam")
  tab.press("escape")
  expect tab.count(role(:dialog)) == 0

  tab.click("Edit the dam")
  tab.type("Name", "Aspen")
  tab.press("escape")
  tab.click("Keep editing")
  expect tab.value("Name") == "Aspen"
  tab.press("escape")
  tab.click("Discard")
  expect tab.count(role(:dialog)) == 0 and tab.texts(css("h1")) == ["Alder"]
}

test "a dam can be renamed, deleted and brought back" {
  tab = open_with(two_dams(), "/dams/1")
  tab.click("Edit the dam")
  tab.type("Name", "Aspen")
  tab.click("Save")
  tab.click("Edit the dam")
  tab.click("Delete")
  tab.click("Delete the dam")
  expect tab.texts(css("tbody a")) == ["Birch"]
  tab.click("Undo")
  expect tab.texts(css("tbody a")) == ["Aspen", "Birch"]
}
