// Nothing is deleted from its form unasked, and the question says what else will change.
import test_tabs { BrowserTab, css, open_tab }
import ../helpers { begin_chain, one_dam, open_file, open_with, question, stat, stored }

with test_tabs

fn with_built_boom_and_leak() -> BrowserTab {
  tab = open_with(one_dam(), "/dams/1")
  tab.click("Fund: Boom")
  tab.click("Mark built: Boom")
  begin_chain(tab, "Leak", "1%", "100")
  tab.click("Save")
  expect stat(tab, "today") == "2.25"
  tab
}

fn decline(tab: BrowserTab) { tab.click(css("{question} button", text: "Cancel")) }

test "deleting a chain asks first, and names the repair that will lose a cut" {
  tab = with_built_boom_and_leak()
  before = stored(tab)
  tab.click("Edit Flood")
  tab.type("Name", "Typed")
  tab.click("Delete")
  expect stat(tab, "today") == "2.25" and tab.has_text(css(question), "“Boom” (built)")
  decline(tab)
  expect stored(tab) == before and tab.value("Name") == "Typed"

  tab.click("Delete")
  tab.click("Delete the chain")
  expect stat(tab, "today") == "1.00" and tab.count(css("dialog")) == 0
  tab.click("Undo")
  expect stat(tab, "today") == "2.25"
}

test "deleting a repair asks first, and says that it's built" {
  tab = with_built_boom_and_leak()
  tab.click("Edit Boom")
  tab.click("Delete")
  expect stat(tab, "today") == "2.25" and tab.has_text(css(question), "It's built")
  tab.click("Delete the repair")
  expect stat(tab, "today") == "3.50"
}

test "deleting a dam's only gap says that the dam will then be ranked" {
  tab = open_with(one_dam(), "/dams/1")
  begin_chain(tab, "Leak", "", "100")
  tab.click("Save")
  tab.click("Edit Leak")
  tab.click("Delete")
  expect tab.count(css(".unassessed")) == 1 and tab.has_text(css(question), "will then be ranked")
  tab.click("Delete the chain")
  expect stat(tab, "today") == "2.50" and tab.is_visible("#1 of 1 assessed")
}

test "declining changes nothing, and leaves any form open with its typing" {
  (address, button) = each(
    ("/dams/1", "Edit the dam"),
    ("/dams/1", "Edit Flood"),
    ("/dams/1", "Edit Boom"),
    ("/repairs", "Edit Boom"),
  )
  tab = open_with(one_dam(), address)
  before = stored(tab)
  tab.press_in(button, "enter")
  tab.type("Name", "Typed")
  tab.click("Delete")
  if each(false, true) { decline(tab) } else { tab.press("escape") }
  expect stored(tab) == before and tab.count(css("dialog")) == 1 and tab.value("Name") == "Typed"
}

test "a question that another tab has made untrue is asked again" {
  tab = open_with(one_dam(), "/dams/1")
  tab.click("Edit Boom")
  tab.click("Delete")
  open_tab("/").click("Fund: Boom")
  tab.click("Delete the repair")
  expect stat(tab, "forecast") == "1.25" and tab.has_text(css(question), "It's funded")
  tab.click("Delete the repair")
  expect stat(tab, "forecast") == "2.50" and tab.count(css("dialog")) == 0
}

test "a yes is refused if another board was opened while the question was up" {
  (button, agree) = each(
    ("Edit the dam", "Delete the dam"),
    ("Edit Flood", "Delete the chain"),
    ("Edit Boom", "Delete the repair"),
  )
  tab = open_with(one_dam(), "/dams/1")
  tab.click(button)
  tab.type("Name", "Typed")
  tab.click("Delete")
  open_file(open_tab("/"), stored(tab))
  theirs = stored(tab)
  tab.click(agree)
  expect stored(tab) == theirs and tab.value("Name") == "Typed"
  expect tab.has_text(css("body"), "That dam is no longer on the board.")
}
