// Nothing is deleted from its form unasked, and the question says what else will change.
import test_tabs { BrowserTab, css }
import ../helpers { begin_chain, one_dam, open_with, stat, stored }

with test_tabs

const question = css("dialog:not(.editor)")

fn with_built_boom_and_leak() -> BrowserTab {
  tab = open_with(one_dam(), "/dams/1")
  tab.click("Fund: Boom")
  tab.click("Mark built: Boom")
  begin_chain(tab, "Leak", "1%", "100")
  tab.click("Save")
  expect stat(tab, "today") == "2.25"
  tab
}

fn decline(tab: BrowserTab) { tab.click(css("dialog:not(.editor) button", text: "Cancel")) }

test "deleting a chain asks first, and names the repair that will lose a cut" {
  tab = with_built_boom_and_leak()
  before = stored(tab)
  tab.click("Edit Flood")
  tab.type("Name", "Typed")
  tab.click("Delete")
  expect stat(tab, "today") == "2.25" and tab.has_text(question, "“Boom” (built)")
  decline(tab)
  expect stored(tab) == before and tab.value("Name") == "Typed"

  tab.click("Delete")
  tab.click("Delete the chain")
  expect stat(tab, "today") == "1.00" and tab.count(css("dialog")) == 0
  tab.click("Undo")
  expect stat(tab, "today") == "2.25"
}

test "deleting a repair asks first, and says that it's built" {
  tab = with_built_boom_and_leak()
  tab.click("Edit Boom")
  tab.click("Delete")
  expect stat(tab, "today") == "2.25" and tab.has_text(question, "It's built")
  tab.click("Delete the repair")
  expect stat(tab, "today") == "3.50"
}

test "deleting a dam's only gap says that the dam will then be ranked" {
  tab = open_with(one_dam(), "/dams/1")
  begin_chain(tab, "Leak", "", "100")
  tab.click("Save")
  tab.click("Edit Leak")
  tab.click("Delete")
  expect tab.count(css(".unassessed")) == 1 and tab.has_text(question, "will then be ranked")
  tab.click("Delete the chain")
  expect stat(tab, "today") == "2.50" and tab.is_visible("#1 of 1 assessed")
}
