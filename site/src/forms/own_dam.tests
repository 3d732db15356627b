// A form acts only on what it was opened on, whatever has become of the board since.
import test_tabs { BrowserTab, css, open_tab }
import ../helpers { begin_chain, board_text, one_dam, open_file, open_with, stat, stored }

with test_tabs

fn add_dam(tab: BrowserTab, name: Str) {
  tab.click("Dams")
  tab.click("Add a dam")
  tab.type("Name", name)
  tab.click("Save")
}

fn begin_repair(tab: BrowserTab, name: Str) {
  tab.click("Propose a repair")
  tab.type("Name", name)
  tab.type("Cost", "1M")
}

fn rename_dam(tab: BrowserTab, name: Str) {
  tab.click("Edit the dam")
  tab.type("Name", name)
  tab.click("Save")
}

fn is_refused(tab: BrowserTab) -> Bool { tab.has_text(css("body"), "another tab.") }

test "a form that was opened on Alder doesn't change Zinc, which has the same ids" {
  (name, button) =
    each(("Quake", "Save"), ("Drain", "Save"), ("Flood", "Delete"), ("Boom", "Delete"))
  tab = open_with(one_dam(), "/dams/1")
  match name {
    "Quake" => begin_chain(tab, name, "1%", "900")
    "Drain" => begin_repair(tab, name)
    else => tab.click("Edit {name}")
  }

  other = open_tab("/dams/1")
  open_file(other, board_text(one_dam("Zinc")))
  tab.click(button)
  expect other.texts(css("main h1, .mode h3, .repair h3")) == ["Zinc", "Flood", "Boom"]
  expect stat(other, "today") == "2.50"
  expect is_refused(tab) and tab.value("Name") == name
}

test "a dam that was only renamed is the same dam" {
  tab = open_with(one_dam(), "/dams/1")
  begin_chain(tab, "Quake", "1%", "900")
  rename_dam(open_tab("/dams/1"), "Aspen")
  tab.click("Save")
  expect tab.texts(css("h1, .mode h3")) == ["Aspen", "Flood", "Quake"]
  expect stat(tab, "today") == "11.5"
}

test "a dam that's added after an undo doesn't get the undone one's address or its repair" {
  first = open_with(one_dam())
  add_dam(first, "Cedar")
  cedar = first.address()
  second = open_tab(cedar)
  begin_repair(second, "Cedar drain")
  first.click("Undo")
  add_dam(first, "Dogwood")
  second.click("Save")
  expect first.texts(css("h1, .repair h3")) == ["Dogwood"]
  expect is_refused(second) and second.value("Name") == "Cedar drain"
  expect open_tab(cedar).is_visible("This dam isn't on the board")
}
