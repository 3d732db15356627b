import test_tabs { BrowserTab, css, open_tab }
import ../helpers { open_with, stored, two_dams }

with test_tabs

// Every form on the page, with the screen that it's on and the button that opens it.
table Form   | address: Str | button: Str {
  new_dam    | "/dams"      | "Add a dam"
  dam        | "/dams/1"    | "Edit the dam"
  new_mode   | "/dams/1"    | "Add a way to fail"
  mode       | "/dams/1"    | "Edit Flood"
  new_repair | "/dams/1"    | "Propose a repair"
  repair     | "/dams/1"    | "Edit Boom"
  card       | "/repairs"   | "Edit Boom"
}

// It gets there by links, so Back stays within the page.
fn open_form(form: Form) -> BrowserTab {
  tab = open_with(two_dams())
  tab.click(if form == :card { "Repairs" } else { "Dams" })
  if form.address == "/dams/1" { tab.click("Alder") }
  tab.press_in(form.button, "enter")
  tab
}

test "Back doesn't throw a half-typed chain away unasked" {
  tab = open_form(:new_mode)
  tab.type("Name", "Quake")
  tab.back()
  expect tab.address() == "/dams/1" and tab.value("Name") == "Quake"

  tab.set_allowed(:dialogs, true)
  tab.back()
  expect tab.address() == "/dams"
}

type Way = back | reload | other_address

test "leaving a form asks first, just when it has typing that isn't saved" {
  (form, way, has_typing) = (each(Form.all), each(Way.all), each(false, true))
  tab = open_form(form)
  if has_typing { tab.type("Name", "Typed") }
  match way {
    :back => tab.back()
    :reload => tab.reload()
    :other_address => tab.visit("/method")
  }

  expect tab.browser_messages().size == if has_typing { 1 } else { 0 }
}

test "a form that has been saved or canceled doesn't hold the page" {
  tab = open_form(each(Form.all))
  tab.type("Name", "Typed")
  if tab.is_visible("Cost") { tab.type("Cost", "1M") }
  tab.click(each("Save", "Cancel"))
  tab.reload()
  expect tab.count(css("dialog")) == 0 and tab.browser_messages().is_empty()
}

fn delete_alder(tab: BrowserTab) {
  for button in ["Edit the dam", "Delete", "Delete the dam"] { tab.click(button) }
}

test "a form outlasts its dam, and can be saved once the dam is back" {
  tab = open_form(:new_mode)
  tab.type("Name", "Quake")
  other = open_tab("/dams/1")
  delete_alder(other)
  expect tab.count(css("dialog")) == 1 and tab.value("Name") == "Quake"
  tab.click("Save")
  expect tab.is_visible("That has been deleted, perhaps in another tab.")
  other.click("Undo")
  tab.click("Save")
  expect tab.texts(css(".mode h3")) == ["Flood", "Leak", "Quake"]
}

// All that another tab can do to the things that the forms are opened on.
type Elsewhere =
  | rename_dam
  | add_step
  | change_chance
  | change_cost
  | fund
  | delete_mode
  | delete_repair
  | delete_dam
  | empty_board

fn do_elsewhere(change: Elsewhere) {
  other = open_tab("/dams/1")
  (buttons, field, text): (List<Text>, Text, Text) = match change {
    :rename_dam => (["Edit the dam"], "Name", "Aspen")
    :add_step => (["Edit Flood", "Add a step"], "Step 3", "Nobody notices")
    :change_chance => (["Edit Flood"], "Chance of step 1", "2%")
    :change_cost => (["Edit Boom"], "Cost", "2M")
    :fund => (["Fund: Boom"], "", "")
    :delete_mode => (["Edit Flood", "Delete", "Delete the chain"], "", "")
    :delete_repair => (["Edit Boom", "Delete", "Delete the repair"], "", "")
    :delete_dam => return delete_alder(other)
    :empty_board => (["File", "Start an empty board", "Replace"], "", "")
  }

  for button in buttons { other.click(button) }
  if field.is_empty() { return }
  other.type(field, text)
  other.click("Save")
}

test "nothing that another tab does takes a form's typing away" {
  tab = open_form(each(Form.all))
  tab.type("Name", "Typed")
  do_elsewhere(each(Elsewhere.all))
  expect tab.count(css("dialog")) == 1 and tab.value("Name") == "Typed"
}

test "renaming a chain doesn't erase a step that another tab has added, unless it's told to" {
  tab = open_form(:mode)
  tab.type("Name", "Overtopping")
  do_elsewhere(:add_step)
  tab.click("Save")
  expect tab.texts(css(".unassessed li")) == ["“Nobody notices” has no estimate."]

  tab.click("Keep editing")
  tab.click("Save")
  tab.click("Replace it")
  expect tab.count(css("dialog")) == 0 and tab.texts(css(".mode h3")) == ["Overtopping", "Leak"]
  expect tab.count(css(".unassessed")) == 0
}

// Whether the other tab changes something that the form has a field for.
table clashes(form: Form, change: Elsewhere) -> Bool {
  :dam             | :rename_dam                  => true
  :mode            | :add_step or :change_chance  => true
  :repair or :card | :change_cost or :delete_mode => true
  _                | _                            => false
}

test "a save changes only what was typed, or else asks first" {
  (form, name) = each((Form.dam, "Alder"), (:mode, "Flood"), (:repair, "Boom"), (:card, "Boom"))
  change = each(Elsewhere.all)
  tab = open_form(form)
  tab.type("Name", "Typed")
  do_elsewhere(change)
  theirs = stored(tab)
  tab.click("Save")
  if clashes(form, change) {
    expect stored(tab) == theirs
    tab.click("Keep editing")
    expect stored(tab) == theirs and tab.value("Name") == "Typed"
  } else {
    expect stored(tab) == theirs.replace(name, "Typed")
  }
}
