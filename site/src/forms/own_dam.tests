// A form acts only on what it was opened on, whatever has become of the board since.
import test_tabs { BrowserTab, css, open_tab }
import ../helpers {
  add_dam, begin_chain, board_text, choose, one_dam, open_file, open_with, stat, stored,
}

with test_tabs

fn begin_repair(tab: BrowserTab, name: Str) {
  tab.click("Propose a repair")
  tab.type("Name", name)
  tab.type("Cost", "1M")
}

fn rename_dam(tab: BrowserTab, name: Str) {
  tab.click("Edit the dam")
  tab.type("Name", name)
  tab.click("Save")
}

fn says_it_has_gone(tab: BrowserTab) -> Bool { tab.has_text(css("body"), "another tab.") }

test "a form that was opened on Alder doesn't change Zinc, which has the same ids" {
  (name, button) =
    each(("Quake", "Save"), ("Drain", "Save"), ("Flood", "Delete"), ("Boom", "Delete"))
  tab = open_with(one_dam(), "/dams/1")
  match name {
    "Quake" => begin_chain(tab, name, "1%", "900")
    "Drain" => begin_repair(tab, name)
    else => tab.click("Edit {name}")
  }

  other = open_tab("/dams/1")
  open_file(other, board_text(one_dam("Zinc")))
  tab.click(button)
  expect other.texts(css("main h1, .mode h3, .repair h3")) == ["Zinc", "Flood", "Boom"]
  expect stat(other, "today") == "2.50"
  expect says_it_has_gone(tab) and tab.value("Name") == name
}

test "a dam that was only renamed is the same dam" {
  tab = open_with(one_dam(), "/dams/1")
  begin_chain(tab, "Quake", "1%", "900")
  rename_dam(open_tab("/dams/1"), "Aspen")
  tab.click("Save")
  expect tab.texts(css("h1, .mode h3")) == ["Aspen", "Flood", "Quake"]
  expect stat(tab, "today") == "11.5"
}

test "a dam that's added after an undo doesn't get the undone one's address or its repair" {
  first = open_with(one_dam())
  add_dam(first, "Cedar")
  cedar = first.address()
  second = open_tab(cedar)
  begin_repair(second, "Cedar drain")
  first.click("Undo")
  add_dam(first, "Dogwood")
  second.click("Save")
  expect first.texts(css("h1, .repair h3")) == ["Dogwood"]
  expect says_it_has_gone(second) and second.value("Name") == "Cedar drain"
  expect open_tab(cedar).is_visible("This dam isn't on the board")
}

// Cedar is made in three changes: the dam, its chain and its repair. `from` skips the first ones.
fn make_cedar(tab: BrowserTab, from: Int = 0) {
  if from == 0 { add_dam(tab, "Cedar") }
  if from <= 1 {
    begin_chain(tab, "Flood", "1%", "500")
    tab.click("Save")
  }

  begin_repair(tab, "Boom")
  tab.click("Save")
}

// Every form that's opened on something, and which of those three changes made that.
table Form   | button: Str         | made_by: Int | can_delete: Bool {
  dam        | "Edit the dam"      | 0            | true
  new_mode   | "Add a way to fail" | 0            | false
  new_repair | "Propose a repair"  | 0            | false
  mode       | "Edit Flood"        | 1            | true
  repair     | "Edit Boom"         | 2            | true
  card       | "Edit Boom"         | 2            | true
}

// What can become of that. Whatever takes its place is just like it, so no name tells them apart.
table Fate           | is_there: Bool {
  dam_renamed        | true
  undone_and_redone  | true
  deleted_and_undone | true
  file_undone        | true
  deleted            | false
  undone_and_remade  | false
  emptied_and_remade | false
  replaced_by_file   | false
}

// Presses Delete, and agrees if that asks.
fn delete(tab: BrowserTab) {
  tab.click("Delete")
  for agree in ["Delete the dam", "Delete the chain", "Delete the repair"] {
    if tab.is_visible(agree) { tab.click(agree) }
  }
}

fn befall(tab: BrowserTab, form: Form, fate: Fate, file: Str) {
  match fate {
    :dam_renamed => rename_dam(tab, "Aspen")
    :undone_and_redone | :undone_and_remade => {
      for _ in form.made_by..3 { tab.click("Undo") }
      if fate == :undone_and_remade { return make_cedar(tab, from: form.made_by) }
      for _ in form.made_by..3 { tab.click("Redo") }
    }
    :deleted | :deleted_and_undone => {
      tab.click(["Edit the dam", "Edit Flood", "Edit Boom"][form.made_by])
      delete(tab)
    }
    :emptied_and_remade => {
      choose(tab, "Start an empty board")
      tab.click("Replace")
      make_cedar(tab)
    }
    :replaced_by_file | :file_undone => open_file(tab, file)
  }

  if fate is :deleted_and_undone | :file_undone { tab.click("Undo") }
}

test "Save and Delete act on what the form was opened on, and are refused once that has gone" {
  set_time_limit(120s)
  (form, fate) = (each(Form.all), each(Fate.all))
  is_deleting = form.can_delete and each(false, true)
  other = open_with([])
  choose(other, "Start an empty board")
  make_cedar(other)

  tab = open_tab(if form == :card { "/repairs" } else { other.address() })
  tab.press_in(form.button, "enter")
  tab.type("Name", "Typed")
  if form == :new_repair { tab.type("Cost", "1M") }
  befall(other, form, fate, stored(other))

  theirs = stored(tab)
  if is_deleting { delete(tab) } else { tab.click("Save") }
  if form == :dam and fate == :dam_renamed and not is_deleting { tab.click("Replace it") }
  if not fate.is_there {
    expect stored(tab) == theirs
    expect says_it_has_gone(tab) and tab.count(css("dialog")) == 1 and tab.value("Name") == "Typed"
    return
  }

  expect tab.count(css("dialog")) == 0 and stored(tab).contains("Typed") == not is_deleting
  if is_deleting {
    expect not stored(tab).contains([`"about"`, "Flood", "Boom"][form.made_by])
  }
}

// A tab misses the news while it's frozen.
test "a tab that hasn't heard that its dam has gone doesn't change the one in its place" {
  button = each("Edit the dam", "Edit Flood", "Edit Boom", "Fund: Boom")
  tab = open_with(one_dam(), "/dams/1")
  other = open_tab("/dams/1", browser: "other")
  open_file(other, board_text(one_dam("Zinc")))
  tab.store(:local, "portfolio", stored(other), is_heard: false)
  tab.click(button)
  if button != "Fund: Boom" {
    tab.type("Name", "Typed")
    if each(false, true) { delete(tab) } else { tab.click("Save") }
    expect tab.value("Name") == "Typed"
  }

  expect stored(tab) == stored(other) and says_it_has_gone(tab)
}

test "a form for a dam that couldn't be stored doesn't save to another tab's new dam" {
  tab = open_with(one_dam())
  tab.set_storage_full(true)
  add_dam(tab, "Cedar")
  begin_repair(tab, "Cedar drain")
  tab.set_storage_full(false)
  add_dam(open_tab("/"), "Dogwood")
  theirs = stored(tab)
  tab.click("Save")
  expect stored(tab) == theirs and tab.texts(css("h1, .repair h3")) == ["Cedar", "Cedar drain"]
}

test "a form doesn't save to the example when the browser's storage is cleared" {
  var dams = one_dam()
  dams[0].id = 100
  tab = open_with(dams, "/dams/100")
  begin_chain(tab, "Quake", "1%", "900")
  tab.store(:local, "portfolio", none)
  tab.click("Save")
  expect tab.texts(css("h1")) == ["Harlow Reservoir"] and tab.count(css(".mode")) == 2
  expect says_it_has_gone(tab) and tab.value("Name") == "Quake"
}

type Move = add | undo | redo | reload

test "no two dams that are added to a board ever have the same address" {
  tab = open_with(one_dam())
  var addresses: List<Text> = ["/dams/1"]
  for move in [Move.add, each(Move.all), each(Move.all), each(Move.all), :add] {
    match move {
      :add => {
        add_dam(tab, "Cedar")
        expect not addresses.has(tab.address())
        addresses.push(tab.address())
      }
      :undo => tab.press("ctrl+z")
      :redo => tab.press("ctrl+shift+z")
      :reload => tab.reload()
    }
  }
}
