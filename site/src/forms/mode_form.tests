import test_tabs { css, open_tab, role }
import ../helpers { open_with, ranked_names, stat, two_dams }

with test_tabs

test "a half-estimated chain makes its dam unassessed until it's finished" {
  tab = open_with(two_dams(), "/dams/7")
  tab.click("Add a way to fail")
  tab.type("Name", "Quake")
  tab.type("Step 1", "Shaking")
  tab.type("Chance of step 1", "1 in 250")
  tab.type("Step 2", "Cracking")
  tab.type("Consequence score", "1,000")
  tab.click("Add a step")
  expect tab.is_focused("Step 3")
  tab.click("Save")
  expect tab.texts(css(".unassessed li")) == ["“Cracking” has no estimate."]

  tab.click("Edit Quake")
  tab.type("Chance of step 2", "25%")
  tab.type("Confidence in step 2", "very_shaky")
  expect tab.is_visible("With no repairs, this is a risk of 1.00 points a year.")
  tab.click("Save")
  expect stat(tab, "today") == "4.00" and tab.is_visible("Very shaky")
}

test "a mistake is explained, and nothing is saved" {
  (field, text, words) = each(
    ("Name", "", "a name"),
    ("Step 2", " ", "what happens in step 2"),
    ("Chance of step 2", "0", "Step 2 needs a chance above zero"),
    ("Chance of step 1", "40", "Step 1 needs a chance"),
    ("Consequence score", "0", "from 1 to 1,000"),
    ("Consequence score", "2.5", "a whole number"),
  )
  tab = open_with(two_dams(), "/dams/1")
  tab.click("Edit Flood")
  tab.type(field, text)
  tab.click("Save")
  expect tab.has_text(css("dialog .alert"), words)
  tab.click("Cancel")
  expect stat(tab, "today") == "4.50" and tab.is_disabled("Undo")
}

test "removing a step warns of the repair that cuts it" {
  tab = open_with(two_dams(), "/dams/1")
  tab.click("Edit Flood")
  tab.click("Remove step 1")
  expect tab.is_visible("“Wall” cuts a step that you've removed, and will lose that cut.")
  expect tab.value("Step 1") == "Step 4"
  tab.click("Save")
  tab.click("Priorities")
  expect tab.texts(css(".entry .benefit")) == ["Removes 200", "Removes 1.50", "Cuts no chance yet"]
}

test "steps can be put in another order" {
  tab = open_with(two_dams(), "/dams/1")
  tab.click("Edit Flood")
  tab.press_in(css("dialog li:first-child > button"), "space")
  tab.press("down")
  tab.press("space")
  tab.click("Save")
  expect tab.texts(css(".link strong"))[..2] == ["50%", "1%"]
}

test "deleting a dam's last way to fail leaves it unassessed, and not safe" {
  tab = open_with(two_dams(), "/dams/7")
  tab.click("Edit Slide")
  tab.click("Delete")
  tab.click("Delete the chain")
  expect tab.is_visible("No way to fail has been entered.")
}

test "a form for something that another tab has deleted says so, and keeps its typing" {
  tab = open_with(two_dams(), "/dams/1")
  tab.click("Edit Leak")
  tab.type("Name", "Seep")
  other = open_tab("/dams/1")
  other.click("Edit Leak")
  other.click("Delete")
  other.click("Delete the chain")
  tab.click("Save")
  expect tab.is_visible("That has been deleted, perhaps in another tab.")
  expect tab.count(role(:dialog)) == 1 and tab.value("Name") == "Seep"
}

// A confidence is saved as part of an estimate, so there's nowhere to keep one by itself.
test "a confidence can be chosen only once its step has a chance" {
  tab = open_tab("/dams/700")
  tab.click("Edit The crib breaks up in a flood")
  expect tab.is_disabled("Confidence in step 2")
  tab.type("Chance of step 2", "30%")
  expect tab.is_enabled("Confidence in step 2")
}

test "whatever a chain's form lets someone enter is there when it's opened again" {
  entries = [
    ("Step 1", "Shaking"),
    ("Chance of step 1", each("", " ", "1 in 250")),
    ("Confidence in step 1", each("firm", "shaky", "very_shaky")),
    ("Consequence score", each("", "70")),
  ]
  tab = open_with(two_dams(), "/dams/7")
  tab.click("Add a way to fail")
  tab.type("Name", "Quake")
  var entered = List<(Text, Text)>()
  for (field, text) in entries {
    if tab.is_disabled(field) { continue }
    tab.type(field, text)
    entered.push((field, text.trim()))
  }

  tab.click("Save")
  tab.click("Edit Quake")
  for (field, text) in entered { expect tab.value(field) == text }
}

test "a double click removes one step" {
  tab = open_tab("/dams/100")
  tab.click("Edit Overtopping in a flood")
  tab.double_click("Remove step 1")
  expect tab.count(css("dialog .step")) == 2 and tab.value("Step 1") == "Debris blocks the spillway"
}

test "a chain whose steps are left blank makes its dam unassessed" {
  tab = open_tab("/dams/100")
  tab.click("Add a way to fail")
  tab.type("Name", "Quake")
  tab.type("Consequence score", "500")
  tab.click("Save")
  expect tab.texts(css(".unassessed h2, .unassessed li")) == ["Unassessed", "“Quake” has no steps."]

  tab.click("Priorities")
  expect tab.texts(css("#today dd")) == ["5.39", "points a year, at 5 assessed dams"]
  expect stat(tab, "unassessed") == "2 dams" and ranked_names(tab).size == 8
  dams = tab.texts(css(".entry .what a"))
  expect dams.size == 8 and not dams.has("Harlow Reservoir")
}
