import test_tabs
import ../helpers { open_with, two_dams }

with test_tabs

test "Back doesn't throw a half-typed chain away unasked" {
  tab = open_with(two_dams(), "/dams")
  tab.click("Alder")
  tab.click("Add a way to fail")
  tab.type("Name", "Quake")
  tab.back()
  expect tab.address() == "/dams/1" and tab.value("Name") == "Quake"
}
