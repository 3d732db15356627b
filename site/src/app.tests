import test_tabs { css, open_tab }
import ./helpers { open_with, stat }
import ./rules/dam { Dam, Mode, Step }
import ./rules/samples { birch, repair, step }

with test_tabs

// Each dam has three chains, each with a shaky step and a repair. Its risk is 3 * score / 1,000.
fn large_state(dam_count: Int) -> List<Dam> {
  List.filled_by(dam_count, at => {
    var dam = Dam { id: at * 20 + 1, name: "Dam {at}", about: "", modes: [], repairs: [] }
    for id in [dam.id + 1, dam.id + 6, dam.id + 11] {
      steps: List<Step> = [step(id + 1, 100), step(id + 2, 5, :shaky), step(id + 3, 2)]
      dam.modes.push(Mode { id, name: "Mode {id}", score: at + 1, steps })
      dam.repairs.push(
        repair(id + 4, :studied, 100_000 + id * 7919 % 900_000, step: id + 2, percent: 50)
      )
    }

    dam
  })
}

test "a state with 100 dams and 300 shaky estimates can be worked through" {
  set_time_limit(120s)
  tab = open_with(large_state(100))
  expect tab.count(css(".entry")) == 300 and stat(tab, "today") == "15.2"
  tab.click("Fund: Repair 1986")
  expect tab.count(css(".entry")) == 299 and stat(tab, "forecast") == "15.1"
}

// This once ran out of stack. The steps that it adds are certain, so Birch's risk is still 3.
test "a chain of thousands of steps has a risk" {
  var dam = birch([])
  dam.modes[0].steps.append(List.filled_by(9_800, at => step(100 + at, 1)))
  expect stat(open_with([dam]), "today") == "3.00"
}

test "clicking and typing at random breaks nothing" {
  set_time_limit(5m)
  tab = open_tab(each("/", "/plan", "/repairs", "/dams", "/dams/100", "/dams/700", "/shaky"))
  tab.run_random_steps(60)
  tab.visit("/")
  expect tab.count(css("main .alert")) == 0
}

test "the method is a link away from the ranking" {
  tab = open_tab("/")
  tab.click("How it works")
  expect tab.is_visible("No risk is removed twice") and tab.is_visible("The plan is the best mix")
  expect tab.is_visible("What a repair has bought")
}

test "every screen fits a phone" {
  set_time_limit(120s)
  tab = open_tab("/")
  tab.resize(360, 740)
  for address in [
    "/", "/plan", "/repairs", "/dams", "/dams/100", "/dams/700", "/shaky", "/method",
  ] {
    tab.visit(address)
    expect not tab.overflows_horizontally(css("html"))
  }
}

test "each screen has its own title" {
  (address, name) = each(
    ("/", "Priorities"),
    ("/plan", "Plan"),
    ("/repairs", "Repairs"),
    ("/dams", "Dams"),
    ("/shaky", "Shaky estimates"),
    ("/method", "How it works"),
    ("/dams/100", "Harlow Reservoir"),
  )
  expect open_tab(address).title() == "{name} · Dam Repair Priority Board"
}

test "an address with nothing at it says so, and leads to the priorities" {
  tab = open_tab("/nowhere")
  expect tab.title() == "Not found" and tab.texts(css("h1")) == ["There's nothing here"]
  tab.click("Go to the priorities")
  expect tab.address() == "/" and tab.texts(css("h1")) == ["What should we fix next?"]
}
