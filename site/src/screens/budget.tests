import test_tabs { BrowserTab, css, open_blank_tab, open_tab }
import ../helpers { open_with, ranked_names, stat, two_dams }
import ../rules/samples { patch_or_rebuild }

with test_tabs

const field = "Budget, including what's funded or built"

// The stops are at $1.2M, $2.2M and $3.2M, with 4.5, 3 and 2.5 left of the forecast's 7.5.
test "the curve follows the ranking down from the forecast" {
  tab = open_with(two_dams())
  expect tab.attribute(css("polyline.all"), "points") == "0,0 105,60 192.5,90 280,100"
  expect tab.attribute(css("polyline.paid"), "points") == "0,0 105,60 192.5,90"
  expect tab.attribute(css(".limit"), "x1") == "218.8"
  expect tab.is_visible(
    "The top 2 repairs cost $2.2M, and would take the forecast from 7.50 to 3.00."
  )
  tab.click("Fund: Wall")
  expect tab.is_visible("The top repair costs $1M, and would take the forecast from 4.50 to 3.00.")
}

test "a few repairs get a dot each, and hundreds get one, at the funding line" {
  expect open_with(two_dams()).count(css(".card circle")) == 4

  // $3M buys ten patches. That's 4 of the 100 points, and 3 of the $130M that everything costs.
  tab = open_with(patch_or_rebuild(100))
  expect tab.count(css(".card circle")) == 1
  expect tab.attribute(css(".card circle"), "cx") == "6.5"
    and tab.attribute(css(".card circle"), "cy") == "6"
}

test "a typed budget moves the funding line, and is saved" {
  tab = open_with(two_dams())
  tab.type(field, "1.7m")
  tab.press("enter")
  tab.reload()
  expect tab.value(field) == "$1,700,000" and stat(tab, "money") == "$1.2M"
  expect tab.texts(css("li:has(.funding-line) h3")) == ["Drain"]
}

test "a click below the curve lands, though it has just changed the budget" {
  tab = open_tab("/")
  tab.resize(1280, 1400)
  tab.type(field, "0")

  // Asking for a box moves the test to Chromium, where things have a place to move from.
  link = css("aside a", text: "Juniper Gap")
  expect tab.bounding_box(link).y > tab.bounding_box(css("#verdict")).y
  tab.click(link)
  expect tab.address() == "/dams/400"
}

test "a budget that isn't a sum of money changes nothing" {
  tab = open_with(two_dams())
  tab.type(field, "plenty")
  tab.press("enter")
  expect tab.has_text(css(".card [role=alert]"), "wasn't changed")
  expect tab.value(field) == "$3,000,000" and tab.is_disabled("Undo")
}

test "sliding the budget can be undone" {
  tab = open_with(two_dams())
  tab.type("Slide the budget", "500000")
  expect tab.is_visible("No repair is above the funding line.")
  tab.click("Undo")
  expect stat(tab, "money") == "$2.5M"
}

// The thumb starts at $3M, the nearest notch. Dropped there again, it gets no change event.
test "the budget that's shown after a drag is the one that's saved" {
  tab = open_with(two_dams())
  tab.type(field, "3,020,000")
  tab.press("enter")
  drag_budget(tab, [3_000_000, 1_000_000, 3_000_000])
  expect tab.value("Slide the budget") == "3000000"
  shown = tab.value(field)
  tab.reload()
  expect tab.value(field) == shown
}

// The slider ends at $3.7M, which would pay for everything, and its thumb is 16 pixels wide.
fn drag_budget(tab: BrowserTab, stops: [Int]) {
  box = tab.bounding_box("Slide the budget")
  for at, dollars in stops {
    tab.point_at(
      "Slide the budget",
      8.0 + (box.width - 16.0) * F64(dollars) / 3.7e6,
      box.height / 2.0,
    )
    if at == 0 { tab.pointer_down() }
  }

  tab.pointer_up()
}

test "however a drag goes, it ends with one budget, which one Undo takes back" {
  set_time_limit(120s)
  start = each("$3,000,000", "$3,020,000")
  tab = open_with(two_dams())
  tab.type(field, start)
  tab.press("enter")
  tab.reload()
  drag_budget(tab, [each(3_000_000, 500_000), 1_000_000, each(3_000_000, 2_000_000, 3_900_000)])
  expect open_tab("/").value(field) == tab.value(field)
  if tab.value(field) != start { tab.click("Undo") }
  expect tab.value(field) == start and tab.is_disabled("Undo")
}

const slider = "Slide the budget"

fn open_for_touch(width: Int, height: Int) -> BrowserTab {
  tab = open_blank_tab()
  tab.add_touch_screen()
  tab.resize(width, height)
  tab.visit("/")
  tab
}

// `along` runs from 0 at the track's left end to 1 at its right.
fn put_finger(tab: BrowserTab, along: F64) {
  box = tab.bounding_box(slider)
  tab.finger_down(slider, box.width * along, box.height / 2.0)
}

fn move_finger(tab: BrowserTab, along: F64, down: F64 = 0.0) {
  box = tab.bounding_box(slider)
  tab.finger_move(slider, box.width * along, box.height / 2.0 + down)
}

fn expect_first_budget(tab: BrowserTab) {
  expect tab.value(field) == "$6,000,000" and tab.value(slider) == "6000000"
  expect tab.is_disabled("Undo") and open_tab("/").value(field) == "$6,000,000"
}

test "a swipe that starts on the slider scrolls the page, and leaves the budget alone" {
  set_time_limit(120s)
  (width, height) = each((390, 800), (820, 1180))
  tab = open_for_touch(width, height)
  for along in [0.92, 0.08] {
    put_finger(tab, along)
    top = tab.bounding_box(css("h1")).y
    move_finger(tab, along, down: -100.0)
    tab.finger_up()
    expect tab.bounding_box(css("h1")).y < top - 20.0
    expect_first_budget(tab)
  }

  tab.reload()
  expect_first_budget(tab)
}

type Stroke = rest | slide | scroll_up | scroll_down

test "a touch sets the budget just when it taps or slides, and is then lifted" {
  set_time_limit(120s)
  (start, stroke, is_lifted) = (each(0.35, 0.01), each(Stroke.all), each(true, false))
  tab = open_for_touch(390, 800)
  put_finger(tab, start)
  match stroke {
    :rest => {}
    :slide => move_finger(tab, 1.0)
    :scroll_up => move_finger(tab, start + 0.05, down: -100.0)
    :scroll_down => move_finger(tab, start + 0.05, down: 50.0)
  }

  under_thumb = tab.value(field)
  if is_lifted { tab.finger_up() } else { tab.cancel_touch() }
  if is_lifted and stroke is :rest | :slide {
    if stroke == :slide { expect under_thumb == "$17,450,000" }
    if stroke == :rest and start < 0.1 { expect under_thumb == "$0" }
    expect tab.value(field) == under_thumb and open_tab("/").value(field) == under_thumb
    if under_thumb != "$6,000,000" { tab.click("Undo") }
  }

  expect_first_budget(tab)
  tab.press_in(slider, "right")
  expect open_tab("/").value(field) == "$6,050,000"
}

// Asking for a box moves a test to Chromium, where things have a place to move from.
fn open_tall() -> BrowserTab {
  tab = open_tab("/")
  tab.resize(1280, 1400)
  expect tab.bounding_box(field).y < 1400.0
  tab
}

test "a click on Fund lands, though the budget that was just typed moves its row" {
  tab = open_tall()
  tab.type(field, "2M")
  tab.hover("Fund: Replace the gate hoists")
  tab.pointer_down()
  expect tab.value(field) != "$6,000,000"
  tab.pointer_up()
  expect tab.value(field) == "$2,000,000"
  expect tab.texts(css("#money > *")) == ["Over budget", "$250k", "$2.25M is funded or built"]
  expect not ranked_names(tab).has("Replace the gate hoists")
}

test "a click on a dam lands, though the budget that was just typed is refused" {
  tab = open_tall()
  tab.type(field, "abc")
  tab.click(css("aside a", text: "Harlow Reservoir"))
  expect tab.address() == "/dams/100"
  tab.click("Priorities")
  expect_first_budget(tab)
}

// A budget that's accepted follows one that was refused, so there's a message to take away.
test "a click or a tap straight after typing a budget does what it would after Enter" {
  set_time_limit(120s)
  text = each("2M", "30M", "abc")
  (target, is_tap) = each(
    ("Fund: Replace the gate hoists", true),
    ("Fund: Densify the fill", false),
    (css("aside a", text: "Juniper Gap"), false),
    (css("aside a", text: "Juniper Gap"), true),
    (slider, false),
  )
  tab = open_tall()
  outcomes = [true, false].map(presses_enter => {
    tab.store(:local, "portfolio", none)
    tab.visit("/")
    if text != "abc" {
      tab.type(field, "plenty")
      tab.press("enter")
    }

    tab.type(field, text)
    if presses_enter { tab.press("enter") }
    if is_tap { tab.tap(target) } else { tab.click(target) }

    // Undo shows which changes were made, and in what order.
    var seen: List<Text?> = [tab.address(), tab.stored(:local, "portfolio")]
    while tab.is_enabled("Undo") {
      tab.click("Undo")
      seen.push(tab.stored(:local, "portfolio"))
    }

    seen
  })

  expect outcomes[1] == outcomes[0]
}

test "a budget that may have lost its M is refused, and the page says how to write it" {
  tab = open_tab("/")
  tab.type(field, each("1.5", "999"))
  tab.press("enter")
  expect_first_budget(tab)
  expect tab.has_text(css(".card [role=alert]"), "as in 2.4M")
  expect tab.has_text(css(".card [role=alert]"), "as in $850")
}

test "a budget whose size is plain is accepted" {
  (text, shown) = each(("0", "$0"), ("$999", "$999"), ("1.5M", "$1,500,000"))
  tab = open_tab("/")
  tab.type(field, text)
  tab.press("enter")
  tab.reload()
  expect tab.value(field) == shown
}
