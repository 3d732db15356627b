// Follows clicks and keys, to tell whether one came before the page had shown what happened last.
//
// A large board takes seconds to draw. The browser holds a press meanwhile, and then gives it to
// whatever has taken the place of the thing that was pressed.
import browser
import router
import ./office

// This is none while something is still to be shown.
var shown_at: F64? = none
var click_count = 0
var is_early = false

// From the press of a click or a tap to its release. If its control moves meanwhile, it misses.
pub var is_clicking = false

// Any click can change what's under the pointer, if only by closing a menu.
task note_when_shown {
  restart on office.portfolio, router.url, @click_count

  @shown_at = none
  @shown_at = await next_showing()
}

// Waits until the page as it is now has been painted, and returns that time.
pub fn next_showing() -> F64 {
  // This waits for a screen whose code is still on its way.
  await next_draw()
  _ = await Window.next_frame()

  // A frame is laid out and painted after it's announced.
  await sleep(0s)

  // A new event has the time on the clock that a press goes by.
  Event("shown").time_stamp
}

// These come before any control's own handler.
task follow_presses {
  window.on_keydown(press => @is_early = came_early(press), capture: true)
  window.on_pointerdown(press => @is_early = came_early(press), capture: true)
  window.on_click(note_click, capture: true)
  await sleep(forever)
}

// A click with no pointer may have had no key either, as from a screen reader.
fn note_click(click: browser.PointerEvent) {
  if click.detail > 0 { @click_count += 1 } else if came_early(click) { @is_early = true }
}

// A drag or a menu can take the place of the release, and a key shows that one was missed.
task follow_clicks {
  window.on_mousedown(press => @is_clicking = press.button == 0, capture: true)
  loop {
    await Window.wait_for(["mouseup", "pointercancel", "contextmenu", "keydown"])
    @is_clicking = false
  }
}

pub fn came_before(press: Event, time: F64?) -> Bool { press.time_stamp < (time else return true) }

fn came_early(press: Event) -> Bool { came_before(press, @shown_at) }

// Whether the press that's being handled came early. It's only held against one change, since the
// next may come with no press.
pub fn was_early() -> Bool { replace(edit @is_early, false) }
