// Follows clicks and keys, so that a control can tell whether a press was meant for it.
//
// A large board takes seconds to draw. The browser holds a press meanwhile, and then gives it to
// whatever has taken the place of the thing that was pressed. So a press is *early* if it came
// before the page had shown what happened last.
import browser
import router
import ./office

pub type Timing = in_time | early

// That of the latest press.
var timing = Timing.in_time

// This is none while something is still to be shown.
var shown_at: F64? = none

// From the press of a click or a tap to its release. If its control moves meanwhile, it misses.
pub var is_clicking = false

// Uses up the timing of the press that's being handled. An early press is only held against one
// change, since the next may come with no press.
pub fn take_timing() -> Timing { replace(edit @timing, :in_time) }

// The first click of a double one may put another button under the pointer, which the second would
// then press. A button that can be replaced like that acts only on the first.
pub fn is_first_click(click: PointerEvent) -> Bool { click.click_count <= 1 }

// For a control that stays in its place from one change to the next. A press on that is early only
// if it came before the view that holds this was shown, and so was meant for another screen.
pub helper since_appearing() {
  var appeared_at: F64? = none

  task note_appearing { @appeared_at = await next_showing() }

  pub fn is_early(press: EventHandle) -> Bool {
    browser.event_of(press) is some(it) and timing_of(it, @appeared_at) == :early
  }
}

fn timing_of(press: Event, shown: F64?) -> Timing {
  if shown is some(time) and press.time_stamp >= time { :in_time } else { :early }
}

task follow_changes {
  restart on office.portfolio, router.url

  note_when_shown()
}

action note_when_shown() {
  restart if running

  @shown_at = none
  @shown_at = await next_showing()
}

// Waits until the page as it is now has been painted, and returns that time.
fn next_showing() -> F64 {
  // This waits for a screen whose code is still on its way.
  await next_draw()
  _ = await Window.next_frame()

  // A frame is laid out and painted after it's announced.
  await sleep(0s)

  // A new event has the time on the clock that a press goes by.
  Event("shown").time_stamp
}

// These come before any control's own handler.
task follow_presses {
  window.on_keydown(press => @timing = timing_of(press, @shown_at), capture: true)
  window.on_pointerdown(press => @timing = timing_of(press, @shown_at), capture: true)
  window.on_click(note_click, capture: true)
  await sleep(forever)
}

fn note_click(click: browser.PointerEvent) {
  if click.detail > 0 {
    // Any click can change what's under the pointer, if only by closing a menu.
    note_when_shown()
  } else if timing_of(click, @shown_at) == :early {
    // A click with no pointer may have had no key either, as from a screen reader.
    @timing = :early
  }
}

// A drag or a menu can take the place of the release, and a key shows that one was missed.
task follow_clicks {
  window.on_mousedown(press => @is_clicking = press.button == 0, capture: true)
  loop {
    await Window.wait_for(["mouseup", "pointercancel", "contextmenu", "keydown"])
    @is_clicking = false
  }
}
