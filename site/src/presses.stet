// Drops the clicks and taps that can't have been meant for the step that's now on the screen.
import browser

const time_to_see_ms = 400.0

// A press that's made before this is too early. It's none until a new step is on the screen.
var ready_at: F64? = 0.0
var awaits_second_click = false

// When the latest press began, and whether its click is to be dropped.
var pressed_at: F64? = none
var is_stray = false

// Takes note that something else is coming under the pointer. The rest of a double click would land
// on it, however slowly it's made, so that's always dropped. A new step needs time to be seen too.
pub fn note_change(is_new_step: Bool) {
  @awaits_second_click = true
  if is_new_step { pause() }
}

// Drops presses until the step that's being taken has been on the screen long enough to be seen.
action pause() {
  restart if running

  @ready_at = none
  await next_draw()

  // A frame starts before it's painted, so the step is only on the screen by the second.
  for _ in 0..2 { _ = await Window.next_frame() }
  @ready_at = window.performance.now() + time_to_see_ms
}

// A tap's mousedown only comes as the finger lifts.
pub fn note_start(press: PointerEvent) { @pressed_at = press.time_stamp }

// This goes by when the press was made, since a page that's held only hears of it afterward.
pub fn judge(press: PointerEvent) {
  made_at = min(press.time_stamp, @pressed_at.take() else press.time_stamp)
  is_early = if @ready_at is some(ready_at) { made_at < ready_at } else { true }
  if press.click_count < 2 { @awaits_second_click = false }
  @is_stray = is_early or (@awaits_second_click and press.click_count == 2)

  // It would take the focus otherwise.
  if is_early or @awaits_second_click { press.prevent_default() }
}

// This hears a click before anything inside the page does, which a handler in markup can't.
pub fn drop_stray_clicks(page: browser.Element) {
  page.on_click(click => {
    // A key makes a click too, which has no count.
    if @is_stray and click.detail > 0 {
      click.prevent_default()
      click.stop_propagation()
    }
  }, capture: true)
}
