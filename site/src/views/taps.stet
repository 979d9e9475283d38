// Tells a tap on an element from a drag, a pinch or a scroll.
import browser
import extra/gestures

// No event says that a finger has stopped a coasting page, so one that lands within this many
// milliseconds of a scroll is taken to have done that.
const settling_time = 300.0

// The element calls `watch_page` when it's mounted, and passes on its own four pointer events.
pub helper tap_detector(on.tap: PointerEvent) {
  var pointers = gestures.Pointers.new()

  // `pointers` only hears of the element. This is the id of a press there that has had the whole
  // page to itself so far, with no scroll and no other pointer at work.
  var undisturbed: Int? = none
  var scrolled_at: F64? = none

  pub fn watch_page() {
    window.on_scroll(_ => note_scroll(), capture: true)

    // A page that has been zoomed by a pinch can move without the window scrolling.
    if window.visual_viewport is some(viewport) { viewport.on_scroll(_ => note_scroll()) }
    window.on_wheel(_ => @undisturbed = none, passive: true)
    window.on_pointerdown(_ => @undisturbed = none, capture: true)
    window.on_pointermove(event => {
      if event.buttons != 0 and @undisturbed != event.pointer_id { @undisturbed = none }
    })
  }

  fn note_scroll() {
    @undisturbed = none
    @scrolled_at = window.performance.now()
  }

  pub fn land(event: PointerEvent) {
    if event.button != 0 { return }
    @pointers.press(event)
    is_second_finger =
      browser.event_of(event.handle)?.as<browser.PointerEvent>()?.is_primary == false
    is_settling = @scrolled_at is some(time) and event.time_stamp - time < settling_time
    stops_scroll = is_settling and (event.touch or event.pen)
    if not is_second_finger and not stops_scroll { @undisturbed = event.id }
  }

  pub fn move(event: PointerEvent) { _ = @pointers.move(event) }

  pub fn lift(event: PointerEvent) {
    if @pointers.lift(event) and @undisturbed == event.id { on.tap(event) }
  }

  pub fn cancel(event: PointerEvent) { @pointers.cancel(event) }
}
