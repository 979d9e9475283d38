// Where the keeper taps to call him. It lies over the water and the sand, and under the leaves.
import browser
import extra/gestures
import ../keeper
import ../space { Point, mm, tank_depth, tank_width }

const key_step = 30 * mm
const middle = Point { x: tank_width / 2, y: tank_depth / 2 }

// No event says that a finger has stopped a coasting page, so one that lands within this many
// milliseconds of a scroll is taken to have done that.
const settling_time = 300.0

// The area is as wide as the tank and starts at the surface, which gives the picture's scale.
fn place_of(event: PointerEvent) -> Point? {
  scale = F64(tank_width) / event.width
  Point { x: try (event.x * scale).round().to_int(), y: try (event.y * scale).round().to_int() }
}

pub view TapArea() {
  var pointers = gestures.Pointers.new()

  // `pointers` only hears of the water. This is the id of a press there that has had the whole page
  // to itself so far, with no scroll and no other pointer at work.
  var undisturbed: Int? = none
  var scrolled_at: F64? = none

  // This is where the keyboard's pointer is.
  var aim = middle
  var has_used_keys = false

  fn watch_page() {
    window.on_scroll(_ => note_scroll(), capture: true)

    // A page that has been zoomed by a pinch can move without the window scrolling.
    if window.visual_viewport is some(viewport) { viewport.on_scroll(_ => note_scroll()) }
    window.on_wheel(_ => @undisturbed = none, passive: true)
    window.on_pointerdown(_ => @undisturbed = none, capture: true)
    window.on_pointermove(event => {
      if event.buttons != 0 and @undisturbed != event.pointer_id { @undisturbed = none }
    })
  }

  fn note_scroll() {
    @undisturbed = none
    @scrolled_at = window.performance.now()
  }

  fn land(event: PointerEvent) {
    if event.button != 0 { return }
    @pointers.press(event)
    is_second_finger =
      browser.event_of(event.handle)?.as<browser.PointerEvent>()?.is_primary == false
    is_settling = @scrolled_at is some(time) and event.time_stamp - time < settling_time
    stops_scroll = is_settling and (event.touch or event.pen)
    if not is_second_finger and not stops_scroll { @undisturbed = event.id }
  }

  fn lift(event: PointerEvent) {
    is_tap = @pointers.lift(event) and @undisturbed == event.id
    if is_tap and place_of(event) is some(at) { keeper.tap(at) }
  }

  fn take_focus() {
    @aim = middle
    @has_used_keys = false
  }

  fn move_aim(across: Int, down: Int) {
    to = @aim.moved(across, down)
    if 0 < to.x < tank_width and 0 < to.y < tank_depth { @aim = to }
  }

  fn press(event: KeyEvent) {
    // These are the browser's shortcuts, such as Alt and Left to go back.
    if event.alt or event.ctrl or event.meta { return }
    match event.key {
      "ArrowLeft" => move_aim(-key_step, 0)
      "ArrowRight" => move_aim(key_step, 0)
      "ArrowUp" => move_aim(0, -key_step)
      "ArrowDown" => move_aim(0, key_step)
      "Enter" | " " => keeper.tap(@aim)
      else => return
    }

    @has_used_keys = true
    event.prevent_default()
  }

  <div
    class="water"
    class.keyed={@has_used_keys}
    role="application"
    tabindex="0"
    aria-label="The water"
    aria-describedby="water-keys"
    on.mount={watch_page()}
    on.focus={take_focus()}
    on.keydown={press(event)}
    on.pointerdown={land(event)}
    on.pointermove={_ = @pointers.move(event)}
    on.pointerup={lift(event)}
    on.pointercancel={@pointers.cancel(event)}
  >
    <span class="pointer" style.--x={@aim.x / mm} style.--y={@aim.y / mm}></span>
    <span class="sr-only" aria-live="polite">"{@aim.x / mm} mm across, {@aim.y / mm} mm down"</span>
    <small id="water-keys">"The arrow keys aim, and Enter or Space calls him."</small>
  </div>
}
