// Where the keeper taps to call him. It lies over the water and the sand, and under the leaves.
import ../keeper
import ../space { Point, mm, tank_depth, tank_width }
import ./taps { tap_detector }

const key_step = 30 * mm
const middle = Point { x: tank_width / 2, y: tank_depth / 2 }

// The area is as wide as the tank and starts at the surface, which gives the picture's scale.
fn place_of(event: PointerEvent) -> Point? {
  scale = F64(tank_width) / event.width
  Point { x: try (event.x * scale).round().to_int(), y: try (event.y * scale).round().to_int() }
}

pub view TapArea() {
  live taps = tap_detector(on.tap: if place_of(value) is some(at) { keeper.tap(at) })

  // This is where the keyboard's pointer is.
  var aim = middle
  var has_used_keys = false

  fn take_focus() {
    @aim = middle
    @has_used_keys = false
  }

  fn move_aim(across: Int, down: Int) {
    to = @aim.moved(across, down)
    if 0 < to.x < tank_width and 0 < to.y < tank_depth { @aim = to }
  }

  fn press_key(event: KeyEvent) {
    // These are the browser's shortcuts, such as Alt and Left to go back.
    if event.alt or event.ctrl or event.meta { return }
    match event.key {
      "ArrowLeft" => move_aim(-key_step, 0)
      "ArrowRight" => move_aim(key_step, 0)
      "ArrowUp" => move_aim(0, -key_step)
      "ArrowDown" => move_aim(0, key_step)
      "Enter" | " " => keeper.tap(@aim)
      else => return
    }

    @has_used_keys = true
    event.prevent_default()
  }

  <div
    class="water"
    class.keyed={@has_used_keys}
    role="application"
    tabindex="0"
    aria-label="The water"
    aria-describedby="water-keys"
    on.mount={@taps.watch_page()}
    on.focus={take_focus()}
    on.keydown={press_key(event)}
    on.pointerdown={@taps.land(event)}
    on.pointermove={@taps.move(event)}
    on.pointerup={@taps.lift(event)}
    on.pointercancel={@taps.cancel(event)}
  >
    <span class="pointer" style.--x={@aim.x / mm} style.--y={@aim.y / mm}></span>
    <span class="sr-only" aria-live="polite">"{@aim.x / mm} mm across, {@aim.y / mm} mm down"</span>
    <small id="water-keys">"The arrow keys aim, and Enter or Space calls him."</small>
  </div>
}
