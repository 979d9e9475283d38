// Where the keeper taps to call him. It lies over the water and the sand, and under the leaves.
import extra/gestures
import ../keeper
import ../space { Point, tank_width }

// The area is as wide as the tank and starts at the surface, which gives the picture's scale.
fn place_of(event: PointerEvent) -> Point? {
  scale = F64(tank_width) / event.width
  Point { x: try (event.x * scale).round().to_int(), y: try (event.y * scale).round().to_int() }
}

pub view TapArea() {
  var pointers = gestures.Pointers.new()

  <div
    class="water"
    on.pointerdown={if event.button == 0 { @pointers.press(event) }}
    on.pointermove={_ = @pointers.move(event)}
    on.pointerup={if @pointers.lift(event) and place_of(event) is some(at) { keeper.tap(at) }}
    on.pointercancel={@pointers.cancel(event)}
  ></div>
}
