// What the keeper takes hold of to move a leaf. It lies over the leaf's picture on the canvas.
import icons { Icon }
import ../keeper
import ../shelter { Leaf, leftmost_leaf, rightmost_leaf }
import ../space { mm, tank_width }

const key_step = 10 * mm

// Where the pointer and the leaf were when a drag began.
data Grip { pointer: Int, pointer_x: F64, leaf_x: Int }

fn percent_of_tank(length: Int) -> F64 { F64(length) * 100.0 / F64(tank_width) }

pub view LeafHandle(index: Int, leaf: Leaf) {
  var grip: Grip? = none

  fn take_hold(event: PointerEvent) {
    if event.button != 0 { return }
    @grip = Grip { pointer: event.id, pointer_x: event.client_x, leaf_x: leaf.x }
  }

  fn drag(event: PointerEvent) {
    held = @grip else return
    if held.pointer != event.id { return }

    // The handle is as wide as its leaf, which gives the picture's scale.
    moved = (event.client_x - held.pointer_x) * F64(2 * leaf.plant.reach) / event.width
    keeper.slide_leaf(index, held.leaf_x + moved.round().to_int_clamped(-tank_width, tank_width))
  }

  fn press_key(event: KeyEvent) {
    match event.key {
      "ArrowLeft" | "ArrowDown" => keeper.slide_leaf(index, leaf.x - key_step)
      "ArrowRight" | "ArrowUp" => keeper.slide_leaf(index, leaf.x + key_step)
      "Delete" | "Backspace" => keeper.remove_leaf(index)
      else => return
    }

    event.prevent_default()
  }

  <div
    class="leaf leaf-{leaf.plant.name}"
    style.left="{percent_of_tank(leaf.x - leaf.plant.reach)}%"
    style.width="{percent_of_tank(2 * leaf.plant.reach)}%"
  >
    <div
      role="slider"
      tabindex="0"
      aria-label={leaf.plant.label}
      aria-valuemin={leftmost_leaf / mm}
      aria-valuemax={rightmost_leaf / mm}
      aria-valuenow={(leaf.x + mm / 2) / mm}
      on.pointerdown={take_hold(event)}
      on.pointermove={drag(event)}
      on.pointerup={@grip = none}
      on.pointercancel={@grip = none}
      on.keydown={press_key(event)}
    ></div>
    <button
      class="plain"
      aria-label="Take out {leaf.plant.label}"
      on.click={keeper.remove_leaf(index)}
    >
      <Icon name={icons.x}/>
    </button>
  </div>
}
