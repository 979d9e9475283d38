// The keeper's tools, under the tank.
import browser
import ../keeper
import ../paint/leaves
import ../shelter { Flow, Plant, max_leaves }

pub view Controls() {
  <div class="controls">
    <LeafTray/>
    <div class="care">
      <FilterDial/>
      <button disabled={not keeper.tank.water.can_feed()} on.click={keeper.feed()}>
        "Feed him a pinch"
      </button>
    </div>
  </div>
}

view FilterDial() {
  <div class="dial" role="group" aria-label="Filter">
    "Filter"
    <div class="segmented">
      for flow in Flow.all {
        <button
          class="small"
          aria-pressed={keeper.shelter.flow == flow}
          on.click={keeper.set_flow(flow)}
        >
          {flow.label}
        </button>
      }
    </div>
  </div>
}

view LeafTray() {
  <fieldset class="tray">
    <legend>
      "Float a leaf "
      <small>
        "{keeper.shelter.leaves.size} of {max_leaves} afloat. "
        if keeper.shelter.is_full() {
          "Take one out to add another."
        } else {
          "Drag them into place."
        }
      </small>
    </legend>
    for plant in Plant.all {
      <button
        aria-label="Add {plant.label}"
        aria-describedby="effect-{plant.name}"
        disabled={keeper.shelter.is_full()}
        on.click={keeper.add_leaf(plant)}
      >
        <canvas
          width="160"
          height="110"
          aria-hidden="true"
          on.mount={draw_sample(element, plant)}
        ></canvas>
        <span>{plant.label} <small id="effect-{plant.name}">{plant.effect}</small></span>
      </button>
    }
  </fieldset>
}

// A sample is stretched upward, as if it were seen from above.
fn draw_sample(canvas: HTMLCanvasElement, plant: Plant) {
  pen = canvas.get_context("2d") else return
  pen.set_transform(1, 0, 0, 2.6, 80, 58)
  leaves.draw(pen, plant, 0.0, 0.0)
}
