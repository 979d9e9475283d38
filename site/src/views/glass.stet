// The tank as it's seen through the glass.
import browser
import ../keeper
import ../paint/picture
import ./leaf_handle { LeafHandle }
import ./tap_area { TapArea }

fn animate(canvas: HTMLCanvasElement) {
  pen = canvas.get_context("2d") else return
  var last_frame = await Window.next_frame()
  loop {
    now = await Window.next_frame()
    keeper.pass_time(now - last_frame)
    last_frame = now
    picture.draw(pen, keeper.tank, keeper.shelter, keeper.pose, keeper.family.generation())
  }
}

pub view Glass() {
  <div class="glass" tabindex="-1">
    <canvas
      id="tank"
      width="1800"
      height="1060"
      role="img"
      aria-label="A gourami under a raft of {keeper.tank.nest.bubbles.size.with_noun("bubble", "bubbles")}"
      on.mount={await animate(element)}
    ></canvas>
    <TapArea/>
    // Taking out a leaf renumbers the rest, and an entry's shelter replaces them all. No handle
    // keeps its grip or its focus through the first, or passes them to another kind of leaf.
    for index, leaf in keeper.shelter.leaves key (index, keeper.shelter.leaves.size, leaf.plant) {
      <LeafHandle index={index} leaf={leaf}/>
    }
  </div>
}
