// The tank as it's seen through the glass.
import browser
import ../keeper
import ../paint/picture

fn animate(canvas: HTMLCanvasElement) {
  pen = canvas.get_context("2d") else return
  var last_frame = await Window.next_frame()
  loop {
    now = await Window.next_frame()
    keeper.pass_time(now - last_frame)
    last_frame = now
    picture.draw(pen, keeper.tank, keeper.pose)
  }
}

pub view Glass() {
  <div class="glass">
    <canvas
      width="1800"
      height="1060"
      role="img"
      aria-label="A gourami under a raft of {keeper.tank.nest.bubbles.size.with_noun("bubble", "bubbles")}"
      on.mount={await animate(element)}
    ></canvas>
  </div>
}
