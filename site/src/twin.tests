// Runs a Tank beside the page, from the same seed, so that a test knows what the page should show.
// That test has to provide a FixedSeed as Seeds.
import test_tabs { BrowserTab, wait }
import ./helpers { embers_tank }
import ./page_helpers { open_tank, pixels }
import ./pose { Pose }
import ./seeds { Seeds }
import ./shelter { Shelter }
import ./space { second }
import ./tank { Tank }

const frame_rate = 4

// `scale` is the pixels in a millimeter.
pub data Twin { tab: BrowserTab, scale: F64, tank: Tank, pose: Pose = Pose {} }

pub fn Twin.new() -> Twin {
  tab = open_tank(frame_rate: frame_rate)
  Twin { tab, scale: pixels(tab, 1), tank: embers_tank(Seeds.fresh()) }
}

// Lets at least one frame pass, and then more until the tank meets the condition.
pub fn Twin.run_until(edit self, condition: fn(Tank) -> Bool) {
  loop {
    wait(1s / frame_rate)
    for _ in 0..second / frame_rate {
      @tank.tick(Shelter())
      @pose.follow(@tank.father)
    }

    if condition(@tank) { return }
    expect @tank.time < 300 * second
  }
}

pub fn Twin.run_for(edit self, seconds: Int) {
  end = @tank.time + seconds * second
  @run_until(tank => tank.time >= end)
}

pub fn Twin.court(edit self) {
  @run_until(tank => tank.can_court())
  @tab.click("Bring in the female")
  @tank.court()
}

pub fn Twin.feed(edit self) {
  @tab.click("Feed him a pinch")
  @tank.feed(Shelter())
}
