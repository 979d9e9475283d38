// Runs a Tank beside the page, from the same seed, so that a test knows what the page should show.
// That test has to provide a FixedSeed as Seeds.
import test_tabs { BrowserTab, css, wait }
import ./helpers { embers_tank, feed_if_wanted, one_lily, wants_feeding }
import ./page_helpers { open_tank, pixels }
import ./pose { Pose }
import ./seeds { Seeds }
import ./shelter { Shelter }
import ./space { second }
import ./tank { Tank }

const frame_rate = 4

// `scale` is the pixels in a millimeter.
pub data Twin { tab: BrowserTab, scale: F64, tank: Tank, pose: Pose = Pose {} }

pub fn Twin.new() -> Twin {
  tab = open_tank(frame_rate: frame_rate)
  Twin { tab, scale: pixels(tab, 1), tank: embers_tank(Seeds.fresh()) }
}

// Lets at least one frame pass, and then more until the tank meets the condition.
pub fn Twin.run_until(edit self, condition: fn(Tank) -> Bool) {
  loop {
    wait(1s / frame_rate)
    for _ in 0..second / frame_rate {
      @tank.tick(Shelter())
      @pose.follow(@tank.father)
    }

    if condition(@tank) { return }
    expect @tank.time < 300 * second
  }
}

pub fn Twin.run_for(edit self, seconds: Int) {
  end = @tank.time + seconds * second
  @run_until(tank => tank.time >= end)
}

pub fn Twin.court(edit self) {
  @run_until(tank => tank.can_court())
  @tab.click("Bring in the female")
  @tank.court()
}

pub fn Twin.feed(edit self) {
  @tab.click("Feed him a pinch")
  @tank.feed(Shelter())
}

// Lets the page's tank run for exactly this many ticks, in as few frames as it can.
pub fn run_ticks(tab: BrowserTab, ticks: Int) {
  for (rate, frames) in [(4, ticks / 15), (second, ticks % 15)] {
    tab.set_frame_rate(rate)
    wait(1s * frames / rate)
  }
}

// Plays `raised_under_a_lily` on the page. A second tank says at which tick to press each button.
pub fn keep_ember_under_a_lily(tab: BrowserTab) {
  var tank = embers_tank(Seeds.fresh()), shown = 0
  tab.click("Add Lily pad")
  while tank.stage() != :finished {
    if tank.can_court() or wants_feeding(tank) {
      run_ticks(tab, tank.time - shown)
      shown = tank.time
      if tank.can_court() { tab.click("Bring in the female") }
      if wants_feeding(tank) { tab.click("Feed him a pinch") }
    }

    tank.court()
    feed_if_wanted(edit tank, one_lily)
    tank.tick(one_lily)
  }

  run_ticks(tab, tank.time - shown - 1)
  expect tab.count(css(".entry")) == 0
  run_ticks(tab, 1)
}
