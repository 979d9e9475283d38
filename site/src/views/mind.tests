import test_tabs { BrowserTab, css }
import ../page_helpers { FixedSeed, click_in_tank }
import ../seeds { Seeds }
import ../shelter { Shelter }
import ../space { Point, mm }
import ../twin { Twin }

with test_tabs, Seeds = FixedSeed { seed: 0 }

fn bar_of(tab: BrowserTab, job: Job) -> Int {
  style = tab.attribute(css(".mind li:nth-child({Int(job) + 1}) span"), "style") else ""
  style.replace("width: ", "").replace("%;", "").to_int() else panic("a bar has a width")
}

test "only the bar for bubbles shows at first, and the one for air fills when he needs it" {
  var twin = Twin()
  expect twin.tab.texts(css(".mind li")) == Job.all.map(job => "{job.label}")
  twin.run_for(3)

  // With 21 of 26 bubbles to go the urgency is 52, and each centimeter to the spot takes off one.
  centimeters = twin.tank.father.at.distance_to(twin.tank.next_errand().at).ceil_div(10 * mm)
  expect twin.tank.nest.bubbles.size == 5
  expect Job.all.map(job => bar_of(twin.tab, job)) == [0, 0, 0, 0, 0, 52 - centimeters, 0, 0]
  twin.run_until(tank => tank.father.needs_air())
  expect bar_of(twin.tab, :breathe) == 100
}

test "each job is marked just as he's about to do it, and then has the longest bar" {
  set_time_limit(180s)
  var twin = Twin(), seen = Set<Job>()
  while seen.size < Job.all.size {
    twin.run_until(tank => not seen.has(tank.next_errand().job))
    var next = copy twin.tank
    next.tick(Shelter())
    job = next.errand.job
    bars = Job.all.map(other => bar_of(twin.tab, other))
    expect twin.tab.texts(css(".mind [aria-current=true]")) == [job.label]
    expect bars == Job.all.map(other => pull_of(other, twin.tank.father, twin.tank.errands()))
    expect bars.max() == bars[Int(job)]
    seen.add(job)

    // He only keeps watch once the raft is whole, and then it's time to give him more to do.
    if job == :watch {
      twin.feed()
      twin.court()
      click_in_tank(twin.tab, 850, 300)
      twin.tank.tap(Point { x: 850 * mm, y: 300 * mm })
    }
  }
}
