// The page's state, and all that the keeper can do to it.
import router
import storage
import ./family { Brood, Fish }
import ./line { saved_line }
import ./logbook { Entry }
import ./pose { Pose }
import ./seeds { Seeds }
import ./shelter { Flow, Plant, Shelter }
import ./space { Point, second }
import ./tank { Tank }

// A hidden tab gets no frames, so a longer gap than this counts as a pause.
const longest_frame = 250.0

live line = saved_line(on.news: follow_family())
live saved_shelter = storage.slot("shelter", Shelter())
pub live family = @line.family
pub live logbook = @line.logbook
pub live shelter = @saved_shelter.value

// This says whose nest is in this tab's tank. Another tab may have moved the family on since.
var sire = @family.sire()
pub var tank = Tank(@sire.fish.traits, Seeds.fresh())
pub var pose = Pose {}

// A brood that has ended in another tab waits until the one in this tank is over too.
pub live ended_brood = if @tank.is_brooding() { none } else { @family.brood }

// Eggs aren't saved, so leaving the page loses them.
task ask_before_eggs_are_left {
  run while @tank.is_brooding()

  await router.ask_before_leaving("Leave his eggs? This brood will have to start again.")
}

// This is the part of a tick by which the tank is behind the clock, or ahead of it.
var ticks_owed = 0.0

pub fn pass_time(milliseconds: F64) {
  was_finished = @tank.stage() == :finished
  @ticks_owed += min(milliseconds, longest_frame) * F64(second) / 1000.0
  while @ticks_owed >= 0.5 {
    @ticks_owed -= 1.0
    @tank.tick(@shelter)
    @pose.follow(@tank.father)
  }

  if @tank.stage() == :finished and not was_finished { record_brood() }
}

pub fn add_leaf(plant: Plant) { @saved_shelter.change(it => it.add(plant)) }

pub fn slide_leaf(index: Int, x: Int) {
  seen = @shelter.leaves.get(index) else return
  @saved_shelter.change(it => it.slide(index, seen, x))
}

pub fn remove_leaf(index: Int) {
  seen = @shelter.leaves.get(index) else return
  @saved_shelter.change(it => it.remove(index, seen))
}

pub fn set_flow(flow: Flow) { @saved_shelter.change(it => it.flow = flow) }

pub fn use_shelter(entry: Entry) { @saved_shelter.set(entry.shelter) }

pub fn feed() { @tank.feed(@shelter) }

pub fn tap(at: Point) { @tank.tap(at) }

pub fn court() { @tank.court() }

fn record_brood() {
  entry = Entry.of(@tank, @sire) else panic("the brood is over")
  @line.record_brood(@sire, entry, Seeds.fresh())
}

pub fn hand_over(son: Fish) {
  @line.hand_over(@sire, son)
  follow_family()
}

pub fn try_again(given_up: Brood) {
  @line.try_again(@sire, given_up)
  follow_family()
}

pub fn start_new_line() {
  @line.start_again()
  start_nest()
}

// A new father gets a new nest. So does one who is trying again, unless he has eggs to tend here.
fn follow_family() {
  if @sire != @family.sire() or (@family.brood is none and not @tank.is_brooding()) { start_nest() }
}

fn start_nest() {
  @sire = @family.sire()
  @tank = Tank(@sire.fish.traits, Seeds.fresh())
}
