// The page's state, and all that the keeper can do to it.
import router
import storage
import ./family { Brood, Family, Fish }
import ./logbook { Entry, Logbook }
import ./pose { Pose }
import ./seeds { Seeds }
import ./shelter { Flow, Plant, Shelter }
import ./space { Point, second }
import ./tank { Tank }

// A hidden tab gets no frames, so a longer gap than this counts as a pause.
const longest_frame = 250.0

live saved_family = storage.slot("family", Family(), on.outside_change: follow_family())
live saved_shelter = storage.slot("shelter", Shelter())
live saved_logbook = storage.slot("logbook", Logbook())
pub live family = @saved_family.value
pub live shelter = @saved_shelter.value
pub live logbook = @saved_logbook.value.in_line(@family.line)

// The sire is the father in this tab's tank.
var sire = @family.sire()
pub var tank = Tank(@sire.fish.traits, Seeds.fresh())
pub var pose = Pose {}

// A brood that has ended in another tab waits until the one in this tank is over too.
pub live ended_brood = if @tank.is_brooding() { none } else { @family.brood }

// Eggs aren't saved, so leaving the page loses them.
task ask_before_eggs_are_left {
  run while @tank.is_brooding()

  await router.ask_before_leaving("Leave his eggs? This brood will have to start again.")
}

// This is the part of a tick by which the tank is behind the clock, or ahead of it.
var ticks_owed = 0.0

pub fn pass_time(milliseconds: F64) {
  was_finished = @tank.stage() == :finished
  @ticks_owed += min(milliseconds, longest_frame) * F64(second) / 1000.0
  while @ticks_owed >= 0.5 {
    @ticks_owed -= 1.0
    @tank.tick(@shelter)
    @pose.follow(@tank.father)
  }

  if @tank.stage() == :finished and not was_finished { record_brood() }
}

pub fn add_leaf(plant: Plant) { @saved_shelter.change(it => it.add(plant)) }

pub fn slide_leaf(index: Int, x: Int) {
  seen = @shelter.leaves.get(index) else return
  @saved_shelter.change(it => it.slide(index, seen, x))
}

pub fn remove_leaf(index: Int) {
  seen = @shelter.leaves.get(index) else return
  @saved_shelter.change(it => it.remove(index, seen))
}

pub fn set_flow(flow: Flow) { @saved_shelter.change(it => it.flow = flow) }

pub fn use_shelter(entry: Entry) { @saved_shelter.set(entry.shelter) }

pub fn feed() { @tank.feed(@shelter) }

pub fn tap(at: Point) { @tank.tap(at) }

pub fn court() { @tank.court() }

// Saving the family may bring news that another father has taken over this tank, or that its line
// has been given up. So the entry is made before that, and written after it.
fn record_brood() {
  father = copy @sire
  entry = Entry.of(@tank, father.fish, father.generation) else panic("the brood is over")
  seed = Seeds.fresh()
  @saved_family.change(it => it.record_brood(father, entry.hatched, seed))
  if father.line == @family.line { @saved_logbook.change(it => it.add(entry, father.line)) }
}

pub fn hand_over(son: Fish) {
  father = copy @sire
  @saved_family.change(it => it.hand_over(father, son))
  follow_family()
}

pub fn try_again(given_up: Brood) {
  father = copy @sire
  @saved_family.change(it => it.try_again(father, given_up))
  follow_family()
}

pub fn start_new_line() {
  @saved_family.change(it => it.start_new_line())
  @saved_logbook.set(Logbook(line: @family.line))
  start_nest()
}

// A new father gets a new nest. So does one who is trying again, unless he has eggs to tend here.
fn follow_family() {
  if @sire != @family.sire() or (@family.brood is none and not @tank.is_brooding()) { start_nest() }
}

fn start_nest() {
  @sire = @family.sire()
  @tank = Tank(@sire.fish.traits, Seeds.fresh())
}
