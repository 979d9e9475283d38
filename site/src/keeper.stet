// The page's state, and all that the keeper can do to it.
import ./pose { Pose }
import ./shelter { Flow, Plant, Shelter }
import ./space { second }
import ./tank { Tank }
import ./traits { Traits }

// A hidden tab gets no frames, so a longer gap than this counts as a pause.
const longest_frame = 250.0

pub var tank = Tank(Traits { size: :large, site: :middle, shape: :mound }, Random.below(1 << 30))
pub var shelter = Shelter()
pub var pose = Pose {}

// This is the part of a tick by which the tank is behind the clock, or ahead of it.
var ticks_owed = 0.0

pub fn pass_time(milliseconds: F64) {
  @ticks_owed += min(milliseconds, longest_frame) * F64(second) / 1000.0
  while @ticks_owed >= 0.5 {
    @ticks_owed -= 1.0
    @tank.tick(@shelter)
    @pose.follow(@tank.father)
  }
}

pub fn add_leaf(plant: Plant) { @shelter.add(plant) }

pub fn slide_leaf(index: Int, x: Int) { @shelter.slide(index, x) }

pub fn remove_leaf(index: Int) { @shelter.remove(index) }

pub fn set_flow(flow: Flow) { @shelter.flow = flow }

pub fn feed() { @tank.feed(@shelter) }

pub fn court() { @tank.court() }
