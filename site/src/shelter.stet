// What the keeper arranges: the floating leaves and the filter.
import json { Json }
import ./space { mm, tank_width }

pub const max_leaves = 3

// `reach` is half of the leaf's width.
pub table Plant | label: Str    | effect: Str                       | reach: Int {
  lily          | "Lily pad"    | "Keeps drips off what's under it" | 75 * mm
  frogbit       | "Frogbit"     | "Calms the current to its right"  | 45 * mm
  almond        | "Almond leaf" | "Makes nearby bubbles last"       | 60 * mm
}

pub table Flow | label: Str | strength: Int {
  off          | "Off"      | 0
  gentle       | "Gentle"   | 35
  steady       | "Steady"   | 65
  strong       | "Strong"   | 100
}

// Frogbit's roots calm this much water downstream, and an almond leaf steeps this far each way.
pub const lee_length = 260 * mm
pub const tannin_reach = 170 * mm

// Leaves keep clear of the outflow, so there's always air to be had there.
pub const outflow_x = 70 * mm
pub const leftmost_leaf = 160 * mm
pub const rightmost_leaf = 820 * mm

pub type LeafX = Int where leftmost_leaf <= it <= rightmost_leaf
pub data Leaf is Json { plant: Plant, x: LeafX }

pub fn Leaf.covers(self, x: Int) -> Bool { (x - @x).abs() <= @plant.reach }

pub type Shelter { pub readonly leaves: List<Leaf> = [], pub flow: Flow = :gentle }
  claim @leaves.size <= max_leaves

pub Shelter is Json

pub fn Shelter.new() -> Shelter { Shelter {} }

pub fn Shelter.is_full(self) -> Bool { @leaves.size == max_leaves }

// Says whether two shelters have the same filter and leaves, in whatever order those were floated.
pub fn Shelter.matches(self, other: Shelter) -> Bool {
  @flow == other.flow
    and @leaves.size == other.leaves.size
    and @leaves.all(leaf => @count_of(leaf) == other.count_of(leaf))
}

fn Shelter.count_of(self, leaf: Leaf) -> Int { @leaves.count(other => other == leaf) }

// Floats a new leaf well away from the others, if there's room for one.
pub fn Shelter.add(edit self, plant: Plant) {
  if @is_full() { return }
  landings: List<LeafX> = [490 * mm, 250 * mm, 730 * mm]
  x = landings.max_by(x => @clearance_at(x)) else return
  @leaves.push(Leaf { plant, x })
}

fn Shelter.clearance_at(self, x: Int) -> Int {
  @leaves.map(leaf => (leaf.x - x).abs()).min() else tank_width
}

// Another tab may have changed the leaves, so this and `remove` name the one that the keeper saw.
pub fn Shelter.slide(edit self, index: Int, seen: Leaf, x: Int) {
  claim @leaves.size == old @leaves.size and @flow == old @flow
  claim every i, was in old @leaves {
    if i == index and was == seen {
      @leaves[i].plant == was.plant and @leaves[i].x == x.clamp(leftmost_leaf, rightmost_leaf)
    } else {
      @leaves[i] == was
    }
  }

  if @leaves.get(index) == seen { @leaves[index].x = x.clamp(leftmost_leaf, rightmost_leaf) }
}

pub fn Shelter.remove(edit self, index: Int, seen: Leaf) {
  claim if (old @leaves).get(index) == seen {
    @leaves == (old @leaves)[..index] + (old @leaves)[index + 1..] and @flow == old @flow
  } else {
    identical(self, old self)
  }

  if @leaves.get(index) == seen { _ = @leaves.remove(index) }
}

pub fn Shelter.is_covered(self, x: Int) -> Bool { @leaves.any(leaf => leaf.covers(x)) }

pub fn Shelter.is_roofed(self, x: Int) -> Bool {
  @leaves.any(leaf => leaf.plant == :lily and leaf.covers(x))
}

pub fn Shelter.is_steeped(self, x: Int) -> Bool {
  @leaves.any(leaf => leaf.plant == :almond and (x - leaf.x).abs() <= tannin_reach)
}

// Returns the current's strength, from 0 to 100. It falls by half on its way across the tank.
pub fn Shelter.current_at(self, x: Int) -> Int {
  claim if x <= tank_width { result >= 0 }

  var current = @flow.strength * (2 * tank_width - x) / (2 * tank_width)
  for leaf in @leaves {
    if leaf.plant == :frogbit and leaf.x - leaf.plant.reach <= x <= leaf.x + lee_length {
      current /= 5
    }
  }

  current
}

// Returns the nearest place to x where he can put his mouth out of the water.
pub fn Shelter.open_water_near(self, x: Int) -> Int {
  claim not @is_covered(result)

  var places: List<Int> = [x]
  for leaf in @leaves {
    margin = leaf.plant.reach + 4 * mm
    places.extend([leaf.x - margin, leaf.x + margin])
  }

  places.filter(place => not @is_covered(place)).min_by(place => (place - x).abs()) else outflow_x
}
