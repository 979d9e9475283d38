// What a father hands down to his sons: the size of his bubbles, and two building habits.
import json { Json }
import random { Rng }
import ./space { mm }

// Small bubbles are dragged and worn by the current. Large ones hold more eggs, but a drip bursts
// them from further off. `puff` is how many he blows at once, and `raft` how many he wants in all.
pub table BubbleSize | label: Str | radius: Int | holds: Size | puff: Int | raft: Int | drag: Int
    | splash: Int {
  fine   | "Fine"     | 6 * mm  | 1 | 4 | 72 | 10 | 0
  small  | "Small"    | 7 * mm  | 1 | 3 | 56 | 7  | 10 * mm
  medium | "Middling" | 9 * mm  | 2 | 2 | 38 | 4  | 24 * mm
  large  | "Large"    | 11 * mm | 3 | 1 | 26 | 2  | 38 * mm
  huge   | "Huge"     | 13 * mm | 4 | 1 | 20 | 1  | 52 * mm
}

pub table Site | label: Str          | x: Int {
  filter       | "Near the filter"   | 290 * mm
  middle       | "In the middle"     | 490 * mm
  corner       | "In the far corner" | 700 * mm
}

// He blows his bubbles between `inner` and `outer` from his site, on either side of it.
pub table Shape | label: Str        | inner: Int | outer: Int {
  mound         | "One tight mound" | 0          | 40 * mm
  sheet         | "A wide sheet"    | 0          | 135 * mm
  twins         | "Twin rafts"      | 95 * mm    | 135 * mm
}

pub data Traits is Json { size: BubbleSize, site: Site, shape: Shape }

pub fn Traits.habits(self) -> Text { "{@shape.label} {@site.label.lower_ascii()}" }

pub type Leaning = smaller | same | larger

table leaned(size: BubbleSize, leaning: Leaning) -> BubbleSize {
  _               | :same    => size
  :fine or :small | :smaller => :fine
  :medium         | :smaller => :small
  :large          | :smaller => :medium
  :huge           | :smaller => :large
  :fine           | :larger  => :small
  :small          | :larger  => :medium
  :medium         | :larger  => :large
  :large or :huge | :larger  => :huge
}

table other_site(site: Site, coin: Bool) -> Site {
  :middle or :corner | true  => :filter
  :filter or :middle | false => :corner
  _                  | _     => :middle
}

table other_shape(shape: Shape, coin: Bool) -> Shape {
  :sheet or :twins | true  => :mound
  :mound or :sheet | false => :twins
  _                | _     => :sheet
}

// A son's bubbles are within a size of his father's, and he keeps at least one habit, but he never
// builds quite the same raft.
pub fn takes_after(son: Traits, father: Traits) -> Bool {
  is_close_in_size = (Int(son.size) - Int(father.size)).abs() <= 1
  is_close_in_size and (son.site == father.site or son.shape == father.shape) and son != father
}

// Returns the traits of a son, whose bubbles lean the given way from his father's.
pub fn Traits.handed_down(self, leaning: Leaning, edit rng: Rng) -> Traits {
  claim takes_after(result, self)

  son = Traits { ..self, size: leaned(@size, leaning) }
  if son != self and rng.chance(0.25) { return son }

  coin = rng.chance(0.5)
  if rng.chance(0.5) {
    Traits { ..son, site: other_site(@site, coin) }
  } else {
    Traits { ..son, shape: other_shape(@shape, coin) }
  }
}

// Returns the stretches of the surface that he builds on, each as its left and right ends.
pub fn Traits.stretches(self) -> List<(Int, Int)> {
  (x, inner, outer) = (@site.x, @shape.inner, @shape.outer)
  if inner == 0 { return [(x - outer, x + outer)] }
  [(x - outer, x - inner), (x + inner, x + outer)]
}

// Picks the place for his next puff of bubbles.
pub fn Traits.pick_spot(self, edit rng: Rng) -> Int {
  offset = rng.between(@shape.inner, @shape.outer)
  if rng.chance(0.5) { @site.x - offset } else { @site.x + offset }
}
