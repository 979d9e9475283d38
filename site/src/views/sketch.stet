// An entry's small picture of the tank, which is drawn in millimeters with y = 0 at the surface.
import ../logbook { Entry }
import ../losses { Reason }
import ../marks { mark_size, pile_up }
import ../paint/pen { millimeters, width }
import ../shelter { Plant }

// These are the same shapes whatever their colors, and each stays within 13 mm of its center.
table shape_of(reason: Reason) -> Literal {
  :missed      => "M-13 -8 L-8 -13 0 -5 8 -13 13 -8 5 0 13 8 8 13 0 5 -8 13 -13 8 -5 0 Z"
  :drip        => "M0 -13 L13 12 H-13 Z"
  :current     => "M-12 -13 H-1 L12 0 -1 13 H-12 L0 0 Z"
  :stale_water => "M-11 -11 H11 V11 H-11 Z"
  :age         => "M0 -13 a13 13 0 1 0 0.1 0 Z M0 -7 a7 7 0 1 1 -0.1 0 Z"
}

table outline_of(plant: Plant) -> Literal {
  :lily    => "M0 -22 L-14 -35 A75 14 0 1 0 14 -35 Z"
  :frogbit => "M-45 -20 a15 11 0 0 1 30 0 a15 11 0 0 1 30 0 a15 11 0 0 1 30 0 q0 9 -18 9 l-3 16 -5 -16 h-15 l-4 16 -4 -16 h-15 l-5 16 -3 -16 q-18 0 -18 -9 Z"
  :almond  => "M-60 -18 C-24 -24 20 -52 60 -24 C34 2 -22 -10 -60 -18 Z"
}

const air = 52.0
const first_row = 46.0
const fewest_rows = 4

pub view Sketch(entry: Entry) {
  marks = pile_up(entry.losses.falls)
  rows = max(marks.map(mark => mark.row + 1).max() else 0, fewest_rows)
  step = millimeters(mark_size)
  depth = first_row + (F64(rows) - 0.25) * step

  <svg
    class="sketch"
    viewBox="0 {-air} {width} {air + depth}"
    role="img"
    aria-label="Where {marks.size.with_noun("lost egg", "lost eggs")} last fell from"
  >
    <rect class="water" width={width} height={depth}/>
    <path class="filter" d="M0 -52 H40 V-34 L60 -28 V-18 H40 V-8 H28 V90 H14 V-8 H0 Z"/>
    for (left, right) in entry.father.traits.stretches() key left {
      <rect class="site" x={millimeters(left)} width={millimeters(right - left)} height={depth}/>
      <path class="raft" d="M{millimeters(left) + 10.0} 11 H{millimeters(right)}"/>
    }
    for i, leaf in entry.shelter.leaves.sorted_by(leaf => -leaf.plant.reach) key i {
      <path
        class="plant {leaf.plant.name}"
        d={outline_of(leaf.plant)}
        transform="translate({millimeters(leaf.x)} 6)"
      />
    }
    for i, mark in marks key i {
      <path
        class="mark {mark.fall.reason.name}"
        d={shape_of(mark.fall.reason)}
        transform="translate({millimeters(mark.fall.x)} {first_row + F64(mark.row) * step})"
      />
    }
  </svg>
}

// Shows a reason's mark beside its name.
pub view Key(reason: Reason) {
  <svg class="key" viewBox="-14 -14 28 28" aria-hidden="true">
    <path class={reason.name} d={shape_of(reason)}/>
  </svg>
}
