// Where the marks for lost eggs go in an entry's picture.
import ./losses { Fall }
import ./space { mm }

// A mark has this much room, across and down.
pub const mark_size = 32 * mm

// A mark is as far across as its fall. Row 0 is just under the surface.
pub data Mark { fall: Fall, row: Int }

// Each mark takes the top row that has room for it. Going from left to right needs the fewest rows.
pub fn pile_up(falls: [Fall]) -> List<Mark> {
  claim is_permutation(result.map(mark => mark.fall), falls)

  // No mark hides another.
  claim every later, mark in result {
    every earlier in 0..later {
      result[earlier].row != mark.row or (result[earlier].fall.x - mark.fall.x).abs() >= mark_size
    }
  }

  var marks = List<Mark>()
  for fall in falls.sorted_by(fall => fall.x) {
    var row = 0
    while marks.any(mark => mark.row == row and (mark.fall.x - fall.x).abs() < mark_size) {
      row += 1
    }

    marks.push(Mark { fall, row })
  }

  marks
}

fn rows_at(places: [Int]) -> List<Int> {
  pile_up(places.map(x => Fall { reason: :drip, x: x * mm })).map(mark => mark.row)
}

expect rows_at([]) == []
expect rows_at([400, 400, 400]) == [0, 1, 2]
expect rows_at([432, 700, 431, 400]) == [0, 1, 0, 0]
