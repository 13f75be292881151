// A trip goes out along a row laying the bottom diagonals, and lays the top ones on its way back.
// Each of its jumps is one side of a square, and they're upright unless an end is flipped.
import ./grid { Slant, Square, SquareIndex, Stitch, squared_distance }

// Flipping the first or last stitch sews it in the other direction. So a trip can begin at either
// end of its first cross's bottom diagonal, and finish at either end of that cross's top one.
pub data Trip {
  start: Square,
  top: Slant,
  is_rightward: Bool,
  flips_first: Bool = false,
  flips_last: Bool = false,
}

// Returns the square that's this many steps along the row, or none if that's off the grid.
pub fn Trip.square_at(self, steps: Int) -> Square? {
  x = if @is_rightward { @start.x + steps } else { @start.x - steps }
  Square { x: try SquareIndex.of(x), y: @start.y }
}

pub fn Trip.first(self) -> Stitch {
  Stitch { square: @start, slant: @top.opposite, is_rightward: @is_rightward != @flips_first }
}

pub fn Trip.last(self) -> Stitch {
  Stitch { square: @start, slant: @top, is_rightward: @is_rightward == @flips_last }
}

// Returns the stitches in the order that they're sewn, for a trip over this many crosses.
pub fn Trip.stitches(self, crosses: Int) -> List<Stitch> {
  require crosses >= 1
  claim result.size == 2 * crosses and result[0] == @first() and result[result.size - 1] == @last()
  claim every i in 1..result.size { squared_distance(result[i - 1].down(), result[i].up()) == 1 }

  List.filled_by(2 * crosses, index => {
    if index == 0 { return @first() }
    if index == 2 * crosses - 1 { return @last() }
    is_outward = index < crosses
    Stitch {
      square: @square_at(if is_outward { index } else { 2 * crosses - 1 - index })
        else panic("a trip stays on the grid"),
      slant: if is_outward { @top.opposite } else { @top },
      is_rightward: is_outward == @is_rightward,
    }
  })
}
