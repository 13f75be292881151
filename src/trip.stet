// A trip goes out along a row laying the bottom diagonals, and lays the top ones on its way back.
// Each of its jumps is one side of a square, and they're upright unless an end is flipped.
import ./grid { Slant, Square, SquareIndex, Stitch, max_side, squared_distance }
import ./layers { are_diagonals, layers_on, whole_cross }

// Flipping the first or last stitch sews it in the other direction. So a trip can begin at either
// end of its first cross's bottom diagonal, and finish at either end of that cross's top one.
pub data Trip {
  start: Square,
  top: Slant,
  is_rightward: Bool,
  flips_first: Bool = false,
  flips_last: Bool = false,
}

// Returns the square that's this many steps along the row, or none if that's off the grid.
pub fn Trip.square_at(self, steps: Int) -> Square? {
  x = if @is_rightward { @start.x + steps } else { @start.x - steps }
  Square { x: try SquareIndex.of(x), y: @start.y }
}

pub fn Trip.first(self) -> Stitch {
  Stitch { stroke: :diagonal(@start, @top.opposite), is_rightward: @is_rightward != @flips_first }
}

pub fn Trip.last(self) -> Stitch {
  Stitch { stroke: :diagonal(@start, @top), is_rightward: @is_rightward == @flips_last }
}

pub spec fn Trip.steps_to(self, square: Square) -> Int {
  if @is_rightward { square.x - @start.x } else { @start.x - square.x }
}

// Whether the square is one of the trip's first crosses.
pub spec fn Trip.covers(self, square: Square, crosses: Int) -> Bool {
  square.y == @start.y and 0 <= @steps_to(square) < crosses
}

pub spec fn Trip.stays_on_grid(self, crosses: Int) -> Bool {
  crosses <= if @is_rightward { max_side - @start.x } else { @start.x + 1 }
}

spec fn Trip.is_out_and_back(self, stitches: [Stitch], crosses: Int) -> Bool {
  stitches.size == 2 * crosses and every i, stitch in stitches {
    stitch.stroke is :diagonal(square, slant)
      and square.y == @start.y
      and @steps_to(square) == (if i < crosses { i } else { 2 * crosses - 1 - i })
      and slant == (if i < crosses { @top.opposite } else { @top })
  }
}

// What's on a square after the first `done` stitches of a trip.
proof fn layers_partway(trip: Trip, stitches: [Stitch], crosses: Int, square: Square, done: Int) {
  require trip.is_out_and_back(stitches, crosses), 0 <= done <= stitches.size

  spec steps = trip.steps_to(square)
  claim layers_on(square, stitches[..done])
    == if not trip.covers(square, crosses) or done <= steps {
      []
    } else if done < 2 * crosses - steps {
      [trip.top.opposite]
    } else {
      whole_cross(trip.top)
    }

  if done > 0 { layers_partway(trip, stitches, crosses, square, done - 1) }
}

// Returns the stitches in the order that they're sewn, for a trip over this many crosses.
pub fn Trip.stitches(self, crosses: Int) -> List<Stitch> {
  require crosses >= 1
  proved require @stays_on_grid(crosses)
  claim result.size == 2 * crosses and result[0] == @first() and result[result.size - 1] == @last()
  claim are_diagonals(result)
  claim every i in 1..result.size { squared_distance(result[i - 1].down(), result[i].up()) == 1 }
  claim every square: Square {
    layers_on(square, result) == if @covers(square, crosses) { whole_cross(@top) } else { [] }
  } by {
    layers_partway(self, result, crosses, square, result.size)
  }

  List.filled_by(2 * crosses, index => {
    if index == 0 { return @first() }
    if index == 2 * crosses - 1 { return @last() }
    is_outward = index < crosses
    square = @square_at(if is_outward { index } else { 2 * crosses - 1 - index })
      else panic("a trip stays on the grid")
    Stitch {
      stroke: :diagonal(square, if is_outward { @top.opposite } else { @top }),
      is_rightward: is_outward == @is_rightward,
    }
  })
}
