// Places on the cloth. x runs right and y runs down, as seen from the front.

// Nearly 2 km of 14-count cloth. The bound keeps squared distances exact in an Int.
pub const max_side = 1_000_000

pub type SquareIndex = Int where 0 <= it < max_side
pub data Square { x: SquareIndex, y: SquareIndex }

// Holes are at the squares' corners. A square's top left hole has the square's own x and y.
pub type HoleIndex = Int where 0 <= it <= max_side
pub data Hole { x: HoleIndex, y: HoleIndex }

// Lengths are counted in thousandths of a square's side.
pub const square_side = 1000

pub fn squared_distance(from: Hole, to: Hole) -> Int {
  // The claims about jumps and lengths measure by this function, as the code does.
  spec across = from.x - to.x
  spec down = from.y - to.y
  claim result == across * across + down * down

  (to.x - from.x) * (to.x - from.x) + (to.y - from.y) * (to.y - from.y)
}

// This rounds up, so that a plan never counts on thread that isn't there.
pub fn distance(from: Hole, to: Hole) -> Int {
  spec exact_squared = squared_distance(from, to) * square_side * square_side
  claim result >= 0 and result * result >= exact_squared
  claim result == 0 or (result - 1) * (result - 1) < exact_squared

  squared = squared_distance(from, to) * square_side * square_side
  root = squared.isqrt()
  if root * root == squared { root } else { root + 1 }
}

pub table Slant | opposite: Slant {
  slash         | :backslash
  backslash     | :slash
}

// Where a backstitch lies, whichever way it's sewn. An upright one has its top end as `left`.
pub data Segment { left: Hole, right: Hole }
  where left.x < right.x or (left.x == right.x and left.y < right.y)

pub fn Segment.between(one: Hole, other: Hole) -> Segment {
  require one != other

  if (one.x, one.y) < (other.x, other.y) {
    Segment { left: one, right: other }
  } else {
    Segment { left: other, right: one }
  }
}

// Splits a straight line at every hole that it passes exactly through, starting at `from`.
pub fn segments_along(from: Hole, to: Hole) -> List<Segment> {
  require from != to

  count = (to.x - from.x).gcd(to.y - from.y)
  (across, down) = ((to.x - from.x) / count, (to.y - from.y) / count)
  holes = List.filled_by(count + 1, i => Hole { x: from.x + i * across, y: from.y + i * down })
  List.filled_by(count, i => Segment.between(holes[i], holes[i + 1]))
}

// A backstitch is never one of a cross's diagonals, even if it joins the same two holes.
pub type Stroke = diagonal(Square, Slant) | backstitch(Segment)

// One stitch on the front of the cloth, sewn from left to right or from right to left.
pub data Stitch { stroke: Stroke, is_rightward: Bool }

fn Stitch.left_end(self) -> Hole {
  match @stroke {
    :diagonal(square, slant) => Hole {
      x: square.x,
      y: if slant == :slash { square.y + 1 } else { square.y },
    }
    :backstitch(segment) => segment.left
  }
}

fn Stitch.right_end(self) -> Hole {
  match @stroke {
    :diagonal(square, slant) => Hole {
      x: square.x + 1,
      y: if slant == :slash { square.y } else { square.y + 1 },
    }
    :backstitch(segment) => segment.right
  }
}

// The hole that the needle comes up through.
pub fn Stitch.up(self) -> Hole {
  if @is_rightward { @left_end() } else { @right_end() }
}

// The hole that the needle goes down through.
pub fn Stitch.down(self) -> Hole {
  if @is_rightward { @right_end() } else { @left_end() }
}

// The needle goes between opposite corners of a diagonal's square, and slants as the stitch says.
pub proof fn stitch_is_a_diagonal(square: Square, slant: Slant, is_rightward: Bool) {
  spec stitch = Stitch { stroke: :diagonal(square, slant), is_rightward }
  spec up = stitch.up()
  spec down = stitch.down()
  claim min(up.x, down.x) == square.x and max(up.x, down.x) == square.x + 1
  claim min(up.y, down.y) == square.y and max(up.y, down.y) == square.y + 1
  claim (slant == :backslash) == ((up.x < down.x) == (up.y < down.y))
}

// The needle goes between the two holes that a backstitch was given, in one order or the other.
pub proof fn backstitch_joins_its_holes(one: Hole, other: Hole, is_rightward: Bool) {
  require one != other

  spec stitch = Stitch { stroke: :backstitch(Segment.between(one, other)), is_rightward }
  claim (stitch.up() == one and stitch.down() == other)
    or (stitch.up() == other and stitch.down() == one)
  claim Segment.between(one, other) == Segment.between(other, one)
}
