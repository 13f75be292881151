// Places on the cloth. x runs right and y runs down, as seen from the front.

// Nearly 2 km of 14-count cloth. The bound keeps squared distances exact in an Int.
pub const max_side = 1_000_000

pub type SquareIndex = Int where 0 <= it < max_side
pub data Square { x: SquareIndex, y: SquareIndex }

// Holes are at the squares' corners. A square's top left hole has the square's own x and y.
pub type HoleIndex = Int where 0 <= it <= max_side
pub data Hole { x: HoleIndex, y: HoleIndex }

// Lengths are counted in thousandths of a square's side.
pub const square_side = 1000

pub fn squared_distance(from: Hole, to: Hole) -> Int {
  // The claims about jumps and lengths measure by this function, as the code does.
  spec across = from.x - to.x
  spec down = from.y - to.y
  claim result == across * across + down * down

  (to.x - from.x) * (to.x - from.x) + (to.y - from.y) * (to.y - from.y)
}

// This rounds up, so that a plan never counts on thread that isn't there.
pub fn distance(from: Hole, to: Hole) -> Int {
  spec exact_squared = squared_distance(from, to) * square_side * square_side
  claim result >= 0 and result * result >= exact_squared
  claim result == 0 or (result - 1) * (result - 1) < exact_squared

  squared = squared_distance(from, to) * square_side * square_side
  root = squared.isqrt()
  if root * root == squared { root } else { root + 1 }
}

pub table Slant | opposite: Slant {
  slash         | :backslash
  backslash     | :slash
}

// One diagonal on the front of the cloth, sewn from left to right or from right to left.
pub data Stitch { square: Square, slant: Slant, is_rightward: Bool }

fn Stitch.left_end(self) -> Hole {
  Hole { x: @square.x, y: if @slant == :slash { @square.y + 1 } else { @square.y } }
}

fn Stitch.right_end(self) -> Hole {
  Hole { x: @square.x + 1, y: if @slant == :slash { @square.y } else { @square.y + 1 } }
}

// The hole that the needle comes up through.
pub fn Stitch.up(self) -> Hole {
  if @is_rightward { @left_end() } else { @right_end() }
}

// The hole that the needle goes down through.
pub fn Stitch.down(self) -> Hole {
  if @is_rightward { @right_end() } else { @left_end() }
}

// The needle goes between opposite corners of the stitch's square, and slants as the stitch says.
pub proof fn stitch_is_a_diagonal(stitch: Stitch) {
  spec up = stitch.up()
  spec down = stitch.down()
  claim min(up.x, down.x) == stitch.square.x and max(up.x, down.x) == stitch.square.x + 1
  claim min(up.y, down.y) == stitch.square.y and max(up.y, down.y) == stitch.square.y + 1
  claim (stitch.slant == :backslash) == ((up.x < down.x) == (up.y < down.y))
}
