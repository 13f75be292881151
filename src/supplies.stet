// Converts between the stitcher's centimeters and the lengths on the grid, which depend on how fine
// the cloth is.
import ./grid { square_side }
import ./thread { UsableLength, cross_length }

// These bounds are far beyond any real thread or cloth, and keep the arithmetic exact.
pub type Centimeters = Decimal(1) where 0 <= it <= 1_000_000
pub type ClothCount = Int where 1 <= it <= 1000

const tenth_millimeters_per_inch = 254

pub data Supplies {
  thread: Centimeters,  // as it's cut
  tail: Centimeters,    // kept at each end, for fastening
  count: ClothCount,    // squares to the inch
}

// Whether these millimeters of floss are enough for a length on the grid. In inches, that's
// millimeters / 25.4 >= length / 1000 / count.
pub spec fn Supplies.is_enough(self, millimeters: Int, length: Int) -> Bool {
  millimeters * 10 * 1000 * @count >= length * 254
}

// Whether this length of stitching and two tails fit in these millimeters of floss.
pub spec fn Supplies.fits_in(self, millimeters: Int, length: Int) -> Bool {
  @is_enough(millimeters - 2 * @tail.units, length)
}

// Whether they fit in a thread as it's cut.
pub spec fn Supplies.fits(self, length: Int) -> Bool { @fits_in(@thread.units, length) }

// A cross is two diagonals, four passes through the cloth, and a jump of one square.
pub spec fn Supplies.fits_a_cross(self) -> Bool { @fits(2 * 1415 + 4 * 200 + 1000) }

// Returns what's left between the tails of a piece of floss, or none if that's less than `needed`.
pub fn Supplies.between_tails(self, piece: Centimeters, needed: Int) -> UsableLength? {
  require needed > 0
  claim (result is not none) == @fits_in(piece.units, needed)
  claim if result is some(length) {
    length >= needed and @fits_in(piece.units, length) and not @fits_in(piece.units, length + 1)
  }

  millimeters = piece.units - 2 * @tail.units
  length = millimeters * 10 * @count * square_side / tenth_millimeters_per_inch
  if length >= needed { length } else { none }
}

// Returns what's left between a newly cut thread's tails, or none if that's too short for one
// cross.
pub fn Supplies.usable_length(self) -> UsableLength? {
  claim (result is not none) == @fits_a_cross()

  // That length of stitching and two tails fit in the thread as it's cut, and no more would.
  claim if result is some(length) { @millimeters_used(1, length) <= @thread.units }
  claim if result is some(length) { @fits(length) and not @fits(length + 1) }

  @between_tails(@thread, cross_length)
}

// Converts a length on the grid, rounding up.
pub fn Supplies.millimeters(self, length: Int) -> Int {
  claim @is_enough(result, length) and not @is_enough(result - 1, length)

  (length * tenth_millimeters_per_inch).ceil_div(10 * @count * square_side)
}

// Returns the millimeters of floss in this stitching, and in the two tails of each start.
pub fn Supplies.millimeters_used(self, starts: Size, stitched_length: Int) -> Int {
  @millimeters(stitched_length) + 2 * @tail.units * starts
}

// Ten inches of 14-count cloth are 140 squares.
expect Supplies { thread: 33.4, tail: 4, count: 14 }.usable_length() == 140_000
expect Supplies { thread: 33.4, tail: 4, count: 14 }.millimeters_used(2, 140_000) == 254 + 160
expect Supplies { thread: 8.9, tail: 4, count: 14 }.usable_length() == 4960
expect Supplies { thread: 8.8, tail: 4, count: 14 }.usable_length() is none
expect Supplies { thread: 5, tail: 4, count: 14 }.usable_length() is none
