// One length of thread and the stitches that it sews. It only takes a trip that keeps the rules, so
// the router is free to propose anything.
import ./grid { Stitch, distance, max_side, square_side, squared_distance }
import ./trip { Trip }

// A diagonal, rounded up, and a fifth of a square for each of its two passes through the cloth.
pub const stitch_length = 1415 + 2 * 200

// The least that a cross can take: two stitches and the jump between them.
const cross_length = 2 * stitch_length + square_side

// How much of a thread can be stitched with, not counting its tails.
pub type UsableLength = Int where cross_length <= it <= 1_000_000_000_000

// The longest jump allowed behind the cloth, in squares, measured in a straight line.
pub type Jump = Int where 1 <= it <= 2 * max_side

pub data Limits { length: UsableLength, jump: Jump }

pub type Thread {
  pub readonly limits: Limits,
  pub readonly stitches: List<Stitch> = [],
  pub readonly used: Int = 0,
}

pub fn Thread.new(limits: Limits) -> Thread { Thread { limits } }

pub fn Thread.left(self) -> Int { @limits.length - @used }

// The length of thread behind the cloth between two stitches.
pub fn jump_length(from: Stitch, to: Stitch) -> Int { distance(from.down(), to.up()) }

fn Limits.allows_jump(self, from: Stitch, to: Stitch) -> Bool {
  from.down() != to.up() and squared_distance(from.down(), to.up()) <= @jump * @jump
}

// Returns how much longer the jumps get if the trip is sewn just before stitch `at`, or at the end
// if that's the number of stitches. Returns none if the jump to it or from it isn't allowed.
pub fn Thread.joining_length(self, at: Size, trip: Trip) -> Int? {
  require at <= @stitches.size

  var length = 0
  if at > 0 {
    if not @limits.allows_jump(@stitches[at - 1], trip.first()) { return none }
    length += jump_length(@stitches[at - 1], trip.first())
  }

  if at < @stitches.size {
    if not @limits.allows_jump(trip.last(), @stitches[at]) { return none }
    length += jump_length(trip.last(), @stitches[at])
  }

  if 0 < at < @stitches.size { length -= jump_length(@stitches[at - 1], @stitches[at]) }
  length
}

// Returns how many crosses of the trip the thread could finish, which is 0 if it can't be joined.
pub fn Thread.room_for(self, at: Size, trip: Trip) -> Int {
  require at <= @stitches.size

  joining = @joining_length(at, trip) else return 0
  max(@left() - joining + square_side, 0) / (cross_length + square_side)
}

// Sews the first crosses of the trip just before stitch `at`.
pub fn Thread.sew(edit self, at: Size, trip: Trip, crosses: Int) {
  require at <= @stitches.size
  require 1 <= crosses <= @room_for(at, trip)

  joining = @joining_length(at, trip) else panic("there's no room for a trip that can't be joined")
  @used += joining + crosses * (cross_length + square_side) - square_side
  @stitches.replace_range(at, at, trip.stitches(crosses))
}
