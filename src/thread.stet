// One length of thread and the stitches that it sews. It only takes a trip or a backstitch that
// keeps the rules, so the routers are free to propose anything.
import ./grid { Segment, Square, Stitch, distance, max_side, square_side, squared_distance }
import ./layers { are_diagonals, layers_after_splice, layers_on, whole_cross }
import ./supplies { Centimeters, Supplies }
import ./trip { Trip }

// A fifth of a square for each of a stitch's two passes through the cloth.
const allowance = 2 * 200

const diagonal_length = 1415 + allowance

pub fn backstitch_length(segment: Segment) -> Int {
  distance(segment.left, segment.right) + allowance
}

// A stitch's straight length, rounded up, and its allowance.
pub fn stitch_length(stitch: Stitch) -> Int {
  match stitch.stroke {
    :diagonal(_, _) => diagonal_length
    :backstitch(segment) => backstitch_length(segment)
  }
}

pub proof fn stitch_length_is_enough(stitch: Stitch) {
  claim stitch_length(stitch) == distance(stitch.up(), stitch.down()) + 2 * square_side / 5
}

// The least that a cross can take: two stitches and the jump between them.
pub const cross_length = 2 * diagonal_length + square_side

// How much of a thread can be stitched with, not counting its tails.
pub type UsableLength = Int where 0 <= it <= 1_000_000_000_000

// The longest jump allowed behind the cloth, in squares, measured in a straight line.
pub type Jump = Int where 1 <= it <= 2 * max_side

pub data Limits { length: UsableLength, jump: Jump }

pub type Thread {
  pub readonly limits: Limits,
  pub readonly leftover: Centimeters?,  // Its length with both tails, unless it's newly cut.
  pub readonly stitches: List<Stitch> = [],
  pub readonly used: Int = 0,
}
  // The needle never comes up through the hole that it just went down.
  claim every i in 1..@stitches.size { @stitches[i].up() != @stitches[i - 1].down() }

  // No jump is too long.
  claim jumps_are_within(@stitches, @limits.jump * @limits.jump)

  // The thread doesn't run out.
  claim @used == length_of(@stitches) and @used <= @limits.length

spec fn jumps_are_within(stitches: [Stitch], squared_limit: Int) -> Bool {
  every i in 1..stitches.size {
    squared_distance(stitches[i - 1].down(), stitches[i].up()) <= squared_limit
  }
}

proof fn jumps_after_splice(stitches: [Stitch], at: Int, added: [Stitch], squared_limit: Int) {
  require 0 <= at <= stitches.size, added.size > 0
  require jumps_are_within(stitches, squared_limit), jumps_are_within(added, squared_limit)
  require if at > 0 {
    squared_distance(stitches[at - 1].down(), added[0].up()) <= squared_limit
  }

  require if at < stitches.size {
    squared_distance(added[added.size - 1].down(), stitches[at].up()) <= squared_limit
  }

  claim jumps_are_within(stitches[..at] + added + stitches[at..], squared_limit)
}

// The thread that these stitches take on the front, through the cloth, and on the back.
pub spec fn length_of(stitches: [Stitch]) -> Int {
  claim result >= 0

  if stitches.size == 0 { return 0 }
  last = stitches.size - 1
  length_of(stitches[..last])
    + link_length(stitches[..last], stitches[last..])
    + stitch_length(stitches[last])
}

// The jump from one run of stitches to the next, if there are stitches in both.
spec fn link_length(before: [Stitch], after: [Stitch]) -> Int {
  if before.size == 0 or after.size == 0 { return 0 }
  distance(before[before.size - 1].down(), after[0].up())
}

proof fn length_of_joined(before: [Stitch], after: [Stitch]) {
  claim length_of(before + after)
    == length_of(before) + link_length(before, after) + length_of(after)

  if after.size > 0 { length_of_joined(before, after[..after.size - 1]) }
}

proof fn length_with_shortest_jumps(stitches: [Stitch]) {
  require stitches.size > 0, are_diagonals(stitches)
  require every i in 1..stitches.size {
    squared_distance(stitches[i - 1].down(), stitches[i].up()) == 1
  }

  claim length_of(stitches) == stitches.size * (diagonal_length + square_side) - square_side

  if stitches.size > 1 { length_with_shortest_jumps(stitches[..stitches.size - 1]) }
}

pub fn Thread.new(limits: Limits, leftover: Centimeters? = none) -> Thread {
  Thread { limits, leftover }
}

pub fn Thread.is_newly_cut(self) -> Bool { @leftover is none }

pub fn count_newly_cut(threads: [Thread]) -> Size { threads.count(thread => thread.is_newly_cut()) }

pub fn Thread.starting_length(self, supplies: Supplies) -> Centimeters {
  @leftover else supplies.thread
}

pub fn Thread.left(self) -> Int { @limits.length - @used }

// The length of thread behind the cloth between two stitches. This and `allows_jump` are inline
// because the search for trips spends much of its time in them.
pub inline fn jump_length(from: Stitch, to: Stitch) -> Int { distance(from.down(), to.up()) }

inline fn Limits.allows_jump(self, from: Stitch, to: Stitch) -> Bool {
  from.down() != to.up() and squared_distance(from.down(), to.up()) <= @jump * @jump
}

// Returns how much longer the jumps get if the trip is sewn just before stitch `at`, or at the end
// if that's the number of stitches. Returns none if the jump to it or from it isn't allowed.
pub fn Thread.joining_length(self, at: Size, trip: Trip) -> Int? {
  require at <= @stitches.size

  var length = 0
  if at > 0 {
    if not @limits.allows_jump(@stitches[at - 1], trip.first()) { return none }
    length += jump_length(@stitches[at - 1], trip.first())
  }

  if at < @stitches.size {
    if not @limits.allows_jump(trip.last(), @stitches[at]) { return none }
    length += jump_length(trip.last(), @stitches[at])
  }

  if 0 < at < @stitches.size { length -= jump_length(@stitches[at - 1], @stitches[at]) }
  length
}

// Returns how many crosses of the trip the thread could finish, which is 0 if it can't be joined.
pub fn Thread.room_for(self, at: Size, trip: Trip) -> Int {
  require at <= @stitches.size

  joining = @joining_length(at, trip) else return 0
  max(@left() - joining + square_side, 0) / (cross_length + square_side)
}

// Sews the first crosses of the trip just before stitch `at`.
pub fn Thread.sew(edit self, at: Size, trip: Trip, crosses: Int) {
  require at <= @stitches.size
  require crosses >= 1
  proved require crosses <= @room_for(at, trip), trip.stays_on_grid(crosses)
  claim @limits == old @limits
  claim if are_diagonals(old @stitches) { are_diagonals(@stitches) }
  claim @stitches.size > 0
    and @stitches[0] == if at == 0 { trip.first() } else { (old @stitches)[0] }
  claim every square: Square {
    if not trip.covers(square, crosses) {
      layers_on(square, @stitches) == layers_on(square, old @stitches)
    } else if layers_on(square, old @stitches).size == 0 {
      layers_on(square, @stitches) == whole_cross(trip.top)
    }
  }

  joining = @joining_length(at, trip) else panic("there's no room for a trip that can't be joined")
  @used += joining + crosses * (cross_length + square_side) - square_side
  added = trip.stitches(crosses)
  proof jumps_after_splice(@stitches, at, added, @limits.jump * @limits.jump)
  proof length_with_shortest_jumps(added)
  proof length_of_joined(@stitches[..at], @stitches[at..])
  proof length_of_joined(@stitches[..at], added)
  proof length_of_joined(@stitches[..at] + added, @stitches[at..])
  spec before = @stitches
  spec after = before[..at] + added + before[at..]
  prove every square: Square {
    (if layers_on(square, added).size == 0 {
      layers_on(square, after) == layers_on(square, before)
    })
      and (if layers_on(square, before).size == 0 {
        layers_on(square, after) == layers_on(square, added)
      })
  } by {
    layers_after_splice(square, before, at, added)
  }

  @stitches.replace_range(at, at, added)
}

// Returns the thread that it takes to jump to the stitch and sew it, after all the others. Returns
// none if that jump isn't allowed, or the thread would run out.
pub fn Thread.length_to_add(self, stitch: Stitch) -> Int? {
  var length = stitch_length(stitch)
  if @stitches.last() is some(last) {
    if not @limits.allows_jump(last, stitch) { return none }
    length += jump_length(last, stitch)
  }

  if length <= @left() { length } else { none }
}

// Sews one stitch, after all the others.
pub fn Thread.add(edit self, stitch: Stitch) {
  proved require @length_to_add(stitch) is not none
  claim @limits == old @limits and @stitches == old @stitches + [stitch]

  @used += (@length_to_add(stitch) else panic("the thread can take the stitch"))
  @stitches.push(stitch)
}
