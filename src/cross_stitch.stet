// Chooses the order of one color's crosses. Each thread starts at the first unstitched cross in
// reading order, and makes trips from row to row until it's used up or nothing is within a jump.
// On the way, it turns aside for crosses that it would otherwise strand.
import ./grid { Hole, Slant, Square, SquareIndex, Stitch, max_side }
import ./layers { are_diagonals, are_whole_crosses, layers_on, whole_cross }
import ./leftovers { Reuse, are_reused_as_asked, has_limits, next_thread }
import ./nearby { Reach, Window, reaches }
import ./route { always_changes_hole, last_hole_after, starts_clear_of, stitches_from }
import ./thread { Limits, Thread, cross_length }
import ./trip { Trip }

// Trips are compared by the thread that it takes to join them, plus these.
const sideways_penalty = 500  // For each column that a jump crosses, since a neat back is upright.
const split_penalty = 1500    // Starting inside a row leaves the rest of it for another trip.

const next_trip_reach = 3  // The next trip is the best of those this near, if there are any.
const stray_reach = 2  // Going farther for stray crosses saved hardly any threads on sample charts.

// Returns the unstitched squares that have a corner within `reach` columns and rows of the hole.
fn squares_near(unstitched: Set<Square>, hole: Hole, reach: Reach) -> List<Square> {
  claim every square in result { unstitched.has(square) }

  // A square goes by its top left corner, which may be a column and a row beyond the one in reach.
  window = Window {
    left: max(hole.x - reach - 1, 0),
    right: min(hole.x + reach, max_side - 1),
    top: max(hole.y - reach - 1, 0),
    bottom: min(hole.y + reach, max_side - 1),
  }

  window.search(
    unstitched,
    is_inside: square => window.has(Hole { x: square.x, y: square.y }),
    offer_all_at: (Hole { x, y }, offer) => offer(Square { x, y }),
  )
}

fn is_unstitched(unstitched: Set<Square>, square: Square?) -> Bool {
  square is some(found) and unstitched.has(found)
}

fn columns_crossed(from: Stitch, to: Stitch) -> Int { (from.down().x - to.up().x).abs() }

// What it would cost to sew the trip before stitch `at`, in thread and in neatness.
fn cost(thread: Thread, at: Size, trip: Trip, unstitched: Set<Square>) -> Int {
  proved require can_sew(thread, at, trip)

  joining = thread.joining_length(at, trip) else panic("a trip with room can be joined")

  var columns = Int(trip.flips_first) + Int(trip.flips_last)
  if thread.stitches.get(at - 1) is some(before) {
    columns += columns_crossed(before, trip.first())
  }

  if thread.stitches.get(at) is some(after) { columns += columns_crossed(trip.last(), after) }

  // It's worse still to head away from the rest of the row, and stitch only one cross.
  splits_row = is_unstitched(unstitched, trip.square_at(-1))
  heads_away = splits_row and not is_unstitched(unstitched, trip.square_at(1))
  joining + sideways_penalty * columns + split_penalty * (Int(splits_row) + Int(heads_away))
}

// Whether the thread could sew at least the trip's first cross before stitch `at`.
spec fn can_sew(thread: Thread, at: Int, trip: Trip) -> Bool {
  0 <= at <= thread.stitches.size and thread.room_for(at, trip) > 0
}

// Returns the neatest trip from one of the squares that the thread could sew before stitch `at`.
fn best_trip(
  thread: Thread,
  at: Size,
  starts: [Square],
  unstitched: Set<Square>,
  top: Slant,
) -> Trip? {
  require at <= thread.stitches.size
  claim if result is some(trip) {
    trip.top == top and starts.has(trip.start) and can_sew(thread, at, trip)
  }

  var trips = List<Trip>()
  for start in starts {
    for is_rightward in [true, false] {
      for (flips_first, flips_last) in [
        (false, false),
        (true, false),
        (false, true),
        (true, true),
      ] {
        trip = Trip { start, top, is_rightward, flips_first, flips_last }
        if thread.room_for(at, trip) > 0 { trips.push(trip) }
      }
    }
  }

  trips.min_by(trip => (cost(thread, at, trip, unstitched), trip.start.y, trip.start.x))
}

// Whether the stitches gained a whole cross on each bare square that left the unstitched set, and
// nothing on the squares that didn't leave it, and no backstitch.
spec fn is_progress(
  before: [Stitch],
  after: [Stitch],
  was_unstitched: Set<Square>,
  unstitched: Set<Square>,
  top: Slant,
) -> Bool {
  (if are_diagonals(before) { are_diagonals(after) }) and every square: Square {
    if was_unstitched.has(square) and not unstitched.has(square) {
      layers_on(square, before).size > 0 or layers_on(square, after) == whole_cross(top)
    } else {
      unstitched.has(square) == was_unstitched.has(square)
        and layers_on(square, after) == layers_on(square, before)
    }
  }
}

// Sews the trip as far as the row's unstitched crosses and the thread both last.
fn sew_trip(edit thread: Thread, at: Size, trip: Trip, edit unstitched: Set<Square>) {
  proved require unstitched.has(trip.start), can_sew(thread, at, trip)
  claim thread.limits == old thread.limits and not unstitched.has(trip.start)
  claim unstitched.size < old unstitched.size
  claim thread.stitches.first()
    == if at == 0 { trip.first() } else { (old thread.stitches).first() }
  claim is_progress(old thread.stitches, thread.stitches, old unstitched, unstitched, trip.top)

  room = thread.room_for(at, trip)
  var crosses = 0
  while crosses < room and trip.square_at(crosses) is some(square) and unstitched.has(square) {
    invariant every other: Square {
      if trip.covers(other, crosses) {
        (old unstitched).has(other) and not unstitched.has(other)
      } else {
        unstitched.has(other) == (old unstitched).has(other)
      }
    }

    unstitched.swap_remove(square)
    crosses += 1
  }

  thread.sew(at, trip, crosses)
}

// Returns the trip to make after the thread's last stitch, or none if there isn't one.
fn next_trip(thread: Thread, unstitched: Set<Square>, top: Slant) -> Trip? {
  claim if result is some(trip) {
    trip.top == top and unstitched.has(trip.start) and can_sew(thread, thread.stitches.size, trip)
  }

  needle = (try thread.stitches.last()).down()
  for reach in reaches(thread, next_trip_reach, thread.limits.jump) {
    starts = squares_near(unstitched, needle, reach)
    trip = best_trip(thread, thread.stitches.size, starts, unstitched, top)
    if trip is not none { return trip }
  }

  none
}

// Goes along the thread from stitch `first`, and wherever it can, turns aside for a trip that
// comes back to the next stitch. A detour can have its own detours. None goes below `last_row`.
fn add_detours(
  edit thread: Thread,
  first: Size,
  reach: Reach,
  last_row: Int,
  edit unstitched: Set<Square>,
  top: Slant,
) {
  claim thread.limits == old thread.limits and unstitched.size <= old unstitched.size
  claim thread.stitches.first() == (old thread.stitches).first()
  claim is_progress(old thread.stitches, thread.stitches, old unstitched, unstitched, top)

  var at = first + 1
  while at < thread.stitches.size {
    decreases (unstitched.size, thread.stitches.size - at)

    starts = squares_near(unstitched, thread.stitches[at - 1].down(), reach)
      .filter(square => square.y <= last_row)
    if best_trip(thread, at, starts, unstitched, top) is some(trip) {
      sew_trip(edit thread, at, trip, edit unstitched)
    } else {
      at += 1
    }
  }
}

// Returns a new thread's first trip, which doesn't come up where the last thread went down.
fn first_trip(start: Square, top: Slant, last_hole: Hole?) -> Trip {
  trip = Trip { start, top, is_rightward: true }
  Trip { ..trip, flips_first: last_hole == trip.first().up() }
}

fn plan_thread(
  unused: Thread,
  start: Square,
  last_hole: Hole?,
  edit unstitched: Set<Square>,
  top: Slant,
) -> Thread {
  proved require unused.stitches.size == 0, unused.limits.length >= cross_length
  proved require unstitched.has(start)
  claim result.limits == unused.limits and result.leftover == unused.leftover
  claim not unstitched.has(start)
  claim is_progress([], result.stitches, old unstitched, unstitched, top)
  claim are_whole_crosses(result.stitches, top)
  claim starts_clear_of(last_hole, result.stitches)

  var thread = copy unused, next: Trip? = first_trip(start, top, last_hole)
  while next is some(trip) {
    invariant not unstitched.has(start) or (next is some(first) and first.start == start)
    invariant thread.stitches.size > 0 or (next is some(first) and last_hole != first.first().up())
    decreases unstitched.size

    end = thread.stitches.size
    sew_trip(edit thread, end, trip, edit unstitched)

    // The route works downward, so what it leaves beside or above would need a thread of its own.
    for reach in reaches(thread, 0, stray_reach) {
      add_detours(edit thread, end, reach, trip.start.y, edit unstitched, top)
    }

    next = next_trip(thread, unstitched, top)
  }

  // At a dead end, spend what's left on anything that the thread passed by.
  for reach in reaches(thread, 0, thread.limits.jump) {
    add_detours(edit thread, 0, reach, max_side, edit unstitched, top)
  }

  thread
}

// The diagonals that these threads lay on a square, from the lowest up.
pub spec fn layers_from(square: Square, threads: [Thread]) -> [Slant] {
  last = threads.last() else return []
  layers_from(square, threads[..threads.size - 1]) + layers_on(square, last.stitches)
}

// Returns the threads that stitch these crosses, in the order that they're used. `last_hole` is
// where the color before this one ended.
pub fn threads_for(
  crosses: Set<Square>,
  limits: Limits,
  top: Slant,
  last_hole: Hole? = none,
  reuse: Reuse? = none,
) -> List<Thread> {
  proved require limits.length >= cross_length
  claim always_changes_hole(stitches_from(result))
  claim starts_clear_of(last_hole, stitches_from(result))
  claim are_reused_as_asked(result, reuse)
  claim every thread in result { has_limits(thread, limits, reuse) }
  claim every thread in result { are_whole_crosses(thread.stitches, top) }
  claim every square: Square {
    layers_from(square, result) == if crosses.has(square) { whole_cross(top) } else { [] }
  }

  var unstitched = copy crosses, threads = List<Thread>()
  reading_order = crosses.keys().sorted_by(square => (square.y, square.x))
  for index, start in reading_order {
    invariant every square in reading_order[..index] { not unstitched.has(square) }
    invariant every square in unstitched { crosses.has(square) }
    invariant every square: Square {
      layers_from(square, threads)
        == if crosses.has(square) and not unstitched.has(square) { whole_cross(top) } else { [] }
    }

    if unstitched.has(start) {
      needle = last_hole_after(threads, last_hole)
      unused = next_thread(threads, cross_length, limits, reuse)
      threads.push(plan_thread(unused, start, needle, edit unstitched, top))
    }
  }

  threads
}
