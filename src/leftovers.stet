// Decides whether a start is made with what's still in the needle, or with a newly cut thread.
import ./supplies { Centimeters, Supplies }
import ./thread { Limits, Thread, cross_length, length_of, stitch_length }

// The stitcher's wish to use leftovers, and the supplies that they're measured by.
pub data Reuse { shortest: Centimeters, supplies: Supplies }

// The length that the thread started with, less its stitches, jumps and two tails, rounded down to
// a millimeter.
pub spec fn left_by(thread: Thread, supplies: Supplies) -> Int {
  start = (thread.leftover else supplies.thread).units
  stitched = length_of(thread.stitches)
  start - 2 * supplies.tail.units - (stitched * 254).ceil_div(10 * 1000 * supplies.count)
}

// Whether what the thread leaves is as long as was asked, and can take `needed` and two tails.
spec fn is_worth_using(thread: Thread, needed: Int, reuse: Reuse) -> Bool {
  left = left_by(thread, reuse.supplies)
  left >= reuse.shortest.units and reuse.supplies.fits_in(left, needed)
}

// Whether a start is made with just what the last one left if that's worth using, and otherwise
// with a newly cut thread.
spec fn follows(last: Thread?, leftover: Centimeters?, needed: Int, reuse: Reuse?) -> Bool {
  if reuse is some(wanted) and last is some(before) and is_worth_using(before, needed, wanted) {
    leftover is some(length) and length.units == left_by(before, wanted.supplies)
  } else {
    leftover is none
  }
}

// The length of a thread's first cross or backstitch.
spec fn first_length(thread: Thread) -> Int {
  first = thread.stitches.first() else return 0
  if first.stroke is :backstitch(_) { stitch_length(first) } else { cross_length }
}

// Whether these threads of one color and kind of stitch use the leftovers that were asked for, and
// no others.
pub spec fn are_reused_as_asked(threads: [Thread], reuse: Reuse?) -> Bool {
  every i, thread in threads {
    follows(if i > 0 { threads[i - 1] } else { none }, thread.leftover, first_length(thread), reuse)
  }
}

// Whether the thread has these limits, apart from a leftover's length, which is all that's between
// its own tails.
pub spec fn has_limits(thread: Thread, limits: Limits, reuse: Reuse?) -> Bool {
  length = thread.leftover else return thread.limits == limits
  thread.limits.jump == limits.jump
    and reuse is some(wanted)
    and wanted.supplies.fits_in(length.units, thread.limits.length)
    and not wanted.supplies.fits_in(length.units, thread.limits.length + 1)
}

// Returns the whole millimeters that are still in the needle once the thread is fastened off.
fn left_over(thread: Thread, supplies: Supplies) -> Int {
  claim result == left_by(thread, supplies)

  thread.starting_length(supplies).units - supplies.millimeters_used(1, thread.used)
}

// Returns the thread, with nothing sewn yet, for the start after these threads of one color and
// kind of stitch. `needed` is the length of its first cross or backstitch, and `limits` are those
// of a newly cut thread.
pub fn next_thread(threads: [Thread], needed: Int, limits: Limits, reuse: Reuse?) -> Thread {
  proved require 0 < needed <= limits.length
  claim result.stitches.size == 0 and needed <= result.limits.length
  claim has_limits(result, limits, reuse)
  claim follows(threads.last(), result.leftover, needed, reuse)

  newly_cut = Thread.new(limits)
  Reuse { shortest, supplies } = reuse else return newly_cut
  last = threads.last() else return newly_cut
  millimeters = left_over(last, supplies)
  if millimeters < shortest.units { return newly_cut }

  // However little the stitcher asked for, a leftover that would run out is no use.
  leftover = Centimeters.units(millimeters)
  length = supplies.between_tails(leftover, needed) else return newly_cut
  Thread.new(Limits { ..limits, length }, leftover)
}
