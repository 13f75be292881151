// Decides whether a start is made with what's still in the needle, or with a newly cut thread.
import ./supplies { Centimeters, Supplies }
import ./thread { Limits, Thread }

// The stitcher's wish to use leftovers, and the supplies that they're measured by.
pub data Reuse { shortest: Centimeters, supplies: Supplies }

// Returns the whole millimeters that are still in the needle once the thread is fastened off.
fn left_over(thread: Thread, supplies: Supplies) -> Int {
  thread.starting_length(supplies).units - supplies.millimeters_used(1, thread.used)
}

// Returns the thread, with nothing sewn yet, for the start after these threads of one color and
// kind of stitch. `needed` is the length of its first cross or backstitch, and `limits` are those
// of a newly cut thread.
pub fn next_thread(threads: [Thread], needed: Int, limits: Limits, reuse: Reuse?) -> Thread {
  require needed > 0

  newly_cut = Thread.new(limits)
  Reuse { shortest, supplies } = reuse else return newly_cut
  last = threads.last() else return newly_cut
  millimeters = left_over(last, supplies)
  if millimeters < shortest.units { return newly_cut }

  // However little the stitcher asked for, a leftover that would run out is no use.
  leftover = Centimeters.units(millimeters)
  length = supplies.between_tails(leftover, needed) else return newly_cut
  Thread.new(Limits { ..limits, length }, leftover)
}
