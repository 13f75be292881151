// A route is a run of threads, of crosses or of backstitch. This is what both routers and the plan
// need to say where the needle goes from one thread to the next.
import ./grid { Hole, Stitch }
import ./thread { Thread }

// The stitches of these threads, in the order that they're sewn.
pub spec fn stitches_from(threads: [Thread]) -> [Stitch] {
  last = threads.last() else return []
  stitches_from(threads[..threads.size - 1]) + last.stitches
}

// Whether the needle never comes up through the hole that it just went down.
pub spec fn always_changes_hole(stitches: [Stitch]) -> Bool {
  every i in 1..stitches.size { stitches[i].up() != stitches[i - 1].down() }
}

// Whether the first stitch, if there is one, comes up anywhere but this hole.
pub spec fn starts_clear_of(hole: Hole?, stitches: [Stitch]) -> Bool {
  stitches.size == 0 or hole != stitches[0].up()
}

// The hole that the needle last went down after these stitches, given the one before them.
pub spec fn hole_after(stitches: [Stitch], before: Hole?) -> Hole? {
  last = stitches.last() else return before
  last.down()
}

pub fn last_hole_after(threads: [Thread], before: Hole?) -> Hole? {
  proved require every thread in threads { thread.stitches.size > 0 }
  claim result == hole_after(stitches_from(threads), before)

  thread = threads.last() else return before
  thread.stitches.last().map(stitch => stitch.down())
}
