// The route for a whole chart, which the thread count and the picture are both made from.
import ./backstitch
import ./chart { Chart, Floss }
import ./cross_stitch
import ./grid { Hole, Slant, Square, Stitch }
import ./layers { are_whole_crosses, whole_cross }
import ./leftovers { Reuse, are_reused_as_asked, has_limits, left_by }
import ./route
import ./supplies { Centimeters, Supplies }
import ./thread {
  Jump, Limits, Thread, backstitch_length, count_newly_cut, cross_length, length_of,
}

pub data FlossPlan {
  floss: Floss,
  cross_threads: List<Thread>,
  backstitch_threads: List<Thread> = [],
}

pub spec fn FlossPlan.threads(self) -> [Thread] { @cross_threads + @backstitch_threads }

pub fn FlossPlan.threads_to_cut(self) -> Size {
  count_newly_cut(@cross_threads) + count_newly_cut(@backstitch_threads)
}

pub type Plan {
  pub readonly title: Text,
  pub readonly width: Int,
  pub readonly height: Int,
  pub readonly supplies: Supplies,
  pub readonly flosses: List<FlossPlan>,
}
  claim every part in @flosses { has_thread_enough(part, @supplies) }

  // This holds across a change of thread or of color too.
  claim route.always_changes_hole(whole_route(@flosses))

// Every stitch of every color, in the order that they're sewn.
spec fn whole_route(flosses: [FlossPlan]) -> [Stitch] {
  cross_route(flosses) + backstitch_route(flosses)
}

spec fn cross_route(flosses: [FlossPlan]) -> [Stitch] {
  last = flosses.last() else return []
  cross_route(flosses[..flosses.size - 1]) + route.stitches_from(last.cross_threads)
}

spec fn backstitch_route(flosses: [FlossPlan]) -> [Stitch] {
  last = flosses.last() else return []
  backstitch_route(flosses[..flosses.size - 1]) + route.stitches_from(last.backstitch_threads)
}

// Whether no thread runs out, and each leftover is no more than the thread before it left.
pub spec fn never_run_out(threads: [Thread], supplies: Supplies) -> Bool {
  every i, thread in threads {
    supplies.fits_in((thread.leftover else supplies.thread).units, length_of(thread.stitches))
      and if thread.leftover is some(length) {
        i > 0 and length.units <= left_by(threads[i - 1], supplies)
      }
  }
}

pub spec fn has_thread_enough(part: FlossPlan, supplies: Supplies) -> Bool {
  never_run_out(part.cross_threads, supplies) and never_run_out(part.backstitch_threads, supplies)
}

// A color's threads lay two diagonals on each of its crosses, with `top` last, and none elsewhere.
spec fn is_stitched_exactly(part: FlossPlan, top: Slant) -> Bool {
  every square: Square {
    cross_stitch.layers_from(square, part.cross_threads)
      == if part.floss.crosses.has(square) { whole_cross(top) } else { [] }
  }
}

// A color's other threads sew each of its backstitches once, and nothing else.
spec fn is_backstitched_exactly(part: FlossPlan) -> Bool {
  backstitch.sews_exactly(route.stitches_from(part.backstitch_threads), part.floss.backstitches)
}

// Returns each color with its crosses' threads, and the hole where the last of them went down.
fn plan_crosses(
  flosses: [Floss],
  limits: Limits,
  top: Slant,
  reuse: Reuse?,
) -> (List<FlossPlan>, Hole?) {
  proved require limits.length >= cross_length
  claim route.always_changes_hole(cross_route(result.0))
  claim result.1 == route.hole_after(cross_route(result.0), none)
  claim result.0.size == flosses.size and every i, part in result.0 {
    identical(part.floss, flosses[i]) and is_stitched_exactly(part, top)
  }

  claim every part in result.0 {
    every thread in part.cross_threads {
      has_limits(thread, limits, reuse) and are_whole_crosses(thread.stitches, top)
    }
  }

  claim every part in result.0 { are_reused_as_asked(part.cross_threads, reuse) }

  var parts = List<FlossPlan>(), last_hole: Hole? = none
  for floss in flosses {
    invariant last_hole == route.hole_after(cross_route(parts), none)

    cross_threads = cross_stitch.threads_for(floss.crosses, limits, top, last_hole, reuse)
    last_hole = route.last_hole_after(cross_threads, last_hole)
    parts.push(FlossPlan { floss, cross_threads })
  }

  (parts, last_hole)
}

// Returns the colors with their backstitch threads too, and their crosses as they were.
fn plan_backstitch(
  take crossed: List<FlossPlan>,
  limits: Limits,
  start: Hole?,
  reuse: Reuse?,
) -> List<FlossPlan> {
  proved require route.always_changes_hole(cross_route(crossed))
  proved require start == route.hole_after(cross_route(crossed), none)
  proved require every part in crossed {
    every segment, _ in part.floss.backstitches { backstitch_length(segment) <= limits.length }
  }

  spec given = old crossed
  claim route.always_changes_hole(whole_route(result))
  claim result.size == given.size and every i, part in result {
    identical(part.floss, given[i].floss) and part.cross_threads == given[i].cross_threads
  }

  claim every part in result { is_backstitched_exactly(part) }
  claim every part in result { are_reused_as_asked(part.backstitch_threads, reuse) }
  claim every part in result {
    every thread in part.backstitch_threads {
      has_limits(thread, limits, reuse) and thread.stitches.size > 0
    }
  }

  var parts = List<FlossPlan>(), last_hole = start
  for index, part in take crossed {
    invariant parts.size == index and cross_route(parts) == cross_route(given[..index])
    invariant route.always_changes_hole(cross_route(given) + backstitch_route(parts))
    invariant last_hole == route.hole_after(cross_route(given) + backstitch_route(parts), none)

    backstitch_threads = backstitch.threads_for(part.floss.backstitches, limits, last_hole, reuse)
    last_hole = route.last_hole_after(backstitch_threads, last_hole)
    parts.push(FlossPlan { ..part, backstitch_threads })
  }

  parts
}

// What the thread is too short for, along with its two tails.
pub table TooShort | needed: LogLine {
  for_cross        | "one cross"
  for_backstitch   | "the longest backstitch"
}

spec fn fits_every_backstitch(chart: Chart, supplies: Supplies) -> Bool {
  every floss in chart.flosses {
    every segment, _ in floss.backstitches { supplies.fits(backstitch_length(segment)) }
  }
}

// Leftovers are used only if the shortest that's wanted is given.
pub fn make(
  chart: Chart,
  supplies: Supplies,
  jump: Jump,
  top: Slant,
  shortest_leftover: Centimeters? = none,
) -> Plan {
  claim never panics
  claim terminates
  claim succeeds == (supplies.fits_a_cross() and fits_every_backstitch(chart, supplies))
  claim if succeeds {
    result.supplies == supplies and result.width == chart.width and result.height == chart.height
  }

  claim if succeeds {
    result.flosses.size == chart.flosses.size and every i, part in result.flosses {
      identical(part.floss, chart.flosses[i])
        and is_stitched_exactly(part, top)
        and is_backstitched_exactly(part)
    }
  }

  // No thread is cut for nothing, and none leaves a cross for another to finish.
  claim if succeeds {
    every part in result.flosses {
      (every thread in part.cross_threads { are_whole_crosses(thread.stitches, top) })
        and every thread in part.backstitch_threads { thread.stitches.size > 0 }
    }
  }

  // Each color's crosses, and its backstitch, use their own leftovers just as the stitcher asked.
  spec asked = shortest_leftover.map(shortest => Reuse { shortest, supplies })
  claim if succeeds {
    every part in result.flosses {
      are_reused_as_asked(part.cross_threads, asked)
        and are_reused_as_asked(part.backstitch_threads, asked)
    }
  }

  // She's never left to sew with a scrap that's shorter than she asked for, or if she didn't ask.
  claim if succeeds {
    every part in result.flosses {
      every thread in part.threads() {
        if thread.leftover is some(length) {
          shortest_leftover is some(shortest) and length >= shortest
        }
      }
    }
  }

  // Every thread's own claims are about the limits that the stitcher gave.
  claim if succeeds {
    supplies.usable_length() is some(usable) and every part in result.flosses {
      every thread in part.threads() { has_limits(thread, Limits { length: usable, jump }, asked) }
    }
  }

  length = supplies.usable_length() else fail TooShort.for_cross
  if chart.flosses.any(floss => floss.backstitches.any((at, _) => backstitch_length(at) > length)) {
    fail TooShort.for_backstitch
  }

  limits = Limits { length, jump }
  reuse = shortest_leftover.map(shortest => Reuse { shortest, supplies })
  (crossed, last_hole) = plan_crosses(chart.flosses, limits, top, reuse)
  flosses = plan_backstitch(crossed, limits, last_hole, reuse)
  Plan { title: chart.title, width: chart.width, height: chart.height, supplies, flosses }
}
