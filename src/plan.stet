// The route for a whole chart, which the thread count and the picture are both made from.
import unicode
import ./chart { Chart, Floss }
import ./grid { Hole, Slant, Square, Stitch }
import ./layers { are_whole_crosses, whole_cross }
import ./route
import ./supplies { Supplies }
import ./thread { Jump, Limits, Thread, length_of }

pub data FlossPlan { floss: Floss, threads: List<Thread> }

pub type Plan {
  pub readonly title: Text,
  pub readonly width: Int,
  pub readonly height: Int,
  pub readonly supplies: Supplies,
  pub readonly flosses: List<FlossPlan>,
}
  claim no_thread_runs_out(@flosses, @supplies)

  // This holds across a change of thread or of color too.
  claim route.always_changes_hole(whole_route(@flosses))

// Every stitch of every color, in the order that they're sewn.
spec fn whole_route(flosses: [FlossPlan]) -> [Stitch] {
  last = flosses.last() else return []
  whole_route(flosses[..flosses.size - 1]) + route.stitches_from(last.threads)
}

spec fn no_thread_runs_out(flosses: [FlossPlan], supplies: Supplies) -> Bool {
  every part in flosses {
    every thread in part.threads { supplies.fits(length_of(thread.stitches)) }
  }
}

// A color's threads lay two diagonals on each of its crosses, with `top` last, and none elsewhere.
spec fn is_stitched_exactly(part: FlossPlan, top: Slant) -> Bool {
  every square: Square {
    route.layers_from(square, part.threads)
      == if part.floss.crosses.has(square) { whole_cross(top) } else { [] }
  }
}

// Returns none if the thread is too short to stitch one cross.
pub fn make(chart: Chart, supplies: Supplies, jump: Jump, top: Slant) -> Plan? {
  claim never panics
  claim terminates
  claim (result is not none) == supplies.fits_a_cross()
  claim if result is some(plan) {
    plan.supplies == supplies and plan.width == chart.width and plan.height == chart.height
  }

  claim if result is some(plan) {
    plan.flosses.size == chart.flosses.size and every i, part in plan.flosses {
      identical(part.floss, chart.flosses[i]) and is_stitched_exactly(part, top)
    }
  }

  // No thread is cut for nothing, and none leaves a cross for another to finish.
  claim if result is some(plan) {
    every part in plan.flosses {
      every thread in part.threads { are_whole_crosses(thread.stitches, top) }
    }
  }

  // Every thread's own claims are about the limits that the stitcher gave.
  claim if result is some(plan) {
    every part in plan.flosses {
      every thread in part.threads {
        thread.limits.jump == jump and supplies.usable_length() == thread.limits.length
      }
    }
  }

  limits = Limits { length: try supplies.usable_length(), jump }
  var flosses = List<FlossPlan>(), last_hole: Hole? = none
  for floss in chart.flosses {
    invariant route.always_changes_hole(whole_route(flosses))
    invariant last_hole == route.hole_after(whole_route(flosses), none)

    threads = route.threads_for(floss.crosses, limits, top, last_hole)
    last_hole = route.last_hole_after(threads, last_hole)
    flosses.push(FlossPlan { floss, threads })
  }

  Plan { title: chart.title, width: chart.width, height: chart.height, supplies, flosses }
}

type Meters = Decimal(2)

// The numbers in one row of the thread count.
data Tally { crosses: Int, threads: Int, to_cut: Meters, used: Meters }

// The numbers in the thread count: a row for each color, and the Total row.
type Figures { colors: List<Tally>, total: Tally }
  // Whoever adds up a column gets the figure at its foot.
  claim @total.crosses == @colors.sum(row => row.crosses)
  claim @total.threads == @colors.sum(row => row.threads)
  claim @total.to_cut.units == @colors.sum(row => row.to_cut.units)
  claim @total.used.units == @colors.sum(row => row.used.units)

  // No row has less to cut than is used.
  claim @total.used <= @total.to_cut and every row in @colors { row.used <= row.to_cut }

// Rounds up to a centimeter.
fn meters(millimeters: Int) -> Meters { Meters.units(millimeters.ceil_div(10)) }

spec fn length_stitched(threads: [Thread]) -> Int {
  threads.sum(thread => length_of(thread.stitches))
}

proof fn threads_add_up(threads: [Thread], supplies: Supplies) {
  require every thread in threads { supplies.fits(length_of(thread.stitches)) }

  spec between_tails = supplies.thread.units - 2 * supplies.tail.units
  claim threads.sum(thread => thread.used) == length_stitched(threads)
  claim supplies.is_enough(threads.size * between_tails, length_stitched(threads))

  if threads.size > 0 { threads_add_up(threads[..threads.size - 1], supplies) }
}

fn tally(part: FlossPlan, supplies: Supplies) -> Tally {
  proved require every thread in part.threads { supplies.fits(length_of(thread.stitches)) }
  claim result.crosses == part.floss.crosses.size
  claim result.threads == part.threads.size

  // Each length is the least number of centimeters that's enough.
  spec stitched = length_stitched(part.threads)
  spec used_between_tails = 10 * result.used.units - 2 * supplies.tail.units * result.threads
  claim 0 <= 10 * result.to_cut.units - result.threads * supplies.thread.units < 10
  claim supplies.is_enough(used_between_tails, stitched)
    and not supplies.is_enough(used_between_tails - 10, stitched)

  // A kit that's packed by "To cut" is never short.
  claim result.used <= result.to_cut

  proof threads_add_up(part.threads, supplies)
  threads = part.threads.size
  stitched_length = part.threads.sum(thread => thread.used)
  Tally {
    crosses: part.floss.crosses.size,
    threads,
    to_cut: meters(threads * supplies.thread.units),
    used: meters(supplies.millimeters_used(threads, stitched_length)),
  }
}

fn Plan.figures(self) -> Figures {
  claim result.colors.size == @flosses.size
  claim every i, part in @flosses { result.colors[i] == tally(part, @supplies) }

  colors = @flosses.map(part => tally(part, @supplies))
  total = Tally {
    crosses: colors.sum(row => row.crosses),
    threads: colors.sum(row => row.threads),
    to_cut: Meters.units(colors.sum(row => row.to_cut.units)),
    used: Meters.units(colors.sum(row => row.used.units)),
  }

  Figures { colors, total }
}

fn Tally.row(self, name: Str) -> List<Text> {
  [name, "{@crosses}", "{@threads}", "{@to_cut} m", "{@used} m"]
}

// Returns a table of how many threads to cut of each color.
pub fn Plan.thread_count(self) -> Text {
  var rows: List<List<Text>> = [["Color", "Crosses", "Threads", "To cut", "Used"]]
  figures = @figures()
  for index, part in @flosses { rows.push(figures.colors[index].row(part.floss.name)) }
  rows.push(figures.total.row("Total"))
  unicode.format_table(rows, [:left, :right, :right, :right, :right])
}
