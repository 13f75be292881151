// The route for a whole chart, which the thread count and the picture are both made from.
import unicode
import ./chart { Chart, Floss }
import ./grid { Slant, Square }
import ./layers { are_whole_crosses, whole_cross }
import ./route
import ./supplies { Supplies }
import ./thread { Jump, Limits, Thread }

pub data FlossPlan { floss: Floss, threads: List<Thread> }

pub data Plan { title: Text, width: Int, height: Int, supplies: Supplies, flosses: List<FlossPlan> }

// A color's threads lay two diagonals on each of its crosses, with `top` last, and none elsewhere.
spec fn is_stitched_exactly(part: FlossPlan, top: Slant) -> Bool {
  every square: Square {
    route.layers_from(square, part.threads)
      == if part.floss.crosses.has(square) { whole_cross(top) } else { [] }
  }
}

// Returns none if the thread is too short to stitch one cross.
pub fn make(chart: Chart, supplies: Supplies, jump: Jump, top: Slant) -> Plan? {
  claim never panics
  claim terminates
  claim (result is not none) == supplies.fits_a_cross()
  claim if result is some(plan) {
    plan.flosses.size == chart.flosses.size and every i, part in plan.flosses {
      identical(part.floss, chart.flosses[i]) and is_stitched_exactly(part, top)
    }
  }

  // No thread is cut for nothing, and none leaves a cross for another to finish.
  claim if result is some(plan) {
    every part in plan.flosses {
      every thread in part.threads { are_whole_crosses(thread.stitches, top) }
    }
  }

  // Every thread's own claims are about the limits that the stitcher gave.
  claim if result is some(plan) {
    every part in plan.flosses {
      every thread in part.threads {
        thread.limits.jump == jump and supplies.usable_length() == thread.limits.length
      }
    }
  }

  limits = Limits { length: try supplies.usable_length(), jump }
  flosses = chart.flosses.map(floss => FlossPlan {
    floss,
    threads: route.threads_for(floss.crosses, limits, top),
  })

  Plan { title: chart.title, width: chart.width, height: chart.height, supplies, flosses }
}

type Meters = Decimal(2)

// Rounds up to a centimeter.
fn meters(millimeters: Int) -> Text { "{Meters.units(millimeters.ceil_div(10))} m" }

fn Plan.count_row(self, name: Str, flosses: [FlossPlan]) -> List<Text> {
  crosses = flosses.sum(part => part.floss.crosses.size)
  threads = flosses.sum(part => part.threads.size)
  stitched_length = flosses.sum(part => part.threads.sum(thread => thread.used))
  used = @supplies.millimeters_used(threads, stitched_length)
  [name, "{crosses}", "{threads}", meters(threads * @supplies.thread.units), meters(used)]
}

// Returns a table of how many threads to cut of each color.
pub fn Plan.thread_count(self) -> Text {
  var rows: List<List<Text>> = [["Color", "Crosses", "Threads", "To cut", "Used"]]
  for index, part in @flosses {
    rows.push(@count_row(part.floss.name, @flosses[index..index + 1]))
  }

  rows.push(@count_row("Total", @flosses))
  unicode.format_table(rows, [:left, :right, :right, :right, :right])
}
