// Works out from a plan how much thread each color takes, and lays that out as a table.
import unicode
import ./leftovers { left_by }
import ./plan { FlossPlan, Plan, has_thread_enough, never_run_out }
import ./supplies { Supplies }
import ./thread { Thread, length_of }

type Meters = Decimal(2)

// The numbers in one row of the thread count.
pub data Tally { crosses: Int, backstitches: Int, threads: Int, to_cut: Meters, used: Meters }

// The numbers in the thread count: a row for each color, and the Total row.
type Figures { colors: List<Tally>, total: Tally }
  // Whoever adds up a column gets the figure at its foot.
  claim @total.crosses == @colors.sum(row => row.crosses)
  claim @total.backstitches == @colors.sum(row => row.backstitches)
  claim @total.threads == @colors.sum(row => row.threads)
  claim @total.to_cut.units == @colors.sum(row => row.to_cut.units)
  claim @total.used.units == @colors.sum(row => row.used.units)

  // No row has less to cut than is used.
  claim @total.used <= @total.to_cut and every row in @colors { row.used <= row.to_cut }

// Rounds up to a centimeter.
fn meters(millimeters: Int) -> Meters { Meters.units(millimeters.ceil_div(10)) }

spec fn length_stitched(threads: [Thread]) -> Int {
  threads.sum(thread => length_of(thread.stitches))
}

// The threads that are cut cover all the stitching and tails, and what the last one leaves.
proof fn threads_add_up(threads: [Thread], supplies: Supplies) {
  require never_run_out(threads, supplies)

  spec cut = threads.count(thread => thread.is_newly_cut()) * supplies.thread.units
  spec tails = 2 * supplies.tail.units * threads.size
  spec left = if threads.last() is some(last) { left_by(last, supplies) } else { 0 }
  claim threads.sum(thread => thread.used) == length_stitched(threads)
  claim left >= 0 and supplies.is_enough(cut - tails - left, length_stitched(threads))

  if threads.size > 0 { threads_add_up(threads[..threads.size - 1], supplies) }
}

proof fn enough_is_more(supplies: Supplies, enough: Int, too_little: Int, length: Int) {
  require supplies.is_enough(enough, length), not supplies.is_enough(too_little, length)
  claim enough > too_little
}

fn tally(part: FlossPlan, supplies: Supplies) -> Tally {
  proved require has_thread_enough(part, supplies)
  claim result.crosses == part.floss.crosses.size
  claim result.backstitches == part.floss.backstitches.size
  claim result.threads == part.threads().count(thread => thread.leftover is none)

  // Each length is the least number of centimeters that's enough.
  spec stitched = length_stitched(part.threads())
  spec used_between_tails = 10 * result.used.units - 2 * supplies.tail.units * part.threads().size
  claim 0 <= 10 * result.to_cut.units - result.threads * supplies.thread.units < 10
  claim supplies.is_enough(used_between_tails, stitched)
    and not supplies.is_enough(used_between_tails - 10, stitched)

  // A kit that's packed by "To cut" is never short.
  claim result.used <= result.to_cut

  proof threads_add_up(part.cross_threads, supplies)
  proof threads_add_up(part.backstitch_threads, supplies)
  threads = part.threads_to_cut()
  starts = part.cross_threads.size + part.backstitch_threads.size
  stitched_length = part.cross_threads.sum(thread => thread.used)
    + part.backstitch_threads.sum(thread => thread.used)

  // Adding up each kind's threads comes to the same as adding up all of them.
  prove starts == part.threads().size and stitched_length == stitched

  // Rounding the stitching up to a millimeter still leaves it within what's cut, less the tails.
  spec between_tails = threads * supplies.thread.units - 2 * supplies.tail.units * starts
  proof enough_is_more(supplies, between_tails, supplies.millimeters(stitched_length) - 1, stitched)
  Tally {
    crosses: part.floss.crosses.size,
    backstitches: part.floss.backstitches.size,
    threads,
    to_cut: meters(threads * supplies.thread.units),
    used: meters(supplies.millimeters_used(starts, stitched_length)),
  }
}

fn figures_for(plan: Plan) -> Figures {
  claim result.colors.size == plan.flosses.size
  claim every i, part in plan.flosses { result.colors[i] == tally(part, plan.supplies) }

  colors = plan.flosses.map(part => tally(part, plan.supplies))
  total = Tally {
    crosses: colors.sum(row => row.crosses),
    backstitches: colors.sum(row => row.backstitches),
    threads: colors.sum(row => row.threads),
    to_cut: Meters.units(colors.sum(row => row.to_cut.units)),
    used: Meters.units(colors.sum(row => row.used.units)),
  }

  Figures { colors, total }
}

// Returns the numbers in the Total row.
pub fn total_for(plan: Plan) -> Tally { figures_for(plan).total }

// The columns that follow a row's name.
table Column   | heading: Str {
  crosses      | "Crosses"
  backstitches | "Backstitches"
  threads      | "Threads"
  to_cut       | "To cut"
  used         | "Used"
}

fn Tally.cell(self, column: Column) -> Text {
  match column {
    :crosses => "{@crosses}"
    :backstitches => "{@backstitches}"
    :threads => "{@threads}"
    :to_cut => "{@to_cut} m"
    :used => "{@used} m"
  }
}

// Only a chart with backstitch has a column for it.
fn columns_for(total: Tally) -> List<Column> {
  Column.all.filter(column => column != :backstitches or total.backstitches > 0)
}

fn row_of(name: Str, columns: [Column], cell: fn(Column) -> Text) -> List<Text> {
  ["{name}"] + columns.map(cell)
}

// Returns a table of how many threads to cut of each color.
pub fn text(plan: Plan) -> Text {
  Figures { colors, total } = figures_for(plan)
  columns = columns_for(total)
  var rows: List<List<Text>> = [row_of("Color", columns, column => column.heading)]
  for index, part in plan.flosses {
    rows.push(row_of(part.floss.name, columns, column => colors[index].cell(column)))
  }

  rows.push(row_of("Total", columns, column => total.cell(column)))
  unicode.format_table(rows, [unicode.Align.left] + columns.map(_ => unicode.Align.right))
}
