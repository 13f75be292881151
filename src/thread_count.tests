import ./chart
import ./samples { plan_of }
import ./supplies { Centimeters }

test "the thread count adds up every stitch, jump and tail, and lists an unused color" {
  // 14 crosses in a row take 141.2 mm, so 15 cm between the tails is enough for one row. Three take
  // 28.9 mm.
  row = "r".repeat(14)
  planned = plan_of("r = red\nu = blue\ng = green\n{row}\n{row}\nggg...........", thread: 23)
  expect text(planned) == """
    Color  Crosses  Threads  To cut    Used
    red         28        2  0.46 m  0.45 m
    blue         0        0  0.00 m  0.00 m
    green        3        1  0.23 m  0.11 m
    Total       31        3  0.69 m  0.56 m

    """
}

type Cell = blank | red | green | blue
type SpareMillimeters = Int where 0 <= it <= 500
type TailMillimeters = Int where 0 <= it <= 60
type Count = Int where 6 <= it <= 40

// Returns the four figures in a row of the table, with its lengths in centimeters.
fn figures_printed(row: Str) -> List<Int> {
  row.replace(".", "").words().filter_map(word => word.to_int())
}

test "the table adds up as it's printed, and never has less to cut than is used" (
  cells: [[Cell; 5]; 4],
  spare: SpareMillimeters,
  tail: TailMillimeters,
  count: Count,
  reuse: SpareMillimeters?,
) {
  var drawn = "r = red\ng = green\nb = blue\nr...."
  for row in cells {
    drawn.add("\n" + row.map(cell => [".", "r", "g", "b"][Int(cell)]).join(""))
  }

  // A cross takes 20 mm of the coarsest cloth here.
  given = Supplies {
    thread: Centimeters.units(20 + spare + 2 * tail),
    tail: Centimeters.units(tail),
    count,
  }

  shortest = reuse.map(millimeters => Centimeters.units(millimeters))
  planned = plan.make(chart.parse(drawn), given, 2, :backslash, shortest)
  rows = text(planned).lines()[1..].map(row => figures_printed(row))
  expect rows.size == 4
  expect rows[3] == List.filled_by(4, column => rows[..3].sum(row => row[column]))
  expect rows.all(row => row[2] >= row[3])
}

test "the count cuts only new threads, but uses the tails of every start" {
  expect text(plan_of("r = red\nr....r....r", reuse: 15)) == """
    Color  Crosses  Threads  To cut    Used
    red          3        1  0.45 m  0.27 m
    Total        3        1  0.45 m  0.27 m

    """
}
