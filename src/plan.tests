import ./chart

test "the thread count adds up every stitch, jump and tail, and lists an unused color" {
  // 14 crosses in a row take 141.2 mm, so 15 cm between the tails is enough for one row. Three take
  // 28.9 mm.
  row = "r".repeat(14)
  pattern = chart.parse("r = red\nu = blue\ng = green\n{row}\n{row}\nggg...........")
  planned = make(pattern, Supplies { thread: 23, tail: 4, count: 14 }, 3, :backslash)
  expect planned.thread_count() == """
    Color  Crosses  Threads  To cut    Used
    red         28        2  0.46 m  0.45 m
    blue         0        0  0.00 m  0.00 m
    green        3        1  0.23 m  0.11 m
    Total       31        3  0.69 m  0.56 m

    """
}

type Cell = blank | red | green | blue
type SpareMillimeters = Int where 0 <= it <= 500
type TailMillimeters = Int where 0 <= it <= 60
type Count = Int where 6 <= it <= 40

// Returns the four figures in a row of the table, with its lengths in centimeters.
fn figures_printed(row: Str) -> List<Int> {
  row.replace(".", "").words().filter_map(word => word.to_int())
}

test "the table adds up as it's printed, and never has less to cut than is used" (
  cells: [[Cell; 5]; 4],
  spare: SpareMillimeters,
  tail: TailMillimeters,
  count: Count,
  reuse: SpareMillimeters?,
) {
  var text = "r = red\ng = green\nb = blue\nr...."
  for row in cells {
    text.add("\n" + row.map(cell => [".", "r", "g", "b"][Int(cell)]).join(""))
  }

  // A cross takes 20 mm of the coarsest cloth here.
  given = Supplies {
    thread: supplies.Centimeters.units(20 + spare + 2 * tail),
    tail: supplies.Centimeters.units(tail),
    count,
  }

  shortest = reuse.map(millimeters => Centimeters.units(millimeters))
  planned = make(chart.parse(text), given, 2, :backslash, shortest)
  rows = planned.thread_count().lines()[1..].map(row => figures_printed(row))
  expect rows.size == 4
  expect rows[3] == List.filled_by(4, column => rows[..3].sum(row => row[column]))
  expect rows.all(row => row[2] >= row[3])
}

const fox: Str = embed "../charts/fox.txt"

// Returns the holes that the needle goes down and then comes straight back up through.
fn holes_reused(text: Str, thread: supplies.Centimeters, top: Slant) -> List<grid.Hole> {
  planned = make(chart.parse(text), Supplies { thread, tail: 4, count: 14 }, 3, top)
  threads = planned.flosses.flat_map(part => part.cross_threads)
    + planned.flosses.flat_map(part => part.backstitch_threads)
  stitches = threads.flat_map(each_one => each_one.stitches)
  var holes = List<grid.Hole>()
  for i in 1..stitches.size {
    if stitches[i].up() == stitches[i - 1].down() { holes.push(stitches[i].up()) }
  }

  holes
}

test "a new thread doesn't come up where the last one went down" {
  expect holes_reused(fox, 20, :slash) == []
}

test "a new color doesn't come up where the last one went down, even after an unused one" {
  expect holes_reused("r = red\n{each("", "u = blue")}\ng = green\ng\nr", 45, :backslash) == []
}

test "backstitch doesn't come up where the last cross or the last color's backstitch went down" {
  // The cross ends at 0,0. So does the red line below, and that's one stitch along the next line.
  lines = "backstitch r: 0,0 1,1\nbackstitch g: 1,0 0,0 0,1"
  expect holes_reused("r = red\ng = green\nr.\nbackstitch r: 1,0 0,0 0,1", 45, :backslash) == []
  expect holes_reused("r = red\nu = blue\ng = green\n..\n{lines}", 45, :backslash) == []
}

test "the crosses' route is the same with or without backstitch" {
  given = Supplies { thread: 20, tail: 4, count: 14 }
  crosses = "r = red\ng = green\nrrg\nggr"
  plain = make(chart.parse(crosses), given, 3, :slash)
  outlined = make(chart.parse("{crosses}\nbackstitch r: 0,0 2,2 3,0"), given, 3, :slash)
  expect outlined.flosses.map(part => part.cross_threads)
    == plain.flosses.map(part => part.cross_threads)
}

test "the count cuts only new threads, but uses the tails of every start" {
  given = Supplies { thread: 45, tail: 4, count: 14 }
  expect make(chart.parse("r = red\nr....r....r"), given, 3, :backslash, 15).thread_count() == """
    Color  Crosses  Threads  To cut    Used
    red          3        1  0.45 m  0.27 m
    Total        3        1  0.45 m  0.27 m

    """
}

test "a leftover isn't passed to another color or kind of stitch, even one of the same shade" {
  lines = "backstitch a: 0,0 1,0\nbackstitch a: 6,0 7,0\nbackstitch b: 0,1 1,1"
  pattern = chart.parse("a = red\nb = red\nab....a\n{lines}")
  planned = make(pattern, Supplies { thread: 45, tail: 4, count: 14 }, 3, :backslash, 0)
  expect planned.flosses.map(part => part.cross_threads.map(each_one => each_one.leftover))
    == [[none, 36.1], [none]]
  expect planned.flosses.map(part => part.backstitch_threads.map(each_one => each_one.leftover))
    == [[none, 36.7], [none]]
}
