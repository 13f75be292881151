import ./chart

test "the thread count adds up every stitch, jump and tail, and lists an unused color" {
  // 14 crosses in a row take 141.2 mm, so 15 cm between the tails is enough for one row. Three take
  // 28.9 mm.
  row = "r".repeat(14)
  pattern = chart.parse("r = red\nu = blue\ng = green\n{row}\n{row}\nggg...........")
  planned = make(pattern, Supplies { thread: 23, tail: 4, count: 14 }, 3, :backslash)
    else panic("23 cm is long enough")
  expect planned.thread_count() == """
    Color  Crosses  Threads  To cut    Used
    red         28        2  0.46 m  0.45 m
    blue         0        0  0.00 m  0.00 m
    green        3        1  0.23 m  0.11 m
    Total       31        3  0.69 m  0.56 m

    """
}

const fox: Str = embed "../charts/fox.txt"

// Returns the holes that the needle goes down and then comes straight back up through.
fn holes_reused(text: Str, thread: supplies.Centimeters, top: Slant) -> List<grid.Hole> {
  planned = make(chart.parse(text), Supplies { thread, tail: 4, count: 14 }, 3, top)
    else panic("the thread is long enough")
  stitches = planned.flosses.flat_map(part => part.threads.flat_map(each_one => each_one.stitches))
  var holes = List<grid.Hole>()
  for i in 1..stitches.size {
    if stitches[i].up() == stitches[i - 1].down() { holes.push(stitches[i].up()) }
  }

  holes
}

test "a new thread doesn't come up where the last one went down" {
  expect holes_reused(fox, 20, :slash) == []
}

test "a new color doesn't come up where the last one went down, even after an unused one" {
  expect holes_reused("r = red\n{each("", "u = blue")}\ng = green\ng\nr", 45, :backslash) == []
}
