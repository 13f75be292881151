import ./samples { fox, plan_of }

// Returns the holes that the needle goes down and then comes straight back up through.
fn holes_reused(text: Str, thread: Centimeters, top: Slant) -> List<grid.Hole> {
  planned = plan_of(text, thread, top)
  threads = planned.flosses.flat_map(part => part.cross_threads)
    + planned.flosses.flat_map(part => part.backstitch_threads)
  stitches = threads.flat_map(each_one => each_one.stitches)
  var holes = List<grid.Hole>()
  for i in 1..stitches.size {
    if stitches[i].up() == stitches[i - 1].down() { holes.push(stitches[i].up()) }
  }

  holes
}

test "a new thread doesn't come up where the last one went down" {
  expect holes_reused(fox, 20, :slash) == []
}

test "a new color doesn't come up where the last one went down, even after an unused one" {
  expect holes_reused("r = red\n{each("", "u = blue")}\ng = green\ng\nr", 45, :backslash) == []
}

test "backstitch doesn't come up where the last cross or the last color's backstitch went down" {
  // The cross ends at 0,0. So does the red line below, and that's one stitch along the next line.
  lines = "backstitch r: 0,0 1,1\nbackstitch g: 1,0 0,0 0,1"
  expect holes_reused("r = red\ng = green\nr.\nbackstitch r: 1,0 0,0 0,1", 45, :backslash) == []
  expect holes_reused("r = red\nu = blue\ng = green\n..\n{lines}", 45, :backslash) == []
}

test "the crosses' route is the same with or without backstitch" {
  crosses = "r = red\ng = green\nrrg\nggr"
  plain = plan_of(crosses, thread: 20, top: :slash)
  outlined = plan_of("{crosses}\nbackstitch r: 0,0 2,2 3,0", thread: 20, top: :slash)
  expect outlined.flosses.map(part => part.cross_threads)
    == plain.flosses.map(part => part.cross_threads)
}

test "a leftover isn't passed to another color or kind of stitch, even one of the same shade" {
  lines = "backstitch a: 0,0 1,0\nbackstitch a: 6,0 7,0\nbackstitch b: 0,1 1,1"
  planned = plan_of("a = red\nb = red\nab....a\n{lines}", reuse: 0)
  expect planned.flosses.map(part => part.cross_threads.map(each_one => each_one.leftover))
    == [[none, 36.1], [none]]
  expect planned.flosses.map(part => part.backstitch_threads.map(each_one => each_one.leftover))
    == [[none, 36.7], [none]]
}
