import ./grid { squared_distance }

test "goes out along the row and finishes on the way back" {
  trip = Trip { start: Square { x: 0, y: 0 }, top: :backslash, is_rightward: true }
  holes = trip.stitches(2).map(stitch => {
    "{stitch.up().x},{stitch.up().y}>{stitch.down().x},{stitch.down().y}"
  })

  expect holes.join(" ") == "0,1>1,0 1,1>2,0 2,1>1,0 1,1>0,0"
}

test "every jump is one side of a square, however the ends are flipped" {
  trip = Trip {
    start: Square { x: 5, y: 5 },
    top: each(Slant.all),
    is_rightward: each(false, true),
    flips_first: each(false, true),
    flips_last: each(false, true),
  }

  stitches = trip.stitches(each(1..5))
  for i in 1..stitches.size {
    expect squared_distance(stitches[i - 1].down(), stitches[i].up()) == 1
  }
}
