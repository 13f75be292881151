expect distance(Hole { x: 0, y: 0 }, Hole { x: 3, y: 4 }) == 5000
expect distance(Hole { x: 1, y: 0 }, Hole { x: 0, y: 1 }) == 1415
expect distance(Hole { x: 0, y: 0 }, Hole { x: max_side, y: max_side }) == 1_414_213_563

test "a stitch joins opposite corners of its square" {
  square = Square { x: 2, y: 5 }
  slash = Stitch { square, slant: :slash, is_rightward: true }
  expect (slash.up(), slash.down()) == (Hole { x: 2, y: 6 }, Hole { x: 3, y: 5 })

  backslash = Stitch { square, slant: :backslash, is_rightward: false }
  expect (backslash.up(), backslash.down()) == (Hole { x: 3, y: 6 }, Hole { x: 2, y: 5 })
}
