// Terms for the claims that every cross is stitched once, with the right diagonal on top.
import ./grid { Slant, Square, Stitch }

// The diagonals that these stitches lay on a square, from the lowest up.
pub spec fn layers_on(square: Square, stitches: [Stitch]) -> [Slant] {
  last = stitches.last() else return []
  below = layers_on(square, stitches[..stitches.size - 1])
  if last.stroke is :diagonal(on, slant) and on == square { below + [slant] } else { below }
}

pub spec fn whole_cross(top: Slant) -> [Slant] {
  if top == :backslash { [:slash, :backslash] } else { [:backslash, :slash] }
}

pub spec fn are_diagonals(stitches: [Stitch]) -> Bool {
  every stitch in stitches { stitch.stroke is :diagonal(_, _) }
}

// Whether there's a stitch and no backstitch, and each square that has a stitch has a whole cross.
pub spec fn are_whole_crosses(stitches: [Stitch], top: Slant) -> Bool {
  stitches.size > 0 and are_diagonals(stitches) and every square: Square {
    layers_on(square, stitches).size == 0 or layers_on(square, stitches) == whole_cross(top)
  }
}

pub proof fn layers_after_splice(square: Square, stitches: [Stitch], at: Int, added: [Stitch]) {
  require 0 <= at <= stitches.size

  spec spliced = layers_on(square, stitches[..at] + added + stitches[at..])
  claim if layers_on(square, added).size == 0 { spliced == layers_on(square, stitches) }
  claim if layers_on(square, stitches).size == 0 { spliced == layers_on(square, added) }
}
