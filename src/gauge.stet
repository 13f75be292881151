// The readings of the picture's "Thread left" gauge.
import ./grid { Stitch }
import ./supplies { Supplies }
import ./thread { Thread, jump_length, length_of, stitch_length }

// Whether `left` is the whole millimeters that remain of `whole`, after the first tail and this
// much sewing.
spec fn is_left_after(left: Int, whole: Int, length: Int, supplies: Supplies) -> Bool {
  spent = whole - supplies.tail.units - left
  supplies.is_enough(spent, length) and not supplies.is_enough(spent - 1, length)
}

// Whether the readings just before and just after a stitch count all that's been sewn by then.
spec fn shows_stitch(left: [Int], stitches: [Stitch], index: Int, supplies: Supplies) -> Bool {
  if index < 0 or index >= stitches.size or 2 * index + 2 >= left.size { return false }
  sewn = length_of(stitches[..index + 1])
  is_left_after(left[2 * index + 1], left[0], sewn - stitch_length(stitches[index]), supplies)
    and is_left_after(left[2 * index + 2], left[0], sewn, supplies)
}

// Returns how many millimeters of the thread are free at the start, and after each beat.
pub fn millimeters_left(thread: Thread, supplies: Supplies) -> List<Int> {
  require thread.stitches.size > 0

  spec stitches = thread.stitches
  spec last = 2 * stitches.size + 1
  claim result.size == last + 1 and result[0] == (thread.leftover else supplies.thread).units
  claim every i in 0..stitches.size { shows_stitch(result, stitches, i, supplies) }
  claim result[last] == result[last - 1] - supplies.tail.units

  // A thread that fits is never shown running out, even after its last tail.
  claim if supplies.fits_in(result[0], length_of(stitches)) { result[last] >= 0 }

  (whole, tail) = (thread.starting_length(supplies).units, supplies.tail.units)
  var left: List<Int> = [whole, whole - tail], stitched = 0
  for index, stitch in thread.stitches {
    invariant left.size == min(2 * index + 2, last) and left[0] == whole
    invariant stitched
      == if index < stitches.size {
        length_of(stitches[..index + 1]) - stitch_length(stitches[index])
      } else {
        length_of(stitches)
      }

    invariant is_left_after(left[left.size - 1], whole, stitched, supplies)
    invariant every i in 0..index { shows_stitch(left, stitches, i, supplies) }

    stitched += stitch_length(stitch)
    left.push(whole - tail - supplies.millimeters(stitched))
    if thread.stitches.get(index + 1) is some(next) {
      stitched += jump_length(stitch, next)
      left.push(whole - tail - supplies.millimeters(stitched))
    }
  }

  left + [whole - 2 * tail - supplies.millimeters(stitched)]
}
