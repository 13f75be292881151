// Follows the needle through a route of backstitch, and checks the rules by what lands on the
// cloth. It measures thread by itself, so that it shares no mistake with the code.
import ./grid { Hole, Segment, Stitch }
import ./thread { Thread }

fn thousandths(from: Hole, to: Hole) -> Int {
  squared = F64(to.x - from.x).powi(2) + F64(to.y - from.y).powi(2)
  (squared.sqrt() * 1000.0).ceil().to_int() else panic("the cloth is small")
}

pub fn stitch_thousandths(up: Hole, down: Hole) -> Int { thousandths(up, down) + 400 }

// Where the needle last went down, how far it may jump from there, and how much thread it has.
pub data Needle { hole: Hole, jump: Int, left: Int }

pub fn Needle.can_sew(self, up: Hole, down: Hole) -> Bool {
  jump = thousandths(@hole, up)
  0 < jump <= 1000 * @jump and jump + stitch_thousandths(up, down) <= @left
}

pub fn Needle.can_reach(self, segment: Segment) -> Bool {
  @can_sew(segment.left, segment.right) or @can_sew(segment.right, segment.left)
}

// A stitch, and the needle as it was just before. That's none for a thread's first stitch.
pub data Sewn { stitch: Stitch, needle: Needle? }

// Expects the threads to sew just these segments by the rules, and returns their stitches in order.
pub fn follow_needle(
  threads: [Thread],
  take unsewn: Set<Segment>,
  jump: Int,
  last_hole: Hole?,
) -> List<Sewn> {
  var sewn = List<Sewn>(), hole = last_hole
  for thread in threads {
    var needle: Needle? = none, left: Int = thread.limits.length
    for stitch in thread.stitches {
      (up, down) = (stitch.up(), stitch.down())
      expect hole != up and unsewn.swap_remove(Segment.between(up, down))
      if needle is some(before) {
        expect before.can_sew(up, down)
        left -= thousandths(before.hole, up)
      }

      sewn.push(Sewn { stitch, needle })
      left -= stitch_thousandths(up, down)
      needle = Needle { hole: down, jump, left }
      hole = down
    }

    expect 0 <= left == thread.left()

    // The thread couldn't have gone on to any other backstitch, either way round.
    expect needle is some(end) and not unsewn.any(segment => end.can_reach(segment))
  }

  expect unsewn.is_empty()
  sewn
}
