// How both routers look for more work near the needle.
import ./grid { max_side, square_side }
import ./thread { Thread }

// How many columns and rows to search around a hole. It's never more than the longest jump.
pub type Reach = Int where 0 <= it <= 2 * max_side

// Returns the distances to search, doubling from `first` to `last` or as far as the thread can
// jump.
pub fn reaches(thread: Thread, first: Reach, last: Reach) -> List<Reach> {
  farthest = min(last, min(thread.limits.jump, thread.left() / square_side))
  var all: List<Reach> = [], reach: Int = first
  while reach < farthest {
    all.push(reach)
    reach = max(2 * reach, 1)
  }

  all + [farthest]
}
