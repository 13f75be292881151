// How both routers look for more work near the needle.
import ./grid { Hole, HoleIndex, max_side, square_side }
import ./thread { Thread }

// How many columns and rows to search around a hole. It's never more than the longest jump.
pub type Reach = Int where 0 <= it <= 2 * max_side

// Returns the distances to search, doubling from `first` to `last` or as far as the thread can
// jump.
pub fn reaches(thread: Thread, first: Reach, last: Reach) -> List<Reach> {
  farthest = min(last, min(thread.limits.jump, thread.left() / square_side))
  var all: List<Reach> = [], reach: Int = first
  while reach < farthest {
    all.push(reach)
    reach = max(2 * reach, 1)
  }

  all + [farthest]
}

// A rectangle of holes, with its edges.
pub data Window { left: HoleIndex, right: HoleIndex, top: HoleIndex, bottom: HoleIndex }

// Returns the holes that are within `reach` columns and rows of this one.
pub fn Window.around(hole: Hole, reach: Reach) -> Window {
  Window {
    left: max(hole.x - reach, 0),
    right: min(hole.x + reach, max_side),
    top: max(hole.y - reach, 0),
    bottom: min(hole.y + reach, max_side),
  }
}

pub fn Window.has(self, hole: Hole) -> Bool {
  @left <= hole.x <= @right and @top <= hole.y <= @bottom
}

// Returns the unsewn squares or segments that are in the window. It either asks `is_inside` of each
// one, or has `offer_all_at` name those at each hole, so the two have to agree.
pub fn Window.search<T: Key + Plain>(
  self,
  unsewn: Set<T>,
  is_inside: fn(T) -> Bool,
  offer_all_at: fn(Hole, fn(T)),
) -> List<T> {
  claim every item in result { unsewn.has(item) }

  // A long jump over a sparse color would otherwise look at a great many empty holes.
  if unsewn.size < (@right - @left + 1) * (@bottom - @top + 1) {
    return unsewn.filter_map(item => if is_inside(item) { item } else { none })
  }

  var found = List<T>()
  for y in @top..=@bottom {
    for x in @left..=@right {
      offer_all_at(Hole { x, y }, item => {
        if unsewn.has(item) { found.push(item) }
      })
    }
  }

  found
}
