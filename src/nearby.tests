type Near = Int where 0 <= it <= 5
type ShortReach = Int where 0 <= it <= 3

test "a search finds just what's in reach, whether there's little or much to sew" (
  places: List<(Near, Near)>,
  needle: (Near, Near),
  reach: ShortReach,
) {
  unsewn = Set.of(places.map(((x, y)) => Hole { x, y }))
  window = Window.around(Hole { x: needle.0, y: needle.1 }, reach)
  found = window.search(unsewn, hole => window.has(hole), (hole, offer) => offer(hole))
  expect Set.of(found) == Set.of(unsewn.keys().filter(hole => {
    (hole.x - needle.0).abs() <= reach and (hole.y - needle.1).abs() <= reach
  }))
}
