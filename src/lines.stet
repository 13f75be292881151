// One color's lines of backstitch, and what's left to sew of them. This says where a line leads,
// and backstitch.stet chooses where the needle goes.
//
// A line is one `backstitch` line of the chart. A long outline is often written as a chain: lines
// that follow each other in the chart, each of which meets the one before it.
import ./chart { Backstitches }
import ./grid { Hole, Segment, Stitch }
import ./nearby { Reach, Window }

// One stitch's way along a line. The needle comes up at the hole ahead and goes down at the one
// behind, unless the step is flipped.
pub data Step { segment: Segment, heads_right: Bool, is_flipped: Bool = false }

pub fn Step.ahead(self) -> Hole {
  if @heads_right { @segment.right } else { @segment.left }
}

pub fn Step.behind(self) -> Hole {
  if @heads_right { @segment.left } else { @segment.right }
}

pub fn Step.turned_round(self) -> Step { Step { ..self, heads_right: not @heads_right } }

pub fn Step.stitch(self) -> Stitch {
  Stitch { stroke: :backstitch(@segment), is_rightward: @heads_right == @is_flipped }
}

// The segments are in the chart's order, so those that follow each other on a line or a chain are
// neighbors.
pub type Lines {
  segments: read Backstitches,
  by_hole: Map<Hole, List<Segment>>,
  sewn_up_to: Map<Int, Size>,  // For each line, a position that none of it is unsewn before.
  pub readonly unsewn: Set<Segment>,
}

pub fn Lines.new(segments: Backstitches) -> Lines {
  claim every segment: Segment { result.unsewn.has(segment) == segments.has(segment) }

  var by_hole = Map<Hole, List<Segment>>(), sewn_up_to = Map<Int, Size>()
  for position in 0..segments.size {
    (segment, line) = (segments.key_at(position), segments.value_at(position))
    if not sewn_up_to.has(line) { sewn_up_to[line] = position }
    by_hole.get_or_insert(segment.left, []).push(segment)
    by_hole.get_or_insert(segment.right, []).push(segment)
  }

  Lines { segments, by_hole, sewn_up_to, unsewn: Set.of(segments.keys()) }
}

pub fn Lines.mark_sewn(edit self, segment: Segment) { @unsewn.swap_remove(segment) }

pub fn Lines.are_on_one_line(self, one: Segment, other: Segment) -> Bool {
  @segments.get(one) == @segments.get(other)
}

// Returns the step away from the hole along the segment at this position, if there's one there
// that's unsewn and ends at the hole.
fn Lines.step_leaving(self, hole: Hole, position: Int) -> Step? {
  claim if result is some(step) { @unsewn.has(step.segment) }

  if not 0 <= position < @segments.size { return none }
  segment = @segments.key_at(position)
  if (segment.left != hole and segment.right != hole) or not @unsewn.has(segment) { return none }
  Step { segment, heads_right: segment.left == hole }
}

// Returns the unsewn step that's straight ahead of this one on its own line.
pub fn Lines.next_on_line(self, step: Step) -> Step? {
  claim if result is some(next) { @unsewn.has(next.segment) }

  position = try @segments.position(step.segment)
  for neighbor in [position + 1, position - 1] {
    next = @step_leaving(step.ahead(), neighbor) else continue
    if @segments.value_at(neighbor) == @segments.value_at(position) { return next }
  }

  none
}

// Returns the unsewn step that's straight ahead of this one on its chain, on whichever line.
pub fn Lines.next_on_chain(self, step: Step) -> Step? {
  claim if result is some(next) { @unsewn.has(next.segment) }

  position = try @segments.position(step.segment)
  @step_leaving(step.ahead(), position + 1) else @step_leaving(step.ahead(), position - 1)
}

// Where a step joins what's left to sew, from the neatest to the least neat.
pub type Entry =
  | end_of_chain    // It leaves nothing unsewn just behind it. A lone line is a chain too.
  | end_of_line     // It leaves another line of its chain.
  | middle_of_line  // It leaves some of its own line.

pub fn Lines.entry_of(self, step: Step) -> Entry {
  backward = step.turned_round()
  if @next_on_chain(backward) is none { return :end_of_chain }
  if @next_on_line(backward) is none { :end_of_line } else { :middle_of_line }
}

// Returns the first unsewn segment on this one's line. It searches on from where it last stopped,
// since many threads may come back to one long line.
pub fn Lines.first_unsewn_on_line(edit self, of: Segment) -> Segment? {
  claim if result is some(segment) { @unsewn.has(segment) }

  line = try @segments.get(of)
  edit position = try @sewn_up_to.get(line)
  while position < @segments.size and @segments.value_at(position) == line {
    segment = @segments.key_at(position)
    if @unsewn.has(segment) { return segment }
    position += 1
  }

  none
}

// Returns the unsewn segments that have an end within `reach` columns and rows of the hole.
pub fn Lines.segments_near(self, hole: Hole, reach: Reach) -> List<Segment> {
  claim every segment in result { @unsewn.has(segment) }

  window = Window.around(hole, reach)
  window.search(
    @unsewn,
    is_inside: segment => window.has(segment.left) or window.has(segment.right),
    offer_all_at: (end, offer) => {
      segments = @by_hole.get(end) else return
      for segment in segments { offer(segment) }
    },
  )
}
