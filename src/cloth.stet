// Draws the two sides of the cloth. Both use the front's coordinates, and the back is then
// mirrored, as it is when the stitcher turns her work over.
import colors { Color }
import markup
import ./chart { Floss }
import ./grid { Hole, Stitch }
import ./plan { Plan }
import ./smil
import ./timeline { Span, Turn }

pub type Side = front | back

pub const panel_width = 610
pub const panel_height = 640

const unit = 100  // A square's side, in the drawing's coordinates. The shapes below assume it.
const margin_squares = 3
const faint = 0.45

// The diagonal runs from the hole at (0, 0) to the one at (100, 100), and shows two strands. The
// needle's point is at (0, 0), and it's in the page's units, to be the same size on any chart.
pub const definitions: Html = """
  <pattern id="weave" width="100" height="100" patternUnits="userSpaceOnUse">
    <rect width="100" height="100" fill="#e4d9c1"/>
    <path d="M35 8V92M65 8V92" stroke="#ece3cf" stroke-width="18"/>
    <path d="M0 0H100V100H0Z" fill="none" stroke="#d8cbae" stroke-width="7"/>
    <path d="M0 0h0M100 0h0M0 100h0M100 100h0" stroke="#a3926f" stroke-width="20" stroke-linecap="round"/>
  </pattern>
  <g id="diagonal">
    <path d="M13 13L87 87" pathLength="1" stroke="#2a1a0c" stroke-opacity=".42" stroke-width="47"/>
    <path d="M13 13L87 87" pathLength="1" stroke-width="39"/>
    <path d="M20 15Q60 44 87 78" pathLength="1" stroke="#fff" stroke-opacity=".3" stroke-width="8"/>
    <path d="M13 22Q40 56 80 85" pathLength="1" stroke="#fff" stroke-opacity=".14" stroke-width="8"/>
  </g>
  <g id="needle" fill="none" stroke-linecap="round">
    <circle r="9" fill="#fff" fill-opacity=".45" stroke="#1d6fa5" stroke-width="2"/>
    <g transform="rotate(-55)">
      <path d="M0 0Q14 -2.6 52 -2.4Q70 -5.5 71 0Q70 5.5 52 2.4Q14 2.6 0 0Z" fill="#e9eef2" stroke="#39434c" stroke-width="1.2"/>
      <path d="M58 0H66" stroke="#39434c" stroke-width="2"/>
      <path d="M62 0q-2 16 -16 22t-14 20" stroke="#5c4a33" stroke-width="4.4"/>
      <path d="M62 0q-2 16 -16 22t-14 20" stroke-width="3"/>
    </g>
  </g>
  """

pub fn paint(color: Color) -> Text { "#{Int(color.rgba >> 8).hex(6)}" }

fn point(hole: Hole) -> Text { "{hole.x * unit} {hole.y * unit}" }

fn diagonal(stitch: Stitch, span: Span) -> Html {
  (up, down) = (stitch.up(), stitch.down())
  "<use href='#diagonal' transform='matrix({down.x - up.x} 0 0 {down.y - up.y} {point(up)})'>{smil.draw_stroke(span)}</use>\n"
}

// A stretch of thread that's thinner than a diagonal, with an outline so that pale colors show.
fn strand(kind: Str, path: Str, span: Span) -> Html {
  """
    <g class="{kind}"><path d="{path}" pathLength="1" stroke="#5c4a33" stroke-width="25"/><path d="{path}" pathLength="1"/>{smil.draw_stroke(span)}</g>

    """
}

fn backstitch(stitch: Stitch, span: Span) -> Html {
  strand("backstitch", "M{point(stitch.up())}L{point(stitch.down())}", span)
}

// It bows to one side on the way out and the other on the way back, since both use the same holes.
fn jump(before: Stitch, after: Stitch, span: Span) -> Html {
  (from, to) = (before.down(), after.up())
  bow = if before.is_rightward { 22 } else { -22 }
  bow_x = (from.x + to.x) * unit / 2 + bow * (to.y - from.y).sign()
  bow_y = (from.y + to.y) * unit / 2 - bow * (to.x - from.x).sign()
  strand("jump", "M{point(from)}Q{bow_x} {bow_y} {point(to)}", span)
}

// A thread's first tail has a loop, and its last has a wave. They aren't to scale.
fn first_tail(hole: Hole, span: Span) -> Html {
  strand("tail", "M{point(hole)}m-50 -35a22 22 0 1 0 -1 1l51 34", span)
}

fn last_tail(hole: Hole, span: Span) -> Html {
  strand("tail", "M{point(hole)}q5 -35 35 -30t35 -25t30 -25", span)
}

fn thread_on(side: Side, turn: Turn) -> Html {
  var parts = List<Html>()
  for index, stitch in turn.thread.stitches {
    if side == :front {
      parts.push(match stitch.stroke {
        :diagonal(_, _) => diagonal(stitch, turn.stitch(index))
        :backstitch(_) => backstitch(stitch, turn.stitch(index))
      })

      continue
    }

    if index == 0 { parts.push(first_tail(stitch.up(), turn.first_tail())) }
    parts.push(match turn.thread.stitches.get(index + 1) {
      some(next) => jump(stitch, next, turn.after_stitch(index))
      none => last_tail(stitch.down(), turn.after_stitch(index))
    })
  }

  """
    <g class="thread" stroke="{paint(turn.part.floss.color)}">{smil.hide_until(turn.start)}{smil.hide_undrawn_strokes(turn.whole())}
    {parts}</g>

    """
}

// The needle's point leads the thread on both sides. It's faint while it's behind the cloth.
fn needle(side: Side, turn: Turn, scale: F64) -> Html {
  stitches = turn.thread.stitches
  var holes = stitches.flat_map(stitch => [stitch.up(), stitch.down()].list())
  holes.insert(0, stitches[0].up())  // It waits for a beat at each tail.
  holes.push(stitches[stitches.size - 1].down())

  (at_jumps, at_stitches) = if side == :back { (1.0, faint) } else { (faint, 1.0) }
  """
    <g class="needle" display="none" opacity="{at_jumps}" stroke="{paint(turn.part.floss.color)}">{smil.show_during(turn.whole())}
    {smil.move_through(holes.map(hole => (hole.x * unit, hole.y * unit)), turn.sewing())}
    {smil.alternate_opacity(at_jumps, at_stitches, turn.beat, turn.sewing())}
    <use href="#needle" transform="scale({1.0 / scale})"/></g>

    """
}

// Tints a color's squares, as on a printed kit.
fn tint(floss: Floss) -> Html {
  squares = floss.crosses.map(square => "M{square.x * unit} {square.y * unit}h100v100h-100z")
  "<path d='{squares.join("")}' fill='{paint(floss.color)}' opacity='.2'/>\n"
}

// Returns one side, filling a panel whose top left is at (0, 0).
pub fn draw(side: Side, plan: Plan, turns: [Turn]) -> Html {
  var layers = List<Html>()
  if side == :front { layers = plan.flosses.map(part => tint(part.floss)) }
  for turn in turns { layers.push(thread_on(side, turn)) }

  scale = min(
    F64(panel_width) / F64((plan.width + margin_squares) * unit),
    F64(panel_height) / F64((plan.height + margin_squares) * unit),
  )
  (width, height) = (F64(panel_width) / scale, F64(panel_height) / scale)
  (middle_x, middle_y) = (F64(plan.width * unit / 2), F64(plan.height * unit / 2))
  needles = turns.map(turn => needle(side, turn, scale))
  mirror = if side == :back { -1.0 } else { 1.0 }
  """
    <g id="{side.name}" transform="translate({panel_width / 2} {panel_height / 2}) scale({mirror * scale} {scale}) translate({-middle_x} {-middle_y})">
    <rect x="{middle_x - width / 2.0}" y="{middle_y - height / 2.0}" width="{width}" height="{height}" rx="{14.0 / scale}" fill="url(#weave)"/>
    <g fill="none" stroke-width="17" stroke-linecap="round" stroke-dasharray="1 2">
    {layers}</g>
    {needles}</g>
    """
}
