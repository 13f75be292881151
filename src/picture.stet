// Lays out the SVG in a video's 16:9 frame: the front, the back, and the thread count beside them.
import markup
import ./cloth { Side, paint, panel_height, panel_width }
import ./plan { FlossPlan, Plan }
import ./timeline { Speed, Turn }

const panels_top = 140
const key_width = 260

// Returns a font size, up to `largest`, at which the text is about `width` wide or less.
fn font_size_to_fit(text: Str, width: Int, largest: F64) -> F64 {
  min(largest, 1.8 * F64(width) / F64(max(text.char_count(), 1)))
}

fn panel(side: Side, left: Int, label: Str, plan: Plan, turns: [Turn]) -> Html {
  """
    <g transform="translate({left} {panels_top})">
    <text x="4" y="-14" font-size="22">{label}</text>
    {cloth.draw(side, plan, turns)}
    </g>
    """
}

fn key_row(part: FlossPlan, top: F64, height: F64) -> Html {
  font_size = min(21.0, 0.8 * height)
  """
    <g transform="translate(0 {top + height / 2.0})" dominant-baseline="central">
    <circle cx="22" r="{0.55 * font_size}" fill="{paint(part.floss.color)}" stroke="#5c4a33"/>
    <text x="44" font-size="{font_size_to_fit(part.floss.name, 165, font_size)}">{part.floss.name}</text>
    <text x="{key_width - 10}" font-size="{font_size}" text-anchor="end">{part.threads.size}</text>
    </g>

    """
}

fn key(plan: Plan) -> Html {
  row_height = min(46.0, F64(panel_height) / F64(plan.flosses.size))
  var rows = List<Html>()
  for index, part in plan.flosses {
    rows.push(key_row(part, F64(index) * row_height, row_height))
  }

  """
    <g id="key" transform="translate(1308 {panels_top})">
    <text x="10" y="-14" font-size="22">Threads of {plan.supplies.thread.text().without_trailing_zeros()} cm</text>
    {rows}</g>
    """
}

pub fn svg(plan: Plan, speed: Speed) -> Text {
  turns = timeline.turns(plan, speed)
  title = if plan.title.is_empty() { "Cross-stitch needle route" } else { plan.title }
  page: Html = """
    <svg xmlns="http://www.w3.org/2000/svg" viewBox="0 0 1600 900" font-family="Georgia, 'Liberation Serif', serif" fill="#3d3024">
    <title>{title}</title>
    <defs>{cloth.definitions}</defs>
    <rect width="1600" height="900" fill="#fbf7ee"/>
    <text x="40" y="72" font-size="{font_size_to_fit(title, 1500, 44.0)}">{title}</text>
    {panel(:front, 40, "Front", plan, turns)}
    {panel(:back, 64 + panel_width, "Back, turned over left to right", plan, turns)}
    {key(plan)}
    </svg>

    """
  page.xml()
}
