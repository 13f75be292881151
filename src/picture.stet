// Lays out the SVG in a video's 16:9 frame: the front, the back, the thread count beside them, and
// the thread in the needle below.
import markup
import unicode
import ./cloth { Side, paint, panel_height, panel_width }
import ./gauge
import ./plan { FlossPlan, Plan }
import ./smil
import ./supplies { Supplies }
import ./thread_count
import ./timeline { Span, Speed, Turn }

const panels_top = 140
const back_left = 64 + panel_width
const key_width = 260
const gauge_width = 610

// The viewer picks the font, so this is a generous guess at the text's width at a font size of 1.
fn ems(text: Str) -> F64 {
  hundredths = text.char_list().sum(symbol => {
    is_broad = symbol is 'M' | 'W' | 'm' | 'w' | '@' | '%' | '&' or unicode.char_width(symbol) == 2
    if is_broad { 100 } else if unicode.is_upper(symbol) { 75 } else { 57 }
  })

  F64(hundredths) / 100.0
}

// Returns a font size, up to `largest`, at which the text is about `width` wide or less.
fn font_size_to_fit(text: Str, width: F64, largest: F64) -> F64 {
  if ems(text) * largest <= width { largest } else { width / ems(text) }
}

fn panel(side: Side, left: Int, label: Str, plan: Plan, turns: [Turn]) -> Html {
  """
    <g transform="translate({left} {panels_top})">
    <text x="4" y="-14" font-size="22">{label}</text>
    {cloth.draw(side, plan, turns)}
    </g>
    """
}

fn key_row(part: FlossPlan, top: F64, height: F64) -> Html {
  font_size = min(21.0, 0.8 * height)
  count = "{part.threads_to_cut()}"
  name_width = 196.0 - ems(count) * font_size
  """
    <g transform="translate(0 {top + height / 2.0})" dominant-baseline="central">
    <circle cx="22" r="{0.55 * font_size}" fill="{paint(part.floss.color)}" stroke="#5c4a33"/>
    <text x="44" font-size="{font_size_to_fit(part.floss.name, name_width, font_size)}">{part.floss.name}</text>
    <text x="{key_width - 10}" font-size="{font_size}" text-anchor="end">{count}</text>
    </g>

    """
}

fn key(plan: Plan) -> Html {
  row_height = min(46.0, F64(panel_height) / F64(plan.flosses.size))
  var rows = List<Html>()
  for index, part in plan.flosses {
    rows.push(key_row(part, F64(index) * row_height, row_height))
  }

  """
    <g id="key" transform="translate(1308 {panels_top})">
    <text x="10" y="-14" font-size="22">Threads of {plan.supplies.thread.text().without_trailing_zeros()} cm</text>
    {rows}</g>
    """
}

// Names the thread that's in the needle, and shows it getting shorter.
fn status(turn: Turn, supplies: Supplies) -> Html {
  kind = if turn.is_backstitch { " backstitch" } else { "" }
  rest = if turn.thread.is_newly_cut() { "" } else { "rest of " }
  caption = "{turn.part.floss.name}{kind}, {rest}thread {turn.number} of {turn.threads_to_cut}"
  widths = gauge.millimeters_left(turn.thread, supplies)
    .map(left => F64(gauge_width * left) / F64(supplies.thread.units))
  fastening = Span { start: turn.sewing().end(), length: turn.whole().end() - turn.sewing().end() }
  """
    <g class="status" display="none">{smil.show_during(turn.whole())}
    <text x="44" y="846" font-size="{font_size_to_fit(caption, F64(panel_width), 30.0)}">{caption}</text>
    <g transform="translate({back_left} 812)">
    <text x="4" y="10" font-size="20">Thread left</text>
    <text x="{gauge_width}" y="10" font-size="20" text-anchor="end" display="none">Fasten off{smil.show_during(fastening)}</text>
    <rect y="22" width="{gauge_width}" height="16" rx="8" fill="#e4d9c1"/>
    <rect y="22" height="16" rx="8" fill="{paint(turn.part.floss.color)}" stroke="#5c4a33">{smil.resize_through(widths, turn.sewing())}</rect>
    </g></g>

    """
}

fn closing_caption(plan: Plan, turns: [Turn]) -> Html {
  total = thread_count.total_for(plan)
  var sewn = total.crosses.with_noun("cross", "crosses")
  if total.backstitches > 0 {
    sewn.add(" and {total.backstitches.with_noun("backstitch", "backstitches")}")
  }

  threads = total.threads.with_noun("thread", "threads")
  end = turns.last().map(turn => turn.whole().end()) else 0s
  "<text x='44' y='846' font-size='30'>Finished: {sewn} from {threads}{smil.hide_until(end)}</text>"
}

pub fn svg(plan: Plan, speed: Speed) -> Text {
  turns = timeline.turns(plan, speed)
  title = if plan.title.is_empty() { "Cross-stitch needle route" } else { plan.title }
  page: Html = """
    <svg xmlns="http://www.w3.org/2000/svg" viewBox="0 0 1600 900" font-family="Georgia, 'Liberation Serif', serif" fill="#3d3024">
    <title>{title}</title>
    <defs>{cloth.definitions}</defs>
    <rect width="1600" height="900" fill="#fbf7ee"/>
    <text x="40" y="72" font-size="{font_size_to_fit(title, 1500.0, 44.0)}">{title}</text>
    {panel(:front, 40, "Front", plan, turns)}
    {panel(:back, back_left, "Back, turned over left to right", plan, turns)}
    {key(plan)}
    {turns.map(turn => status(turn, plan.supplies))}
    {closing_caption(plan, turns)}
    </svg>

    """
  page.xml()
}
