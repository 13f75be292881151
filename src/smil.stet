// SVG's animation elements. Html literals take no data in these, so they're written as raw markup,
// here only, and from nothing but numbers and literals.
//
// Each one departs from the finished picture, which is what a viewer without animation shows.
import markup
import ./timeline { Span }

type Milliseconds = Decimal(3)

fn clock(time: Duration) -> Text {
  "{Milliseconds.units(time.micros()).text().without_trailing_zeros()}ms"
}

fn timing(span: Span) -> Text { "begin='{clock(span.start)}' dur='{clock(span.length)}'" }

fn hold(attribute: Literal, value: Literal, span: Span) -> Html {
  markup.any_html("<set attributeName='{attribute}' to='{value}' {timing(span)}/>")
}

pub fn hide_until(time: Duration) -> Html {
  hold("display", "none", Span { start: 0s, length: time })
}

// Hides each stroke in a group until its own `draw_stroke` begins. The strokes need a pathLength
// of 1 and dashes of "1 2". The offset is over 1, or a hidden stroke's round end would still show.
pub fn hide_undrawn_strokes(span: Span) -> Html { hold("stroke-dashoffset", "1.1", span) }

pub fn draw_stroke(span: Span) -> Html {
  markup.any_html(
    "<animate attributeName='stroke-dashoffset' values='1;0' {timing(span)} fill='freeze'/>"
  )
}
