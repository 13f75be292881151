// SVG's animation elements. Html literals take no data in these, so they're written as raw markup,
// here only, and from nothing but numbers and literals.
//
// Each one departs from the finished picture, which is what a viewer without animation shows.
import markup
import ./timeline { Span }

type Milliseconds = Decimal(3)

fn clock(time: Duration) -> Text {
  "{Milliseconds.units(time.micros()).text().without_trailing_zeros()}ms"
}

fn timing(span: Span) -> Text { "begin='{clock(span.start)}' dur='{clock(span.length)}'" }

fn hold(attribute: Literal, value: Literal, span: Span) -> Html {
  markup.any_html("<set attributeName='{attribute}' to='{value}' {timing(span)}/>")
}

pub fn hide_until(time: Duration) -> Html {
  hold("display", "none", Span { start: 0s, length: time })
}

// Hides each stroke in a group until its own `draw_stroke` begins. The strokes need a pathLength
// of 1 and dashes of "1 2". The offset is over 1, or a hidden stroke's round end would still show.
pub fn hide_undrawn_strokes(span: Span) -> Html { hold("stroke-dashoffset", "1.1", span) }

pub fn draw_stroke(span: Span) -> Html {
  markup.any_html(
    "<animate attributeName='stroke-dashoffset' values='1;0' {timing(span)} fill='freeze'/>"
  )
}

// Shows an element that has display="none".
pub fn show_during(span: Span) -> Html { hold("display", "inline", span) }

// Moves through the points, taking the same time from each to the next, and stays at the last.
pub fn move_through(points: [(Int, Int)], span: Span) -> Html {
  values = points.map(((x, y)) => "{x} {y}").join(";")
  markup.any_html(
    "<animateTransform attributeName='transform' type='translate' values='{values}' {timing(span)} fill='freeze'/>"
  )
}

// Like `move_through`, for a rectangle's width.
pub fn resize_through(widths: [F64], span: Span) -> Html {
  values = widths.map(width => width.to_fixed(1)).join(";")
  markup.any_html("<animate attributeName='width' values='{values}' {timing(span)} fill='freeze'/>")
}

// Switches between two opacities on each beat.
pub fn alternate_opacity(first: F64, second: F64, beat: Duration, span: Span) -> Html {
  cycle = timing(Span { start: span.start, length: beat * 2 })
  markup.any_html(
    "<animate attributeName='opacity' values='{first};{second}' calcMode='discrete' {cycle} repeatDur='{clock(span.length)}'/>"
  )
}
