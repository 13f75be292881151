// Reads a chart: an optional title, a key with a line for each color, a grid of symbols, and any
// lines of backstitch.
import colors { Color }
import unicode
import ./grid { Hole, Segment, Square, SquareIndex, max_side, segments_along }

const blank = '.'

// A color's backstitches in the order that they were first given, each with the number of the line
// that gave it.
pub type Backstitches = Map<Segment, Int>

// One color of the key, with the squares that get a cross of it.
pub data Floss {
  symbol: Char,
  name: Text,
  color: Color,
  crosses: Set<Square> = Set(),
  backstitches: Backstitches = Map(),
}

// The flosses are in the key's order, which is the order that they're stitched in.
pub data Chart { title: Text = "", width: Int = 0, height: Int = 0, flosses: List<Floss> = [] }

// A line of backstitch, whose holes are each a column and a row. They aren't known to be on the
// grid, which may come later in the file.
data BackstitchLine { number: Int, floss_index: Int, holes: List<(Int, Int)> }

// What a line that was read as a row may have been meant as.
pub table Hint | message: Str {
  title        | "A title is written as 'title: NAME'"
  key          | "A line of the key is written as 'SYMBOL = COLOR'"
}

pub type Mistake =
  | repeated_title
  | bad_symbol
  | repeated_symbol(Char)
  | bad_color(Text)
  | unknown_symbol(Char, Hint?)
  | uneven_row(width: Int, expected: Int)
  | uneven_indent
  | empty_line
  | too_large
  | bad_backstitch
  | unknown_backstitch_symbol(Char)
  | too_few_holes
  | bad_hole(Text)
  | repeated_hole(Text)
  | no_grid
  | off_grid(hole: (Int, Int), corner: (Int, Int))
  | taken_stitch(Segment, owner: Char)

pub type ChartError = on_line(Int, Mistake) | nothing_to_stitch

fn Mistake.message(self) -> Text {
  match self {
    :repeated_title => "the chart already has a title"
    :bad_symbol => "a color's symbol has to be one character, other than '{blank}'"
    :repeated_symbol(symbol) => "'{symbol}' is already in the key"
    :bad_color(word) => "expected a solid color such as #e8762c or tomato, but found '{word}'"
    :unknown_symbol(symbol, hint) => {
      problem = "'{symbol}' isn't in the key above this row"
      if hint is some(advice) { "{problem}. {advice.message}" } else { problem }
    }
    :uneven_row(width, expected) => "this row is {width} wide, but the first is {expected}"
    :uneven_indent => "this row's indent isn't the first's. A blank square is '{blank}'"
    :empty_line =>
      "this line is empty, but it's between two rows. A blank row is written with '{blank}'"
    :too_large => "a chart can't be more than {max_side.with_commas()} squares on a side"
    :bad_backstitch => "backstitch is written as 'backstitch SYMBOL: COLUMN,ROW COLUMN,ROW'"
    :unknown_backstitch_symbol(symbol) => "'{symbol}' isn't in the key above this line"
    :too_few_holes => "a line of backstitch needs at least two holes"
    :bad_hole(word) => "expected a hole such as 3,2, but found '{word}'"
    :repeated_hole(word) => "hole {word} is given twice running"
    :no_grid => "backstitch needs a grid, but the chart has none. A blank square is '{blank}'"
    :off_grid((x, y), (width, height)) =>
      "hole {x},{y} is off the grid, whose holes go from 0,0 to {width},{height}"
    :taken_stitch(Segment { left, right }, owner) =>
      "an earlier line gave the stitch from {left.x},{left.y} to {right.x},{right.y} to '{owner}'"
  }
}

pub fn ChartError.message(self) -> Text {
  match self {
    :on_line(number, mistake) => "line {number}: {mistake.message()}"
    :nothing_to_stitch => "the chart has no crosses"
  }
}

// Returns the first word, or all of a color such as rgb(232, 118, 44), which has spaces in it.
fn color_word(description: Str) -> Str {
  word = description.words().first() else ""
  if word.has('(') and description.find(')') is some(end) { description[..end + 1] } else { word }
}

// Adds a line of the key, whose description is a color and then an optional name.
fn Chart.add_floss(edit self, symbol_text: Str, description: Str) {
  [symbol] = symbol_text.char_list() else fail Mistake.bad_symbol
  if symbol == blank { fail Mistake.bad_symbol }
  if @flosses.any(floss => floss.symbol == symbol) { fail Mistake.repeated_symbol(symbol) }

  word = color_word(description)
  color = colors.parse(word) else fail Mistake.bad_color(word)
  if color.alpha() != 255 { fail Mistake.bad_color(word) }

  name = description.trim_prefix(word).trim()
  @flosses.push(Floss { symbol, name: if name.is_empty() { word } else { name }, color })
}

fn hint_for(row: Str) -> Hint? {
  if row.lower_ascii().starts_with("title:") { return :title }
  if row.has('=') { :key } else { none }
}

fn Chart.add_row(edit self, row: Str) {
  symbols = row.char_list()
  y = SquareIndex.of(@height) else fail Mistake.too_large
  for column, symbol in symbols {
    x = SquareIndex.of(column) else fail Mistake.too_large
    if symbol == blank { continue }
    edit floss = @flosses.first_where(floss => floss.symbol == symbol)
      else fail Mistake.unknown_symbol(symbol, hint_for(row))
    floss.crosses.add(Square { x, y })
  }

  if y > 0 and symbols.size != @width { fail Mistake.uneven_row(symbols.size, @width) }
  @width = symbols.size
  @height += 1
}

fn parse_hole(word: Str) -> (Int, Int)? {
  (column, row) = word.cut(',')
  (try column.parse_digits(10), try (try row).parse_digits(10))
}

// Reads what follows the word "backstitch". The symbol may be a colon itself.
fn Chart.read_backstitch(self, number: Int, text: Str) -> BackstitchLine {
  symbol = text.char_list().first() else fail Mistake.bad_backstitch
  words = text.strip_prefix("{symbol}:") else fail Mistake.bad_backstitch
  floss_index = @flosses.find_where(floss => floss.symbol == symbol)
    else fail Mistake.unknown_backstitch_symbol(symbol)

  var holes = List<(Int, Int)>()
  for word in words.words() {
    hole = parse_hole(word) else fail Mistake.bad_hole(word)
    if holes.last() == hole { fail Mistake.repeated_hole(word) }
    holes.push(hole)
  }

  if holes.size < 2 { fail Mistake.too_few_holes }
  BackstitchLine { number, floss_index, holes }
}

// Adds a line's stitches, once the grid is whole. `owners` has the symbol of each stitch so far.
fn Chart.add_backstitch(edit self, line: BackstitchLine, edit owners: Map<Segment, Char>) {
  if @height == 0 { fail Mistake.no_grid }
  if line.holes.first_where(((x, y)) => x > @width or y > @height) is some(hole) {
    fail Mistake.off_grid(hole, (@width, @height))
  }

  holes = line.holes.map(((x, y)) => Hole { x, y })
  edit floss = @flosses[line.floss_index]
  for i in 1..holes.size {
    for segment in segments_along(holes[i - 1], holes[i]) {
      owner = owners.get_or_insert(segment, floss.symbol)
      if owner != floss.symbol { fail Mistake.taken_stitch(segment, owner) }
      if not floss.backstitches.has(segment) { floss.backstitches[segment] = line.number }
    }
  }
}

// All that's been read of a chart so far.
type Reader {
  chart: Chart = Chart {},
  grid_indent: Text = "",                       // The first row's indent.
  gap_line: Int? = none,                        // The number of the first empty line below a row.
  backstitch_lines: List<BackstitchLine> = [],  // These wait until the grid is whole.
}

// Adds a row, unless that would give the grid another shape than the file shows.
fn Reader.read_row(edit self, indent: Str, row: Str) {
  // Dropping a different indent from each row would slide its crosses out of their columns.
  if @chart.height == 0 { @grid_indent = indent }
  if indent != @grid_indent { fail Mistake.uneven_indent }

  @chart.add_row(row)

  // An empty line inside the grid might be a blank row or only spacing, so it's refused. This comes
  // last, since a line with a mistake in it may not have been meant as a row.
  if @gap_line is some(number) { fail ChartError.on_line(number, :empty_line) }
}

// A row has no spaces, so a row of any symbols can't be taken for another kind of line.
fn Reader.read_line(edit self, number: Int, untrimmed: Str) {
  line = unicode.trim(untrimmed)
  if line.is_empty() {
    if @chart.height > 0 and @gap_line is none { @gap_line = number }
  } else if line.strip_prefix("title: ") is some(title) {
    if not @chart.title.is_empty() { fail Mistake.repeated_title }
    @chart.title = title.trim()
  } else if line.cut_text(" = ") is (symbol, some(description)) {
    @chart.add_floss(symbol.trim(), description.trim())
  } else if line.strip_prefix("backstitch ") is some(rest) {
    @backstitch_lines.push(@chart.read_backstitch(number, rest.trim()))
  } else {
    (indent, _) = unicode.split_prefix_where(untrimmed, symbol => symbol.is_space())
    @read_row(indent, line)
  }
}

// Returns the chart, with its backstitch laid on the whole grid.
fn Reader.finish(take self) -> Chart {
  var chart = take @chart, owners = Map<Segment, Char>()
  for line in @backstitch_lines {
    chart.add_backstitch(line, edit owners) catch mistake {
      fail ChartError.on_line(line.number, mistake)
    }
  }

  if chart.flosses.all(floss => floss.crosses.is_empty() and floss.backstitches.is_empty()) {
    fail ChartError.nothing_to_stitch
  }

  chart
}

pub fn parse(text: Str) -> Chart {
  var reader = Reader {}
  for index, line in text.trim_prefix("\u{feff}").lines() {
    reader.read_line(index + 1, line) catch Mistake(mistake) {
      fail ChartError.on_line(index + 1, mistake)
    }
  }

  reader.finish()
}
