test "reads the title, the key and the grid" {
  chart = parse("title: Berry\n\nr = #ff0000 Bright red\ng = green\n\n.g.\nrr.\n")
  expect (chart.title, chart.width, chart.height) == ("Berry", 3, 2)
  expect chart.flosses.map(floss => floss.name) == ["Bright red", "green"]
  expect chart.flosses[0].color == colors.rgb(255, 0, 0)
  expect chart.flosses[0].crosses == Set.of([Square { x: 0, y: 1 }, Square { x: 1, y: 1 }])
  expect chart.flosses[1].crosses == Set.of([Square { x: 1, y: 0 }])
}

test "any one character can be a symbol, in a file from Windows too" {
  chart = parse("\u{feff}♥ = red\r\n= = blue\r\n# = tan\r\n♥=#♥ \r\n")
  expect chart.width == 4
  expect chart.flosses.map(floss => floss.crosses.size) == [2, 1, 1]
}

test "a CSS color can have spaces between its parentheses" {
  chart = parse("r = {each("rgb(255, 0, 0)", "hsl(0 100% 50%)", "red")} Berry (DMC 666)\nr")
  expect chart.flosses[0].color == colors.rgb(255, 0, 0)
  expect chart.flosses[0].name == "Berry (DMC 666)"
}

expect parse("a = rgb(255, 0") fails :on_line(1, :bad_color("rgb(255,"))
expect parse("a = rgb(0 0 0 / 50%) Smoke") fails :on_line(1, :bad_color("rgb(0 0 0 / 50%)"))
expect parse("ab = red") fails :on_line(1, :bad_symbol)
expect parse(". = red") fails :on_line(1, :bad_symbol)
expect parse("a = red\na = blue") fails :on_line(2, :repeated_symbol('a'))
expect parse("a = foxy") fails :on_line(1, :bad_color("foxy"))
expect parse("a = #ff000080") fails :on_line(1, :bad_color("#ff000080"))
expect parse("a = red\n\nab") fails :on_line(3, :unknown_symbol('b', none))
expect parse("a = red\naa\na") fails :on_line(3, :uneven_row(1, 2))
expect parse("a = red\n..") fails :nothing_to_stitch
expect parse("") fails :nothing_to_stitch

test "refuses a row that's too wide" {
  expect parse(".".repeat(max_side + 1)) fails :on_line(1, :too_large)
}

test "a damaged chart is read or refused, and never panics" (position: u8, new_byte: u8?) {
  var input = copy "title: T\nr = #ff0000 Red\ng = green\n\n.g.\nrr.\n".bytes
  index = Int(position) % input.size
  if new_byte is some(byte) { input[index] = byte } else { input.truncate(index) }
  chart = parse(input.utf8_lossy()) catch _ { return }
  for floss in chart.flosses {
    expect floss.crosses.all(square => square.x < chart.width and square.y < chart.height)
  }
}

type Cell = empty | heart | equals | letter
type Side = Int where 1 <= it <= 6

test "a chart reads back as it was drawn" (
  cells: [[Cell; 6]; 6],
  width: Side,
  height: Side,
  is_from_windows: Bool,
) {
  symbols = ['.', '♥', '=', 't']
  var lines: List<Text> = ["title: a = b", "♥ = red", "= = tan", "t = blue", ""]
  var drawn = List.filled(4, Set<Square>())
  for y in 0..height {
    lines.push(cells[y][..width].map(cell => "{symbols[Int(cell)]}").join(""))
    for x in 0..width { drawn[Int(cells[y][x])].add(Square { x, y }) }
  }

  text = lines.join(if is_from_windows { "\r\n" } else { "\n" })
  if drawn[0].size == width * height {
    expect parse(text) fails :nothing_to_stitch
    return
  }

  chart = parse(text)
  expect (chart.title, chart.width, chart.height) == ("a = b", width, height)
  expect chart.flosses.map(floss => floss.name) == ["red", "tan", "blue"]
  expect chart.flosses.map(floss => floss.crosses) == drawn[1..]
}

type Indent = Int where 0 <= it <= 2

test "crosses stay lined up as they are in the file, or the chart is refused" (
  rows: [(Indent, [Bool; 3]); 3],
  is_lined_up: Bool,
) {
  space = each(" ", "\t", "\u{a0}", "\u{3000}")
  indents = rows.map(row => if is_lined_up { rows[0].0 } else { row.0 })
  var text = "r = red", drawn = Set<Square>()
  for y, (_, cells) in rows {
    // Every row starts with a cross, so that the chart has some.
    text.add("\n{space.repeat(indents[y])}r")
    drawn.add(Square { x: 0, y })
    for column, is_cross in cells {
      text.add(if is_cross { "r" } else { "." })
      if is_cross { drawn.add(Square { x: column + 1, y }) }
    }
  }

  if indents.find_where(indent => indent != indents[0]) is some(y) {
    expect complaint(text).starts_with("line {y + 2}: ")
  } else {
    expect parse(text).flosses[0].crosses == drawn
  }
}

type Line = row([Bool; 2]) | empty | key | title

test "rows stay as far apart as they are in the file, or the chart is refused" (lines: [Line; 6]) {
  spaces = each("", "  ", "\t", "\u{a0}\u{3000}")
  line_end = each("\n", "\r\n")

  // `rows`, `empties` and `titles` hold the numbers of those lines in the file.
  var text = "r = red{line_end}", drawn = Set<Square>()
  var rows = List<Int>(), empties = List<Int>(), titles = List<Int>()
  for index, line in lines {
    match line {
      :row(cells) => {
        for x, is_cross in cells {
          text.add(if is_cross { "r" } else { "." })
          if is_cross { drawn.add(Square { x, y: rows.size }) }
        }

        rows.push(index + 2)
      }
      :empty => {
        text.add(spaces)
        empties.push(index + 2)
      }
      :key => text.add("{index} = tan")
      :title => {
        text.add("title: Gaps")
        titles.push(index + 2)
      }
    }

    text.add(line_end)
  }

  // Nothing below a second title is read.
  if titles.get(1) is some(number) { rows.retain(row => row < number) }
  gaps = empties.filter(empty => rows.any(row => row < empty) and rows.any(row => row > empty))
  if gaps.first() is some(number) {
    expect complaint(text).starts_with("line {number}: this line is empty")
  } else if titles.get(1) is some(number) {
    expect complaint(text) == "line {number}: the chart already has a title"
  } else if drawn.is_empty() {
    expect parse(text) fails :nothing_to_stitch
  } else {
    chart = parse(text)
    expect chart.height == rows.size and chart.flosses[0].crosses == drawn
  }
}

type Word = fox | kit | den
type Naming = title(Word) | color(symbol: Word, name: Word) | row

test "every title and name is kept, or the first that can't be is refused" (lines: [Naming; 4]) {
  indent = each("", " ")
  var text = "r = red\nr", titles = List<Text>(), names = Map<Text, Text>(), clash: Int? = none
  for index, line in lines {
    match line {
      :title(word) => {
        text.add("\n{indent}title: {word}")
        titles.push(word.name)
        if titles.size > 1 { clash = clash else index + 3 }
      }
      :color(symbol, name) => {
        text.add("\n{indent}{symbol.name[..1]} = tan {name}")
        if names.put(symbol.name, name.name) is not none { clash = clash else index + 3 }
      }
      :row => text.add("\nr")
    }
  }

  if clash is some(number) {
    expect complaint(text).starts_with("line {number}: ")
  } else {
    chart = parse(text)
    expect chart.title == titles.join("")
    expect chart.flosses[1..].map(floss => floss.name) == names.values()
  }
}

test "empty lines around the grid and the spaces around a row aren't squares" {
  chart = parse("r = red\n\n  r.\n  .r\t\n\n")
  expect (chart.width, chart.height) == (2, 2)
  expect chart.flosses[0].crosses == Set.of([Square { x: 0, y: 0 }, Square { x: 1, y: 1 }])
}

test "a mistake in a row is reported ahead of the empty line above it" {
  expect parse("r = red\nr\n\n r") fails :on_line(4, :uneven_indent)
  expect parse("r = red\nr\n\nrr") fails :on_line(4, :uneven_row(2, 1))
}

test "refuses a chart that's too tall" {
  expect parse(".\n".repeat(max_side + 1)) fails :on_line(1_000_001, :too_large)
}

fn complaint(text: Str) -> Text {
  _ = parse(text) catch e { return e.message() }
  "none"
}

test complaint {
  "ab = red"         => "line 1: a color's symbol has to be one character, other than '.'"
  "a = red\na = tan" => "line 2: 'a' is already in the key"
  "a = foxy red"     => "line 1: expected a solid color such as #e8762c or tomato, but found 'foxy'"
  "a = red\naa\naaa" => "line 3: this row is 3 wide, but the first is 2"
  "a = red\n a\na"   => "line 3: this row's indent isn't the first's. A blank square is '.'"
  "a = red\n.."      => "the chart has no crosses"
}

test "a slope that's drawn with spaces for blanks isn't stitched as an upright line" {
  expect parse("r = red\n  r\n r \nr  ") fails :on_line(3, :uneven_indent)
}

test "a line with an unknown symbol gets the hint that fits it, or none" (capitals: [Bool; 6]) {
  title_hint = ". A title is written as 'title: NAME'"
  key_hint = ". A line of the key is written as 'SYMBOL = COLOR'"
  (spelling, hint) = each(
    ("title:", title_hint),
    ("title:\tFox", title_hint),
    ("title:Fox=Kit", title_hint),
    ("title=Fox", key_hint),
    ("xtitle:=", key_hint),
    ("♥= red", key_hint),
    ("x =", key_hint),
    ("=", key_hint),
    ("title", ""),
    ("title :Fox", ""),
    ("xtitle:Fox", ""),
    ("♥♥:", ""),
  )

  var line = ""
  for index, symbol in spelling.char_list() {
    line.add(if capitals[index % 6] { "{symbol}".upper_ascii() } else { "{symbol}" })
  }

  // An empty line above the slip isn't blamed for it, even below the grid.
  indent = each("", "  ")
  above = each("", "{indent}rr")
  expect complaint("r = red\n{above}\n\n{indent}{line}")
    == "line 4: '{line.char_list()[0]}' isn't in the key above this row{hint}"
}

test "a row that looks like a slip is read, if its symbols are in the key" {
  key = "tile:=".char_list().map(symbol => "{symbol} = red\n").join("")
  expect parse("{key}title:\nt=tile").height == 2
}

// Shows each color's backstitches, such as "0,0-1,0 1,0-2,0".
fn backstitches_in(text: Str) -> List<Text> {
  parse(text).flosses.map(floss => {
    floss.backstitches.map((at, _) => "{at.left.x},{at.left.y}-{at.right.x},{at.right.y}").join(" ")
  })
}

test "a line of backstitch is split into stitches, and one that's given twice is kept once" {
  text = "r = red\nk = black\n....\n....\nbackstitch k: 0,0 4,2 4,1\nbackstitch k: 4,0 4,2 2,1"
  expect backstitches_in(text) == ["", "0,0-2,1 2,1-4,2 4,1-4,2 4,0-4,1"]
}

test "backstitch may stand anywhere below its color, with any indent, and isn't a row" {
  var lines: List<Text> = ["k = black", "", " k.", " .k", ""]
  lines.insert(each(1..=5), "{each("", "   ")}backstitch k: 2,2  0,1 ")
  text = lines.join(each("\n", "\r\n"))
  expect backstitches_in(text) == ["0,1-2,2"]
  expect parse(text).flosses[0].crosses == Set.of([Square { x: 0, y: 0 }, Square { x: 1, y: 1 }])
}

test "any symbol can be backstitched, and two colors can cross" {
  symbol = each(":", "=", ",", "0", "♥")
  text = "{symbol} = red\nk = black\n.\nbackstitch {symbol}: 0,0 1,1\nbackstitch k: 1,0 0,1"
  expect backstitches_in(text) == ["0,0-1,1", "0,1-1,0"]
}

test "a row that spells backstitch is a row" {
  key = "backstih:".char_list().map(symbol => "{symbol} = red\n").join("")
  expect parse("{key}backstitchk:").height == 1
}

fn backstitch_complaint(line: Str) -> Text {
  complaint("r = red\nk = black\nbackstitch r: 0,1 2,1\nbackstitch {line}\n...\n...\ng = green")
}

test backstitch_complaint {
  "k: 0,0 3,2"       => "none"
  "k 0,0 1,0"        => "line 4: backstitch is written as 'backstitch SYMBOL: COLUMN,ROW COLUMN,ROW'"
  "kk: 0,0 1,0"      => "line 4: backstitch is written as 'backstitch SYMBOL: COLUMN,ROW COLUMN,ROW'"
  "g: 0,0 1,0"       => "line 4: 'g' isn't in the key above this line"
  ".: 0,0 1,0"       => "line 4: '.' isn't in the key above this line"
  "k:"               => "line 4: a line of backstitch needs at least two holes"
  "k: 1,1"           => "line 4: a line of backstitch needs at least two holes"
  "k: 0,0 1,0 1,0"   => "line 4: hole 1,0 is given twice running"
  "k: 1,0 01,0"      => "line 4: hole 01,0 is given twice running"
  "k: 0,0 4,2"       => "line 4: hole 4,2 is off the grid, whose holes go from 0,0 to 3,2"
  "k: 3,3 0,0"       => "line 4: hole 3,3 is off the grid, whose holes go from 0,0 to 3,2"
  "k: 0,0 1000001,0" => "line 4: hole 1000001,0 is off the grid, whose holes go from 0,0 to 3,2"
  "k: 3,1 1,1"       => "line 4: an earlier line gave the stitch from 1,1 to 2,1 to 'r'"
}

test "a hole that's badly written is refused" {
  word = each("1", "1,", ",1", "1,1,1", "-1,0", "+1,0", "1.5,0", "a,b", "1;1", "1,{"9".repeat(30)}")
  expect backstitch_complaint("k: 0,0 {word}")
    == "line 4: expected a hole such as 3,2, but found '{word}'"
}

expect parse("k = black\nbackstitch k: 0,0 1,0") fails :on_line(2, :no_grid)
expect parse("k = black\nk\nbackstitch k: 0,0 1,0\n\nk") fails :on_line(4, :empty_line)

test "damaged backstitch is refused, or is on the grid" (position: u8, new_byte: u8?) {
  var input =
    copy "r = red\nk = tan\nbackstitch k: 0,0 2,2 0,1\n..\n.r\nbackstitch r: 0,0 1,0".bytes
  index = Int(position) % input.size
  if new_byte is some(byte) { input[index] = byte } else { input.truncate(index) }
  chart = parse(input.utf8_lossy()) catch _ { return }
  for floss in chart.flosses {
    for segment, _ in floss.backstitches {
      expect segment.right.x <= chart.width and max(segment.left.y, segment.right.y) <= chart.height
    }
  }
}
