test "reads the title, the key and the grid" {
  chart = parse("title: Berry\n\nr = #ff0000 Bright red\ng = green\n\n.g.\nrr.\n")
  expect (chart.title, chart.width, chart.height) == ("Berry", 3, 2)
  expect chart.flosses.map(floss => floss.name) == ["Bright red", "green"]
  expect chart.flosses[0].color == colors.rgb(255, 0, 0)
  expect chart.flosses[0].crosses == Set.of([Square { x: 0, y: 1 }, Square { x: 1, y: 1 }])
  expect chart.flosses[1].crosses == Set.of([Square { x: 1, y: 0 }])
}

test "any one character can be a symbol, in a file from Windows too" {
  chart = parse("\u{feff}♥ = red\r\n= = blue\r\n# = tan\r\n♥=#♥ \r\n")
  expect chart.width == 4
  expect chart.flosses.map(floss => floss.crosses.size) == [2, 1, 1]
}

expect parse("ab = red") fails :on_line(1, :bad_symbol)
expect parse(". = red") fails :on_line(1, :bad_symbol)
expect parse("a = red\na = blue") fails :on_line(2, :repeated_symbol('a'))
expect parse("a = foxy") fails :on_line(1, :bad_color("foxy"))
expect parse("a = #ff000080") fails :on_line(1, :bad_color("#ff000080"))
expect parse("a = red\n\nab") fails :on_line(3, :unknown_symbol('b'))
expect parse("a = red\naa\na") fails :on_line(3, :uneven_row(1, 2))
expect parse("a = red\n..") fails :no_crosses
expect parse("") fails :no_crosses

test "refuses a row that's too wide" {
  expect parse(".".repeat(max_side + 1)) fails :on_line(1, :too_large)
}

test "a damaged chart is read or refused, and never panics" (position: u8, new_byte: u8?) {
  var input = copy "title: T\nr = #ff0000 Red\ng = green\n\n.g.\nrr.\n".bytes
  index = Int(position) % input.size
  if new_byte is some(byte) { input[index] = byte } else { input.truncate(index) }
  chart = parse(input.utf8_lossy()) catch _ { return }
  for floss in chart.flosses {
    expect floss.crosses.all(square => square.x < chart.width and square.y < chart.height)
  }
}
