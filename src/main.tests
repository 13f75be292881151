// These tests run the real main on a simulated machine.
import server/scenarios { CommandResult, read_file, run_command }
import ./samples { fox }

const readme: Str = embed "../README.md"
const fox_with_whiskers: Str = embed "../charts/fox-whiskers.txt"
const berry = "r = red Berry\ng = green Leaf\n.g.\nrrr\n"
const typo = "r = red\nrx\n"

// Plays the scene on a machine that has just these files, each a name and its contents.
fn with_files(files: [(Str, [u8])], scene: fn()) {
  scenarios.run(main, autostart: false, files: files, scene)
}

// Runs the command on a file that holds this chart. It has to save an SVG just if it succeeds.
fn stitch(text: Str, options: Str = "") -> CommandResult {
  var ran: CommandResult? = none
  with_files([("chart", text)], () => {
    ran = run_command("chart out.svg {options}")
    expect (read_file("out.svg") is not none) == (ran?.exit_code == 0)
  })

  ran else panic("the scene was played")
}

// A run that succeeds, and prints just this table.
fn printed(count: Str) -> CommandResult { CommandResult { stdout: "{count}\n" } }

// A run that finds this mistake in the file named "chart".
fn refusal(message: Str) -> CommandResult {
  CommandResult { exit_code: 1, stderr: "needle: chart: {message}\n" }
}

// ---- The count of crosses ----

test "prints a thread count for each color" with scenarios {
  // 1.5 cm between the tails is enough for one cross, which takes 0.84 cm.
  expect stitch(berry, "--thread 9.5") == printed("""
    Color  Crosses  Threads  To cut    Used
    Berry        3        3  0.29 m  0.27 m
    Leaf         1        1  0.10 m  0.09 m
    Total        4        4  0.39 m  0.36 m
    """)
}

test "shorter tails and finer cloth take fewer threads" with scenarios {
  option = each("--tail 3", "--count 32")
  expect stitch(berry, "--thread 9.5 {option}").stdout.contains("Berry        3        1")
}

test "the total adds up lengths that were each rounded up" with scenarios {
  expect stitch("a = red\nb = blue\nc = tan\nabc\n", "--thread 20.3 --tail 2.1") == printed("""
    Color  Crosses  Threads  To cut    Used
    red          1        1  0.21 m  0.06 m
    blue         1        1  0.21 m  0.06 m
    tan          1        1  0.21 m  0.06 m
    Total        3        3  0.63 m  0.18 m
    """)
}

test "an unused color adds nothing to the total" with scenarios {
  expect stitch("a = red\nu = green\nb = blue\nab\n", "--count 11") == printed("""
    Color  Crosses  Threads  To cut    Used
    red          1        1  0.45 m  0.10 m
    green        0        0  0.00 m  0.00 m
    blue         1        1  0.45 m  0.10 m
    Total        2        2  0.90 m  0.20 m
    """)
}

test "the columns line up after a long name, or one in wide characters" with scenarios {
  text = "r = rgb(255, 0, 0) Berry (DMC 666)\nf = tan きつね色\nrrr\nf..\n"
  expect stitch(text, "--top slash --speed 3 --count 1 --thread 100") == printed("""
    Color            Crosses  Threads  To cut    Used
    Berry (DMC 666)        3        1  1.00 m  0.49 m
    きつね色               1        1  1.00 m  0.20 m
    Total                  4        2  2.00 m  0.69 m
    """)
}

test "empty lines around the grid are skipped, and its blank rows are kept" with scenarios {
  expect stitch("\ntitle: Dots\n\nr = red\n\nr\n.\n.\n.\n.\nr\n\n  \n") == printed("""
    Color  Crosses  Threads  To cut    Used
    red          2        2  0.90 m  0.18 m
    Total        2        2  0.90 m  0.18 m
    """)
}

test "'=' and ':' are good symbols" with scenarios {
  expect stitch("= = red\n: = blue\n:=\n") == printed("""
    Color  Crosses  Threads  To cut    Used
    red          1        1  0.45 m  0.09 m
    blue         1        1  0.45 m  0.09 m
    Total        2        2  0.90 m  0.18 m
    """)
}

// ---- The count of backstitch ----

test "a line of backstitch takes its stitches, and a jump of two behind each" with scenarios {
  text = "k = black\n..........\n\nbackstitch k: 0,1 10,1\n"
  expect stitch(text) == printed("""
    Color  Crosses  Backstitches  Threads  To cut    Used
    black        0            10        1  0.45 m  0.14 m
    Total        0            10        1  0.45 m  0.14 m
    """)
}

test "a short thread is replaced partway along a line" with scenarios {
  text = "k = black\n..........\n\nbackstitch k: 0,1 10,1\n"
  expect stitch(text, "--thread 11") == printed("""
    Color  Crosses  Backstitches  Threads  To cut    Used
    black        0            10        2  0.22 m  0.22 m
    Total        0            10        2  0.22 m  0.22 m
    """)
}

test "a color's row covers its crosses and its backstitch" with scenarios {
  text = "r = red\nk = black\ng = green\nbackstitch k: 0,0 4,2\nr...\n...g\nbackstitch r: 0,0 1,1\n"
  expect stitch(text) == printed("""
    Color  Crosses  Backstitches  Threads  To cut    Used
    red          1             1        2  0.90 m  0.18 m
    black        0             2        1  0.45 m  0.10 m
    green        1             0        1  0.45 m  0.09 m
    Total        2             3        4  1.80 m  0.37 m
    """)
}

test "stitches that are longer than a jump each take a thread" with scenarios {
  text = "k = black\n....\n....\n....\n....\nbackstitch k: 0,4 4,0\n"
  expect stitch(text, "--jump 1") == printed("""
    Color  Crosses  Backstitches  Threads  To cut    Used
    black        0             4        4  1.80 m  0.34 m
    Total        0             4        4  1.80 m  0.34 m
    """)
}

test "an outline is sewn once, though one side is given twice" with scenarios {
  text = "r = red\nk = black\nr\nbackstitch k: 0,0 1,0 1,1 0,1 0,0\nbackstitch k: 1,1 1,0\n"
  expect stitch(text) == printed("""
    Color  Crosses  Backstitches  Threads  To cut    Used
    red          1             0        1  0.45 m  0.09 m
    black        0             4        1  0.45 m  0.10 m
    Total        1             4        2  0.90 m  0.19 m
    """)
}

test "lines that meet take the thread of working each from end to end" with scenarios {
  (chart_end, stitches, used) = each(
    ("......\nbackstitch k: 6,1 6,0\nbackstitch k: 0,0 5,0\nbackstitch k: 4,0 4,3\n", 9, "0.81"),
    ("backstitch k: 1,0 1,2\nbackstitch k: 0,2 6,2\n", 8, "0.70"),
  )

  expect stitch("k = black\n......\n......\n{chart_end}", "--count 1 --thread 100") == printed("""
    Color  Crosses  Backstitches  Threads  To cut    Used
    black        0             {stitches}        1  1.00 m  {used} m
    Total        0             {stitches}        1  1.00 m  {used} m
    """)
}

test "a line that's joined in the middle is finished by another thread" with scenarios {
  lines = "backstitch k: 5,0 5,1\nbackstitch k: 12,0 12,1\nbackstitch k: 0,2 10,2\n"
  expect stitch("k = black\n............\n............\n{lines}") == printed("""
    Color  Crosses  Backstitches  Threads  To cut    Used
    black        0            12        3  1.35 m  0.31 m
    Total        0            12        3  1.35 m  0.31 m
    """)
}

test "a chain of lines takes the thread of one line" with scenarios {
  lines = "backstitch k: 3,0 2,0\nbackstitch k: 2,0 1,0\nbackstitch k: 1,0 0,0\n"
  expect stitch("k = black\n...\n{lines}", "--count 1 --thread 100") == printed("""
    Color  Crosses  Backstitches  Threads  To cut    Used
    black        0             3        1  1.00 m  0.29 m
    Total        0             3        1  1.00 m  0.29 m
    """)
}

// ---- The count with leftovers ----

test "lone crosses share a thread only if leftovers are asked for" with scenarios {
  (options, figures) = each(("--reuse 15", "2  0.90 m"), ("", "6  2.70 m"))
  expect stitch("r = red\nr....r....r....r....r....r\n", options) == printed("""
    Color  Crosses  Threads  To cut    Used
    red          6        {figures}  0.54 m
    Total        6        {figures}  0.54 m
    """)
}

test "a leftover is used only if it's as long as --reuse, to the millimeter" with scenarios {
  (reuse, figures) = each(("27.2", "1  0.45 m"), ("27.3", "2  0.90 m"), ("50", "3  1.35 m"))
  expect stitch("r = red\nr....r....r\n", "--reuse {reuse}") == printed("""
    Color  Crosses  Threads  To cut    Used
    red          3        {figures}  0.27 m
    Total        3        {figures}  0.27 m
    """)
}

test "a leftover that's as long as --reuse isn't used if its tails leave no room" with scenarios {
  expect stitch("r = red\nr....r....r\n", "--tail 7.5 --reuse 10") == printed("""
    Color  Crosses  Threads  To cut    Used
    red          3        2  0.90 m  0.48 m
    Total        3        2  0.90 m  0.48 m
    """)
}

test "each color and kind of stitch begins on a newly cut thread" with scenarios {
  text = "r = red\nk = black\nrk........\nbackstitch r: 0,0 1,0\nbackstitch r: 9,0 10,0\n"
  expect stitch(text, "--reuse 15") == printed("""
    Color  Crosses  Backstitches  Threads  To cut    Used
    red          1             2        2  0.90 m  0.26 m
    black        1             0        1  0.45 m  0.09 m
    Total        2             2        3  1.35 m  0.35 m
    """)
}

test "backstitch uses leftovers, measured by the thread, tail and cloth given" with scenarios {
  text = "k = black\n....\n....\n....\n....\nbackstitch k: 0,4 4,0\n"
  options = "--jump 1 --thread 30 --tail 2.5 --count 11 --reuse 15"
  expect stitch(text, options) == printed("""
    Color  Crosses  Backstitches  Threads  To cut    Used
    black        0             4        2  0.60 m  0.22 m
    Total        0             4        2  0.60 m  0.22 m
    """)
}

// ---- The samples in README.md ----

test "the fox's thread count is the one in README.md" with scenarios {
  count = stitch(fox, "--thread 45 --jump 3").stdout
  expect readme.contains("```text\n{count}```")
}

test "the fox's total is what its column adds to" with scenarios {
  expect stitch(fox).stdout.ends_with("Total           568       32  14.40 m  8.57 m\n")
}

test "the thread count of the fox with whiskers is the one in README.md" with scenarios {
  count = stitch(fox_with_whiskers, each("", "--reuse 15")).stdout
  expect count.contains("Backstitches") and readme.contains("```text\n{count}```")
}

test "--reuse costs Fox orange the thread that README.md warns of" with scenarios {
  (reuse, threads) = each(("", 14), ("--reuse 15", 15))
  expect stitch(fox_with_whiskers, "--thread 30 --count 16 {reuse}").stdout
    .contains("Fox orange      293             0       {threads} ")
}

// ---- Mistakes in the chart ----

test "says what's wrong with a chart" with scenarios {
  with_files([("typo", typo)], () => {
    expect run_command("typo out.svg") == CommandResult {
      exit_code: 1,
      stderr: "needle: typo: line 2: 'x' isn't in the key above this row\n",
    }

    expect run_command("lost out.svg")
      == CommandResult { exit_code: 2, stderr: "needle: \"lost\": no such file or folder\n" }
  })
}

test "two motifs with an empty line between them aren't stitched as one block" with scenarios {
  message = "this line is empty, but it's between two rows. A blank row is written with '.'"
  expect stitch("r = red\nrr\n\nrr\n") == refusal("line 3: {message}")
  expect stitch("r = red\r\n\r\nrr\r\n  \r\n\r\nrr\r\n") == refusal("line 4: {message}")
}

test "a slope that's drawn with spaces is refused at its second row" with scenarios {
  expect stitch("r = red\n  r\n r \nr  \n")
    == refusal("line 3: this row's indent isn't the first's. A blank square is '.'")
}

test "a slip in the key gets a hint" with scenarios {
  hint = "A line of the key is written as 'SYMBOL = COLOR'"
  expect stitch("r=red\nrr\n") == refusal("line 1: 'r' isn't in the key above this row. {hint}")
}

test "a slip in the title gets a hint" with scenarios {
  title = each("title:Fox", "Title: Fox", "title:", "Title:Fox=Kit")
  hint = "A title is written as 'title: NAME'"
  expect stitch("{title}\nr = red\nrr\n")
    == refusal("line 1: '{title[..1]}' isn't in the key above this row. {hint}")
}

test "a second title is refused with its line's number" with scenarios {
  expect stitch("title: Winter fox\nr = red\ntitle: {each("Sitting", "Winter")} fox\nr\n")
    == refusal("line 3: the chart already has a title")
}

test "a mistake in backstitch is reported with its line's number" with scenarios {
  expect stitch("r = red\nk = black\nrrr\nbackstitch k: 0,0 3,0\nbackstitch r: 2,0 1,0\n")
    == refusal("line 5: an earlier line gave the stitch from 1,0 to 2,0 to 'k'")
  expect stitch("r = red\nbackstitch r: 0,0 2,1\nbackstitch r: 0,0 1,2\nrr\n")
    == refusal("line 3: hole 1,2 is off the grid, whose holes go from 0,0 to 2,1")
}

test "a mistake in a row is reported ahead of an earlier hole that's off the grid" with scenarios {
  expect stitch("k = black\nbackstitch k: 0,0 9,9\nk\nx\n")
    == refusal("line 4: 'x' isn't in the key above this row")
}

// ---- Mistakes in the options ----

test "refuses limits that nothing can be stitched within" with scenarios {
  short = stitch(berry, "--thread 8.8")
  expect short.exit_code == 2 and short.stderr.contains("--thread is too short")
  for option in ["--jump 0", "--count 0", "--tail=-1", "--top upright"] {
    expect stitch(berry, option).exit_code == 2
  }
}

test "refuses a thread that's too short for the longest backstitch" with scenarios {
  // The stitch takes 13.6 mm.
  text = "k = black\nk......\nbackstitch k: 0,0 7,1\n"
  short = stitch(text, "--thread 9.3")
  expect short.exit_code == 2 and short.stdout == ""
  expect short.stderr.contains("--thread is too short for the longest backstitch and two tails")
  expect stitch(text, "--thread 9.4").exit_code == 0
}

test "a thread has to be long enough for a cross, even with only backstitch" with scenarios {
  short = stitch("k = black\n.\nbackstitch k: 0,0 1,0\n", "--thread 8.8")
  expect short.exit_code == 2
  expect short.stderr.contains("--thread is too short for one cross and two tails")
}

test "--reuse is written like --tail, and is in --help" with scenarios {
  for length in ["plenty", "-1", "1.25"] {
    refused = stitch("r = red\nr....r....r\n", "--reuse={length}")
    expect refused.exit_code == 2 and refused.stdout == "" and refused.stderr.contains("--reuse")
  }

  with_files([], () => { expect run_command("--help").stdout.contains("--reuse CM") })
}

// ---- Saving ----

test "saves the picture, but never over the chart or for a bad chart" with scenarios {
  with_files([("berry", berry), ("typo", typo)], () => {
    expect run_command("typo out.svg").exit_code == 1 and read_file("out.svg") is none
    expect run_command("berry ./berry").exit_code == 2 and read_file("berry") == berry
    expect run_command("berry lost/out.svg").exit_code == 3
    expect run_command("berry out.svg").exit_code == 0
    expect read_file("out.svg") is some(svg)
      and svg.starts_with("<svg")
      and svg.ends_with("</svg>\n")
  })
}

test "a chart that's named .svg isn't saved over, and that's said first" with scenarios {
  text = each("r = red\nr\n", "r = red\nx\n")
  with_files([("chart.svg", text)], () => {
    ran = run_command("chart.svg chart.svg")
    expect ran.exit_code == 2 and ran.stdout == "" and ran.stderr.contains("same file")
    expect read_file("chart.svg") == text
  })
}

test "naming two charts doesn't lose the second" with scenarios {
  count = """
    Color  Crosses  Threads  To cut    Used
    green        1        1  0.45 m  0.09 m
    Total        1        1  0.45 m  0.09 m
    """
  with_files([("a.txt", "r = red\nr\n"), ("b.txt", "g = green\ng\n")], () => {
    expect run_command("a.txt b.txt") == CommandResult {
      exit_code: 2,
      stderr: "needle: b.txt already has something in it, and only .svg files are replaced\n",
    }

    expect read_file("b.txt") == "g = green\ng\n"
    expect run_command("b.txt b.svg") == printed(count)
  })
}

test "an old video or an empty file is replaced" with scenarios {
  count = """
    Color  Crosses  Threads  To cut    Used
    red          1        1  0.45 m  0.09 m
    Total        1        1  0.45 m  0.09 m
    """
  (name, contents) = each(("OLD.SVG", "last week's video\n"), ("empty.tmp", ""))
  with_files([("chart", "r = red\nr\n"), (name, contents)], () => {
    expect run_command("chart {name}") == printed(count)
    expect read_file(name) is some(svg) and svg.starts_with("<svg")
  })
}

test "a file with something in it is replaced just if its name ends in .svg" with scenarios {
  (name, is_svg) = each(
    ("a.svg", true),
    ("a.sVg", true),
    ("a.txt.SVG", true),
    (".svg", true),
    ("svg", false),
    ("asvg", false),
    ("a.svgz", false),
    ("a.svg.", false),
    ("a.svg.txt", false),
  )

  contents = each("", "\n", berry, "<svg></svg>\n")
  with_files([("berry", berry), (name, contents)], () => {
    ran = run_command("berry {name}")
    if is_svg or contents.is_empty() {
      expect ran.exit_code == 0 and read_file(name) != contents
    } else {
      expect ran.exit_code == 2 and ran.stdout == "" and ran.stderr.contains(name)
      expect read_file(name) == contents
    }
  })
}

test "a mistake in the chart is reported ahead of a file that won't be replaced" with scenarios {
  with_files([("chart", "r = red\nrr\nr\n"), ("notes.txt", "Order more floss\n")], () => {
    expect run_command("chart notes.txt")
      == refusal("line 3: this row is 1 wide, but the first is 2")
    expect read_file("notes.txt") == "Order more floss\n"
  })
}

test "a folder that isn't there is named, and no count is printed" with scenarios {
  with_files([("chart", "r = red\nr\n")], () => {
    ran = run_command("chart lost/out.svg")
    expect ran.exit_code == 3 and ran.stdout == "" and ran.stderr.contains("lost")
  })
}
