import ./samples { plan_of }
import ./supplies { Centimeters }

fn picture_of(text: Str, reuse: Centimeters? = none) -> Text {
  svg(plan_of(text, reuse: reuse), 10)
}

test "the front has both diagonals, the top one last, and the back has the jump between them" {
  (front, some(back)) = picture_of("r = #0a0b0c\n.r").cut_text(`id="back"`) else panic("no back")
  (_, some(after_bottom)) = front.cut_text("matrix(1 0 0 -1 100 100)") else panic("no bottom")
  expect after_bottom.contains("matrix(-1 0 0 -1 200 100)")
  expect front.count("#diagonal") == 2 and front.count(`class="jump"`) == 0
  expect back.count("#diagonal") == 0 and back.count(`class="jump"`) == 1
  expect back.contains("M200 0Q222 50 200 100") and back.count(`class="tail"`) == 2
  expect front.contains("stroke=\"#0a0b0c\"") and back.contains("stroke=\"#0a0b0c\"")
}

test "only the back is mirrored" {
  (front, some(back)) = picture_of("r = red\nr").cut_text(`id="back"`) else panic("no back")
  expect not front.contains("scale(-") and back.contains("scale(-")
}

test "a title or a name can't become markup" {
  picture = picture_of("title: <script>\nr = red R&B <b>\nr")
  expect picture.contains("&lt;script&gt;") and picture.contains("R&amp;B &lt;b&gt;")
  expect not picture.contains("<script") and not picture.contains("<b>")
}

test "each stroke is drawn in its own beat" {
  (front, some(back)) = picture_of("r = red\nr").cut_text(`id="back"`) else panic("no back")
  for start in [1250, 1750] {
    expect front.contains("values='1;0' begin='{start}ms' dur='250ms'")
  }

  for start in [1000, 1500, 2000] {
    expect back.contains("values='1;0' begin='{start}ms' dur='250ms'")
  }
}

test "the needle goes from hole to hole on both sides, as the thread gets shorter" {
  picture = picture_of("r = red\nr")
  expect picture.count("values='0 100;0 100;100 0;100 100;0 0;0 0' begin='1000ms' dur='1250ms'")
    == 2

  // 450 mm, less a tail of 40, then 4, 6 and 9 in all for the cross, and then the other tail.
  expect picture.contains(
    "values='610.0;555.8;550.4;547.6;543.6;489.4' begin='1000ms' dur='1250ms'"
  )
  expect picture.contains("red, thread 1 of 1")
    and picture.contains("Finished: 1 cross from 1 thread")
}

// Returns the font size of the first text element that says this.
fn font_size_of(words: Str, picture: Str) -> F64 {
  content: Html = ">{words}</text>"
  (before, some(_)) = picture.cut_text(content.xml()) else panic("the picture doesn't say that")
  attribute = before.split_text(`font-size="`).last() else panic("it has no font size")
  attribute.cut('"').0.to_float() else panic("a font size is a number")
}

test "a name in capitals isn't printed over its thread count" {
  // Chromium measures the name as 9.556 ems in Liberation Serif. It starts at 44, and the "1"
  // at 239.
  picture = picture_of("r = tan WARM BROWN MED\nr")
  expect 44.0 + 9.556 * font_size_of("WARM BROWN MED", picture) < 239.0
}

// Chromium's widths for Liberation Serif, in thousandths of an em. Any font gives Japanese a whole
// em.
const glyphs: List<(Text, Int)> = [
  (",.", 250),
  ("/:ijlt", 278),
  ("!()-Ifr", 333),
  ("Js", 389),
  ("?acez", 444),
  ("#0123456789bdghknopquvxy", 500),
  ("FPS", 556),
  ("+<>", 564),
  ("ELTZ", 611),
  ("BCR", 667),
  ("ADGHKNOQUVXYw", 722),
  ("&m", 778),
  ("%", 833),
  ("M", 889),
  ("@", 921),
  ("W", 944),
  ("きつね色", 1000),
]

fn drawn_width(words: Str, picture: Str) -> F64 {
  thousandths = words.char_list().sum(symbol => {
    // A space.
    glyphs.first_where(glyph => glyph.0.char_list().has(symbol)).map(glyph => glyph.1) else 250
  })

  font_size_of(words, picture) * F64(thousandths) / 1000.0
}

// Uses the words in a title and a name, on a chart whose crosses each need their own thread.
fn expect_words_fit(words: Str, threads: Int) {
  picture = picture_of("title: {words}\nr = red {words}\n{"r......".repeat(threads)}")
  expect 40.0 + drawn_width(words, picture) < 1600.0
  expect 44.0 + drawn_width("{words}, thread 1 of {threads}", picture) < F64(back_left)

  (_, some(key_on)) = picture.cut_text(`id="key"`) else panic("there's a key")
  expect 44.0 + drawn_width("{words}", key_on) + drawn_width("{threads}", key_on) < 250.0
}

type Repeats = Int where 1 <= it <= 30

test "a title, a name and a caption keep clear of what's beside them" (runs: [(u8, Repeats); 3]) {
  symbols = glyphs.flat_map(glyph => glyph.0.char_list())
  expect_words_fit(
    runs.map(((pick, repeats)) => "{symbols[Int(pick) % symbols.size]}".repeat(repeats)).join(" "),
    1,
  )
}

test "a long thread count leaves less room for its name" {
  expect_words_fit("色".repeat(20), each(10, 100, 1000))
}

test "a backstitch is drawn over the crosses, from where the needle comes up" {
  picture = picture_of("k = black Bark\nr = red\nkr\nbackstitch k: 0,0 2,1")
  (front, some(back)) = picture.cut_text(`id="back"`) else panic("no back")
  (below, some(above)) = front.cut_text("M200 100L0 0") else panic("no backstitch")
  expect below.count("#diagonal") == 4 and above.count("#diagonal") == 0
  expect front.count(`class="backstitch"`) == 1 and back.count(`class="backstitch"`) == 0
  expect picture.contains("Bark, thread 1 of 2")
    and picture.contains("Bark backstitch, thread 2 of 2")
    and picture.contains("Finished: 2 crosses and 1 backstitch from 3 threads")
}

test "a chart with only backstitch is drawn" {
  expect picture_of("k = black\n..\nbackstitch k: 0,0 2,0")
    .contains("Finished: 0 crosses and 2 backstitches from 1 thread")
}

test "a leftover is the rest of its thread, and isn't counted in the key or the closing words" {
  lines = "backstitch k: 0,0 1,0\nbackstitch k: 9,0 10,0"
  picture = picture_of("k = black Bark\nk....k....k\n{lines}", reuse: 30)
  expect picture.count(">Bark, thread 1 of 3<") == 1
  expect picture.count(">Bark, rest of thread 1 of 3<") == 1
  expect picture.count(">Bark, thread 2 of 3<") == 1
  expect picture.count(">Bark backstitch, thread 3 of 3<") == 1
  expect picture.count(">Bark backstitch, rest of thread 3 of 3<") == 1
  expect picture.contains(`text-anchor="end">3</text>`)
  expect picture.contains("Finished: 3 crosses and 2 backstitches from 3 threads")
}

test "a leftover's gauge begins at its length, on the scale of a whole thread" {
  // The first thread ends at 361 mm of 450.
  picture = picture_of("r = red\nr....r", reuse: 15)
  expect picture.contains("values='610.0;555.8;550.4;547.6;543.6;489.4'")
  expect picture.contains("values='489.4;435.1;429.7;427.0;422.9;368.7'")
}
