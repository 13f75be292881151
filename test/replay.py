#!/usr/bin/env python3
"""Runs the built program, and checks the spec's rules on nothing but its SVG and its table."""
import math
import os
import random
import re
import subprocess
import xml.etree.ElementTree as xml
from collections import Counter
from dataclasses import dataclass
from fractions import Fraction

SVG = "{http://www.w3.org/2000/svg}"

# The key isn't in the order of its symbols, and no chart here uses "u".
COLORS = {"b": "#33241f", "u": "#0000ff", "a": "#e8762c", "c": "#fffaf0"}


@dataclass
class Options:
    """The defaults are README.md's."""

    thread: float = 45
    jump: int = 3
    tail: float = 4
    reuse: float = math.inf
    count: int = 14
    top: str = "backslash"
    speed: int = 8

    def __post_init__(self):
        self.thread_mm, self.tail_mm = round(10 * self.thread), round(10 * self.tail)


def numbers(text):
    return [float(word) for word in re.findall(r"-?[\d.]+", text)]


def texts(group):
    return [text.text for text in group.iter(SVG + "text")]


class Thread:
    """The parts of the picture that show one thread, and what its stitches say about it."""

    def __init__(self, front, back, front_needle, back_needle, status, options):
        self.front, self.back, self.status = front, back, status
        self.needles = [front_needle, back_needle]
        self.color = front.get("stroke")
        self.diagonals, self.behind = front.findall(SVG + "use"), back.findall(SVG + "g")
        self.backstitches = front.findall(SVG + "g")
        self.stitches = self.diagonals + self.backstitches
        assert bool(self.diagonals) != bool(self.backstitches), "a thread sews one kind of stitch"

        self.holes = []
        for diagonal in self.diagonals:
            dx, _, _, dy, x, y = numbers(diagonal.get("transform"))
            assert abs(dx) == abs(dy) == 1
            self.holes += [(x, y), (x + 100 * dx, y + 100 * dy)]
        for backstitch in self.backstitches:
            assert re.fullmatch(r"M\d+ \d+L\d+ \d+", backstitch[0].get("d"))
            self.holes += path_ends(backstitch[0])

        # The millimeters of each stitch and jump in turn, rounded up to a thousandth of a square.
        self.lengths = []
        for index, (start, end) in enumerate(zip(self.holes, self.holes[1:])):
            squared = int(10 * (end[0] - start[0])) ** 2 + int(10 * (end[1] - start[1])) ** 2
            assert squared > 0, "the needle came up through the hole that it just went down"
            thousandths = math.isqrt(squared - 1) + 1 + (400 if index % 2 == 0 else 0)
            self.lengths.append(Fraction(thousandths * 254, 10_000 * options.count))


def read_threads(root, options):
    layers = [
        root.findall(f".//*[@id='{side}']//*[@class='{kind}']")
        for kind in ("thread", "needle")
        for side in ("front", "back")
    ]
    layers.append(root.findall("*[@class='status']"))
    assert len({len(layer) for layer in layers}) == 1
    return [Thread(*parts, options) for parts in zip(*layers)]


def follow_leftovers(threads, options):
    """Works out from the stitches alone which threads are newly cut, and what each starts with."""
    one_cross = Fraction((2 * 1815 + 1000) * 254, 10_000 * options.count)
    left, last_kind = 0, None
    for thread in threads:
        kind = (thread.color, bool(thread.backstitches))
        needed = 2 * options.tail_mm + (thread.lengths[0] if thread.backstitches else one_cross)
        thread.is_leftover = kind == last_kind and left / 10 >= options.reuse and left >= needed
        thread.start_mm = left if thread.is_leftover else options.thread_mm
        left, last_kind = math.floor(thread.start_mm - sum(thread.lengths) - 2 * options.tail_mm), kind


def count_cut(threads):
    return sum(not thread.is_leftover for thread in threads)


def check_route(threads, options):
    for before, after in zip(threads, threads[1:]):
        assert after.holes[0] != before.holes[-1], "a thread came up where the last one went down"

    for thread in threads:
        holes = thread.holes
        assert thread.back.get("stroke") == thread.color
        assert len(thread.behind) == len(thread.stitches) + 1
        for down, up, strand in zip(holes[1::2], holes[2::2], thread.behind[1:]):
            path = numbers(strand[0].get("d"))
            assert (tuple(path[:2]), tuple(path[-2:])) == (down, up)
            assert 0 < math.dist(down, up) <= 100 * options.jump

        for needle in thread.needles:
            stops = needle.find(SVG + "animateTransform").get("values").split(";")
            assert [tuple(numbers(stop)) for stop in stops] == [holes[0], *holes, holes[-1]]

        assert sum(thread.lengths) + 2 * options.tail_mm <= thread.start_mm

    # All the crosses come first, and each kind of stitch is in the key's order.
    order = [(bool(thread.backstitches), list(COLORS.values()).index(thread.color)) for thread in threads]
    assert order == sorted(order)


def check_crosses(threads, rows, options):
    cloth = {}
    for thread in [thread for thread in threads if thread.diagonals]:
        holes, laid = thread.holes, {}
        for up, down in zip(holes[0::2], holes[1::2]):
            square = (min(up[0], down[0]) / 100, min(up[1], down[1]) / 100)
            slant = "backslash" if up[0] - down[0] == up[1] - down[1] else "slash"
            laid.setdefault(square, []).append((thread.color, slant))

        # A thread finishes what it starts, and no other thread goes over it.
        assert laid and cloth.keys().isdisjoint(laid)
        cloth.update(laid)

    bottom = "slash" if options.top == "backslash" else "backslash"
    assert cloth == {
        (x, y): [(COLORS[symbol], bottom), (COLORS[symbol], options.top)]
        for y, row in enumerate(rows)
        for x, symbol in enumerate(row)
        if symbol != "."
    }


def stitches_along(holes):
    """Returns the stitches of a line in the chart, each as its two ends in the drawing."""
    stitches = set()
    for (x, y), (end_x, end_y) in zip(holes, holes[1:]):
        steps = max(abs(end_x - x), abs(end_y - y))
        points = [(x + Fraction(i * (end_x - x), steps), y + Fraction(i * (end_y - y), steps)) for i in range(steps + 1)]
        passed = [(int(100 * x), int(100 * y)) for x, y in points if x.denominator == y.denominator == 1]
        stitches.update(map(frozenset, zip(passed, passed[1:])))
    return stitches


def check_backstitch(threads, lines):
    sewn = Counter(
        (thread.color, frozenset(ends))
        for thread in threads
        if thread.backstitches
        for ends in zip(thread.holes[0::2], thread.holes[1::2])
    )
    assert sewn == {(COLORS[symbol], ends): 1 for symbol, holes in lines for ends in stitches_along(holes)}


def on_page(element, point, parents):
    """Returns where a point in the element's coordinates is on the page."""
    x, y = point
    while element is not None:
        for name, arguments in reversed(re.findall(r"(\w+)\((.*?)\)", element.get("transform", ""))):
            first, last = numbers(arguments)[0], numbers(arguments)[-1]
            x, y = {"translate": (x + first, y + last), "scale": (x * first, y * last)}[name]
        element = parents.get(element)
    return x, y


def check_layout(root, threads, rows):
    """The front is as the chart is, and the back is beside it, turned over left to right."""
    parents = {child: parent for parent in root.iter() for child in parent}
    width, height = len(rows[0]), len(rows)
    corners = {}
    edge = 0
    for side, label in [("front", "Front"), ("back", "Back, turned over left to right")]:
        group = root.find(f".//*[@id='{side}']")
        assert texts(parents[group]) == [label]
        corners[side] = [on_page(group, hole, parents) for hole in [(0, 0), (100 * width, 100 * height)]]

        # Each thread and needle is drawn in its side's own coordinates.
        for thread in threads:
            needle = thread.needles[side == "back"]
            for part in [getattr(thread, side), needle]:
                assert on_page(part, (100 * width, 100 * height), parents) == corners[side][1]

            # The needle is the same size on any chart.
            [shape] = needle.findall(SVG + "use[@href='#needle']")
            ends = [on_page(shape, point, parents) for point in [(0, 0), (0, 1)]]
            assert math.isclose(math.dist(*ends), 1)

        # The whole chart is on the cloth, which is on the page and clear of the other side.
        cloth = group.find(SVG + "rect")
        x, y, across, down = (float(cloth.get(name)) for name in ("x", "y", "width", "height"))
        assert x < 0 and y < 0 and 100 * width < x + across and 100 * height < y + down
        xs, ys = zip(*(on_page(group, point, parents) for point in [(x, y), (x + across, y + down)]))
        assert edge < min(xs) and 0 < min(ys) and max(ys) < 900
        edge = max(xs)

    assert root.get("viewBox") == "0 0 1600 900"
    assert [shape.get("id") for shape in root.find(SVG + "defs")] == ["weave", "diagonal", "needle"]

    # The key is beside the back, with each row clear of the one above.
    above = 0
    for row in root.findall(f"*[@id='key']/{SVG}g"):
        x, y = on_page(row, (0, 0), parents)
        assert edge < x < 1600 and above + float(row[-1].get("font-size")) <= y < 900
        above = y

    (left, top), (right, bottom) = corners["front"]
    assert left < right and top < bottom
    assert math.isclose((right - left) / width, (bottom - top) / height)
    (back_right, back_top), (back_left, back_bottom) = corners["back"]
    assert (back_top, back_bottom) == (top, bottom)
    assert math.isclose(back_right - back_left, right - left)


def check_tints(root, rows):
    tints = root.findall(f".//*[@id='front']/{SVG}g/{SVG}path")
    assert [tint.get("fill") for tint in tints] == list(COLORS.values())
    assert not root.findall(f".//*[@id='back']/{SVG}g/{SVG}path")
    for tint, symbol in zip(tints, COLORS):
        assert tint.get("transform") is None and 0 < float(tint.get("opacity")) < 1
        assert sorted(tint.get("d").split("M")[1:]) == sorted(
            f"{100 * x} {100 * y}h100v100h-100z"
            for y, row in enumerate(rows)
            for x in range(len(row))
            if row[x] == symbol
        )


def path_ends(path):
    """Returns where the last stretch of a path, which has no H, V or Z, starts and ends."""
    at = start = (0, 0)
    for command, arguments in re.findall(r"([a-zA-Z])([^a-zA-Z]*)", path.get("d")):
        x, y = numbers(arguments)[-2:]
        at = (x, y) if command.isupper() else (at[0] + x, at[1] + y)
        if command in "Mm":
            start = at
    return start, at


def check_strands(root, threads):
    """Each stroke is drawn the way that the needle goes, and the tails are at a thread's ends."""
    for path in root.find(".//*[@id='diagonal']"):
        start, end = path_ends(path)
        assert all(0 <= each < 25 for each in start) and all(75 < each <= 100 for each in end)

    # A backstitch's outline shows around its floss, and is thinner than a diagonal's floss.
    diagonal_width = float(root.find(".//*[@id='diagonal']")[1].get("stroke-width"))
    floss_width = float(root.find(f".//*[@id='front']/{SVG}g").get("stroke-width"))
    for thread in threads:
        for outline, *_ in thread.backstitches:
            assert floss_width < float(outline.get("stroke-width")) < diagonal_width
            assert outline.get("stroke") == "#5c4a33"

        assert all(diagonal.get("href") == "#diagonal" for diagonal in thread.diagonals)
        first, *jumps, last = thread.behind
        assert [each.get("class") for each in thread.behind] == ["tail", *["jump"] * len(jumps), "tail"]
        assert path_ends(first[0])[1] == thread.holes[0] and path_ends(last[0])[0] == thread.holes[-1]
        for strand in thread.behind + thread.backstitches:
            outline, floss = strand.findall(SVG + "path")
            assert floss.get("d") == outline.get("d") and floss.get("stroke") is None


def microseconds(clock):
    assert clock.endswith("ms")
    return round(1000 * float(clock[:-2]))


def span(element, attribute, **expected):
    """Returns when the element's one animation of the attribute starts and ends."""
    [animation] = [child for child in element if child.get("attributeName") == attribute]
    assert {name: animation.get(name) for name in expected} == expected
    start = microseconds(animation.get("begin"))
    return start, start + microseconds(animation.get("dur"))


def shown(element):
    assert element.get("display") == "none"
    return span(element, "display", to="inline", fill=None)


def hidden(element):
    assert element.get("display") is None  # A viewer that doesn't animate shows it.
    return span(element, "display", to="none", fill=None)


def check_timing(root, threads, options):
    """One thing happens at a time, at the speed that was asked for, and nothing shows early."""
    # A stroke is one long dash, which its offset slides into view.
    for side in ("front", "back"):
        assert root.find(f".//*[@id='{side}']/*[@stroke-dasharray='1 2']/*[@class='thread']") is not None
    for path in root.findall(".//*[@id='diagonal']/*") + root.findall(f".//*[@class='thread']//{SVG}path"):
        assert path.get("pathLength") == "1"

    now = 1_000_000
    for index, thread in enumerate(threads):
        # A stitch and the jump after it take a beat each. The first thread of each kind is slow.
        teaches = index == 0 or (thread.backstitches and threads[index - 1].diagonals)
        beat = 500_000 // (min(options.speed, 2) if teaches else options.speed)
        start = now
        pairs = zip(thread.stitches, thread.behind[1:])
        for stroke in [thread.behind[0]] + [each for pair in pairs for each in pair]:
            assert span(stroke, "stroke-dashoffset", values="1;0", fill="freeze") == (now, now + beat)
            now += beat

        sewing, whole = (start, now), shown(thread.status)
        assert whole[0] == start and whole[1] > now
        for side in (thread.front, thread.back):
            assert hidden(side) == (0, start)
            assert span(side, "stroke-dashoffset", to="1.1", fill=None) == whole

        # The first beat is on the back, and a needle is faint while it's behind the cloth.
        for needle, opacities in zip(thread.needles, ["0.45;1", "1;0.45"]):
            assert shown(needle) == whole
            assert span(needle, "transform", type="translate", fill="freeze") == sewing
            cycle = span(needle, "opacity", values=opacities, calcMode="discrete")
            assert cycle == (start, start + 2 * beat)
            assert microseconds(needle.find(SVG + "animate").get("repeatDur")) == now - start

        *_, fasten_off = thread.status.iter(SVG + "text")
        *_, bar = thread.status.iter(SVG + "rect")
        assert span(bar, "width", fill="freeze") == sewing and shown(fasten_off) == (now, whole[1])
        now = whole[1]

    assert hidden(root[-1]) == (0, now)


def check_table(table, threads, rows, lines, options):
    def centimeters(millimeters):
        return math.ceil(Fraction(millimeters, 10))

    def figures(symbol):
        crosses = sum(row.count(symbol) for row in rows)
        starts = [thread for thread in threads if thread.color == COLORS[symbol]]
        cut = count_cut(starts)
        used = sum(sum(thread.lengths) + 2 * options.tail_mm for thread in starts)
        backstitches = sum(len(thread.backstitches) for thread in starts)
        stitches = [crosses, backstitches] if lines else [crosses]
        return [*stitches, cut, centimeters(cut * options.thread_mm), centimeters(used)]

    def line(name, *row):
        return [name, *map(str, row[:-2]), *("{}.{:02} m".format(*divmod(cm, 100)) for cm in row[-2:])]

    colors = {symbol: figures(symbol) for symbol in COLORS}
    assert [re.split("  +", each) for each in table.splitlines()] == [
        ["Color", "Crosses", *(["Backstitches"] if lines else []), "Threads", "To cut", "Used"],
        *(line(f"Floss {symbol}", *colors[symbol]) for symbol in COLORS),
        line("Total", *map(sum, zip(*colors.values()))),
    ]


def check_key_and_captions(root, threads, options):
    key = root.find("*[@id='key']")
    assert texts(key)[0] == f"Threads of {options.thread} cm"
    assert len(key.findall(SVG + "g")) == len(COLORS)
    for row, (symbol, color) in zip(key.findall(SVG + "g"), COLORS.items()):
        starts = [thread for thread in threads if thread.color == color]
        cut, number = count_cut(starts), 0
        assert row.find(SVG + "circle").get("fill") == color
        assert texts(row) == [f"Floss {symbol}", str(cut)]
        for thread in starts:
            number += not thread.is_leftover
            kind = " backstitch" if thread.backstitches else ""
            rest = "rest of " if thread.is_leftover else ""
            caption = f"Floss {symbol}{kind}, {rest}thread {number} of {cut}"
            assert texts(thread.status) == [caption, "Thread left", "Fasten off"]

    crosses = sum(len(thread.diagonals) for thread in threads) // 2
    backstitches = sum(len(thread.backstitches) for thread in threads)
    assert texts(root)[0] == root.find(SVG + "title").text == "R&B <sampler>"
    assert texts(root)[-1] == "Finished: {}{} from {}".format(
        "1 cross" if crosses == 1 else f"{crosses:,} crosses",
        {0: "", 1: " and 1 backstitch"}.get(backstitches, f" and {backstitches:,} backstitches"),
        "1 thread" if count_cut(threads) == 1 else f"{count_cut(threads):,} threads",
    )


def check_gauge(thread, options):
    left = [thread.start_mm]
    for length in [options.tail_mm, *thread.lengths, options.tail_mm]:
        left.append(left[-1] - length)

    track, bar = thread.status.iter(SVG + "rect")
    assert bar.get("fill") == thread.color
    widths = numbers(bar.find(SVG + "animate").get("values"))
    assert len(widths) == len(left)
    for width, millimeters in zip(widths, left):
        exact = float(track.get("width")) * math.floor(millimeters) / options.thread_mm
        assert abs(width - exact) < 0.050001  # It's written to one decimal place.


def check(rows, lines=(), **given):
    """Each line of backstitch is a symbol and a list of holes."""
    with open("chart.txt", "w") as chart:
        chart.write("title: R&B <sampler>\n")
        chart.writelines(f"{symbol} = {color} Floss {symbol}\n" for symbol, color in COLORS.items())
        chart.write("\n".join(rows))
        for symbol, holes in lines:
            chart.write(f"\nbackstitch {symbol}: " + " ".join(f"{x},{y}" for x, y in holes))
    command = [os.environ["PROGRAM"], "chart.txt", "out.svg"]
    command += [f"--{name}={value}" for name, value in given.items()]
    table = subprocess.check_output(command, text=True)
    root = xml.parse("out.svg").getroot()

    options = Options(**given)
    threads = read_threads(root, options)
    follow_leftovers(threads, options)
    check_route(threads, options)
    check_crosses(threads, rows, options)
    check_backstitch(threads, lines)
    check_layout(root, threads, rows)
    check_tints(root, rows)
    check_strands(root, threads)
    check_timing(root, threads, options)
    check_table(table, threads, rows, lines, options)
    check_key_and_captions(root, threads, options)
    for thread in threads:
        check_gauge(thread, options)


def blotches(width, height):
    def symbol(x, y):
        return "abc."[int(2 * (2 + math.sin(x / 5 + math.sin(y / 3)) + math.cos(y / 4))) % 4]

    return ["".join(symbol(x, y) for x in range(width)) for y in range(height)]


def outlines(rows):
    """Each square's top and left sides, where they're the edge of a blotch, in the square's color."""
    return [
        (symbol, [(x, y), end])
        for y, row in enumerate(rows)
        for x, symbol in enumerate(row)
        for beyond, end in [(rows[y - 1][x], (x + 1, y)), (row[x - 1], (x, y + 1))]
        if symbol not in (".", beyond)
    ]


def scribbles(width, height):
    """Lines that cross and go back over each other. No two colors have a stitch in common."""
    dice, lines, owners = random.Random(1), [], {}
    for symbol in "cab" * 20:
        holes = dice.sample([(x, y) for x in range(width + 1) for y in range(height + 1)], 4)
        if all(owners.setdefault(ends, symbol) == symbol for ends in stitches_along(holes)):
            lines.append((symbol, holes + holes[-2:-1]))
    return lines


check(["a"], thread=9, jump=1)
check(["a", "b"])  # The second color would start in the hole where the first one ends.
check(blotches(30, 20), thread=12.5, jump=1, top="slash", speed=1)
check(blotches(30, 20), thread=1000000, jump=2000000, speed=10000)
check(blotches(9, 41), thread=100, jump=7, tail=2.5, count=11, speed=30)
check(blotches(41, 3), thread=0.7, tail=0, count=32, speed=7)
check(blotches(250, 200))  # As large as a full-coverage picture.

check(["."], [("c", [(0, 0), (1, 1)])])
check(["a"], [("a", [(1, 1), (0, 0), (0, 1)])])  # It would start in the hole where the cross ends.
check(blotches(12, 9), scribbles(12, 9))
check(blotches(12, 9), scribbles(12, 9), thread=11, jump=1, top="slash", speed=1)
check(blotches(30, 20), scribbles(30, 20), thread=1000000, jump=2000000, speed=10000)
check(blotches(100, 80), outlines(blotches(100, 80)), thread=20, jump=5, tail=2.5, count=11)

check(blotches(30, 20), scribbles(30, 20), reuse=15)
check(blotches(30, 20), scribbles(30, 20), reuse=45.1)
check(blotches(30, 20), scribbles(30, 20), reuse=0, thread=19, jump=1, top="slash", speed=1)
check(blotches(30, 20), scribbles(30, 20), reuse=0, thread=7, jump=1, tail=0)  # Down to the last bit.
check(blotches(30, 20), scribbles(30, 20), reuse=0.1, thread=1000000, jump=1, count=1000)
check(blotches(100, 80), outlines(blotches(100, 80)), reuse=7.5, thread=30, jump=2, tail=2.5, count=11)
