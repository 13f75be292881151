#!/usr/bin/env python3
"""Runs the built program, and checks the spec's rules on nothing but its SVG and its table."""
import math
import os
import re
import subprocess
import xml.etree.ElementTree as xml

SVG = "{http://www.w3.org/2000/svg}"
COLORS = {"a": "#e8762c", "b": "#33241f", "c": "#fffaf0"}


def numbers(text):
    return [float(word) for word in re.findall(r"-?[\d.]+", text)]


def beat(stroke):
    """Returns when a stroke starts and stops being drawn."""
    animation = stroke.find(SVG + "animate")
    start = numbers(animation.get("begin"))[0]
    return start, start + numbers(animation.get("dur"))[0]


def groups(root, side, kind):
    return root.findall(f".//*[@id='{side}']//*[@class='{kind}']")


def check(rows, thread_cm, jump, top):
    with open("chart.txt", "w") as chart:
        chart.writelines(f"{symbol} = {color} {symbol}\n" for symbol, color in COLORS.items())
        chart.write("\n".join(rows))
    options = ["--thread", str(thread_cm), "--jump", str(jump), "--top", top]
    table = subprocess.check_output([os.environ["PROGRAM"], "chart.txt", "out.svg", *options], text=True)
    root = xml.parse("out.svg").getroot()

    cloth, threads, now = {}, [], 0
    layers = [groups(root, side, kind) for kind in ("thread", "needle") for side in ("front", "back")]
    assert len({len(layer) for layer in layers}) == 1
    for front, back, *needles in zip(*layers):
        color = front.get("stroke")
        assert back.get("stroke") == color
        threads.append(color)
        diagonals, behind = front.findall(SVG + "use"), back.findall(SVG + "g")
        assert len(behind) == len(diagonals) + 1

        # The sides take turns, and nothing is drawn before what came before it is done.
        for stroke in [behind[0]] + [each for pair in zip(diagonals, behind[1:]) for each in pair]:
            start, end = beat(stroke)
            assert start >= now - 0.0001
            now = end

        holes = []
        for diagonal in diagonals:
            dx, _, _, dy, x, y = numbers(diagonal.get("transform"))
            assert abs(dx) == abs(dy) == 1
            holes += [(x, y), (x + 100 * dx, y + 100 * dy)]
            square = (min(x / 100, x / 100 + dx), min(y / 100, y / 100 + dy))
            cloth.setdefault(square, []).append((color, "backslash" if dx == dy else "slash"))

        for down, up, strand in zip(holes[1::2], holes[2::2], behind[1:]):
            path = numbers(strand[0].get("d"))
            assert (tuple(path[:2]), tuple(path[-2:])) == (down, up)
            assert 0 < math.dist(down, up) <= 100 * jump

        for needle in needles:
            stops = needle.find(SVG + "animateTransform").get("values").split(";")
            assert [tuple(numbers(stop)) for stop in stops[1:-1]] == holes

        squares = sum(map(math.dist, holes, holes[1:])) / 100 + 0.2 * len(holes)
        assert squares * 2.54 / 14 + 2 * 4 <= thread_cm

    bottom = "slash" if top == "backslash" else "backslash"
    assert cloth == {
        (x, y): [(COLORS[symbol], bottom), (COLORS[symbol], top)]
        for y, row in enumerate(rows)
        for x, symbol in enumerate(row)
        if symbol != "."
    }

    for line, (symbol, color) in zip(table.splitlines()[1:], COLORS.items()):
        assert line.split()[:3] == [symbol, str("".join(rows).count(symbol)), str(threads.count(color))]


def blotches(width, height):
    def symbol(x, y):
        return "abc."[int(2 * (2 + math.sin(x / 5 + math.sin(y / 3)) + math.cos(y / 4))) % 4]

    return ["".join(symbol(x, y) for x in range(width)) for y in range(height)]


check(["a"], 9, 1, "backslash")
check(blotches(30, 20), 12.5, 1, "slash")
check(blotches(30, 20), 1000000, 2000000, "backslash")
check(blotches(250, 200), 45, 3, "backslash")  # As large as a full-coverage picture.
