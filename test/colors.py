#!/usr/bin/env python3
# A page test can't read a style sheet's colors, so this reads them from pictures of the page.
import re
import struct
import subprocess
import zlib
from collections import Counter

# At 1, the strokes of the smallest text are thinner than a pixel, and lose their color.
PIXEL_RATIO = 2.0

# These windows are just tall enough for both trees.
WIDE, NARROW = (1280, 560), (390, 1300)


# Undoes the filter on one row of a PNG. Both rows begin with a blank pixel of `step` bytes.
def unfilter(method, row, above, step):
    for start in range(step, len(row), 32):
        end = min(start + 32, len(row))
        # Most of a picture repeats the row above, which is far quicker to copy.
        is_like_above = row[start - step : start] == above[start - step : start]
        if method in (2, 4) and is_like_above and not any(row[start:end]):
            row[start:end] = above[start:end]
            continue

        for i in range(start, end):
            left, up, corner = row[i - step], above[i], above[i - step]
            if method < 4:
                guess = (0, left, up, (left + up) // 2)[method]
            else:
                guess = min(left, up, corner, key=lambda it: abs(left + up - corner - it))
            row[i] = (row[i] + guess) % 256
    return row


# Returns a function that gives the (red, green, blue) at an x and a y.
def read_pixels(path):
    with open(path, "rb") as file:
        png = file.read()
    width, _, depth, kind = struct.unpack_from(">IIBB", png, 16)
    step = {(8, 2): 3, (8, 6): 4}[depth, kind]

    packed, at = b"", 8
    while at < len(png):
        size, name = struct.unpack_from(">I4s", png, at)
        if name == b"IDAT":
            packed += png[at + 8 : at + 8 + size]
        at += size + 12

    stream, rows, above = zlib.decompress(packed), [], bytes((width + 1) * step)
    for at in range(1, len(stream), width * step + 1):
        row = bytearray(step) + stream[at : at + width * step]
        above = unfilter(stream[at - 1], row, above, step)
        rows.append(above[step:])
    return lambda x, y: tuple(rows[y][x * step : x * step + 3])


# Gives each selector's matches in the page's order, each as the rows of pixels in its box.
# Scripts run side by side, so each needs a `name` of its own for its picture.
def look(address, theme, selectors, window=WIDE, actions=(), name="colors"):
    steps = [
        f'tab = open_tab("{address}")',
        "tab.set_frame_rate(4)",
        f"tab.resize({window[0]}, {window[1]}, pixel_ratio: {PIXEL_RATIO})",
        f"tab.set_dark_mode({str(theme == 'dark').lower()})",
        *actions,
        "wait(4s)",
        f'tab.screenshot("{name}")',
        " + ".join(
            f'tab.bounding_boxes(css("{selector}"))'
            f'.map(it => "@{index},{{it.x}},{{it.y}},{{it.x + it.width}},{{it.y + it.height}}")'
            for index, selector in enumerate(selectors)
        ),
    ]
    command = ["stet", "eval", "-v", "--for", "2m", "site/src/app.stet", "; ".join(steps)]
    printed = subprocess.check_output(command, text=True)
    pixel, found = read_pixels(f"tmp/screenshots/{name}.png"), [[] for _ in selectors]
    for index, edges in re.findall(r"@(\d+),([\d.,]+)", printed):
        left, top, right, bottom = [round(float(edge) * PIXEL_RATIO) for edge in edges.split(",")]
        box = [[pixel(x, y) for x in range(left, right)] for y in range(top, bottom)]
        found[int(index)].append(box)
    return dict(zip(selectors, found))


def pixel_at(box, across, down):
    return box[int(len(box) * down)][int(len(box[0]) * across)]


# Reads a point in a node's disc, just below its key.
def color_name(disc):
    red, green, blue = pixel_at(disc, 0.5, 0.85)
    if max(red, green, blue) < 60:
        return "black"
    return "red" if red > 180 and max(green, blue) < 90 else "neither"


# These two are as WCAG defines them. They ignore hue, and a contrast goes from 1 to 21.
def luminance(color):
    linear = [it / 3294.6 if it <= 10 else ((it / 255 + 0.055) / 1.055) ** 2.4 for it in color]
    return 0.2126 * linear[0] + 0.7152 * linear[1] + 0.0722 * linear[2]


def contrast(one, other):
    darker, lighter = sorted([luminance(one), luminance(other)])
    return (lighter + 0.05) / (darker + 0.05)


# Only the middle half of the rows counts, so that the rim of a node or a badge can't pass for ink.
def stands_out(text):
    margin = len(text) // 4
    pixels = [pixel for row in text[margin:-margin] for pixel in row]
    [(background, _)] = Counter(pixels).most_common(1)
    return sum(contrast(pixel, background) >= 3 for pixel in pixels) >= len(pixels) / 12


# A red node's mark is that it's square, so it fills the corners of its box, where a disc doesn't.
def has_mark(node):
    corners = [pixel_at(node, across, down) for across in [0.08, 0.92] for down in [0.08, 0.92]]
    return all(contrast(corner, pixel_at(node, 0.5, 0.85)) < 1.1 for corner in corners)


def check_nodes(nodes, colors, theme):
    found = [(color_name(node), has_mark(node)) for node in nodes]
    assert found == [(color, color == "red") for color in colors], f"wrong nodes, {theme}: {found}"


# `counts` says how many texts each selector should have found.
def check_texts(seen, counts, theme):
    for selector, count in counts.items():
        found = [stands_out(text) for text in seen[selector]]
        assert found == [True] * count, f"can't read {selector}, {theme}: {found}"


# The keys are 20, 30 and 40. Their heights are an amber 3, 2 and 1.
def check_questions(theme):
    texts = {".key": 6, ".ruler text": 6, ".height text": 3, ".shortage text": 1}
    seen = look("/?done=20_10_30_40&next=-10", theme, [".body", *texts])
    check_nodes(seen[".body"], ["neither"] * 3 + ["black", "black", "red"], theme)
    check_texts(seen, texts, theme)


def check_fullest_trees(theme, window):
    keys, texts = range(969, 1000), {".key": 62, ".height text": 31}
    seen = look("/?done=" + "_".join(map(str, keys)), theme, [".body", *texts], window)
    colors = ["red" if key in [984, 992, 996, 997, 999] else "black" for key in keys]
    check_nodes(seen[".body"], ["neither"] * 31 + colors, theme)
    check_texts(seen, texts, theme)


def check_field_guide(theme):
    nodes = {
        ".glyph.avl :is(circle, rect)": "neither",
        ".glyph:not(.avl) :is(circle, rect):not(.is-red)": "black",
        ".glyph .is-red": "red",
    }
    keys, tags = ".glyph text:not(.short)", ".glyph .short"
    seen = look("/?done=", theme, [*nodes, keys, tags], (1280, 1850))
    for selector, color in nodes.items():
        check_nodes(seen[selector], [color] * len(seen[selector]), theme)
    check_texts(seen, {keys: sum(len(seen[selector]) for selector in nodes), tags: 5}, theme)


if __name__ == "__main__":
    for theme in ["light", "dark"]:
        check_questions(theme)
        check_fullest_trees(theme, WIDE)
        check_fullest_trees(theme, NARROW)
        check_field_guide(theme)
