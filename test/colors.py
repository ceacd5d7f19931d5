#!/usr/bin/env python3
# A page test can't read a style sheet's colors, so this reads them from pictures of the page.
import re
import struct
import subprocess
import zlib


# Returns each row of a PNG as a list of (red, green, blue).
def read_pixels(path):
    with open(path, "rb") as file:
        png = file.read()
    width, height, depth, kind = struct.unpack_from(">IIBB", png, 16)
    step = {(8, 2): 3, (8, 6): 4}[depth, kind]

    packed, at = b"", 8
    while at < len(png):
        size, name = struct.unpack_from(">I4s", png, at)
        if name == b"IDAT":
            packed += png[at + 8 : at + 8 + size]
        at += size + 12

    stream, rows, above = iter(zlib.decompress(packed)), [], [0] * (width + 1) * step
    for _ in range(height):
        method, row = next(stream), [0] * step
        for i in range(width * step):
            left, up, corner = row[i], above[i + step], above[i]
            nearest = min(left, up, corner, key=lambda it: abs(left + up - corner - it))
            row.append((next(stream) + (0, left, up, (left + up) // 2, nearest)[method]) % 256)
        rows.append([tuple(row[i : i + 3]) for i in range(step, len(row), step)])
        above = row
    return rows


def color_name(red, green, blue):
    if max(red, green, blue) < 60:
        return "black"
    return "red" if red > 180 and max(green, blue) < 90 else "neither"


# The colors of the AVL tree's nodes and then of the red-black tree's, from left to right.
def node_colors(theme):
    steps = [
        'tab = open_tab("/?done=2_1_3_4")',
        f"tab.set_dark_mode({str(theme == 'dark').lower()})",
        f'tab.screenshot("colors-{theme}")',
        # A point in each disc, just below its key.
        'tab.bounding_boxes(css(".disc"))'
        '.map(it => "@{(it.x + it.width * 0.5).round()},{(it.y + it.height * 0.85).round()}")',
    ]
    printed = subprocess.check_output(["stet", "eval", "site/src/app.stet", "; ".join(steps)])
    pixels = read_pixels(f"tmp/screenshots/colors-{theme}.png")
    return [color_name(*pixels[int(y)][int(x)]) for x, y in re.findall(rb"@(\d+),(\d+)", printed)]


for theme in ["light", "dark"]:
    found = node_colors(theme)
    assert found == ["neither"] * 4 + ["black", "black", "black", "red"], (theme, found)
