# Judges the boxes of pixels that screenshots.look gives: a node's color and shape, and a text's
# contrast.
from collections import Counter


def pixel_at(box, across, down):
    return box[int(len(box) * down)][int(len(box[0]) * across)]


# Reads a point in a node, just below its key.
def color_name(node):
    red, green, blue = pixel_at(node, 0.5, 0.85)
    if max(red, green, blue) < 60:
        return "black"
    return "red" if red > 180 and max(green, blue) < 90 else "neither"


# These two are as WCAG defines them. They ignore hue, and a contrast goes from 1 to 21.
def luminance(color):
    linear = [it / 3294.6 if it <= 10 else ((it / 255 + 0.055) / 1.055) ** 2.4 for it in color]
    return 0.2126 * linear[0] + 0.7152 * linear[1] + 0.0722 * linear[2]


def contrast(one, other):
    darker, lighter = sorted([luminance(one), luminance(other)])
    return (lighter + 0.05) / (darker + 0.05)


# Only the middle half of the rows counts, so that the rim of a node or a badge can't pass for ink.
def stands_out(text):
    margin = len(text) // 4
    pixels = [pixel for row in text[margin:-margin] for pixel in row]
    [(background, _)] = Counter(pixels).most_common(1)
    return sum(contrast(pixel, background) >= 3 for pixel in pixels) >= len(pixels) / 12


# A red node's mark is that it's square, so it fills the corners of its box, where a disc doesn't.
def has_mark(node):
    corners = [pixel_at(node, across, down) for across in [0.08, 0.92] for down in [0.08, 0.92]]
    return all(contrast(corner, pixel_at(node, 0.5, 0.85)) < 1.1 for corner in corners)


def expect_nodes(nodes, colors, theme):
    found = [(color_name(node), has_mark(node)) for node in nodes]
    assert found == [(color, color == "red") for color in colors], f"wrong nodes, {theme}: {found}"


# `counts` says how many texts each selector should have found.
def expect_texts(seen, counts, theme):
    for selector, count in counts.items():
        found = [stands_out(text) for text in seen[selector]]
        assert found == [True] * count, f"can't read {selector}, {theme}: {found}"
