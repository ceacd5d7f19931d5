#!/usr/bin/env python3
# Checks the colors of the field guide's small drawings.
from support.legibility import expect_nodes, expect_texts
from support.screenshots import THEMES, look

NODES = {
    ".glyph.avl :is(circle, rect)": "neither",
    ".glyph:not(.avl) :is(circle, rect):not(.is-red)": "black",
    ".glyph .is-red": "red",
}
KEYS, TAGS = ".glyph text:not(.short)", ".glyph .short"

for theme in THEMES:
    seen = look("/?done=", theme, [*NODES, KEYS, TAGS], (1280, 1850))
    for selector, color in NODES.items():
        expect_nodes(seen[selector], [color] * len(seen[selector]), theme)
    expect_texts(seen, {KEYS: sum(len(seen[selector]) for selector in NODES), TAGS: 5}, theme)
