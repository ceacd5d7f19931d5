#!/usr/bin/env python3
# Checks the colors of the fullest trees, whose nodes and text are the smallest.
from support.legibility import expect_nodes, expect_texts
from support.screenshots import NARROW, THEMES, WIDE, look

KEYS = range(969, 1000)
COLORS = ["red" if key in [984, 992, 996, 997, 999] else "black" for key in KEYS]
TEXTS = {".key": 62, ".height text": 31}

for theme in THEMES:
    for window in [WIDE, NARROW]:
        seen = look("/?done=" + "_".join(map(str, KEYS)), theme, [".body", *TEXTS], window)
        expect_nodes(seen[".body"], ["neither"] * 31 + COLORS, theme)
        expect_texts(seen, TEXTS, theme)
