#!/usr/bin/env python3
# Checks the colors of a red-black tree's preview.
from support.legibility import expect_nodes, expect_texts
from support.screenshots import THEMES, look

TYPE_A_DRAFT = [
    'tab.click("Start from a tree")',
    'tab.click("Red-black")',
    'tab.type("Keys, each after its parent", "20 10r 30 5r")',
]
NODES, TEXTS = "#preview .body", {"#preview .key": 4, "#preview .ruler text": 4}

for theme in THEMES:
    seen = look("/?done=", theme, [NODES, *TEXTS], (640, 660), TYPE_A_DRAFT)
    expect_nodes(seen[NODES], ["red", "red", "black", "black"], theme)
    expect_texts(seen, TEXTS, theme)
