#!/usr/bin/env python3
# Checks the preview of a given tree as colors.py checks the panels, which takes it nearly a minute.
import sys

sys.dont_write_bytecode = True
from colors import check_nodes, check_texts, look

TYPE_A_DRAFT = [
    'tab.click("Start from a tree")',
    'tab.click("Red-black")',
    'tab.type("Keys, each after its parent", "20 10r 30 5r")',
]

for theme in ["light", "dark"]:
    discs, texts = "#preview .body", {"#preview .key": 4, "#preview .ruler text": 4}
    seen = look("/?done=", theme, [discs, *texts], (640, 660), TYPE_A_DRAFT, name="preview")
    check_nodes(seen[discs], ["red", "red", "black", "black"], theme)
    check_texts(seen, texts, theme)
