#!/usr/bin/env python3
# Checks the colors of a question in each tree. The keys are 20, 30 and 40, and their heights are an
# amber 3, 2 and 1.
from support.legibility import expect_nodes, expect_texts
from support.screenshots import THEMES, WIDE, look

TEXTS = {".key": 6, ".ruler text": 6, ".height text": 3, ".shortage text": 1}

for theme in THEMES:
    seen = look("/?done=20_10_30_40&next=-10", theme, [".body", *TEXTS], WIDE)
    expect_nodes(seen[".body"], ["neither"] * 3 + ["black", "black", "red"], theme)
    expect_texts(seen, TEXTS, theme)
