# A page test can't read a style sheet's colors, so the colors_ scripts look at screenshots.
import re
import subprocess
import sys
from pathlib import Path

from .png import read_pixels

THEMES = ["light", "dark"]

# At 1, the strokes of the smallest text are thinner than a pixel, and lose their color.
PIXEL_RATIO = 2.0

# These windows are just tall enough for both trees.
WIDE, NARROW = (1280, 560), (390, 1300)


# Gives each selector's matches in the page's order, each as the rows of pixels in its box.
def look(address, theme, selectors, window, actions=()):
    # Scripts run side by side, so each keeps its picture under its own name.
    name = Path(sys.argv[0]).stem
    steps = [
        f'tab = open_tab("{address}")',
        "tab.set_frame_rate(4)",
        f"tab.resize({window[0]}, {window[1]}, pixel_ratio: {PIXEL_RATIO})",
        f"tab.set_dark_mode({str(theme == 'dark').lower()})",
        *actions,
        "wait(4s)",
        f'tab.screenshot("{name}")',
        " + ".join(
            f'tab.bounding_boxes(css("{selector}"))'
            f'.map(it => "@{index},{{it.x}},{{it.y}},{{it.x + it.width}},{{it.y + it.height}}")'
            for index, selector in enumerate(selectors)
        ),
    ]
    command = ["stet", "eval", "-v", "--for", "2m", "site/src/app.stet", "; ".join(steps)]
    printed = subprocess.check_output(command, text=True)
    pixel, found = read_pixels(f"tmp/screenshots/{name}.png"), [[] for _ in selectors]
    for index, edges in re.findall(r"@(\d+),([\d.,]+)", printed):
        left, top, right, bottom = [round(float(edge) * PIXEL_RATIO) for edge in edges.split(",")]
        box = [[pixel(x, y) for x in range(left, right)] for y in range(top, bottom)]
        found[int(index)].append(box)
    return dict(zip(selectors, found))
