#!/usr/bin/env python3
# Opens the largest roof, full of panels among vents and trees, in the built program. It scrubs,
# moves a panel, saves, removes a tree, changes the pitch and the wiring and opens the wiring page,
# and prints how long each took. With --tolerance, it then changes that too.
import sys
from planner import BACKSPACE, RIGHT, SHIFT_TAB, Planner, largest


def press(name, keys, expected):
    assert expected not in planner.text(), f"{expected} was on the screen before {name}"
    planner.send(keys)
    print(f"{name}: {planner.wait_for(expected):.2f} s")


layout = largest()
with Planner(layout, rows=60, columns=200) as planner:
    press("open", "", "Worst:")
    press("scrub", RIGHT * 4, "SSW")
    press("move a panel", "\t s k", "Saved.")
    press("remove a tree", SHIFT_TAB * 2 + "x", "Cursor:")
    press("refuse a pitch", "o\t\t\t70\r", "overlap")
    press("change the pitch", BACKSPACE * 2 + "5\rq", "saving?")
    press("wire it as one string", "nis\r", "Wiring: strings")
    press("open the wiring page", "gq", "saving?")
    if "--tolerance" in sys.argv:
        press("change the tolerance", "ni\t\t3\ri", "shaded cells")
        press("ask to quit", "\rq", "saving?")
    planner.send("y")
    planner.wait_until(lambda: planner.program.poll() is not None)
    assert planner.program.returncode == 0

    layout["pieces"][1]["at"]["y"] -= 1
    pieces = [{**piece, "string": 1} for piece in layout["pieces"]]
    wiring = {"scheme": "area", "minimum": 4, "tolerance": 0}
    assert planner.saved() == {"site": layout["site"], "wiring": wiring, "pieces": pieces}
