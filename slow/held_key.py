#!/usr/bin/env python3
# Holds `a` while carrying a tree in the built program, on a barn and on the largest roof, and times
# how long the figures, a save and Ctrl-C take to catch up. That takes minutes, and needs the machine
# to itself. Run it with PROGRAM set to the built program's path.
import os, re, sys, time

sys.path.insert(0, os.path.join(os.path.dirname(__file__), "..", "test"))
from planner import CTRL_C, ESCAPE, SHIFT_TAB, Planner, largest, obstacle, panel, site


# In both layouts, the last piece is a tree that has been moved by `shift` cells.
def barn(shift):
    pieces = [{**panel(2 + 4 * x, 8 + 7 * y), "string": y + 1} for y in range(5) for x in range(24)]
    pieces += [obstacle("chimney", x, 2, 1.5, 0.75, depth=0.75) for x in range(8, 100, 20)]
    pieces += [obstacle("tree", x, -20, 12, 6) for x in (20, 52, 84 + shift)]
    wiring = {"scheme": "strings", "minimum": 4, "tolerance": 2}
    return {"site": site(25, 12, 30), "wiring": wiring, "pieces": pieces}


def largest_roof(shift):
    return largest(shift, vent_depth=0.25)


# A planner that has picked up the last piece.
class Carrier(Planner):
    def __init__(self, layout, keys, rows, columns):
        super().__init__(layout, rows, columns)
        self.wait_for("Worst:")
        self.send(keys + SHIFT_TAB + " ")
        self.wait_for("put down")

    # The plan and the shown layout's figures. The comparison with the saved layout is left out.
    def shown(self):
        lines = self.text().split("\n")[2:-3]
        return [line[:-33] for line in lines], re.findall(r"(?:Worst:|Lost  |strings  ).*", "\n".join(lines))

    def hold(self, keys):
        started = time.time()
        for index, key in enumerate(keys):
            while (left := started + index / 30 - time.time()) > 0:
                self.read(left)
            self.send(key)


def check(name, waited, step):
    print(f"{name}: {waited:.2f} s, where a step takes {step:.2f} s", flush=True)
    assert waited <= 1 + 2 * step


for layout, page, size, keys in [
    (barn, "", (24, 80), "a" * 50),
    (barn, "g", (24, 80), "a" * 50),
    (largest_roof, "", (24, 80), "a" * 50),
    (largest_roof, "g", (60, 200), "d" * 200 + "a" * 250),
]:
    name = f"{layout.__name__}, {len(keys)} keys, {'wiring' if page else 'panels'}"
    with Carrier(layout(-50), page, *size) as fresh:
        expected = fresh.shown()
        fresh.send("a")
        step = fresh.wait_until(lambda: fresh.shown() != expected)

    with Carrier(layout(0), page, *size) as planner:
        began_with = planner.shown()
        planner.hold(keys)
        check(name, planner.wait_until(lambda: planner.shown() == expected), step)
        planner.send(ESCAPE)
        planner.wait_until(lambda: planner.shown() == began_with)

        planner.send(" ")
        planner.hold(keys)
        planner.send(" k")
        check("  and a save", planner.wait_for("Saved."), step)
        assert planner.saved()["pieces"][-1]["at"] == layout(-50)["pieces"][-1]["at"]
        planner.send("u")
        planner.wait_until(lambda: planner.shown()[1] == began_with[1])

    with Carrier(layout(0), page, *size) as planner:
        planner.hold(keys + CTRL_C)
        check("  and Ctrl-C", planner.wait_until(lambda: planner.program.poll() == 130), step)
