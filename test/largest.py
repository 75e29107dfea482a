#!/usr/bin/env python3
# Opens the largest roof, full of panels among vents and trees, in the built program. It scrubs,
# moves a panel, saves, removes a tree, changes the pitch and the wiring and opens the wiring page,
# and prints how long each took. With --tolerance, it then changes that too.
import fcntl, json, os, pty, select, struct, subprocess, sys, termios, time


def obstacle(kind, x, y, height, width):
    shape = {"obstacle": {"kind": kind, "height": height, "width": width}}
    return {"at": {"x": x, "y": y}, "shape": shape}


pieces = [
    {"at": {"x": x, "y": y}, "shape": {"panel": "portrait"}}
    for y in range(2, 192, 7)
    for x in range(0, 200, 4)
]
pieces += [obstacle("vent", x, 0, 1, 0.25) for x in range(5, 200, 10)]
pieces += [obstacle("tree", x, -20, 15, 8) for x in range(10, 200, 20)]
site = {"latitude": 45, "width": 50, "length": 50, "pitch": 10, "facing": 180, "eave_height": 3}
with open("large.json", "w") as file:
    json.dump({"site": site, "pieces": pieces}, file)

terminal, other_end = pty.openpty()
fcntl.ioctl(other_end, termios.TIOCSWINSZ, struct.pack("HHHH", 60, 200, 0, 0))
program = subprocess.Popen(
    [os.environ["PROGRAM"], "large.json"], stdin=other_end, stdout=other_end, stderr=other_end
)


# Only the characters that change are sent, so `expected` has to differ from what it replaces.
def press(name, keys, expected):
    started, output = time.time(), b""
    os.write(terminal, keys.encode())
    while expected.encode() not in output:
        assert select.select([terminal], [], [], 60)[0], f"{name} didn't show {expected}"
        output += os.read(terminal, 1 << 16)
    print(f"{name}: {time.time() - started:.2f} s")


try:
    press("open", "", "Worst:")
    press("scrub", "\x1b[C" * 4, "SSW")
    press("move a panel", "\t s k", "aved.")
    press("remove a tree", "\x1b[Z" * 2 + "x", "Cursor:")
    press("refuse a pitch", "o\t\t\t70\r", "overlap")
    press("change the pitch", "\x7f\x7f5\rq", "saving?")
    press("wire it as one string", "nis\r", "strings")
    press("open the wiring page", "gq", "saving?")
    if "--tolerance" in sys.argv:
        press("change the tolerance", "ni\t\t3\ri", "shaded")
        press("ask to quit", "\rq", "saving?")
    os.write(terminal, b"y")
    while program.poll() is None and select.select([terminal], [], [], 1)[0]:
        os.read(terminal, 1 << 16)
    assert program.wait(60) == 0
finally:
    program.kill()

pieces[1]["at"]["y"] -= 1
pieces = [{**piece, "string": 1} for piece in pieces]
wiring = {"scheme": "area", "minimum": 4, "tolerance": 0}
with open("large.json") as file:
    assert json.load(file) == {"site": site, "wiring": wiring, "pieces": pieces}
