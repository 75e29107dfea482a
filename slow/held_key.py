#!/usr/bin/env python3
# Holds `a` while carrying a tree in the built program, on a barn and on the largest roof, and times
# how long the figures, a save and Ctrl-C take to catch up. That takes minutes, and needs the machine
# to itself. Run it with PROGRAM set to the built program's path.
import codecs, fcntl, json, os, pty, re, select, struct, subprocess, tempfile, termios, time


def panel(x, y, string=1):
    return {"at": {"x": x, "y": y}, "shape": {"panel": "portrait"}, "string": string}


def obstacle(kind, x, y, height, width):
    depth = {} if kind == "tree" else {"depth": {"level": width}}
    shape = {"obstacle": {"kind": kind, "height": height, "width": width, **depth}}
    return {"at": {"x": x, "y": y}, "shape": shape}


def site(width, length, pitch):
    sizes = {"width": width, "length": length, "pitch": pitch}
    return {"latitude": 45, "facing": 180, "eave_height": 3, **sizes}


# In both layouts, the last piece is a tree that has been moved by `shift` cells.
def barn(shift):
    pieces = [panel(2 + 4 * x, 8 + 7 * y, y + 1) for y in range(5) for x in range(24)]
    pieces += [obstacle("chimney", x, 2, 1.5, 0.75) for x in range(8, 100, 20)]
    pieces += [obstacle("tree", x, -20, 12, 6) for x in (20, 52, 84 + shift)]
    wiring = {"scheme": "strings", "minimum": 4, "tolerance": 2}
    return {"site": site(25, 12, 30), "wiring": wiring, "pieces": pieces}


def largest(shift):
    pieces = [panel(x, y) for y in range(2, 192, 7) for x in range(0, 200, 4)]
    pieces += [obstacle("vent", x, 0, 1, 0.25) for x in range(5, 200, 10)]
    pieces += [obstacle("tree", x, -20, 15, 8) for x in [*range(10, 190, 20), 190 + shift]]
    return {"site": site(50, 50, 10), "pieces": pieces}


# A planner that has picked up the last piece, on a terminal that knows just the codes that it sends.
class Planner:
    def __init__(self, layout, keys, rows, columns):
        self.file = tempfile.NamedTemporaryFile("w")
        json.dump(layout, self.file)
        self.file.flush()
        self.terminal, end = pty.openpty()
        fcntl.ioctl(end, termios.TIOCSWINSZ, struct.pack("HHHH", rows, columns, 0, 0))
        command = [os.environ["PROGRAM"], self.file.name]
        self.program = subprocess.Popen(command, stdin=end, stdout=end, stderr=end)
        self.cells, self.row, self.column = [[" "] * columns for _ in range(rows)], 0, 0
        self.decoder, self.unread = codecs.getincrementaldecoder("utf8")(), ""
        self.wait_until(lambda: "Worst:" in self.text())
        self.send(keys + "\x1b[Z ")
        self.wait_until(lambda: "put down" in self.text())

    def __enter__(self):
        return self

    def __exit__(self, *_):
        self.program.kill()
        self.file.close()

    def send(self, keys):
        os.write(self.terminal, keys.encode())

    def read(self, seconds):
        if not select.select([self.terminal], [], [], seconds)[0]:
            return
        self.unread += self.decoder.decode(os.read(self.terminal, 1 << 16))
        frames, end, self.unread = self.unread.rpartition("\x1b[?2026l")
        for numbers, code, letter in re.findall(r"\x1b\[([\d;?]*)(\w)|(.)", frames):
            line = self.cells[self.row]
            if code == "H":
                self.row, self.column = (int(number) - 1 for number in numbers.split(";"))
            elif code == "K":
                start = 0 if numbers == "2" else self.column
                line[start:] = " " * (len(line) - start)
            elif letter:
                line[self.column] = letter
                self.column += 1

    def text(self):
        return "\n".join("".join(line) for line in self.cells)

    # The plan and the shown layout's figures. The comparison with the saved layout is left out.
    def shown(self):
        lines = self.text().split("\n")[2:-3]
        return [line[:-33] for line in lines], re.findall(r"(?:Worst:|Lost  |strings  ).*", "\n".join(lines))

    def wait_until(self, is_done):
        started = time.time()
        while not is_done():
            assert time.time() - started < 60, "it's stuck at\n" + self.text()
            self.read(0.01)
        return time.time() - started

    def hold(self, keys):
        started = time.time()
        for index, key in enumerate(keys):
            while (left := started + index / 30 - time.time()) > 0:
                self.read(left)
            self.send(key)


def check(name, waited, step):
    print(f"{name}: {waited:.2f} s, where a step takes {step:.2f} s", flush=True)
    assert waited <= 1 + 2 * step


for layout, page, size, keys in [
    (barn, "", (24, 80), "a" * 50),
    (barn, "g", (24, 80), "a" * 50),
    (largest, "", (24, 80), "a" * 50),
    (largest, "g", (60, 200), "d" * 200 + "a" * 250),
]:
    name = f"{layout.__name__}, {len(keys)} keys, {'wiring' if page else 'panels'}"
    with Planner(layout(-50), page, *size) as fresh:
        expected = fresh.shown()
        fresh.send("a")
        step = fresh.wait_until(lambda: fresh.shown() != expected)

    with Planner(layout(0), page, *size) as planner:
        began_with = planner.shown()
        planner.hold(keys)
        check(name, planner.wait_until(lambda: planner.shown() == expected), step)
        planner.send("\x1b")
        planner.wait_until(lambda: planner.shown() == began_with)

        planner.send(" ")
        planner.hold(keys)
        planner.send(" k")
        check("  and a save", planner.wait_until(lambda: "Saved." in planner.text()), step)
        with open(planner.file.name) as file:
            assert json.load(file)["pieces"][-1]["at"] == layout(-50)["pieces"][-1]["at"]
        planner.send("u")
        planner.wait_until(lambda: planner.shown()[1] == began_with[1])

    with Planner(layout(0), page, *size) as planner:
        planner.hold(keys + "\x03")
        check("  and Ctrl-C", planner.wait_until(lambda: planner.program.poll() == 130), step)
