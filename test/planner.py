# What largest.py and slow/held_key.py share: layouts, and the built program on a terminal.
import codecs, fcntl, json, os, pty, re, select, struct, subprocess, tempfile, termios, time

ESCAPE, RIGHT, SHIFT_TAB, BACKSPACE, CTRL_C = "\x1b", "\x1b[C", "\x1b[Z", "\x7f", "\x03"


def panel(x, y):
    return {"at": {"x": x, "y": y}, "shape": {"panel": "portrait"}}


def obstacle(kind, x, y, height, width, depth=None):
    sizes = {"kind": kind, "height": height, "width": width}
    if depth is not None:
        sizes["depth"] = {"level": depth}
    return {"at": {"x": x, "y": y}, "shape": {"obstacle": sizes}}


def site(width, length, pitch):
    sizes = {"width": width, "length": length, "pitch": pitch}
    return {"latitude": 45, "facing": 180, "eave_height": 3, **sizes}


# The last piece is a tree that has been moved by `shift` cells. With no `vent_depth`, this is a
# file as the first planner wrote it.
def largest(shift=0, vent_depth=None):
    pieces = [panel(x, y) for y in range(2, 192, 7) for x in range(0, 200, 4)]
    pieces += [obstacle("vent", x, 0, 1, 0.25, vent_depth) for x in range(5, 200, 10)]
    pieces += [obstacle("tree", x, -20, 15, 8) for x in [*range(10, 190, 20), 190 + shift]]
    return {"site": site(50, 50, 10), "pieces": pieces}


# Runs PROGRAM on a file that holds `layout`, and on a terminal that knows just the codes it sends.
class Planner:
    def __init__(self, layout, rows, columns):
        self.file = tempfile.NamedTemporaryFile("w")
        json.dump(layout, self.file)
        self.file.flush()
        self.terminal, end = pty.openpty()
        fcntl.ioctl(end, termios.TIOCSWINSZ, struct.pack("HHHH", rows, columns, 0, 0))
        command = [os.environ["PROGRAM"], self.file.name]
        self.program = subprocess.Popen(command, stdin=end, stdout=end, stderr=end)
        self.cells, self.row, self.column = [[" "] * columns for _ in range(rows)], 0, 0
        self.decoder, self.unread = codecs.getincrementaldecoder("utf8")(), ""

    def __enter__(self):
        return self

    def __exit__(self, *_):
        self.program.kill()
        self.file.close()

    def send(self, keys):
        os.write(self.terminal, keys.encode())

    def read(self, seconds):
        if not select.select([self.terminal], [], [], seconds)[0]:
            return
        self.unread += self.decoder.decode(os.read(self.terminal, 1 << 16))
        frames, end, self.unread = self.unread.rpartition("\x1b[?2026l")
        for numbers, code, letter in re.findall(r"\x1b\[([\d;?]*)(\w)|(.)", frames):
            line = self.cells[self.row]
            if code == "H":
                self.row, self.column = (int(number) - 1 for number in numbers.split(";"))
            elif code == "K":
                start = 0 if numbers == "2" else self.column
                line[start:] = " " * (len(line) - start)
            elif letter:
                line[self.column] = letter
                self.column += 1

    def text(self):
        return "\n".join("".join(line) for line in self.cells)

    # Returns how many seconds it waited.
    def wait_until(self, is_done):
        started = time.time()
        while not is_done():
            assert time.time() - started < 60, "it's stuck at\n" + self.text()
            self.read(0.01)
        return time.time() - started

    def wait_for(self, text):
        return self.wait_until(lambda: text in self.text())

    def saved(self):
        with open(self.file.name) as file:
            return json.load(file)
