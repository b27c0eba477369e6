#!/usr/bin/env python3
"""Runs the built program, $PROGRAM, on a plan that's far larger than any wedding's."""
import fcntl
import json
import math
import os
import pty
import struct
import subprocess
import termios
import time

PROGRAM = os.environ["PROGRAM"]
CHAINS, STRINGS, SPANS = 20, 5, 8  # strings in each chain, and spans in each string
SIDE = 100_000  # the largest courtyard, which is also the longest string


def point(chain, hook):
    spot = {"x": hook * 2400, "y": chain * 5000 + hook % 2 * 4000}
    return {"spot": spot, "height": 900}


def string(chain, position):
    hooks = [point(chain, position * SPANS + hook) for hook in range(SPANS + 1)]
    spans = [math.isqrt(2400**2 + 4000**2) + 5] * SPANS
    pieces = [0, *spans, SIDE - sum(spans)]
    return {"length": SIDE, "hooks": hooks, "pieces": pieces, "coils": {"far": position == 1}}


def extension(chain, hook):
    end = point(chain, hook)
    across, top = end["spot"]["x"], chain * 5000
    bends = [{"x": across * bend // 4, "y": top + bend * 500} for bend in (1, 2, 3)]
    return {"outlet": point(chain, 0), "bends": bends, "end": end}


plan = {
    "site": {"width": SIDE, "depth": SIDE, "stock": [SIDE], "extension_stock": [SIDE]},
    "anchors": [
        {"kind": "pole" if hook else {"outlet": 1800}, "point": point(chain, hook)}
        for chain in range(CHAINS)
        for hook in range(STRINGS * SPANS + 1)
    ],
    "walkways": [
        {"top_left": {"x": x, "y": 0}, "bottom_right": {"x": x + 200, "y": SIDE}}
        for x in range(1000, 96_000, 2400)
    ],
    "chains": [
        {"strings": [string(chain, position) for position in range(STRINGS)]}
        for chain in range(CHAINS)
    ],
    "extensions": [
        extension(chain, hook) for chain in range(CHAINS) for hook in range(1, STRINGS * SPANS + 1)
    ],
}
with open("plan.json", "w") as file:
    json.dump(plan, file)

sheet = subprocess.run([PROGRAM, "plan.json", "--sheet"], check=True, capture_output=True, text=True)
assert "In all: 100 strings, 100000.00 m, 200,000 bulbs" in sheet.stdout
assert "! O20 has 110000 W on a limit of 1800 W." in sheet.stdout
assert "800 x  1000.00 m extension cord" in sheet.stdout
assert sheet.stdout.count(" m on a walkway.") == len(plan["extensions"])
assert sheet.stdout.count("Hook ") == CHAINS * STRINGS * (SPANS + 1)
assert sheet.stdout.count("coil  626.48 m  hangs to 8.60 m") == CHAINS

keyboard, terminal = pty.openpty()
fcntl.ioctl(terminal, termios.TIOCSWINSZ, struct.pack("4H", 60, 200, 0, 0))
program = subprocess.Popen([PROGRAM, "plan.json"], stdin=terminal, stdout=terminal)
os.close(terminal)
screen = b""
while b"Courtyard" not in screen:
    screen += os.read(keyboard, 65536)

# Move about, loosen the first span by 50 cm, coil the plug tail, and look at the sheet. Then raise
# a pole, erase the second walkway, add two hooks to the first chain, undo one, and quit.
keys = [*"\t\t\t\t\t2+++++z", "\x1b[D", *"c3\t\t\t\t\t1e10\rnnxa", "\x1b[Z", "\r", "\x1b[Z", *"\ruq"]
start = time.monotonic()
os.write(keyboard, "".join(keys).encode())
try:
    while os.read(keyboard, 65536):
        pass
except OSError:
    pass  # On Linux, this is how a read says that the program has closed the terminal.

assert program.wait() == 0
print(f"{(time.monotonic() - start) / len(keys) * 1000:.0f} ms for each key")
with open("plan.json") as file:
    changed = json.load(file)
saved, *_, last = changed["chains"][0]["strings"]
assert changed["anchors"][5]["point"]["height"] == 1000
assert changed["walkways"] == plan["walkways"][:1] + plan["walkways"][2:]
assert last["hooks"][SPANS:] == [point(0, STRINGS * SPANS), point(0, STRINGS * SPANS - 1)], last
assert saved["pieces"][1] == plan["chains"][0]["strings"][0]["pieces"][1] + 50, saved
assert saved["coils"] == {"plug": True, "far": False}, saved
