#!/usr/bin/env python3
"""Types into the built program, $PROGRAM, with a huge recipe whose sizes are all at their limits."""
import fcntl
import json
import os
import pty
import select
import struct
import subprocess
import termios
import time

SIDE = 10_000_000
DOWN = b"\x1b[B"

crop = {"crop": {"x": SIDE - 5, "y": 0, "width": SIDE, "height": SIDE}}
chain = [{"smooth": 10_000}, crop] + [{"sharpen": 10_000}, {"shrink": 1.01}] * 9
products = [{"name": f"P{n}", "shared_steps": 0, "steps": chain} for n in range(2000)]
products.append({"name": "Deep", "shared_steps": 0, "steps": [{"sharpen": 10_000}] * 10_000})
recipe = {
    "source": {"width": SIDE, "height": SIDE, "bytes_per_pixel": 10_000, "scenes": 1_000_000},
    "safe_swaps": [["crop", "smooth"]],
    "products": products,
}
with open("large.json", "w") as file:
    json.dump(recipe, file)

keyboard, terminal = pty.openpty()
fcntl.ioctl(terminal, termios.TIOCSWINSZ, struct.pack("4H", 40, 120, 0, 0))
program = subprocess.Popen([os.environ["PROGRAM"], "large.json"], stdin=terminal, stdout=terminal)
os.close(terminal)


def press(keys, expected):
    started = time.monotonic()
    os.write(keyboard, keys)
    output = b""
    while expected.encode() not in output:
        assert select.select([keyboard], [], [], 30)[0], f"it didn't show {expected}"
        output += os.read(keyboard, 65536)
    print(f"{time.monotonic() - started:.2f} s until {expected}")


try:
    press(b"", "Source")
    press(DOWN, "m merge")
    press(b"m", "Merge with")
    press(b"\r", "unsaved")  # P0 and P1 now share their smoothing.
    press(DOWN + b"K", "J down")  # P0 takes its own copy back, and crops first.
    press(b"\x1b[F", "Deep")
    press(b"s", "Saved.")
    os.write(keyboard, b"q")
    try:
        while os.read(keyboard, 65536):
            pass
    except OSError:
        pass  # On Linux, this is how a read says that the program has closed the terminal.
    assert program.wait(30) == 0
finally:
    program.kill()

products[0]["steps"] = [crop, chain[0]] + chain[2:]
with open("large.json") as file:
    assert json.load(file) == recipe
