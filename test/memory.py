#!/usr/bin/env python3
"""Makes hundreds of changes to 500 products in the built program, $PROGRAM, and checks its memory."""
import fcntl
import itertools
import json
import os
import pty
import select
import struct
import subprocess
import sys
import termios

KINDS = ["crop", "smooth", "sharpen", "shrink", "calibrate"]
UP, DOWN, END = "\x1b[A", "\x1b[B", "\x1b[F"
ESCAPE = "\x1b[27u"  # A bare one would be taken for Alt with the next key.


def crop(corner, side):
    return {"crop": {"x": corner, "y": corner, "width": side, "height": side}}


def product(i):
    steps = [{"calibrate": 102}, {"smooth": 2 + i % 2}, {"sharpen": 1}, {"shrink": 2}]
    steps += [crop(10 * i, 4000), {"calibrate": 95 + i % 11}, {"smooth": 1}, {"sharpen": 1 + i % 3}]
    steps += [{"shrink": 1.5}, crop(50, 10_880)]
    return {"name": f"P{i}", "shared_steps": 0, "steps": steps}


RECIPE = {
    "source": {"width": 10_980, "height": 10_980, "bytes_per_pixel": 8, "scenes": 300},
    "safe_swaps": [list(pair) for pair in itertools.combinations_with_replacement(KINDS, 2)],
    "products": [product(i) for i in range(500)],
}


def sitting(title, keys, recipe=RECIPE):
    """Types the keys, and returns the recipe that's then saved."""
    with open("memory.json", "w") as file:
        json.dump(recipe, file)

    keyboard, terminal = pty.openpty()
    fcntl.ioctl(terminal, termios.TIOCSWINSZ, struct.pack("4H", 24, 80, 0, 0))
    command = [os.environ["PROGRAM"], "memory.json"]
    program = subprocess.Popen(command, stdin=terminal, stdout=terminal)
    os.close(terminal)

    def press(keys, expected):
        unsent, output = keys.encode(), b""
        while expected.encode() not in output:
            readable, writable, _ = select.select([keyboard], [keyboard] if unsent else [], [], 60)
            assert readable or writable, f"{title}: it didn't show {expected}"
            if readable:
                output += os.read(keyboard, 65536)
            else:
                unsent = unsent[os.write(keyboard, unsent[:64]) :]

    try:
        press("", "Source")
        press(keys + "s", "Saved.")
    finally:
        program.kill()
        _, _, usage = os.wait4(program.pid, 0)
        os.close(keyboard)

    megabytes = usage.ru_maxrss * (1 if sys.platform == "darwin" else 1024) / 1e6
    print(f"{megabytes:.0f} MB for {title}", flush=True)
    assert megabytes < 100
    with open("memory.json") as file:
        return json.load(file)


pins = END + "*" * 301
assert sitting("301 pins, undone", pins + "u" * 301) == RECIPE
redone = sitting("301 pins, undone and redone", pins + "u" * 301 + "r" * 301)
assert [each["name"] for each in redone["products"] if each.get("pinned")] == ["P499"]
assert sitting("300 moves", DOWN * 2 + "KJ" * 150) == RECIPE


def in_groups(size):
    """Each group shares its first step, so that a change to that one touches all of its products."""
    products = [{**product(i), "shared_steps": min(i % size, 1)} for i in range(500)]
    return {**RECIPE, "products": products}


shared, halves = in_groups(500), in_groups(250)

# Every other kind of change is made 300 times, and then all but the first are undone.
for title, recipe, start, there, back in [
    ("running a branch later and earlier", RECIPE, DOWN, "]", "["),
    ("merging and unsharing", RECIPE, DOWN, "m\r", DOWN + "p" + UP),
    ("declaring swaps", RECIPE, "", "d " + ESCAPE, "d " + ESCAPE),
    ("setting the limit", RECIPE, "", "l5\r", "l0\r"),
    ("editing the source", RECIPE, "", "e11000\r", "e10980\r"),
    ("renaming", RECIPE, END, "eLast\r", "eP499\r"),
    ("adding and removing a product", RECIPE, "", "n\r", "x"),
    ("adding and removing a step", RECIPE, DOWN, "i2\r", "x"),
    ("running half of the branches later and earlier", halves, DOWN, "]", "["),
    ("moving a step of every product", shared, DOWN + "i2\r", "J", "K"),
    ("editing a step of every product", shared, DOWN, "e90\r", "e102\r"),
    ("adding a step to every product", shared, DOWN, "i2\r", "x"),
]:
    undone = sitting(title, start + (there + back) * 150 + "u" * 299, recipe)
    assert undone == sitting("the first of those", start + there, recipe) != recipe
