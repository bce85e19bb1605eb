#!/usr/bin/env python3
"""Presses o in the built program, $PROGRAM, on the recipes that are the most work to search."""
import fcntl
import itertools
import json
import os
import pty
import random
import select
import struct
import subprocess
import termios
import time

SIDE = 10_000_000
KINDS = ["crop", "smooth", "sharpen", "shrink", "calibrate"]
rng = random.Random(1)


def crop(corner, side):
    return {"crop": {"x": corner, "y": corner, "width": side, "height": side}}


def own_crop():
    return crop(1000 + rng.randrange(SIDE // 2), SIDE // 3)


def shuffled(steps):
    return rng.sample(steps, len(steps))


def recipe_of(products, limit):
    return {
        "source": {"width": SIDE, "height": SIDE, "bytes_per_pixel": 1, "scenes": 1_000_000},
        "storage_limit_mb": limit,
        "safe_swaps": list(itertools.combinations_with_replacement(KINDS, 2)),
        "products": [{"name": f"P{n}", "steps": steps} for n, steps in enumerate(products)],
    }


def take_proposal(title, recipe, verdict):
    """Returns the recipe that's saved."""
    with open("propose.json", "w") as file:
        json.dump(recipe, file)

    keyboard, terminal = pty.openpty()
    fcntl.ioctl(terminal, termios.TIOCSWINSZ, struct.pack("4H", 24, 80, 0, 0))
    command = [os.environ["PROGRAM"], "propose.json"]
    program = subprocess.Popen(command, stdin=terminal, stdout=terminal)
    os.close(terminal)

    def press(keys, expected):
        started = time.monotonic()
        os.write(keyboard, keys)
        output = b""
        while expected.encode() not in output:
            assert select.select([keyboard], [], [], 30)[0], f"{title}: it didn't show {expected}"
            output += os.read(keyboard, 65536)
        return time.monotonic() - started

    try:
        press(b"", "Source")
        seconds = press(b"o", verdict)
        print(f"{seconds:.2f} s for {title}")
        assert seconds < 5
        press(b"\rs", "Saved.")
    finally:
        program.kill()
        program.wait()
        os.close(keyboard)

    with open("propose.json") as file:
        saved = json.load(file)
    assert steps_by_name(saved) == steps_by_name(recipe)
    assert pinned_steps(saved) == pinned_steps(recipe)
    return saved


def steps_by_name(recipe):
    return sorted((each["name"], sorted(map(str, each["steps"]))) for each in recipe["products"])


def pinned_steps(recipe):
    return {each["name"]: each["steps"] for each in recipe["products"] if each.get("pinned")}


def pinning(recipe, stride):
    for product in recipe["products"][::stride]:
        product["pinned"] = True
    return recipe


wide = [crop(corner, SIDE - 100) for corner in range(9)]
mixed = wide[:2] + [{"smooth": 1}, {"smooth": 2}, {"sharpen": 1}, {"sharpen": 10_000}]
mixed += [{"shrink": 1.01}, {"shrink": 1.37}, {"calibrate": 99}]

alike = recipe_of([shuffled(mixed + [{"smooth": 7}]) for _ in range(500)], 1)
first = take_proposal("500 products with the same 10 steps", alike, "Best found")
assert take_proposal("the same again", alike, "Best found") == first

for title, common, count, limit, verdict in [
    ("500 products with 9 steps in common", mixed, 500, 0, "Best found"),
    ("500 products with 9 crops in common", wide, 500, 150_000_000, "Best found"),
    ("14 products that are given up on", mixed[1:3] + mixed[6:7], 14, 1, "Best found"),
    ("one product with every order of 10 steps", mixed, 1, 0, "Best found"),
    ("4 products of 4 steps", mixed[1:3] + mixed[7:8], 4, 1, "Best possible"),
]:
    products = [common + [own_crop()] for _ in range(count)]
    take_proposal(title, recipe_of(products, limit), verdict)

for stride in [500, 2, 1]:
    products = [shuffled(mixed) + [own_crop()] for _ in range(500)]
    recipe = pinning(recipe_of(products, 1), stride)
    pins = 500 // stride
    take_proposal(f"500 products with {pins} pinned", recipe, f"Best found with {pins} pin")

# src/proposal.tests checks the work that's proposed for these.
patterned = recipe_of(
    [
        [{"calibrate": 102}, {"smooth": 2 + i % 2}, {"sharpen": 1}, {"shrink": 2.0}]
        + [crop(10 * i, 4000), {"calibrate": 95 + i % 11}, {"smooth": 1}, {"sharpen": 1 + i % 3}]
        + [{"shrink": 1.5}, crop(50, 10_880)]
        for i in range(500)
    ],
    0,
)
patterned["source"] = {"width": 10_980, "height": 10_980, "bytes_per_pixel": 8, "scenes": 300}
take_proposal("500 products on one pattern", patterned, "Best found")
