#!/usr/bin/env python3
"""Makes hundreds of changes to 500 products in the built program, $PROGRAM, and checks its memory."""
from recipes import PATTERNED
from terminal import DOWN, END, ESCAPE, UP, Sitting


def saved_after(title, keys, recipe=PATTERNED):
    """Types the keys, checks the memory that they took, and returns the recipe that's saved."""
    with Sitting(title, recipe, patience=60) as sitting:
        sitting.press("", "Source")
        sitting.press(keys + "s", "Saved.")
        megabytes = sitting.kill_and_measure()

    print(f"{megabytes:.0f} MB for {title}", flush=True)
    assert megabytes < 100
    return sitting.saved()


pins = END + "*" * 301
assert saved_after("301 pins, undone", pins + "u" * 301) == PATTERNED
redone = saved_after("301 pins, undone and redone", pins + "u" * 301 + "r" * 301)
assert [each["name"] for each in redone["products"] if each.get("pinned")] == ["P499"]
assert saved_after("300 moves", DOWN * 2 + "KJ" * 150) == PATTERNED


def in_groups(size):
    """Each group shares its first step, so that a change to that one touches all of its products."""
    products = [
        {**product, "shared_steps": min(i % size, 1)}
        for i, product in enumerate(PATTERNED["products"])
    ]
    return {**PATTERNED, "products": products}


shared, halves = in_groups(500), in_groups(250)

# Every other kind of change is made 300 times, and then all but the first are undone.
for title, recipe, start, there, back in [
    ("running a branch later and earlier", PATTERNED, DOWN, "]", "["),
    ("merging and unsharing", PATTERNED, DOWN, "m\r", DOWN + "p" + UP),
    ("declaring swaps", PATTERNED, "", "d " + ESCAPE, "d " + ESCAPE),
    ("setting the limit", PATTERNED, "", "l5\r", "l0\r"),
    ("editing the source", PATTERNED, "", "e11000\r", "e10980\r"),
    ("renaming", PATTERNED, END, "eLast\r", "eP499\r"),
    ("adding and removing a product", PATTERNED, "", "n\r", "x"),
    ("adding and removing a step", PATTERNED, DOWN, "i2\r", "x"),
    ("running half of the branches later and earlier", halves, DOWN, "]", "["),
    ("moving a step of every product", shared, DOWN + "i2\r", "J", "K"),
    ("editing a step of every product", shared, DOWN, "e90\r", "e102\r"),
    ("adding a step to every product", shared, DOWN, "i2\r", "x"),
]:
    undone = saved_after(title, start + (there + back) * 150 + "u" * 299, recipe)
    assert undone == saved_after("the first of those", start + there, recipe) != recipe
