"""Recipes, and pieces of them, for the scripts in this folder. Each is as the program saves it."""
import itertools

KINDS = ["crop", "smooth", "sharpen", "shrink", "calibrate"]
EVERY_SWAP = [list(pair) for pair in itertools.combinations_with_replacement(KINDS, 2)]
MAX_SIDE = 10_000_000


def crop(corner, side):
    return {"crop": {"x": corner, "y": corner, "width": side, "height": side}}


def patterned_product(i):
    steps = [{"calibrate": 102}, {"smooth": 2 + i % 2}, {"sharpen": 1}, {"shrink": 2.0}]
    steps += [crop(10 * i, 4000), {"calibrate": 95 + i % 11}, {"smooth": 1}, {"sharpen": 1 + i % 3}]
    steps += [{"shrink": 1.5}, crop(50, 10_880)]
    return {"name": f"P{i}", "shared_steps": 0, "steps": steps}


# 500 products on one pattern of ten steps, as `patterned` in src/samples.tests makes them.
PATTERNED = {
    "source": {"width": 10_980, "height": 10_980, "bytes_per_pixel": 8, "scenes": 300},
    "safe_swaps": EVERY_SWAP,
    "products": [patterned_product(i) for i in range(500)],
}
