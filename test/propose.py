#!/usr/bin/env python3
"""Presses o in the built program, $PROGRAM, on the recipes that are the most work to search."""
import random

from recipes import EVERY_SWAP, MAX_SIDE, PATTERNED, crop
from terminal import Sitting

rng = random.Random(1)


def own_crop():
    return crop(1000 + rng.randrange(MAX_SIDE // 2), MAX_SIDE // 3)


def shuffled(steps):
    return rng.sample(steps, len(steps))


def recipe_of(products, limit):
    return {
        "source": {"width": MAX_SIDE, "height": MAX_SIDE, "bytes_per_pixel": 1, "scenes": 1_000_000},
        "storage_limit_mb": limit,
        "safe_swaps": EVERY_SWAP,
        "products": [{"name": f"P{n}", "steps": steps} for n, steps in enumerate(products)],
    }


def take_proposal(title, recipe, verdict):
    """Returns the recipe that's saved."""
    with Sitting(title, recipe) as sitting:
        sitting.press("", "Source")
        seconds = sitting.press("o", verdict)
        print(f"{seconds:.2f} s for {title}")
        assert seconds < 5
        sitting.press("\rs", "Saved.")

    saved = sitting.saved()
    assert steps_by_name(saved) == steps_by_name(recipe)
    assert pinned_steps(saved) == pinned_steps(recipe)
    return saved


def steps_by_name(recipe):
    return sorted((each["name"], sorted(map(str, each["steps"]))) for each in recipe["products"])


def pinned_steps(recipe):
    return {each["name"]: each["steps"] for each in recipe["products"] if each.get("pinned")}


def pinning(recipe, stride):
    for product in recipe["products"][::stride]:
        product["pinned"] = True
    return recipe


wide = [crop(corner, MAX_SIDE - 100) for corner in range(9)]
mixed = wide[:2] + [{"smooth": 1}, {"smooth": 2}, {"sharpen": 1}, {"sharpen": 10_000}]
mixed += [{"shrink": 1.01}, {"shrink": 1.37}, {"calibrate": 99}]

alike = recipe_of([shuffled(mixed + [{"smooth": 7}]) for _ in range(500)], 1)
first = take_proposal("500 products with the same 10 steps", alike, "Best found")
assert take_proposal("the same again", alike, "Best found") == first

for title, common, count, limit, verdict in [
    ("500 products with 9 steps in common", mixed, 500, 0, "Best found"),
    ("500 products with 9 crops in common", wide, 500, 150_000_000, "Best found"),
    ("14 products that are given up on", mixed[1:3] + mixed[6:7], 14, 1, "Best found"),
    ("one product with every order of 10 steps", mixed, 1, 0, "Best found"),
    ("4 products of 4 steps", mixed[1:3] + mixed[7:8], 4, 1, "Best possible"),
]:
    products = [common + [own_crop()] for _ in range(count)]
    take_proposal(title, recipe_of(products, limit), verdict)

for stride in [500, 2, 1]:
    products = [shuffled(mixed) + [own_crop()] for _ in range(500)]
    recipe = pinning(recipe_of(products, 1), stride)
    pins = 500 // stride
    take_proposal(f"500 products with {pins} pinned", recipe, f"Best found with {pins} pin")

# src/proposal.tests checks the work that's proposed for these.
take_proposal("500 products on one pattern", PATTERNED, "Best found")
