#!/usr/bin/env python3
"""Types into the built program, $PROGRAM, with a huge recipe whose sizes are all at their limits."""
from recipes import MAX_SIDE
from terminal import DOWN, END, Sitting

crop = {"crop": {"x": MAX_SIDE - 5, "y": 0, "width": MAX_SIDE, "height": MAX_SIDE}}
chain = [{"smooth": 10_000}, crop] + [{"sharpen": 10_000}, {"shrink": 1.01}] * 9
products = [{"name": f"P{n}", "shared_steps": 0, "steps": chain} for n in range(2000)]
products.append({"name": "Deep", "shared_steps": 0, "steps": [{"sharpen": 10_000}] * 10_000})
source = {"width": MAX_SIDE, "height": MAX_SIDE, "bytes_per_pixel": 10_000, "scenes": 1_000_000}
recipe = {"source": source, "safe_swaps": [["crop", "smooth"]], "products": products}

with Sitting("a huge recipe", recipe, columns=120, rows=40) as sitting:
    for keys, expected in [
        ("", "Source"),
        (DOWN, "m merge"),
        ("m", "Merge with"),
        ("\r", "unsaved"),  # P0 and P1 now share their smoothing.
        (DOWN + "K", "J down"),  # P0 takes its own copy back, and crops first.
        (END, "Deep"),
        ("s", "Saved."),
    ]:
        print(f"{sitting.press(keys, expected):.2f} s until {expected}")

    assert sitting.quit() == 0

products[0]["steps"] = [crop, chain[0]] + chain[2:]
assert sitting.saved() == recipe
