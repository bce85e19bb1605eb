# Imagery Step Arranger

A full-screen terminal program for arranging the steps that turn each night's satellite scenes into products. The steps form a tree whose leaves are the products. It shows the area that each step must read, and how cropping earlier or sharing a step changes the night's work and peak storage. It works from sizes alone, and never opens an image.

    stet build
    cp examples/coast.json tmp/coast.json
    tmp/main tmp/coast.json

Press ↓ three times to reach Harbor's crop, and `K` twice to move it to the top. The night's work falls from 3.85 Tpx to 1.13 Tpx, and the crop keeps 3008×2008 pixels, since the smoothing below it needs a border:

    Step                                   Must read    Receives      Work  Storage
    Source                               12000×12000 12000×12000  34.6 Gpx  1.15 GB
    ├ Crop 3000×2000 at 2000,7000          3008×2008 12000×12000  1.45 Gpx  1.20 GB
    │ Calibrate 105%                       3008×2008   3008×2008  1.45 Gpx  1.25 GB
    │ Smooth radius 4                      3008×2008   3008×2008   117 Gpx  1.25 GB
    │ ◆ Harbor                             3000×2000   3000×2000  1.44 Gpx  1.20 GB
    └ Calibrate 105%                     12000×12000 12000×12000  34.6 Gpx  2.30 GB

Or press ↓ once and `m`, to share the two calibrations. Name a file that doesn't exist to start a new recipe. A screen of 110 columns or more also shows a map of the selected row's areas.

| Key | What it does |
|-|-|
| ↑ ↓ | Selects a row. The panel below previews what moving, merging or unsharing would do |
| `K` `J` | Moves the step up or down, if that swap is declared safe |
| `d` | Declares which kinds of step are safe to swap |
| `m` | Merges a step marked ≡ with its match |
| `p` | Gives this branch its own copy of the shared step above |
| `[` `]` | Runs this branch earlier or later, which can change the peak |
| `a` `i` `n` | Adds a step below, inserts one above, or starts a new product |
| `e` `x` | Edits or removes the row. Edit Source to set the scenes' size and number |
| `u` `r` | Undoes, redoes |
| `s` `q` `?` | Saves, quits, lists the keys |

## How it counts

A crop keeps the rectangle that its descendants need. Every other step works on all that it receives. A crop's window is in the scene's own pixels wherever the crop is, so moving it never changes a product's area.

| Row | To make an area, it must read | Work, in pixels read |
|-|-|-|
| Source | | The whole scene |
| Crop, Calibrate, a product | That area | 1 for each pixel made |
| Smooth, Sharpen | A border of the radius too, up to the scene's edge | (2 × radius + 1)² for each pixel made |
| Shrink | The area times the factor, rounded outward | 1 for each pixel received |

Work is multiplied by the scenes in a night. Scenes run one at a time, from the top of the outline to the bottom. A step holds its input and its output, and an image is dropped once its last reader has run. Products are written straight out, so their size is shown apart from the peak.

The recipe is JSON, as in [examples/coast.json](examples/coast.json). Each product lists all of its steps, and `shared_steps` says how many of the first ones it shares with the product before it.

## What's proved

- Each step receives its parent's output, which has every pixel that the step's own output depends on, and each product's area is made in full. Working out that area from the product's crops and shrinks is only tested, and so is laying the recipe out as rows. That the area lies within the image is checked on every call.
- Moving a step up is accepted exactly when there's a step above it and the two are declared safe to swap. The swap itself trades just those two steps, in just the branches that it's given. That a move picks the selected branch, and that moving down is the same swap, is only tested.
- A step is offered a merge with exactly those of its siblings that have the same settings, so the two match from the source down. No recipe, even one from an edited file, shares steps that don't.
- Merging, unsharing and reordering keep every product, with the same steps in the same order. Adding, changing or removing a step leaves the branches that don't go through that row alone. That these edits have their intended effect is only tested.
- The night's work is the sum of its rows' work, and no row's storage is above the peak.

## What's only tested

Each row's work and storage are compared with sums done by hand, and storage with a slow model too. The areas that must be read are compared with a model that follows single pixels. Saving is tested with crashes, a failing disk and two engineers on one file. The screen, the forms and undo are tested with chosen keys and random ones. test/large.py runs a recipe of 52,000 rows.
