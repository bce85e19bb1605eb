# Imagery Step Arranger

Each night, the same satellite scenes are cropped, smoothed and shrunk into several products. This full-screen terminal program lets you arrange those steps in a tree whose leaves are the products. It shows the area that each step must read, and how cropping earlier or sharing a step changes the night's work and peak storage. It can also propose a better arrangement. It works from sizes alone, and never opens an image.

## Try it

Run these commands from the top of the project, in a terminal of at least 80×24.

    stet build
    cp examples/coast.json tmp/coast.json
    tmp/main tmp/coast.json

Press ↓ three times to reach Harbor's crop, and `K` twice to move it to the top. The night's work falls from 3.85 Tpx (trillion pixels) to 1.13 Tpx. The crop keeps 3008×2008 pixels, since the smoothing below it needs a border:

    Step                                   Must read    Receives      Work  Storage
    Source                               12000×12000 12000×12000  34.6 Gpx  1.15 GB
    ├ Crop 3000×2000 at 2000,7000          3008×2008 12000×12000  1.45 Gpx  1.20 GB
    │ Calibrate 105%                       3008×2008   3008×2008  1.45 Gpx  1.25 GB
    │ Smooth radius 4                      3008×2008   3008×2008   117 Gpx  1.25 GB
    │ ◆ Harbor                             3000×2000   3000×2000  1.44 Gpx  1.20 GB
    └ Calibrate 105%                     12000×12000 12000×12000  34.6 Gpx  2.30 GB

Now press `o` to have the best arrangement proposed, which takes 359 Gpx. Press Enter to take it, `s` to save and `q` to quit.

To start a recipe of your own, name a file that doesn't exist yet. Nothing is saved until you ask, and there's no recovery file, so unsaved changes are lost if the terminal closes.

| Key | What it does |
|-|-|
| ↑ ↓ | Selects a row, and previews what moving, merging or unsharing would do. A screen of 110 columns or more also has a map of its areas |
| `K` `J` | Moves the step up or down, if that swap is declared safe |
| `d` | Declares which kinds of step are safe to swap |
| `m` | Merges a step marked ≡ with its match |
| `p` | Gives this branch its own copy of the shared step above |
| `[` `]` | Runs this branch earlier or later, which can change the peak |
| `o` | Proposes a better arrangement. Enter takes it, and Escape leaves it |
| `*` | Pins or unpins the product. The outline marks a pinned one with * |
| `l` | Sets a limit on the peak storage, in MB, or 0 for none. The night's panel shows it, and by how much the peak is over it |
| `a` `i` `n` | Adds a step below, inserts one above, or starts a new product |
| `e` `x` | Edits or removes the row. Edit Source to set the scenes' size and number |
| `u` `r` | Undoes, redoes |
| `s` `q` `?` | Saves, quits, lists the keys |

The recipe is JSON, as in [examples/coast.json](examples/coast.json). Each product lists all of its steps, and `shared_steps` says how many of the first ones it shares with the product before it. A limit is saved as `storage_limit_mb`, and a pinned product has `"pinned": true`.

## How it counts

A product is the ground inside all of its crops. A crop's window is in the scene's own pixels wherever the crop is, and a product's pixel is as wide as all of its shrinks multiplied together. A crop keeps the rectangle that its descendants need, and every other step works on all that it receives. Areas are rounded at every step, so a product may receive a rim of pixels that it doesn't keep.

| Row | To make an area, it must read | Work, in pixels read |
|-|-|-|
| Source | | The whole scene |
| Crop, Calibrate, a product | That area | 1 for each pixel made |
| Smooth, Sharpen | A border of the radius too, up to the scene's edge | (2 × radius + 1)² for each pixel made |
| Shrink | The area times the factor, rounded outward | 1 for each pixel received |

Work is multiplied by the scenes in a night. Scenes run one at a time, from the top of the outline to the bottom. A step holds its input and its output, and an image is dropped once its last reader has run. Products are written straight out, so their size is shown apart from the peak.

## Proposals

`o` looks for the best arrangement that you could reach by hand, under the swaps now declared. One that fits the storage limit is better than one that doesn't. Between two that fit, less work is better, and then a lower peak. Between two that don't, a lower peak is better, and then less work. A proposal shows how the work and the peak would change, and lists the products whose steps would change order, for you to check again.

Once a product is signed off, pin it. `o` then leaves its steps in order, even if nothing fits that way, but may still share or unshare them and run the branch earlier or later.

- **"Best possible"** means that every arrangement was accounted for. That's always so for up to four products of up to four steps each, and usually for a dozen such products.
- **"Best found"** comes from improving three arrangements one move at a time: yours, one with a low peak, and a plain one that gives every product the same order and shares all that match. Something better may exist, with no bound on how much. It can miss:
  - a better order for the plain arrangement, since it moves one step at a time from a few starting orders;
  - an arrangement in which large groups of products each need an order of their own, or should leave a matching step unshared;
  - an arrangement that fits the limit, or the least work among those that do;
  - gains for single products of a large recipe, which it stops before reaching. Pressing `o` again after taking it may find those.

A search answers within 5 seconds, and gives the same answer on any machine. A recipe of over 500 products, or with a product of over 10 steps, gets a notice instead.

## What's proved

`stet prove` shows that these hold for every recipe, whenever the code in question finishes without a panic.

- **Areas and costs.** The rows are the recipe's own steps and products, in the order that they run. A product is exactly the pixels that overlap the ground inside all of its crops. No step is short of pixels, and what it must read has no spare border. The work and storage are exactly as "How it counts" says.
- **Moving.** Two steps trade places only if that's declared safe, and only in the products below the step that moves. Moving a step, by hand or in a proposal, changes no product's size or place.
- **Sharing.** A step is offered a merge with exactly those of its siblings that have the same settings, and no recipe shares steps that don't match from the source down. Merging, unsharing and running a branch earlier or later keep every product, with the same steps in the same order.
- **Editing.** Adding, changing or removing a step does just that to the products below it. No change gives a product another's name, or pins or unpins one as a side effect. No change is refused for being over the storage limit.
- **Proposals.** A proposal's figures are worked out just as a night's are, and taking it gives exactly that recipe, as one change. It lists every product whose steps change order. Asking for one changes neither the recipe nor what can be undone and redone.
- **Undo.** What's kept for undo gives back the very recipe and selected row that it was made from.
- **Saving.** The record that's turned into JSON holds the whole recipe. A recipe counts as unsaved exactly when its scenes, limit, outline, pins or allowed swaps differ from the saved one. The program changes a file only by replacing it in a single step, and never completes the trial save that it begins for a new recipe.

## What's checked as it runs

Every answer from the search is checked before it's shown, and it's proved that none skips the check. It has to be better than what you have, keep every product with its name, pin and steps, pass only steps that are declared safe, leave a pinned product's steps in order, and change nothing else.

Numbers from a file or a form are checked against their limits, and a sum that overflowed would panic. After a panic in the interface, the recipe is as it was before that key.

## What's only tested

`stet test --thorough --scripts` runs these tests.

- **The search.** That it finds anything better, or the best, is only tested. On small generated recipes, "Best possible" is compared with a slow model that tries every key at every row. "Best found" is compared with the best possible where that's known, and with plain arrangements of products on one pattern.
- **The screen.** Its areas, totals and previews are compared with a slow model that follows single pixels. Its words, marks and rounding have tests of their own, and so does the list of reordered products.
- **The keys.** Chosen and random keys test that each makes the right change, that forms read what's typed, and that undo and redo go in the right order. They also test which steps are still shared after a change, and that pinning changes no figure.
- **Files.** Recipes are written as JSON and read back. Starting and saving are tested with crashes, failing disks, missing folders and two engineers on one file. That nothing is saved or overwritten unasked is only tested.
- **Size.** Scripts run a recipe of 52,000 rows, time proposals for 500 products, and measure the memory that undo takes.
