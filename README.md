# Imagery Step Arranger

A full-screen terminal program for arranging the steps that turn each night's satellite scenes into products. The steps form a tree whose leaves are the products. It shows the area that each step must read, and how cropping earlier or sharing a step changes the night's work and peak storage. It works from sizes alone, and never opens an image.

    stet build
    cp examples/coast.json tmp/coast.json
    tmp/main tmp/coast.json

Press ↓ three times to reach Harbor's crop, and `K` twice to move it to the top. The night's work falls from 3.85 Tpx to 1.13 Tpx, and the crop keeps 3008×2008 pixels, since the smoothing below it needs a border:

    Step                                   Must read    Receives      Work  Storage
    Source                               12000×12000 12000×12000  34.6 Gpx  1.15 GB
    ├ Crop 3000×2000 at 2000,7000          3008×2008 12000×12000  1.45 Gpx  1.20 GB
    │ Calibrate 105%                       3008×2008   3008×2008  1.45 Gpx  1.25 GB
    │ Smooth radius 4                      3008×2008   3008×2008   117 Gpx  1.25 GB
    │ ◆ Harbor                             3000×2000   3000×2000  1.44 Gpx  1.20 GB
    └ Calibrate 105%                     12000×12000 12000×12000  34.6 Gpx  2.30 GB

Or press ↓ once and `m`, to share the two calibrations, or `o` to have the best arrangement proposed. Name a file that doesn't exist to start a new recipe. If a save couldn't create that file, the program says why and exits with 1. A screen of 110 columns or more also shows a map of the selected row's areas.

| Key | What it does |
|-|-|
| ↑ ↓ | Selects a row. The panel below previews what moving, merging or unsharing would do |
| `K` `J` | Moves the step up or down, if that swap is declared safe |
| `d` | Declares which kinds of step are safe to swap |
| `m` | Merges a step marked ≡ with its match |
| `p` | Gives this branch its own copy of the shared step above |
| `[` `]` | Runs this branch earlier or later, which can change the peak |
| `o` | Proposes the best arrangement that fits the limit. Enter takes it, and Escape leaves the recipe as it is |
| `*` | Pins the product, so that `o` leaves its steps in order, or unpins it. The outline marks it with * |
| `l` | Sets a limit on the peak storage, in MB, or 0 for none. The night's panel says by how much the peak is over it |
| `a` `i` `n` | Adds a step below, inserts one above, or starts a new product |
| `e` `x` | Edits or removes the row. Edit Source to set the scenes' size and number |
| `u` `r` | Undoes, redoes |
| `s` `q` `?` | Saves, quits, lists the keys |

Nothing is saved until you ask, and there's no recovery file. Unsaved changes are lost if the terminal closes. Undo goes back to the start of the sitting, and a change by hand adds about 16 bytes to it for each product.

## How it counts

A crop keeps the rectangle that its descendants need. Every other step works on all that it receives. A crop's window is in the scene's own pixels wherever the crop is, and a product's pixel is as wide as all of its shrinks multiplied together, so moving a step never changes a product's area. What a step reads and makes is rounded at every step, so a product may receive a rim of pixels that it doesn't keep.

| Row | To make an area, it must read | Work, in pixels read |
|-|-|-|
| Source | | The whole scene |
| Crop, Calibrate, a product | That area | 1 for each pixel made |
| Smooth, Sharpen | A border of the radius too, up to the scene's edge | (2 × radius + 1)² for each pixel made |
| Shrink | The area times the factor, rounded outward | 1 for each pixel received |

Work is multiplied by the scenes in a night. Scenes run one at a time, from the top of the outline to the bottom. A step holds its input and its output, and an image is dropped once its last reader has run. Products are written straight out, so their size is shown apart from the peak.

The recipe is JSON, as in [examples/coast.json](examples/coast.json). Each product lists all of its steps, and `shared_steps` says how many of the first ones it shares with the product before it. A limit is saved as `storage_limit_mb`, and a pinned product has `"pinned": true`.

## Proposals

`o` looks for the best arrangement that you could reach with `K`, `J`, `m`, `p`, `[` and `]`, under the swaps now declared. One that fits the storage limit is better than one that doesn't. Between two that fit, less work is better, and then a lower peak. Between two that don't, a lower peak is better, and then less work. Of the equally good ones that it finds, it takes one that reorders the steps of the fewest products, and it lists those for you to check again. Under its figures, the line Change has the change in work and in peak, however small.

Once a product is signed off, pin it with `*`. `o` then considers only the arrangements that leave its steps in order, even if none of those fits, and its answers say so, as in "Best possible with 1 pin" or "No arrangement that keeps to your pins is better than this one." It may still share or unshare the steps, and run the branch earlier or later. The other keys work on a pinned product as on any other.

- **"Best possible"** means that every arrangement was accounted for. That's always so for up to four products of up to four steps each, and usually for a dozen such products.
- **"Best found"** comes from improving three arrangements one move at a time: yours, one with a low peak, and a plain one that gives every product the same order and shares all that match. Something better may exist, with no bound on how much. It can miss:
  - a better order for the plain arrangement, since it moves one step at a time from a few starting orders;
  - an arrangement in which large groups of products each need an order of their own, or should leave a matching step unshared;
  - an arrangement that fits the limit, or the least work among those that do;
  - gains for single products of a large recipe, which it stops before reaching. Pressing `o` again after taking it may find those.

A search takes up to about three seconds, and gives the same answer on any machine. The limit is 500 products of up to 10 steps each, and a larger recipe gets a notice.

## What's proved

These hold for the areas and costs of any recipe, as they're handed to the screen:
- The rows are the recipe's own steps and products, in the order that they run, with none left out.
- A product is exactly the pixels that overlap the ground inside all of its crops, on a scene of any shape and after any number of shrinks. Working out the areas fails only when a product would have none, always fails then, and never panics.
- No step is short of pixels. Each receives its parent's output, and both that and what it must read have every pixel that a product below it depends on.
- What a step must read has no spare border. A crop gives just that, and every other step makes all that it can of what it receives.
- Each row's work and storage, the night's work, its peak and the size of its products are exactly as "How it counts" says.

These hold for each change to a recipe:
- A step may move up exactly when the step above is declared safe to swap with it. The same goes for moving down, unless the outline forks there. A move trades just those two steps, in just the products below the step that moves.
- Moving a step, by hand or in a proposal, changes no product's size or place.
- A new recipe declares no swaps, and declaring or withdrawing one affects no other pair.
- A step is offered a merge with exactly those of its siblings that have the same settings, so the two match from the source down. No recipe, even one from an edited file, shares steps that don't.
- Merging, unsharing and running a branch earlier or later keep every product, with the same steps in the same order. A merge that's offered is accepted, and leaves one step for just the products of the two. Unsharing is accepted exactly when the step above is shared, and gives the branch its own copy. Running a branch earlier or later moves it past just its neighbor.
- Adding, changing or removing a step does just that to each product below the row, keeps shared what was shared, and leaves the others alone. A new product shares the steps down to its row. Adding, renaming or removing a product changes no other's steps.
- No change gives a product another product's name. Adding or renaming one is refused exactly when another has that name, but a product may always keep the name that it has. Names are compared exactly, so two may still look alike. Trimming what's typed is only tested.
- Pinning or unpinning is accepted exactly on a product's row, and changes nothing in the recipe but that product's pin. Every other change leaves each product's pin as it was, and a new product has none. That pinning changes no figure is only tested.
- Setting the storage limit changes nothing else, and no change is refused for being over it. A peak counts as over exactly when there's a limit and the peak has more bytes. It's over by the difference.
- Any of these is also refused if it would leave a product with no pixels.

These hold for a proposal:
- Its figures are worked out just as a night's are. Taking it gives exactly that recipe and those figures, as one change.
- A change in an amount is written as "same" exactly when there's none. That the Change line is given the right amounts is only tested.
- It lists every product whose steps change order, with the new order. That it lists no others is only tested.
- A pinned product keeps its pin and the order of its steps, and is never listed.
- Asking for one leaves the recipe, undo and redo as they were. The search reads no clock or random number.
- A recipe is too large to search exactly when it has over 500 products, or a product of over 10 steps.

The search itself isn't proved. Each answer is checked before it's shown, as the next section says. That the search finds a better arrangement when there is one, or the best, is only tested.

These hold for undo and redo:
- What's kept of a night has its whole recipe and its selected row, and gives just those back. That the keys bring them back in the right order is only tested.

These hold for saving:
- The record that's turned into JSON holds the whole recipe, and gives the same one back.
- A recipe counts as unsaved exactly when its scenes, its storage limit, its outline, its pins or the swaps that it allows differ from the saved one. Remembering the saved one is only tested.
- The program does nothing with files but read one, look one up, replace one in a single step, and begin a trial save at the start, which it never completes. A save waits only a limited time for another to finish.

The proofs stop at the screen, the keyboard and the JSON text. Apart from working out the areas, they're about calls that finish, and don't rule out a panic.

## What's checked at run time

- A number from a file or a form is checked against its limits.
- A sum that overflowed would panic, and not wrap. That would take billions of rows.
- A change checks that the selected row is a node of the recipe.
- A proposal is checked to have every product once, with its name, its pin and its steps, to pass only steps that are declared safe to swap and none of a pinned product's, to share only steps that match, and to change nothing else. It's then checked to be better than what you have. It's proved that none is shown without passing both checks.

After a panic in the interface, the recipe is as it was before that key.

## What's only tested

- **The screen.** Its areas, amounts, totals and previews are compared with a slow model, src/model.tests, which follows single pixels through generated recipes and scenes. Scenes of any size test that no figure is cut off. The rounding of amounts, the outline's lines, the map, the yellow marks, a pin's mark and the names in the merge dialog have examples.
- **The keys.** That each makes the change it should, at the selected row, is tested with chosen keys, as are the forms, the dialogs, scrolling a proposal, undo and Ctrl-C. Generated names test which ones the forms refuse. Random keys test that undo leads back to the start, and random changes are checked against the outline.
- **Sharing.** Beyond what's listed above, the proofs don't say which steps are still shared after a move, a merge, an unshare, running a branch earlier or later, or a product's removal. Nor do they say when running a branch earlier or later is refused.
- **"Best possible" and "No arrangement is better".** On small generated recipes, with pins and without, at every limit that matters, the answer is compared with src/by_hand.tests, which tries every key at every row until nothing new turns up. That also tests that the keys can reach it, that it reorders the fewest products, and that the screen mentions pins just when there are some.
- **"Best found".** Its costs are compared with the night's, and its answers with the best possible on recipes that have one. With 40 products on a drawn pattern of five steps, it's tested to come within a tenth of the best plain arrangement, and with up to 500 on one pattern of ten, within a tenth of a good one. Nothing else promises how close it comes, or that it finds a fit whenever there is one.
- **Saving.** Generated recipes are written as JSON and read back, and so is a name with every character. Saves are tested with crashes, a failing disk and two engineers on one file, even if one of them is stuck. That nothing is saved or overwritten unasked is only tested.
- **Starting.** That a new recipe opens just when it can be saved, and that finding out leaves nothing behind, is tested with missing, read-only and shut folders, links, a full disk, and someone else's save of that file.
- **Size.** test/large.py runs a recipe of 52,000 rows, and test/propose.py times proposals for 500 products of 10 steps, with pins and without. test/memory.py checks that the program stays under 100 MB while each kind of change is made to that many products, by hand, 300 times.
