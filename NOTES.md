# Notes

## Rules that must always hold
1. No step is short of pixels. It receives the whole rectangle that everything below it needs, borders included, rounded outward to whole pixels.
2. Two steps pass each other only if I declared that safe.
3. Branches are offered a merge, and share a step, only if their steps and settings match from the source down.
4. Rearranging one branch never changes another product. Sharing or unsharing a step changes no product at all, and moving one, by hand or in a proposal, changes no product's size or place.
5. The work and peak storage that I'm shown are exactly what the sizes add up to, and a change in them is never shown as none.
6. A saved recipe comes back as I left it, and a file that opens today goes on opening, with the same figures.
7. A file is never half written or overwritten behind my back. Starting the program and quitting without saving leaves my files and folders as they were.
8. Nothing that I type gives a product another product's name.
9. A proposal is one that I could have reached by hand. Every product keeps its name and its steps, and nothing else in the recipe changes.
10. A proposal is always better than what I have, and taking it gives exactly the figures that it showed.
11. I'm told that nothing is better, with no word of pins, only when that's true of every arrangement that my declarations allow. With a word of pins, it's true of all those that keep to them.
12. A product is pinned only if I pinned it, and stays so through every change until I unpin it. Pinning changes no step and no figure, and no proposal changes the order of a pinned product's steps.

## Other rules
These are the ones that neither SPEC.md nor README.md gives.

### Steps and sizes
- A window is cut off at the scene's edge, and a change or a file that leaves a product with no pixels is refused.
- A radius is in pixels of the image that the step receives, so swapping it with a shrink changes how much ground it covers. No step changes the bytes in a pixel.
- Sides go up to 10,000,000 pixels, and scenes to 1,000,000 a night. A radius, a factor, a gain and the bytes in a pixel go up to 10,000. A factor is at least 1, with two decimals at most. These limits keep the sums exact.
- The storage limit is in whole MB, up to 1,000,000,000, in a form or a file. A peak fits if its exact bytes are at most the limit.

### Changes
- A swap is declared for two kinds of step, and holds in both directions, whatever their settings. A new recipe declares none, and withdrawing one doesn't undo the swaps that were made under it.
- A step that moves up past a shared step takes its own copy of it, and the other branches keep theirs. A step can't move down into a fork.
- Only siblings are offered a merge, so a run of matching steps is merged from the top, a step at a time, and nothing merges by itself. Merging or unsharing may change the order in which branches run, and so the peak.
- Editing or removing a shared step does so for every product below it. A new product shares the steps down to its row. Removing a product removes the steps that only it used, and the last product can't be removed.
- Undo has no limit, and covers the storage limit, the declared swaps and the pins too. With 500 products of 10 steps, 300 changes by hand keep the program under 100 MB.

### Names and pins
- Names are compared exactly, once what I typed is trimmed, so two may look alike. A form suggests a name that's free, and refuses one that another product has. Giving a product its own name is never refused, and changes nothing.
- A file may have two products with one name. It opens, can be rearranged and saves with those names, and undo can bring them back after a renaming. A dialog follows such a name with the product's present position from the top, as in "Port (product 3)". The merge dialog cuts off a long name, but not its position.
- A pin binds only `o`, which mentions the pins whenever there are any, even if they made no difference, except to say that a recipe is too large. A new product isn't pinned, wherever it starts from, and `*` on a row that isn't a product's only gives a notice. The mark goes before the ◆, so that no name can hide it or pass for it.

### Proposals
- Nothing is rearranged unless I take a proposal. That's one change, which selects Source, and it may undo my own sharing. Escape, or finding nothing better, changes nothing, not even what `r` would redo.
- Of the equally good arrangements that it finds, `o` proposes one that reorders the steps of the fewest products. For "Best possible", no equally good one reorders fewer.
- For many products on one pattern, the first proposal should come within a tenth of the work of giving them all one order and sharing all that match.
- The branches at each fork run in the order of their products' present positions, unless one has to run last for the peak.
- The reordered products are listed in the order that they run now, and long lines wrap. A step is named by its kind, with its settings if the product has several of that kind.

### The screen
- It needs 80 columns and 24 rows to show every figure. A row that's below more than six forks isn't indented further, and shows their number.
- A kB is 1,000 bytes. Amounts are shown to three significant digits, however large they are. A rise to 100 times as much or more is shown as a multiple, such as 181k×.

### Files and quitting
- A file that isn't a valid recipe, or has an unknown field, is refused and left alone. One that exists opens even if it couldn't be saved.
- A file that doesn't exist is refused at the start if a save couldn't create it, even for a full disk or a folder that I may not enter. For a link into a missing folder, the reason is "access is denied", after a line that says that the link can't be followed. To find out, the program writes a hidden draft beside the file and removes it at once. Like a save, that updates the folder's time, and clears away a draft of that file that a crash left.
- A new recipe starts with the notice "This is a new recipe. Its file doesn't exist yet.", which goes as other notices do.
- A save asks before it replaces a file that something else has changed, unless that's gone or already holds the same. It waits 5 seconds for another save to finish, and then says that it wasn't saved.
- A save leaves out a limit of 0, and `pinned` for a product that isn't. A file may say `"pinned": false`, and any value but that or `true` is refused. A control character in a name is written as a JSON escape, so that the recipe is safe to print.
- Quitting or Ctrl-C with unsaved changes asks first. Ctrl-C works over any dialog, and drops what was typed into a form. Whenever the question is on the screen, even after `q`, Ctrl-C ends the program. If that or a signal ends it, the unsaved recipe is printed.
- The exit code is 0 after quitting, 1 if the file or the terminal can't be used, 2 for a wrong command line, and 130 after Ctrl-C.
