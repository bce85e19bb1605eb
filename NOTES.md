# Notes

## Open questions
None.

## Rules that must always hold
1. No step is short of pixels. It receives the whole rectangle that everything below it needs, borders included, rounded outward to whole pixels.
2. Two steps pass each other only if I declared that safe.
3. Branches are offered a merge, and share a step, only if their steps and settings match from the source down.
4. Rearranging one branch never changes another product, and sharing or unsharing a step changes no product at all.
5. The work and peak storage that I'm shown are exactly what the sizes add up to.
6. A saved recipe comes back as I left it, and a file is never half written or overwritten behind my back.
7. Starting the program and quitting without saving leaves my files and folders as they were.
8. Nothing that I type gives a product another product's name.
9. Every recipe file that used to open still opens, with the same figures. The one exception is a product with several shrinks that used to be given a rim outside its ground, and what follows from its size.
10. A proposal is one that I could have reached by hand. Every product keeps its name and its steps, and nothing else in the recipe changes.
11. A proposal is always better than what I have, and taking it gives exactly the figures that it showed.
12. I'm told that nothing is better, with no word of pins, only when that's true of every arrangement that my declarations allow. With a word of pins, it's true of all those that keep to them.
13. No proposal changes the order of a pinned product's steps.
14. A product is pinned only if I pinned it, and stays so until I unpin it. Pinning changes no step and no figure.
15. Moving a step, by hand or in a proposal, never changes the size or place of any product.
16. A proposal never shows a change as none.

## Other rules
- Settled by the owner: a step works on all that it receives, and work and running order are as README.md gives them.
- Settled by the owner: a swap is declared for two kinds of step, such as crop and smooth. It holds in both directions, whatever their settings.
- Settled by the owner: there's no recovery file, and Ctrl-C drops what was typed into a form.
- The storage limit is in whole MB, from 0 to 1,000,000,000, and 0 means none. It's part of the recipe, so changing it can be undone and counts as unsaved. A file with a limit that the form would refuse is refused.
- An arrangement fits if there's no limit, or its peak in exact bytes is at most the limit. The night's panel shows any limit, and by how much the peak is over it. No change is refused for being over.
- An arrangement that fits is better than one that doesn't. Between two that fit, less work is better, and then a lower peak. Between two that don't, a lower peak is better, and then less work.
- Of the equally good arrangements that it finds, a proposal is one that changes the order of steps in the fewest products. It may undo my own sharing. The same recipe always gives the same proposal, on any machine.
- A pin binds only `o`, which may still share or unshare that product's steps, and run its branch earlier or later. An arrangement that reorders them doesn't count as reachable, even if nothing else fits the limit. `o` mentions the pins whenever there are any, even if they made no difference, except to say that a recipe is too large.
- A pin is part of the recipe, so pinning or unpinning can be undone and counts as unsaved. It stays with its product through every change. A new product isn't pinned, wherever it starts from, and `*` on a row that isn't a product's only gives a notice.
- A pin is saved in its product as `"pinned": true`, and left out otherwise. A file with `false` there opens unpinned, and one with any other value is refused.
- A pinned product's row has `*` before its ◆, so that no name can hide the mark or pass for it.
- "Best possible" means that no reachable arrangement is better, and none as good reorders fewer products. Every recipe of up to four products, with up to four steps each, gets that. Up to 500 products of up to 10 steps each get an answer within 5 seconds.
- For many products on one pattern, the first proposal should come within a tenth of the work of giving them all one order and sharing all that match. Settled by the owner: "Best found" needn't be the best, and may miss a fit.
- A proposal lists its products in the order that they run now, and a position beside a name is the one that it has now. Long lines wrap. A step is named by its kind, with its settings if the product has several of that kind.
- In a proposal, the branches at each fork run in the order of their products' present positions, unless one has to run last for the peak.
- A recipe of over 500 products, or with a product of over 10 steps, pinned or not, gets a notice in place of a proposal.
- Nothing is rearranged unless I take a proposal. That's one change, which selects Source. Escape, or finding nothing better, changes nothing, not even what `r` would redo.
- A step that moves up past a shared step takes its own copy of it, and the other branches keep theirs. A step can't move down into a fork.
- Only siblings are offered a merge, so a run of matching steps is merged from the top, a step at a time. Nothing merges by itself.
- Merging or unsharing may change the order in which branches run, and so the peak.
- Editing or removing a shared step does so for every product below it. Removing a product removes the steps that only it used, and the last product can't be removed.
- A form refuses a name that another product has. Names are compared exactly, once what I typed is trimmed, and the owner has settled that two may look alike. Giving a product its own name is never refused, and changes nothing.
- A file may have two products with one name. It opens, can be rearranged and saves with those names, and undo can bring them back after a renaming.
- In the merge dialog, a name that several products of the recipe have is followed by that product's position from the top, as in "Port (product 3)". A long name is cut off, and the position isn't.
- The name that's suggested for a new product is one that no other has.
- Withdrawing a declaration doesn't undo the swaps that were made under it.
- A product is the ground inside all of its crops. A window is cut off at the scene's edge, and a change or a file that leaves a product with no pixels is refused.
- A radius is in pixels of the image that the step receives, so swapping it with a shrink changes how much ground it covers.
- Sides go up to 10,000,000 pixels, and scenes to 1,000,000 a night. A radius, a factor, a gain and the bytes in a pixel go up to 10,000. A factor is at least 1, with two decimals at most. These limits keep the sums exact.
- No step changes the bytes in a pixel. A kB is 1,000 bytes. Amounts are shown to three significant digits, however large they are, and a change is never rounded to nothing. A rise to 100 times as much or more is shown as a multiple, such as 181k×.
- The screen needs 80 columns and 24 rows to show every figure. A row that's below more than six forks isn't indented further, and shows their number.
- Undo has no limit. With 500 products of 10 steps, 300 changes by hand keep the program under 100 MB.
- Nothing is saved unasked. Quitting or Ctrl-C with unsaved changes asks first. If a signal or a second Ctrl-C ends the program, the unsaved recipe is printed.
- Ctrl-C works over any dialog. It counts as the second whenever the question is on the screen, even after `q`.
- A save asks before it replaces a file that something else has changed, unless that's gone or already holds the same. A file that isn't a valid recipe, or has an unknown field, is refused and left alone.
- A file that doesn't exist is refused at the start if a save couldn't create it, even for a full disk. So is one in a folder that I may not enter. For a link into a missing folder, the reason is "access is denied", after a line that says that the link can't be followed. A file that exists opens even if it couldn't be saved.
- To find that out, the program writes a hidden draft beside the file and removes it at once. Like a save, that updates the folder's time, and clears away a draft of that file that a crash left.
- A new recipe starts with the notice "This is a new recipe. Its file doesn't exist yet.", which goes as other notices do.
- A control character in a name is written as a JSON escape, so that the recipe is safe to print.
- A save waits 5 seconds for another one to finish, and then says that it wasn't saved.
- The exit code is 0 after quitting, 1 if the file or the terminal can't be used, 2 for a wrong command line, and 130 after Ctrl-C.
