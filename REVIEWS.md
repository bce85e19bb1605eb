# Reviews
The bug and the four questions below have all been dealt with since. README.md and NOTES.md say what holds today.

## 2027-01-07, after pins (9ec3d6e)
**No bug was found.** Three things are left for the owner to decide.

### What was tried
All of it was typed into the built program on a terminal, and figures were compared with a separate model written for this review.
- **"Best possible".** 2,495 recipes of up to four products, with pins, and with limits on both sides of a reachable peak. Each answer matched a search of every arrangement, down to the number of products reordered.
- **Larger proposals.** About 1,400 recipes of up to 500 products and 10 steps, with none to nearly all pinned. Each proposal was better, kept every product and left pinned steps in order. The slowest took 2.7 s on a busy machine, and 1.4 s alone.
- **Keys.** 1,950 random changes, checking each row's areas and work, the night's totals and the pins, then undoing and redoing them all. Also odd numbers and names in forms, pasting, and reopening a form or a scrolled dialog.
- **Files.** Cut short, doubled, with repeated or unknown fields, and in other encodings. Changed, removed or created while open. Reached through links, and with long or odd names. Signals with unsaved changes. Permissions weren't tried, since the review ran as root.

### For the owner to decide
The first two are gaps that README.md names under "Best found". Both have 300 scenes of 10980×10980 at 8 bytes a pixel, every swap declared safe, and no step shared or pinned.

1. **"Best found" can be 16 times the work of a plain arrangement, and `o` then finds nothing better.** For i from 0 to 499, product i is: calibrate 102, smooth 2 + i mod 2, sharpen 1, shrink 2, crop 4000×4000 with left and top 10 × i, calibrate 95 + i mod 11, smooth 1, sharpen 1 + i mod 3, shrink 1.5, crop 10880×10880 at 50,50. There's no limit. `o` proposes 27.1 Tpx, then 26.2 Tpx, and then says "No better arrangement was found.", each in under a second. Put each product's steps in the order 10, 4, 9, 1, 3, 7, 2, 8, 5, 6 and share all that match, and the program shows 1.58 Tpx. Is that close enough for a large recipe?
2. **"Best found" can miss an arrangement that fits.** The limit is 989 MB, and 14 products are each calibrate 102, smooth 2, sharpen 1, shrink 4, crop 500×6000 at 8100,1800. `o` proposes one that's "over by 736 kB". Sharing crop, sharpen, smooth, shrink, calibrate in that order fits, and `o` finds that order for two such products. With 15 products it misses too, and a second `o` finds nothing better. Of 2,907 recipes with a known best, many with the tightest limit that could be met, this search missed a fit in 7, always by under 1 MB. Should the screen say that a fit may still exist?
3. **Two products can be given names that look the same.** In examples/coast.json, rename Harbor to "Farmland" followed by a no-break space (U+00A0), as pasted text may have. It's accepted, and two rows read "◆ Farmland". An ordinary space there is trimmed, so the name is refused, and a no-break space alone counts as blank. NOTES.md says that names are compared exactly once trimmed, but not which spaces are trimmed. Should these be?

## 2027-01-07, a second look (6c1e85f)
**One small bug was found.** One more thing is left for the owner to decide, and the three above are still open.

### The bug
**After two shrinks, a product can have a rim of pixels that are wholly outside its crop.** Open this file, and press End:

    {"source": {"width": 12000, "height": 12000, "bytes_per_pixel": 8, "scenes": 240},
     "safe_swaps": [["shrink", "shrink"]],
     "products": [{"name": "Tile", "steps": [
       {"crop": {"x": 2005, "y": 2005, "width": 1000, "height": 1000}}, {"shrink": 2}, {"shrink": 2.5}]}]}

- **The right answer** is 200×200 at 401,401, and 76.8 MB of products. README.md calls it proved that "a product is exactly the pixels that overlap the ground inside all of its crops". Each pixel here is 5 of the scene's across, and the crop runs from 2005 up to 3005, so those are pixels 401 to 600.
- **The program shows** 202×202 at 400,400, and 78.3 MB, and Source must read 1010×1010. Pixel 400 covers 2000 up to 2005, and pixel 601 covers 3005 up to 3010, so neither overlaps the crop. `K` on the second shrink gives the right answer, and so does one shrink by 5.

In the review's model, about a fifth of random crops get extra pixels with 2 and then 2.5, or with 1.5 twice. None did where the second factor was whole. No step is short of pixels, so the harm is small. If the owner wants an area rounded outward at each shrink, it's that sentence of README.md that's wrong.

### For the owner to decide
**Undo has no limit, and each change costs memory in proportion to the whole recipe.** With 500 unshared products of 10 steps, 301 presses of `*` on one product took the program from 7 MB to 600 MB. With 5,000 such products, they took it from 32 MB to 6.2 GB. There's no recovery file, so a program that's killed for lack of memory would lose the unsaved changes. That wasn't tried. Is this acceptable at the sizes that you use?

### What was tried
All of it was typed into the built program, and figures were compared with a new model written for this review.
- **"Best possible" beyond four products of four steps.** 5,878 recipes, from one product of 10 steps to eight of 2, with pins and limits. Each answer matched a search of every arrangement, down to the number of products reordered.
- **Proposals at the extremes.** 9,878 recipes of up to 40 products, with sides from 1 to 10,000,000 pixels, and radii and factors up to 10,000. None panicked, and each proposal was better. About 13,000 more, most with the same steps in shuffled orders, were only timed. The slowest took 2.6 s on a busy machine.
- **The terminal.** Clicks and the wheel, in dialogs too. Resizing from 1×1 to 500×200 under most dialogs, Ctrl-Z, closing the terminal, many keys at once, and redirected input and output. Long names, and names with wide or control characters.
- **Permissions.** Read-only, unreadable and other people's files, and read-only and sticky folders, with root's right to ignore permissions dropped. Each save either worked and kept the file's mode, or said that it hadn't. Also a file that became a folder, a pipe or a link while open, and two programs on one file.
- **Older files.** 37 files with odd numbers, nulls and names, opened by this build and by those from before limits and before pins. Each that used to open still does, with the same totals.
