# Reviews

## 2027-01-07, after pins (9ec3d6e)
**No bug was found.** Three things are left for the owner to decide.

### What was tried
All of it was typed into the built program on a terminal, and figures were compared with a separate model written for this review.
- **"Best possible".** 2,495 recipes of up to four products, with pins, and with limits on both sides of a reachable peak. Each answer matched a search of every arrangement, down to the number of products reordered.
- **Larger proposals.** About 1,400 recipes of up to 500 products and 10 steps, with none to nearly all pinned. Each proposal was better, kept every product and left pinned steps in order. The slowest took 2.7 s on a busy machine, and 1.4 s alone.
- **Keys.** 1,950 random changes, checking each row's areas and work, the night's totals and the pins, then undoing and redoing them all. Also odd numbers and names in forms, pasting, and reopening a form or a scrolled dialog.
- **Files.** Cut short, doubled, with repeated or unknown fields, and in other encodings. Changed, removed or created while open. Reached through links, and with long or odd names. Signals with unsaved changes. Permissions weren't tried, since the review ran as root.

### For the owner to decide
The first two are gaps that README.md names under "Best found". Both have 300 scenes of 10980×10980 at 8 bytes a pixel, every swap declared safe, and no step shared or pinned.

1. **"Best found" can be 16 times the work of a plain arrangement, and `o` then finds nothing better.** For i from 0 to 499, product i is: calibrate 102, smooth 2 + i mod 2, sharpen 1, shrink 2, crop 4000×4000 with left and top 10 × i, calibrate 95 + i mod 11, smooth 1, sharpen 1 + i mod 3, shrink 1.5, crop 10880×10880 at 50,50. There's no limit. `o` proposes 27.1 Tpx, then 26.2 Tpx, and then says "No better arrangement was found.", each in under a second. Put each product's steps in the order 10, 4, 9, 1, 3, 7, 2, 8, 5, 6 and share all that match, and the program shows 1.58 Tpx. Is that close enough for a large recipe?
2. **"Best found" can miss an arrangement that fits.** The limit is 989 MB, and 14 products are each calibrate 102, smooth 2, sharpen 1, shrink 4, crop 500×6000 at 8100,1800. `o` proposes one that's "over by 736 kB". Sharing crop, sharpen, smooth, shrink, calibrate in that order fits, and `o` finds that order for two such products. With 15 products it misses too, and a second `o` finds nothing better. Of 2,907 recipes with a known best, many with the tightest limit that could be met, this search missed a fit in 7, always by under 1 MB. Should the screen say that a fit may still exist?
3. **Two products can be given names that look the same.** In examples/coast.json, rename Harbor to "Farmland" followed by a no-break space (U+00A0), as pasted text may have. It's accepted, and two rows read "◆ Farmland". An ordinary space there is trimmed, so the name is refused, and a no-break space alone counts as blank. NOTES.md says that names are compared exactly once trimmed, but not which spaces are trimmed. Should these be?
