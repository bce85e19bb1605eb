# Notes

## Open questions
- **Does a step work on all that it's given, or only on what it must read?** On all that it's given, and only a crop cuts an image down. If every step read just what it needs, a crop's position would change nothing, and the spec is about seeing it change the workload. The screen shows both areas.
- **Is a swap declared for two kinds of step, or for two particular steps?** For two kinds, such as crop and smooth. It holds in both directions, whatever their settings. A new recipe declares none.
- **What is work, and in what order does the night run?** The spec gives no costs. README.md lists the ones that were chosen, which count pixels and not seconds.

## Rules that must always hold
1. No step is short of pixels. It receives the whole rectangle that everything below it needs, borders included, rounded outward to whole pixels.
2. Two steps pass each other only if I declared that safe.
3. Branches are offered a merge, and share a step, only if their steps and settings match from the source down.
4. Rearranging one branch never changes another product, and sharing or unsharing a step changes no product at all.
5. The work and peak storage that I'm shown are exactly what the sizes add up to.
6. A saved recipe comes back as I left it, and a file is never half written or overwritten behind my back.
