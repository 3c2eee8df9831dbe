# Notes

## Open questions about the spec
None.

## Rules that must always hold
1. At full detail I get back every cell's exact label, even a bone chip one cell wide.
2. A region that's all one label is never subdivided, so it costs no bits for its inside.
3. A brick's label list names exactly the labels inside it, so my search never skips a brick that has my bone, and never opens one that doesn't.
4. I can unpack one brick without unpacking any other.
5. If I stop early, each cell of the preview has the commonest label of the eight cells just under it, and never a label from somewhere else.
6. A damaged file is refused, unless it's only cut short and I ask to rescue it. Either way, it doesn't crash my viewer or show me wrong labels.
7. A corrected file is byte for byte what I'd get by packing the corrected grid.
8. A cut shows exactly what unpacking the whole grid shows there, at every level.
9. Correcting never passes off a damaged brick as a good one.
10. After renumbering, each cell has the new number of the label that it had, or its own label if no pair names that.
11. No cell is renumbered twice in one call.
12. Every brick that's whole in a rescued file comes back exactly.
13. A program that uses the package can be released, with no step beyond adding it.

## Other rules
- A label is any 32-bit unsigned number, and none is special, not even 0.
- A preview keeps the vote of the eight cells just under it, even where counting every full-detail cell would give another label.
- There's no limit on cells unless the caller gives one. A cut's limit counts the box's cells, and not those of the bricks under it.
- A tie for the majority goes to the label whose cell comes first, counting along x, then y, then z.
- A grid can have any shape, even an empty one. Bricks at its far edges are cut short, and what's beyond the edge has no vote.
- A preview is the same whatever the bricks' size. Above the level at which a brick is one cell, the whole grid's preview goes on by votes among bricks, and a single brick's stays one cell.
- Packing the same grid with the same brick side always gives the same bytes, on any number of cores. They aren't the bytes that the package gave before version 2 of the format, and a copy of the package from then refuses them as an unknown version.
- Version 2 is the default, since its speed is worth its size. A file of version 1 still opens, with the same answers.
- A grid is packed in version 1 if its largest brick fills at most a 64th of the smallest power-of-two cube around it, as a line of cells does.
- A preview of a brick is refused if any of that brick's bytes are damaged, even those of finer levels.
- A file that's cut short is refused whole, unless it's rescued. Then a brick with any of its bytes missing is damaged, even if what's left matches its checksum. A brick that lists one label has no bytes to lose.
- A file that can't be rescued fails just as plain opening does. So one that's cut short, and whose directory is wrong further on but has a good checksum, is refused as cut short.
- Asking for a brick number that the volume doesn't have is the caller's mistake, and panics.
- A box or a correction is inside if, along each axis, its origin plus its length is at most the grid's length at that level. One that isn't is refused before any other failure, and nothing is clipped. If several corrections are outside, the failure gives the first.
- An empty box that's inside is allowed, and touches no brick.
- A cut unpacks only the bricks under its box, and fails as damaged only if one of those is.
- Where corrections overlap, the later one wins. No label is see-through.
- A corrected file keeps its shape and brick side. Its version is the one that packing picks, whatever the old file's was.
- A damaged brick is repaired if one call's corrections, taken together, replace every one of its cells. Any other damaged brick, touched or not, fails the call, which names the one with the lowest number.
- A blank scan has the bytes that packing a grid full of its label gives. Asking for one with more bricks than memory can hold stops the program, as making such a grid does.
- Renumbering applies its pairs all at once, to the labels as they were before the call. If two have the same old label, the later one wins. An old label that the scan doesn't have changes nothing.
- Labels that end up with the same number become one, with no warning. That includes a new number that some cells already have and keep.
- A renumbered file is byte for byte what packing the renumbered grid gives, with the same shape and brick side. So its version is the one that packing picks, and where labels have become one, they vote together in previews.
- Any damaged brick fails a renumbering, even if no pair names its labels. The failure names the one with the lowest number.
