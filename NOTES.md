# Notes

## Open questions about the spec
None.

## Rules that must always hold
1. At full detail I get back every cell's exact label, even a bone chip one cell wide.
2. A region that's all one label is never subdivided, so it costs no bits for its inside.
3. A brick's label list names exactly the labels inside it, so my search never skips a brick that has my bone, and never opens one that doesn't.
4. I can unpack one brick without unpacking any other. So a whole brick comes back exactly, even if others are damaged or were lost from a rescued file.
5. If I stop early, each cell of the preview has the commonest label of the eight cells just under it, and never a label from somewhere else.
6. A cut shows exactly what unpacking the whole grid shows there, at every level.
7. Damage is refused. It doesn't crash my viewer, show me wrong labels, or get into a new file as if it were good.
8. A grid and a brick side always give the same bytes, on any number of cores, whether I pack the grid, start it blank, or reach it by correcting or renumbering.
9. After renumbering, each cell has the new number of the label that it had, or its own label if no pair names that. No cell is renumbered twice.
10. A program that uses the package can be released, with or without claims of its own, and with no step beyond adding it.

## Other rules
- No label is special, not even 0.
- A tie for the majority goes to the label whose cell comes first, counting along x, then y, then z.
- A grid may be empty. What's beyond its far edges has no vote.
- A preview is the same whatever the bricks' size. Above the level at which a brick is one cell, the whole grid's preview goes on by votes among bricks, and a single brick's stays one cell.
- A grid is packed in version 1 if its largest brick fills at most a 64th of the smallest power-of-two cube around it, as a line of cells does.
- A box or a correction is inside if, along each axis, its origin plus its length is at most the grid's length at that level. An empty one touches no brick. If several corrections are outside, the failure gives the first.
- A grid or a box with too many cells fails as too large, even if it's over a damaged brick.
- If several damaged bricks could fail a call, the failure names the one with the lowest number.
- A file that's cut short, and whose directory is wrong further on but has a good checksum, is refused as cut short, rescued or not.
