# Notes

## Open questions about the spec
- **How much size is speed worth?** The spec sets no size, and the tuning ticket puts time first. Version 2 of the format packs and unpacks the ticket's scan about ten times as fast as version 1, in a file that's 19% larger. Smoother scans grow more. To go back, have `pack` always take its branch for version 1.
- **Whose majority?** The spec asks for "a pyramid of majority labels". Here a coarse cell takes the commonest label of the eight cells just under it, and not of all the full-detail cells that it covers. The two can differ from level 2 up: a cube of 4 whose first layer is bone and whose other three are asphalt shows as bone. In a crowded scan of 256 a side, they differ in 2% of the cells at level 2, and 7% at level 4. Counting every cell would take a new version of the format, since a parent's label could then be none of its children's. Either way, full detail is exact.
- **Should `unpack` have a limit by default?** It has none, like Stet's own decoders, since the spec gives no largest scan. So unless the caller passes `max_cells`, a valid file of 2 KB can take 1 GB, and one of 2 MB asks for 1 TB. A default would stop that, and would refuse any real scan that's larger.
- **How large is a label?** The spec says only "the number". Here it's any 32-bit unsigned number, and none is special, not even 0.

## Rules that must always hold
1. At full detail I get back every cell's exact label, even a bone chip one cell wide.
2. A region that's all one label is never subdivided, so it costs no bits for its inside.
3. A brick's label list names exactly the labels inside it, so my search never skips a brick that has my bone, and never opens one that doesn't.
4. I can unpack one brick without unpacking any other.
5. If I stop early, each cell of the preview has the commonest label of the eight cells just under it, and never a label from somewhere else.
6. A damaged file is refused. It doesn't crash my viewer or show me wrong labels.

## Other rules
- A tie for the majority goes to the label whose cell comes first, counting along x, then y, then z.
- A grid can have any shape, even an empty one. Bricks at its far edges are cut short, and what's beyond the edge has no vote.
- A preview is the same whatever the bricks' size. Above the level at which a brick is one cell, the whole grid's preview goes on by votes among bricks, and a single brick's stays one cell.
- Packing the same grid with the same brick side always gives the same bytes, on any number of cores. They aren't the bytes that the package gave before version 2 of the format, and a copy of the package from then refuses them as an unknown version.
- A file of version 1 still opens, with the same answers.
- A grid is packed in version 1 if its largest brick fills at most a 64th of the smallest power-of-two cube around it, as a line of cells does.
- A preview of a brick is refused if any of that brick's bytes are damaged, even those of finer levels. A file that's cut short is refused whole.
- Asking for a brick number that the volume doesn't have is the caller's mistake, and panics.
