# Reviews

## 2027-01-09, after `renumber` was added
**No bug found.**

### What I tried
All of it went through optimized callers that aren't committed.
- 27,000 random grids of up to 140 on a side, some empty or flat, in both versions, with every brick side, on 1, 3, 5 and 7 cores. Each was renumbered or corrected three times in a row. Cells, previews, cuts, lists and searches all matched a plain model of my own, and each new file was byte for byte the changed grid's. The pairs had swaps, chains, repeats, joins and labels at both ends of the range.
- Damage to up to three bricks of those files. `unpack`, `correct` and `renumber` always named the lowest, and a correction over all of the grid repaired it. Files that were cut short or written twice over were refused, and so was every flipped bit of one small file of each version.
- Renumbering the crowded scan with numbers in even steps, numbers that collide in the hash, and one number for all. It took at most 1.7 times as long as unpacking and packing, and the ticket's job took 54 MB.
- Lines, sheets and rods of about 16 million cells with every brick side, noise, blank scans of 4,096 on a side, and empty grids with sides of 2^56.
- README.md's three examples, and its limit on the stack.

### For the owner to decide
These could hurt a user, though none breaks the spec.
1. **A renumbering can join two bones for good, with no warning.** On the ticket's scan B, 9 to 5 leaves only 5 and 0. So does running one catalog list twice, if its new numbers overlap its old ones: 5 to 9 with 9 to 12, run again on its own output, makes both bones 12. README.md warns of joining, and the old file is untouched. Should a join have to be asked for?
2. **`correct` and `renumber` have no limit like `max_cells`.** A valid file of 28 MB, of 2,048 by 2,048 by 1,024 in stripes two cells wide and bricks of 64, opened in 62 MB. Renumbering it with no pairs took 1.8 GB. That's 64 times the file's size, and README.md only warns of 40 times, for `open`. `correct` packs in the same way.
3. **A shape that's too large stops the program.** `blank` of 2^56 by 2^56 by 2 panics, as NOTES.md says. A program that takes the shape from a user has to limit it first.
4. **A forged list is believed,** as README.md says. I added 77 to a brick's list in scan B and mended the checksum. A search for 77 found that brick and its preview was shown, though `renumber` refused it. With 9 replaced by 77 in a list, the cells simply unpack as 77.

### What's called proved
In a scratch copy I made four slips at once, and `stet prove` still passed: `unpack` ignored `max_cells`, `renumber` took cells from the wrong brick, the packer stored a wrong mask, and the unpacker put children in the wrong places. README.md could be read as ruling out the first, third and fourth, so it now says that those parts are only tested.
