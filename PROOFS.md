# What's proved and what's tested, step by step
README.md has the short answer. The steps of coding are given here in FORMAT.md's terms, so read that first.

## What's proved
**That every cell comes back exactly is tested, and not proved.** The proofs cover reading safely, searching, and single steps of the other calls. None joins those steps into a whole file, so none says that `pack`, `blank`, `correct` or `renumber` returns the right bytes, or that a good file is accepted.

`stet prove --list-claims` lists the claims, and the longer lemmas are in proofs/.

**Reading any bytes at all,** in either version, rescued or not, even forged ones with good checksums:
- `open`, `unpack`, `unpack_brick` and `cut` always end, and never panic. Nor do `labels`, `region`, `brick_at` or `bricks_with` panic. The exceptions are a brick number that the volume doesn't have, running out of memory, and a thread with too little stack.
- A search returns every brick whose list names the label and no other, in order and once each.
- Each cell of the grid is in exactly one brick's `region`, and `brick_at` returns that brick.
- A brick's list is in rising order and isn't empty. If it has one label, `unpack_brick` gives no other.
- `unpack_brick` returns a grid of the right shape, and only if the brick's bytes match their checksum, and `open` didn't find any of them missing. Finding which bricks have lost bytes is only tested.
- `cut` fails with `Outside` exactly if its box goes past the edge at that level. Otherwise it fails with `TooLarge` exactly if the box has more than `max_cells`. A grid that it returns has the box's shape.

It's only tested that `unpack` gives the right shape and keeps to `max_cells`. So is that `unpack` and `cut` check each brick's checksum, read just the bricks that they need, and put each cell in its place.

**Correcting and renumbering** work out each brick's new cells, and then pack them. Only the first half has proofs. Here a brick's old labels are those that `unpack_brick` gives, and it's damaged if `unpack_brick` refuses it.
- `correct` fails with `Outside` exactly if some correction goes past the edge.
- Each cell gets its label from the last correction that has it, and any other cell keeps its own. Finding all of a brick's corrections, in order, is only tested.
- `correct` accepts a damaged brick only if the corrections replace every one of its cells, and then uses just their labels.
- `renumber` gives each cell the new label of the last pair that names its old one. If no pair does, the cell keeps its label. No cell is renumbered twice.
- `renumber` refuses a damaged brick. A brick that lists one label has no bytes of its own to damage, and is renumbered as just that label, with no cells.
- They only work out bricks that the volume has, and working out a brick's new cells never panics.

It's only tested that those cells reach the right place in the new file, and that a refused brick fails the whole call.

**Packing a brick:**
- The list that version 2 makes for a brick names exactly the labels inside it. Carrying that list into the file and back is only tested, as are version 1's lists of several labels.
- A brick that's all one label lists just that label and has no description, in either version.
- A vote among eight labels picks the commonest, and the first of those in a tie.
- In version 2, each coarse cell gets the winner of the vote among the eight cells under it. It's subdivided exactly if they differ or one of them is subdivided. Passing each level's results up to the next is only tested, and so are the votes at a grid's edge.
- Version 2 always finishes describing a brick.

**Single steps of version 2's coding.** Handing each step's answer to the next is only tested.
- *Masks.* The mask that's worked out for a cell gives each child its true label, except for the children that are left to patches. The unpacker applies a mask by the same rule. A cell that isn't split gets no patch, and no mask but the empty one. Storing the masks, and putting the unpacked children in their places, are only tested.
- *Faces.* Across an open face there's a cell of the same brick with another label, and the packer and the unpacker look for it in the same place. That every such face is found is only tested.
- *Patches.* A cell's patches give the remaining children their labels, and touch no other. The unpacker stores a patch's label in just the children that it names. Its loop from one patch to the next is only tested.
- *Poses.* Every mask comes back from its pose.
- *Codes.* Every symbol that was counted gets a code, which reads back as that symbol whatever bits follow. That the codes are as short as they can be is only tested.
- *Bits.* Each run, and the arrivals, are written bit for bit. A symbol or an arrival reads back from those bits. So do all of a level's masks, given the same open cells and faces. Joining the five parts into a stream, and writing the directory, are only tested.

**Single steps of version 1's coding:**
- A cell that's coded as its parent's or a neighbor's label reads back as that label, given the same neighbors. So does a new label's place in the brick's list.
- Every symbol that was counted gets odds that can code it, and the arithmetic that reads one symbol undoes the arithmetic that wrote it. Whole streams are only tested.

## What's only tested
These are tested against plain, slow code, which includes a second reader for each version, written from its FORMAT.md. The two versions are also compared with each other.
- The whole round trip: every cell comes back exactly, even a chip of one cell.
- In a packed file, a cell is subdivided exactly if it covers more than one label.
- In a packed file, each brick's list names exactly the labels inside it.
- Previews have the majority labels, and a brick unpacks without any other.

For version 2, those run on generated bricks of any shape up to 64 on a side, and on whole bricks of each side, at every level. These are only tested too:
- A cut shows what the whole grid has there, at every level, and fails only if it's over a damaged brick.
- A corrected file is byte for byte the corrected grid's, from either version. A blank one is a filled grid's.
- A renumbered file is byte for byte the renumbered grid's, from either version, even where labels become one.
- Correcting or renumbering the crowded scan takes under 200 MB, and starting, correcting and then cutting or renumbering one of 4,096 on a side takes under 10 seconds and 1 GB (test/markup.sh).
- Wherever a rescued file ends, each whole brick comes back exactly, and every call answers as it would if the other bricks had a flipped bit. Any other file is opened or refused as it is without `rescue`.
- Flipped bits are refused. A forged brick, up to a whole one of 64, is either refused or has just the labels in its list.
- A grid is packed and renumbered to the same bytes on 1, 2, 3, 4 and 7 cores, and cutting out a box and putting it back leaves them as they were (test/cores.sh).
- `unpack`, `blank`, `correct` and `renumber` keep to their limits on memory, for some stripes, checks, noise and blank scans (test/memory.sh).
- A new project that has added the package can release each of README.md's examples, a bare viewer, and a program that makes every call (test/release.sh). So can one that has claims of its own (slow/own_claims.sh).
- Packing doesn't panic, in `pack`, `blank`, `correct` or `renumber`.
- A brick of each side is packed, unpacked, cut, corrected and renumbered in the stack that a C library's header asks for (test/stack.sh).

## What's checked at run time
The directory's checksum is checked by `open`, and a brick's each time that it's unpacked. A brick that's unpacked at full detail is also refused unless it has every label in its list. Each Huffman code is checked to be complete: `open` refuses one that isn't, and `pack` would panic. The inner loops keep their bounds checks, wherever the compiler hasn't removed them.
