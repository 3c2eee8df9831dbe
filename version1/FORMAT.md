# The packed format, version 1
This gives the model and the streams. The rest of the file is the same as in version 2, and so are a brick's levels and the numbers of a cell's children. ../FORMAT.md has those.

## The model
It's a varint count of contexts. Each has four varints: its number as a gap, and the shares of symbols 1, 2 and 3, out of 4,096 slots. Symbol 0 has the rest, and in a context that isn't listed it has them all.

## A stream
A stream is rANS-coded. It starts with a state of 4 bytes. To read from it, take `slot = state % 4096`, find the span of slots that has it, and set `state = size * (state / 4096) + slot - start`. If the state is then under 65,536, multiply it by 65,536 and add the next 2 bytes. At the end the state is 65,536, and no bytes are left.

- **A symbol** is read in a context, whose shares give the spans of symbols 0 to 3, in order.
- **A number below n** has as many bits as n - 1 has. They come in pieces of up to 12, lowest first. A piece of w bits divides the slots into 2^w equal spans.

## A brick
The stream starts with the top cell's place in the label list, as a number below the list's size. The top cell is then *asked*. Each level is finished before the next, and its cells are asked in the order in which they were read. A child of a cell that isn't split has that cell's label, as does everything under it.

**Asking a cell** reads a symbol, which is 1 if it's split and 0 if it isn't. If it is, each child's label follows, and the children will be asked in turn unless they're at level 0. The context is `64 * (level - 1) + 4 * near + far`:
- `near` counts the labels that aren't the cell's own, among the twelve cells of the level below that touch its three near faces. One that's beyond a far edge is replaced by the last before that edge.
- `far` counts the same among the three cells of its own level that touch its far faces.

**A child** has six neighbors. The first three are the cells before it along x, y and z. The last three are the parents of the cells after it along x, y and z. Here and above, anything else that's outside the brick counts as having the parent's label. The child's context is `384 + 512 * coarse + 64 * child + differing`, where `coarse` is 0 if the child is at level 0 and otherwise 1, and bit k of `differing` is set if neighbor k's label isn't the parent's.

| Symbol | The child's label |
|-|-|
| 0 | Its parent's |
| 1 | The first among its neighbors that isn't its parent's |
| 2 | The first among its neighbors that's neither of those |
| 3 | A new one. Its place follows, as a number, in the label list with the parent's left out |

A reader refuses a split cell in which no child has symbol 0. At full detail, it also refuses a list with a label that was neither the top cell's nor new.
