# The packed format, version 2
`pack` writes version 2, unless a grid's bricks are very thin. Version 1 has a model in place of the codebook, and other streams, which version1/FORMAT.md describes.

A *varint* is an unsigned LEB128 number. Fixed-size numbers are little-endian, and checksums are CRC-32C. Rising numbers are written as *gaps*: the first as itself, and each later one as its difference from the one before, less 1.

## The file
| Part | Contents |
|-|-|
| Header | `FOSL`, a version byte, and the directory's size in 8 bytes |
| Directory | The shape, the depth, the codebook, and an entry for each brick |
| Checksum | 4 bytes, of the header and the directory |
| Streams | One for each brick that has several labels, in order, and nothing after them |

- **The shape** is three varints: the number of cells along x, y and z.
- **The depth** is a byte from 1 to 6. A brick is 2^depth cells on a side, or fewer at a far edge. Bricks run along x first, then y, then z.
- **The codebook** is a varint count of contexts. Each has its number as a varint gap, a varint count of symbols, and a varint for each symbol, which is 16 times its gap plus the length of its code. Symbols are 0 to 255, and lengths are 0 to 11. The lengths have to make a complete prefix code, so a lone symbol's is 0. In a context that isn't listed, every symbol is 0 and takes no bits.
- **An entry** is a varint count of labels, and then the labels as varint gaps. If there are several, it ends with its stream's size as a varint, and that stream's checksum.

## A stream
A stream has five parts: the *arrivals*, and then four *runs*. It starts with the sizes of the first four in bytes, as varints, and the last has the rest. Each part is read from the lowest bit of its first byte, and has no whole byte left over.

- **An arrival** is a label, given by its place in the brick's list, lowest bit first. It has as many bits as the last place has.
- **A symbol** is read in a context. The first comes from the first run, the next from the second, and so on in turn through the whole brick. Codes are canonical, as in DEFLATE: shorter ones come first, then lower symbols, and a code's highest bit is read first.

## A brick
Level 0 is the brick's own cells. Each level above is half as long on each side, rounded up, until the top one is a single cell. A cell's *children* are numbered 0 to 7, where bits 0, 1 and 2 choose the far half along x, y and z. A *mask* has bit k set for child k.

A level that's n below the top has a side of s = 2^n, even if the brick is cut short, and a cell's *number* is `x + s * (y + s * z)`.

The first arrival is the top cell's label. Each level from the top down to 1 then has a section, which labels its cells' children. A child has its parent's label unless a mask or a patch gives it another. A section covers only the top cell, or the children of cells that are *split*. Its contexts below are for level 1, and are 11 higher at any level above.

**Masks** come first. A cell's six *faces* are near x, far x, near y, far y, near z and far z. A face is *open* if the cell across it is in the brick and has another label. Each covered cell with an open face has a symbol, in the order of their numbers.
- Its context is `[0, 4, 7, 9][two] + one`, where `two` counts the axes with two open faces, and `one` those with one.
- Symbol 0 says nothing. Any other says that the cell is split. Symbol 255 says no more, and the rest are masks of the children that take the label across the last open face. Bits for children beyond the edge are ignored.
- The mask is in a *standard pose*. Sort the axes by their open faces, most first, keeping x, y and z in order in a tie. A child's bit in the symbol is the one whose number has the child's halves along those axes, from bit 0 up. Along an axis on which only the far face is open, the halves are swapped.

**Patches** follow. Start at number 0, and read a symbol in context 10. Symbol 255 ends the section, and any other is added to the number. After 254, just read another. After a lower one, read a mask in context 0, which isn't posed. The cell with that number is split, and if the mask isn't 0, its children take the next arrival's label.

A reader refuses:
- a patch for a cell that isn't covered, or for a child that's beyond the edge or has been given a label;
- a patch with mask 0 for a cell that's already split;
- a cell that leaves none of its children with its own label;
- at full detail, a list with a label that never arrived.
