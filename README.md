# fossil
A lossless coder for three-dimensional label grids, such as scans of tar pit blocks in which every cell has the number of its bone, stone or asphalt.

It divides a grid into bricks, and describes each from coarse to fine through a pyramid of majority labels. A finer cell is entropy-coded as the same as its parent, the same as a neighbor or a new label, and a uniform region is never subdivided. You can unpack one brick by itself, stop early for a preview, or search for a label without unpacking anything.

## Using it
Add the package to your program with `stet add PATH_TO_THIS_FOLDER tarpit/fossil`.

```stet
import tarpit/fossil { Grid, Shape }

fn main() {
  // A block of asphalt with one chip of bone 7. Cells run along x first, then y, then z.
  var cells = List.filled(64 * 64 * 64, u32(0))
  cells[40] = 7
  bytes = fossil.pack(Grid.new(Shape { x: 64, y: 64, z: 64 }, cells))

  volume = fossil.open(bytes)
  preview = volume.unpack(level: 2)
  Console.print("The preview is {preview.shape.x} cells wide")  // 16

  for brick in volume.bricks_with(7) {
    count = volume.unpack_brick(brick).cells.count(label => label == 7)
    Console.print("Brick {brick} has {count} of bone 7")  // Brick 1 has 1
  }
}
```

| Call | What it does |
|-|-|
| `Grid.new(shape, cells)` | Makes a grid of any shape from 32-bit labels. It fails with `WrongCellCount` if they don't fill it. |
| `pack(grid, brick_side: 32)` | Returns the packed bytes. The side is 2, 4, 8, 16, 32 or 64. Smaller bricks unpack sooner, and larger ones pack tighter. |
| `open(bytes)` | Checks the directory, and returns a `Volume`. |
| `volume.unpack(level: 0)` | Unpacks the whole grid. Each level above 0 is half as long on each side. For a stranger's file, also pass `max_cells`, and it fails with `TooLarge` instead of filling your memory. |
| `volume.unpack_brick(brick, level: 0)` | Unpacks one brick. |
| `volume.labels(brick)` | Returns the labels inside a brick, in rising order. |
| `volume.bricks_with(label)` | Returns the bricks that have a label. |
| `volume.brick_at(point)`, `volume.region(brick)` | Go from a cell to its brick, and from a brick to its cells. |
| `volume.shape()`, `brick_side()`, `brick_count()` | Describe the volume. |

`open` and the two unpacking calls fail with `Damaged`. A damaged brick doesn't stop the others from being unpacked. FORMAT.md describes the bytes.

demo/main.stet draws a slice of a block at three levels, and finds a chip. To try it, run `stet build demo/main.stet -o tmp/demo && tmp/demo`.

## Speed and size
These are from `stet build bench/main.stet -o tmp/bench && tmp/bench`, on four cores. Its block is made up, with 512 cells on a side (512 MiB) in bricks of 32. A real scan with rougher surfaces will be larger and slower.

| Packed size | Pack | Unpack | Preview at level 2 | One brick | Search |
|-|-|-|-|-|-|
| 398 KB | 56 ms | 42 ms | 3 ms | 20 µs | 30 µs |

`pack` needs the whole grid in memory. Noise, in which every cell has its own label, grows to about 37 bits a cell.

## What's proved
- A vote among eight labels picks one of the commonest, and the first of those in a tie. Gathering the eight is only tested.
- A cell that's coded as its parent's or a neighbor's label reads back as that label, given the same neighbors. So does a new label's place in the brick's list.
- Every symbol that was counted gets odds that can code it, and the arithmetic that reads one symbol undoes the arithmetic that wrote it. Whole streams are only tested.
- A search returns every brick whose list names the label, and no other.
- No bytes can make the reading of a directory panic, which is all that `open` does.

## What's only tested
These are tested on generated grids, against plain versions that include a second reader written from FORMAT.md.
- The whole round trip: every cell comes back exactly, even a chip of one cell.
- A cell is subdivided exactly if it covers more than one label.
- Each brick's list names exactly the labels inside it.
- Previews have the majority labels, and a brick unpacks without any other.
- Flipped bits are refused, and forged bricks don't cause a panic. The inner loops keep their run-time bounds checks.

## What's checked at run time
The directory's checksum is checked by `open`, and a brick's each time that it's unpacked. A brick that's unpacked at full detail is also refused unless it has every label in its list.
