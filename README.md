# fossil
fossil is a Stet package that packs three-dimensional grids of labels without loss. It was made for scans of tar pit blocks, in which every cell has the number of its bone, stone or asphalt.

It divides a grid into bricks and describes each from coarse to fine, spending bits only where different labels meet. So a viewer can unpack one brick by itself, stop early for a preview, or search for a label without unpacking anything. You can also start a scan, view any box of it, correct it and renumber its labels, without ever holding all of its cells.

## Packing and reading a scan
Make a program, and add the package to it.

```sh
stet new viewer tool empty
cd viewer
stet add PATH_TO_THIS_FOLDER tarpit/fossil
```

Save this as src/main.stet, and run it with `stet run src/main.stet`.

```stet
import tarpit/fossil { Grid, Shape }

fn main() {
  // A block of asphalt with one chip of bone 7. Cells run along x first, then y, then z.
  var cells = List.filled(64 * 64 * 64, u32(0))
  cells[40] = 7
  bytes = fossil.pack(Grid.new(Shape { x: 64, y: 64, z: 64 }, cells))

  volume = fossil.open(bytes)
  preview = volume.unpack(level: 2)
  Console.print("The preview is {preview.shape.x} cells wide")  // 16

  for brick in volume.bricks_with(7) {
    count = volume.unpack_brick(brick).cells.count(label => label == 7)
    Console.print("Brick {brick} has {count} of bone 7")  // Brick 1 has 1
  }
}
```

To see a slice drawn at three levels, run `stet run demo/main.stet` in this folder.

`stet release` ships your program with no further step. If the program has any claims, its first release proves some of the package's again, which takes a few minutes. Your claims can rest on the package's, but Stet can't yet prove `never panics` or `must not panic` of your own code that unpacks.

## Changing a scan
This program starts a scan that's far too large to unpack, cuts out a box, changes it and puts it back.

```stet
import tarpit/fossil { Correction, Grid, Point, Region, Shape }

fn main() {
  volume = fossil.open(fossil.blank(Shape { x: 4096, y: 4096, z: 4096 }, 0, brick_side: 64))

  origin = Point { x: 1020, y: 2000, z: 3000 }
  box = volume.cut(Region { origin, shape: Shape { x: 8, y: 8, z: 8 } })

  // Mark the box's first row as bone 7.
  var cells = copy box.cells
  cells[..8].fill(7)

  // These are a new file's bytes. `volume` still shows the old one.
  bytes = volume.correct([Correction { origin, grid: Grid.new(box.shape, cells) }])
  Console.print("Bone 7 is in {fossil.open(bytes).bricks_with(7).size} bricks")  // 2
}
```

This one gives two bones their catalog numbers.

```stet
import tarpit/fossil { Grid, Renumbering, Shape }

fn main() {
  volume = fossil.open(fossil.pack(Grid.new(Shape { x: 4, y: 1, z: 1 }, [5, 9, 9, 0])))

  // The pairs apply all at once, so the 5 becomes a 9 and stays one.
  bytes = volume.renumber([Renumbering { from: 5, to: 9 }, Renumbering { from: 9, to: 1200 }])
  Console.print("{fossil.open(bytes).unpack().cells}")  // [9, 1200, 1200, 0]
}
```

Labels that end up with the same number become one, with no warning, and no renumbering can part them again. That includes a new number that some cells already have and keep, so search for it first if you don't mean to join two bones.

## The calls
| Call | What it does |
|-|-|
| `Grid.new(shape, cells)` | Makes a grid of any shape from unsigned 32-bit labels. It fails with `WrongCellCount` if they don't fill it. |
| `pack(grid, brick_side: 32)` | Returns the packed bytes. The side is 2, 4, 8, 16, 32 or 64. Smaller bricks unpack sooner, and larger ones pack tighter. |
| `blank(shape, label, brick_side: 32)` | Returns the bytes that packing a grid full of that label gives, without making the grid. |
| `open(bytes, rescue: false)` | Checks the file's directory, which lists each brick's labels, and returns a `Volume`. |
| `volume.unpack(level: 0)` | Unpacks the whole grid. Each level above 0 is a preview that's half as long on each side. If you pass `max_cells`, a larger grid fails with `TooLarge`. |
| `volume.unpack_brick(brick, level: 0)` | Unpacks one brick. |
| `volume.cut(box, level: 0)` | Returns one `Region` of what `unpack` gives at that level, and unpacks only the bricks under it. The box is counted in that level's cells. It takes `max_cells` too, which counts the box's cells. |
| `volume.correct(corrections)` | Returns the bytes that packing the corrected grid gives, with the same brick side. Where corrections overlap the later one wins, and no label is see-through. |
| `volume.renumber(pairs)` | Does the same for the renumbered grid. The pairs apply all at once, and of two with the same `from`, the later one wins. A `from` that the scan doesn't have changes nothing. |
| `volume.labels(brick)` | Returns the labels inside a brick, in rising order. |
| `volume.bricks_with(label)` | Returns the bricks that have a label. |
| `volume.brick_at(point)`, `volume.region(brick)` | Go from a cell to its brick, and from a brick to its cells. A brick at a far edge is cut short. |
| `volume.shape()`, `brick_side()`, `brick_count()` | Describe the volume. |

`unpack`, `cut`, `blank`, `correct` and `renumber` can each need far more memory than a file's size. Read [Memory](#memory) before you give them a large scan or a stranger's file.

A box or a correction that goes past the grid's edge fails with `Outside`, before any other failure, and nothing is clipped. An empty box that's inside is allowed. Asking for a brick number that the volume doesn't have panics.

Each cell of a preview has the commonest label of the eight cells just under it. From level 2 up, that may not be the commonest of all the full-detail cells that it covers, so count labels at level 0.

[FORMAT.md](FORMAT.md) describes the bytes. A grid is packed in version 2 of the format, or in version 1 if its bricks are very thin, and `open` reads both.

## Damaged files
A call that meets damage fails with `Damaged`, which prints as a sentence. `open` refuses a file whose directory is damaged, that's cut short, or that has bytes after its end. It doesn't look inside the bricks, so a damaged brick is found later:
- `unpack_brick` refuses that brick at every level, whichever of its bytes are damaged. The other bricks still unpack.
- `cut` fails only if its box is over that brick, and `unpack` always fails.
- `correct` repairs the brick if one call's corrections replace all of its cells between them. Otherwise it fails, even if they don't touch that brick.
- `renumber` fails, even if no pair names the brick's labels.

Checksums catch accidents, and not forgery. A search or a preview believes a forged list of labels.

### Rescuing a file that's cut short
`open(bytes, rescue: true)` also opens a file that ends somewhere after its directory's checksum, in either version. Any other file is opened or refused just as it is without `rescue`.
- A brick that has lost any bytes is a damaged brick, even if what's left matches its checksum. A brick that lists one label has no bytes to lose.
- Every other brick answers as it did in the whole file, and so do the shape, the label lists and searches.
- To get a whole file again, make one call to `correct` with all the cells of every brick that `unpack_brick` refuses.

## Speed and size
These times are all from one machine, which has four cores with AVX-512, and each is the median of 15 runs. The crowded scan is made up. It has 750 by 690 by 600 cells (1.24 GB), a third of them in 40,000 rough bones and stones, and it packs to 5.8 MB in bricks of 32.

| Scan | Job | Time |
|-|-|-|
| Crowded | Pack it | 95 ms |
| Crowded | Open it | 3 ms |
| Crowded | Unpack it | 173 ms |
| Crowded | Unpack previews at levels 3, 2 and 1 | 24 ms |
| Crowded | Unpack 10,000 bricks, half of them as previews | 68 ms |
| Crowded | Search for 5,000 labels | 0.6 ms |
| Crowded | Cut a cube of 60 | 1 ms |
| Crowded | Cut a slice of 750 by 690 | 7 ms |
| Crowded | Correct three cells | 92 ms |
| Crowded | Renumber all 46,676 of its labels | 170 ms |
| 4,096 on a side, in bricks of 64 | Start it blank | 4 ms |
| The same | Correct one cell | 4 ms |
| The same | Cut a slice of 4,096 by 4,096 | 11 ms |
| The same | Renumber both of its labels | 5 ms |

The first six rows come from `stet build bench/crowded/main.stet -o tmp/crowded && tmp/crowded 1`, and the rest from `sh test/markup.sh`.

`correct` and `renumber` code every brick that has several labels again, however little changes, since all bricks share their codes. So make many changes in one call.

The crowded scan takes 4.9 MB in version 1, but is then three to ten times slower to pack and unpack. If you have such a file, pack it again to speed it up. Noise, in which every cell has its own label, grows to about 41 bits a cell.

## Memory
**Running out of memory stops the program, with no failure to catch.** No call has a limit on memory unless you give it `max_cells`, and a file's size limits only `open`. These limits are the most that was measured, rounded up, by bench/memory/main.stet. They're for the whole program's peak. On four cores, add 40 MB to each.

| Call | Limit | What to do first |
|-|-|-|
| `open` | About 40 times the file's size | Limit the file's size. |
| `unpack`, `cut` | 4 bytes for each cell that's returned, and 6 for each brick, on top of the open volume | Pass `max_cells`, as a quarter of the bytes that you can spare. If it fails with `TooLarge`, cut a smaller box, or go up a level, which has an eighth as many cells. |
| `blank` | 50 bytes for each brick, or 140 in version 1. With opening the result, 140 in either | Count the bricks, by `shape.at_level(n).cell_count()` for a side of 2^n. Doubling the side leaves an eighth as many. |
| `correct`, `renumber` | 300 bytes for each brick, and 60 for each cell of a brick that lists several labels or that a correction touches. That includes the open volume, but not your corrections or pairs, or their index | Add that up from `brick_count`, `labels` and `region`, which unpack nothing. |

**Packing** needs the whole grid in memory, and about 50 MB more for the crowded scan that's timed above. **An open volume** keeps its bytes, about 55 more for each brick, and 16 for each label in each brick's list. With bricks of 2, that's more than twice the unpacked grid. The bytes that a rescued file has lost take no memory.

**Unpacking** costs the same however small the file is. The blank scan of 4,096 on a side, whose file is 524 KB, would take 275 GB. At level 2 it takes 4.3 GB, and at level 3, 560 MB.

**A blank scan** in bricks of 64 takes 15 MB at 4,096 on a side, 730 MB at 16,384 and 8.5 GB at 40,000. Opening it about doubles that. At 100,000 on a side it has 3.8 billion bricks, and would take over 130 GB.

**Correcting and renumbering** keep a description of every brick until the end, even if you give them an empty list. So don't go by the file's size, which can be thousands of times less. Only noise comes near their limit, but it's the one to use for a stranger's file.

| Scan | File | Memory to correct or renumber | Times the file | Bytes for each cell |
|-|-|-|-|-|
| 1,024 on a side, in stripes four cells wide and bricks of 64 | 930 KB | 78 MB | 84 | 0.07 |
| Crowded | 5.8 MB | 54 MB | 9 | 0.17 |
| A sheet of 4,096 by 4,096, in checks and bricks of 64 | 49 KB | 185 MB | 3,700 | 11 |
| 256 on a side, of noise, in bricks of 64 | 86 MB | 680 MB | 8 | 41 |
| A line of 16 million cells of noise, in bricks of 64 | 78 MB | 850 MB | 11 | 53 |

This example makes each of those checks, to keep each call within about 1 GB.

```stet
import tarpit/fossil { Shape, Volume }

const budget = 1_000_000_000

// This is for bricks of 64, which is 2^6.
fn can_start(shape: Shape) -> Bool {
  shape.at_level(6).cell_count() is some(bricks) and bricks <= budget / 140
}

// To correct, also count the cells of each brick of one label that a correction touches.
fn can_renumber(volume: Volume) -> Bool {
  var bytes = 300 * volume.brick_count()
  for brick in 0..volume.brick_count() {
    Shape { x, y, z } = volume.region(brick).shape
    if volume.labels(brick).size > 1 { bytes += 60 * x * y * z }
  }

  bytes <= budget
}

fn main() {
  Console.print("{can_start(Shape { x: 100_000, y: 100_000, z: 100_000 })}")  // false

  volume = fossil.open(fossil.blank(Shape { x: 4096, y: 4096, z: 4096 }, 0, brick_side: 64))
  Console.print("{can_renumber(volume)}")  // true

  _ = volume.unpack(max_cells: budget / 4) catch fossil.TooLarge(_) {
    Console.print("It's too large to unpack")
    return
  }
}
```

### Stack
A call takes up to 600 KiB of stack. That only matters if your program is a library that another language calls, on threads of its own.

## What's proved and what's only tested
**That every cell comes back exactly is tested, and not proved.** No proof covers a whole file, so none says that `pack`, `blank`, `correct` or `renumber` returns the right bytes, or that a good file is accepted.

These things are proved:
- **Reading always ends, and never panics,** whatever bytes `open`, `unpack`, `unpack_brick` and `cut` are given, even forged ones. The exceptions are asking for a brick that the volume doesn't have, and running out of memory or stack.
- **A search returns exactly the bricks whose lists name the label.** In version 2, the list that's made for a brick names exactly the labels inside it. Carrying that list into the file and back is only tested.
- **`unpack_brick` returns a brick only if its bytes match their checksum.** That `unpack` and `cut` check the same is only tested, and so is finding which bricks of a rescued file have lost bytes.
- **A box or a correction is refused as outside exactly if it goes past the edge,** and `cut` keeps to `max_cells`. That `unpack` keeps to it is only tested.
- **Correcting and renumbering work out the right labels for each brick.** The last correction or pair wins, no cell is renumbered twice, and a damaged brick is accepted only if corrections replace all of it. Finding each brick's corrections, and putting its new cells in the file, are only tested.
- **A brick that's all one label is described by just that label,** and a vote among eight cells picks their commonest label. That a whole preview is made of those votes is only tested.

Whole files are only tested, against plain, slow code and against a second reader for each version of the format. Those tests check that every cell, preview and cut is right, that no uniform region is subdivided, and that a corrected or renumbered file has the bytes that packing would give. They also cover damaged and rescued files, different numbers of cores, the limits on memory and stack, and that packing doesn't panic.

[PROOFS.md](PROOFS.md) goes through each step, including the proofs about single steps of the coding, and says what's checked at run time. To run the proofs and the tests, use `stet prove --thorough` and `stet test --thorough --scripts`.
