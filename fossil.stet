// A lossless coder for three-dimensional grids of labels, such as marked-up scans of tar pit
// blocks.

pub module

part slabs

import system
import ./codebook { Slots }
import ./correction { Overlay }
import ./cube { Window }
import ./draft
import ./file
import ./grid
import ./layout { Layout }
import ./packing { Cells, pack_bricks }
import ./pyramid
import ./renumbering { Numbers }
import ./search
import ./unpacker { Packed }
import ./version1/brick as version1_brick
import ./version1/model { Model }

pub type Label = grid.Label
pub type Level = grid.Level
pub type Shape = grid.Shape
pub type Point = grid.Point
pub type Region = grid.Region
pub type Grid = grid.Grid
pub type Correction = correction.Correction
pub type Renumbering = renumbering.Renumbering
pub type WrongCellCount = grid.WrongCellCount
pub type BrickSide = layout.BrickSide
pub type Damaged = file.Damaged

// Unpacking would have made more cells than the caller allowed.
pub data TooLarge { shape: Shape, max_cells: Size }

TooLarge is Shown {
  fn text(self) -> Text {
    "a grid of {@shape.x} by {@shape.y} by {@shape.z} has more cells than max_cells, {@max_cells}"
  }
}

// A box or a correction goes past the edge of the grid, whose shape at the box's level is `within`.
pub data Outside { box: Region, within: Shape }

Outside is Shown {
  fn text(self) -> Text {
    Region { origin, shape } = @box
    "a box of {shape.x} by {shape.y} by {shape.z} at ({origin.x}, {origin.y}, {origin.z})"
      + " isn't inside a grid of {@within.x} by {@within.y} by {@within.z}"
  }
}

// Packs a grid, on all cores. The same grid and side always give the same bytes.
pub fn pack(cells: Grid, brick_side: BrickSide = 32) -> List<u8> {
  layout = Layout.new(cells.shape, brick_side)
  pack_bricks(layout, brick => packing.part_of(cells, layout.region(brick)))
}

// Returns the bytes that packing a grid full of one label gives, without making the grid.
pub fn blank(shape: Shape, label: Label, brick_side: BrickSide = 32) -> List<u8> {
  pack_bricks(Layout.new(shape, brick_side), _ => Cells<Grid>.all(label))
}

// A packed grid, whose bricks can be unpacked in any order. They're numbered from 0, along x first,
// then y, then z.
pub type Volume {
  bytes: List<u8>,
  directory: file.Directory,
  index: search.Index,
  decoder: Decoder,
}
  claim @directory.is_sound(@bytes.size)
  claim @index.is_of(@directory)

type Decoder = version1(Model) | version2(Slots)

// Reads, checks and indexes the directory. It unpacks nothing, and each brick is checked when it's
// unpacked. With `rescue`, a file that's cut short after its directory is opened too, and each
// brick that has lost any bytes is damaged.
pub fn open(take bytes: List<u8>, rescue: Bool = false) -> Volume fails Damaged {
  claim never panics
  claim terminates

  directory = file.read_directory(bytes, if rescue { :rescue } else { :refuse })
  decoder: Decoder = match directory.coding {
    :version1(model) => :version1(model)
    :version2(book) => :version2(book.slots())
  }

  Volume { bytes, index: search.Index.new(directory), decoder, directory }
}

pub fn Volume.shape(self) -> Shape { @directory.layout.shape }
pub fn Volume.brick_side(self) -> Size { @directory.layout.side() }
pub fn Volume.brick_count(self) -> Size { @directory.entries.size }

// Returns the brick that has a full-detail cell, or none if the point is outside the grid.
pub fn Volume.brick_at(self, point: Point) -> Size? {
  claim never panics

  // Each cell of the grid is in exactly one brick's region, and this is that brick.
  claim if result is some(brick) { brick < @brick_count() } else { not @shape().has(point) }
  claim every brick in 0..@brick_count() { (result == brick) == @region(brick).has(point) }

  @directory.layout.brick_at(point)
}

// Returns the full-detail cells that a brick covers. A brick at a far edge is cut short.
pub fn Volume.region(self, brick: Int) -> Region {
  require 0 <= brick < @brick_count()
  claim never panics

  @directory.layout.region(brick)
}

// Returns exactly the labels inside a brick, once each and in rising order. It unpacks nothing.
pub fn Volume.labels(self, brick: Int) -> [Label] {
  require 0 <= brick < @brick_count()
  claim never panics
  claim result.size > 0 and draft.is_rising(result)

  span = @directory.entries[brick].labels
  @directory.labels[span.start..span.end]
}

// Returns the bricks that have a label, in order. It only reads an index of their label lists.
pub fn Volume.bricks_with(self, label: Label) -> List<Int> {
  claim never panics
  claim every brick in 0..@brick_count() { result.has(brick) == @labels(brick).has(label) }
  claim every brick in result { 0 <= brick < @brick_count() }

  // They come in order, once each.
  claim every j in 0..result.size {
    every i in 0..j { result[i] < result[j] }
  }

  @index.bricks_with(label, proof_only(@directory))
}

// Unpacks one brick, and reads no other. Each level above 0 stops a step earlier, and gives a
// preview that's half as long on each side, down to a single cell.
pub fn Volume.unpack_brick(self, brick: Int, level: Level = 0) -> Grid fails Damaged {
  require 0 <= brick < @brick_count()
  claim never panics
  claim terminates
  claim if succeeds { result.shape == @region(brick).shape.at_level(level) }

  // No level is shown of a brick whose bytes don't match their checksum, or were found to be short.
  spec entry = @directory.entries[brick]
  claim if succeeds {
    entry.is_whole and file.checksum(@bytes[entry.stream.start..entry.stream.end]) == entry.checksum
  }

  // A brick that lists one label is all that label.
  claim if succeeds and @labels(brick).size == 1 {
    every cell in result.cells { cell == @labels(brick)[0] }
  }

  packed = @checked_brick(brick)
  whole = @region(brick).shape
  {
    match @decoder {
      :version1(model) => version1_brick.unpack(whole, packed.labels, packed.stream, model, level)
      :version2(slots) =>
        Grid.of(whole.at_level(level), packed.unpack(slots, level, whole.at_level(level)))
    }
  } catch _ {
    fail :bad_brick(brick)
  }
}

// Unpacks the whole grid, or a preview of it, on all cores. Two bytes can stand for a whole brick,
// so set `max_cells` unless you know that the grid fits in memory.
pub fn Volume.unpack(self, level: Level = 0, max_cells: Size = system.default_decode_limit) -> Grid
    fails Damaged | TooLarge {
  claim never panics
  claim terminates

  @unpack_box(Region.whole(@shape().at_level(level)), level, max_cells)
}

// Returns one box of what `unpack` gives at a level, and unpacks only the bricks under it. The box
// is counted in that level's cells, and so is `max_cells`.
pub fn Volume.cut(
  self,
  box: Region,
  level: Level = 0,
  max_cells: Size = system.default_decode_limit,
) -> Grid fails Outside | TooLarge | Damaged {
  claim never panics
  claim terminates
  claim if succeeds { result.shape == box.shape }

  spec is_outside = box.sticks_out_of(@shape().at_level(level))
  claim (fails Outside) == is_outside
  claim (fails TooLarge) == (not is_outside and box.shape.x * box.shape.y * box.shape.z > max_cells)

  within = @shape().at_level(level)
  if not within.encloses(box) { fail Outside { box, within } }
  @unpack_box(box, level, max_cells)
}

// Returns the bytes that packing the corrected grid would give, on all cores and without making
// that grid. Where corrections overlap, the later one wins. A damaged brick is repaired if they
// replace all of its cells, and otherwise fails the call. This volume doesn't change.
pub fn Volume.correct(self, corrections: [Correction]) -> List<u8> fails Outside | Damaged {
  claim (fails Outside) == any change in corrections { change.box().sticks_out_of(@shape()) }

  for change in corrections {
    if not @shape().encloses(change.box()) { fail Outside { box: change.box(), within: @shape() } }
  }

  // No stream can be kept as it is, since one change may alter the codes that all bricks share.
  overlay = Overlay.new(corrections, @directory.layout)
  pack_bricks(@directory.layout, brick => correction.corrected_brick(self, brick, overlay))
}

// Returns the bytes that packing the renumbered grid would give, on all cores and without making
// that grid. The pairs apply all at once, and of two with the same old label, the later one wins.
// Labels that end up with the same number become one. Any damaged brick fails the call. This volume
// doesn't change.
pub fn Volume.renumber(self, pairs: [Renumbering]) -> List<u8> fails Damaged {
  numbers = Numbers.new(pairs)
  pack_bricks(@directory.layout, brick => renumbering.renumbered_brick(self, brick, numbers))
}

internal fn Volume.layout(self) -> Layout { @directory.layout }

// Returns what the file has for a brick, if that's whole and matches its checksum.
fn Volume.checked_brick(self, brick: Int) -> Packed fails Damaged {
  require 0 <= brick < @brick_count()

  entry = @directory.entries[brick]
  stream = @bytes[entry.stream.start..entry.stream.end]
  if not entry.is_whole or file.checksum(stream) != entry.checksum { fail :bad_brick(brick) }
  Packed { labels: @labels(brick), stream }
}
