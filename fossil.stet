// A lossless coder for three-dimensional grids of labels, such as marked-up scans of tar pit
// blocks.

pub module

import system
import ./codebook { Slots }
import ./correction { Overlay }
import ./cube { Window }
import ./draft
import ./file
import ./grid
import ./layout { Layout }
import ./packing { Cells, pack_bricks }
import ./pyramid
import ./renumbering { Numbers, is_one_step, new_number }
import ./search
import ./unpacker { Packed }
import ./version1/brick as version1_brick
import ./version1/model { Model }

pub type Label = grid.Label
pub type Level = grid.Level
pub type Shape = grid.Shape
pub type Point = grid.Point
pub type Region = grid.Region
pub type Grid = grid.Grid
pub type Correction = correction.Correction
pub type Renumbering = renumbering.Renumbering
pub type WrongCellCount = grid.WrongCellCount
pub type BrickSide = layout.BrickSide
pub type Damaged = file.Damaged

// Unpacking would have made more cells than the caller allowed.
pub data TooLarge { shape: Shape, max_cells: Size }

TooLarge is Shown {
  fn text(self) -> Text {
    "a grid of {@shape.x} by {@shape.y} by {@shape.z} has more cells than max_cells, {@max_cells}"
  }
}

// A box or a correction goes past the edge of the grid, whose shape at the box's level is `within`.
pub data Outside { box: Region, within: Shape }

Outside is Shown {
  fn text(self) -> Text {
    Region { origin, shape } = @box
    "a box of {shape.x} by {shape.y} by {shape.z} at ({origin.x}, {origin.y}, {origin.z})"
      + " isn't inside a grid of {@within.x} by {@within.y} by {@within.z}"
  }
}

// Packs a grid, on all cores. The same grid and side always give the same bytes.
pub fn pack(cells: Grid, brick_side: BrickSide = 32) -> List<u8> {
  layout = Layout.new(cells.shape, brick_side)
  pack_bricks(layout, brick => packing.part_of(cells, layout.region(brick)))
}

// Returns the bytes that packing a grid full of one label gives, without making the grid.
pub fn blank(shape: Shape, label: Label, brick_side: BrickSide = 32) -> List<u8> {
  pack_bricks(Layout.new(shape, brick_side), _ => Cells<Grid>.all(label))
}

// A packed grid, whose bricks can be unpacked in any order. They're numbered from 0, along x first,
// then y, then z.
pub type Volume {
  bytes: List<u8>,
  directory: file.Directory,
  index: search.Index,
  decoder: Decoder,
}
  claim @directory.is_sound(@bytes.size)
  claim @index.is_of(@directory)

type Decoder = version1(Model) | version2(Slots)

// Reads, checks and indexes the directory. It unpacks nothing, and each brick is checked when it's
// unpacked. With `rescue`, a file that's cut short after its directory is opened too, and each
// brick that has lost any bytes is damaged.
pub fn open(take bytes: List<u8>, rescue: Bool = false) -> Volume fails Damaged {
  claim never panics
  claim terminates

  directory = file.read_directory(bytes, if rescue { :rescue } else { :refuse })
  decoder: Decoder = match directory.coding {
    :version1(model) => :version1(model)
    :version2(book) => :version2(book.slots())
  }

  Volume { bytes, index: search.Index.new(directory), decoder, directory }
}

pub fn Volume.shape(self) -> Shape { @directory.layout.shape }
pub fn Volume.brick_side(self) -> Size { @directory.layout.side() }
pub fn Volume.brick_count(self) -> Size { @directory.entries.size }

// Returns the brick that has a full-detail cell, or none if the point is outside the grid.
pub fn Volume.brick_at(self, point: Point) -> Size? {
  claim never panics

  // Each cell of the grid is in exactly one brick's region, and this is that brick.
  claim if result is some(brick) { brick < @brick_count() } else { not @shape().has(point) }
  claim every brick in 0..@brick_count() { (result == brick) == @region(brick).has(point) }

  @directory.layout.brick_at(point)
}

// Returns the full-detail cells that a brick covers. A brick at a far edge is cut short.
pub fn Volume.region(self, brick: Int) -> Region {
  require 0 <= brick < @brick_count()
  claim never panics

  @directory.layout.region(brick)
}

// Returns exactly the labels inside a brick, once each and in rising order. It unpacks nothing.
pub fn Volume.labels(self, brick: Int) -> [Label] {
  require 0 <= brick < @brick_count()
  claim never panics
  claim result.size > 0 and draft.is_rising(result)

  span = @directory.entries[brick].labels
  @directory.labels[span.start..span.end]
}

// Returns the bricks that have a label, in order. It only reads an index of their label lists.
pub fn Volume.bricks_with(self, label: Label) -> List<Int> {
  claim never panics
  claim every brick in 0..@brick_count() { result.has(brick) == @labels(brick).has(label) }
  claim every brick in result { 0 <= brick < @brick_count() }

  // They come in order, once each.
  claim every j in 0..result.size {
    every i in 0..j { result[i] < result[j] }
  }

  @index.bricks_with(label, proof_only(@directory))
}

// Unpacks one brick, and reads no other. Each level above 0 stops a step earlier, and gives a
// preview that's half as long on each side, down to a single cell.
pub fn Volume.unpack_brick(self, brick: Int, level: Level = 0) -> Grid fails Damaged {
  require 0 <= brick < @brick_count()
  claim never panics
  claim terminates
  claim if succeeds { result.shape == @region(brick).shape.at_level(level) }

  // No level is shown of a brick whose bytes don't match their checksum, or were found to be short.
  spec entry = @directory.entries[brick]
  claim if succeeds {
    entry.is_whole and file.checksum(@bytes[entry.stream.start..entry.stream.end]) == entry.checksum
  }

  // A brick that lists one label is all that label.
  claim if succeeds and @labels(brick).size == 1 {
    every cell in result.cells { cell == @labels(brick)[0] }
  }

  packed = @checked_brick(brick)
  whole = @region(brick).shape
  {
    match @decoder {
      :version1(model) => version1_brick.unpack(whole, packed.labels, packed.stream, model, level)
      :version2(slots) =>
        Grid.of(whole.at_level(level), packed.unpack(slots, level, whole.at_level(level)))
    }
  } catch _ {
    fail :bad_brick(brick)
  }
}

fn Volume.checked_brick(self, brick: Int) -> Packed fails Damaged {
  require 0 <= brick < @brick_count()

  entry = @directory.entries[brick]
  stream = @bytes[entry.stream.start..entry.stream.end]
  if not entry.is_whole or file.checksum(stream) != entry.checksum { fail :bad_brick(brick) }
  Packed { labels: @labels(brick), stream }
}

// Unpacks the whole grid, or a preview of it, on all cores. Two bytes can stand for a whole brick,
// so set `max_cells` unless you know that the grid fits in memory.
pub fn Volume.unpack(self, level: Level = 0, max_cells: Size = system.default_decode_limit) -> Grid
    fails Damaged | TooLarge {
  claim never panics
  claim terminates

  @unpack_box(Region.whole(@shape().at_level(level)), level, max_cells)
}

// Returns one box of what `unpack` gives at a level, and unpacks only the bricks under it. The box
// is counted in that level's cells, and so is `max_cells`.
pub fn Volume.cut(
  self,
  box: Region,
  level: Level = 0,
  max_cells: Size = system.default_decode_limit,
) -> Grid fails Outside | TooLarge | Damaged {
  claim never panics
  claim terminates
  claim if succeeds { result.shape == box.shape }

  spec is_outside = box.sticks_out_of(@shape().at_level(level))
  claim (fails Outside) == is_outside
  claim (fails TooLarge) == (not is_outside and box.shape.x * box.shape.y * box.shape.z > max_cells)

  within = @shape().at_level(level)
  if not within.encloses(box) { fail Outside { box, within } }
  @unpack_box(box, level, max_cells)
}

fn Volume.unpack_box(self, box: Region, level: Level, max_cells: Size) -> Grid
    fails TooLarge | Damaged {
  proved require @shape().at_level(level).encloses(box)
  claim never panics
  claim if succeeds { result.shape == box.shape }
  claim (fails TooLarge) == (box.shape.x * box.shape.y * box.shape.z > max_cells)

  if not (box.shape.cell_count() is some(count) and count <= max_cells) {
    fail TooLarge { shape: box.shape, max_cells }
  }

  if box.shape.is_empty() { return Grid.of(box.shape, []) }

  // Once each brick is one cell, the pyramid goes on by votes among the bricks. The cells under the
  // box are whole families, so they vote as they would in the whole grid.
  brick_level = min(level, @directory.layout.depth)
  proof grid.levels_add_up(@shape(), brick_level, level - brick_level)
  below = @shape().at_level(brick_level).under(box, level - brick_level)
  proof if level > brick_level { grid.part_has_fewer_cells(@directory.layout.bricks(), below) }
  var cells = @join_bricks(below, brick_level)
  for done in 0..level - brick_level {
    invariant cells.shape == below.shape.at_level(done)

    proof grid.levels_add_up(below.shape, done, 1)
    cells = pyramid.halve(cells).grid
  }

  cells
}

// Returns a box's cells, at a level where a brick is still whole cells. Each core fills a slab
// that's one brick thick.
fn Volume.join_bricks(self, box: Region, level: Level) -> Grid fails Damaged {
  proved require level <= @directory.layout.depth and @shape().at_level(level).contains(box)
  proved require box.shape.cell_count() is not none
  claim never panics
  claim if succeeds { result.shape == box.shape }

  var cells = List.filled(box.shape.count_to_allocate(), Label(0))
  plane = box.shape.x * box.shape.y
  thickness = @brick_side() >> level

  // If the box starts partway through a layer of bricks, the rest of that layer comes first.
  head = min((-box.origin.z).floor_mod(thickness) * plane, cells.size)
  @fill_slab(box, 0, level, edit cells[..head])
  cells[head..].parallel_chunks(thickness * plane, (start, edit slab) => {
    @fill_slab(box, head + start, level, edit slab)
  })

  Grid.of(box.shape, cells)
}

// Fills in some whole planes of a box, which begin at `start` among its cells.
fn Volume.fill_slab(self, box: Region, start: Size, level: Level, edit cells: [Label])
    fails Damaged {
  proved require level <= @directory.layout.depth and @shape().at_level(level).contains(box)
  proved require start + cells.size <= box.shape.x * box.shape.y * box.shape.z <= 1 << 56
  claim never panics

  plane = box.shape.x * box.shape.y
  proof grid.planes_fit(plane, box.shape.z, start, cells.size)
  slab = box.planes(start / plane, cells.size / plane)
  if slab.shape.is_empty() { return }
  @directory.layout.each_brick_under(slab, level, (brick, region) => {
    @fill_from(brick, level, region, edit cells, slab)
  })
}

// Gives a box's cells the labels that one brick has for them. The region is the brick's, at a
// level.
fn Volume.fill_from(
  self,
  brick: Int,
  level: Level,
  region: Region,
  edit cells: [Label],
  box: Region,
) fails Damaged {
  // So no brick is unpacked, or found to be damaged, unless it's under the box.
  proved require @directory.layout.is_under(box, level, brick, region)
  proved require @shape().at_level(level).contains(box)
  proved require box.shape.x * box.shape.y * box.shape.z <= cells.size
  claim never panics

  proof layout.brick_shrinks(@region(brick).shape, level)
  shared = region.overlap(box)
  window = Window.on_part(box, shared)
  if @labels(brick).size == 1 { return window.fill(edit cells, @labels(brick)[0]) }

  // Version 2 can write a whole brick in place.
  if @decoder is :version2(slots) and shared == region {
    packed = @checked_brick(brick)
    packed.unpack_into(slots, level, edit cells, window) catch _ { fail :bad_brick(brick) }
  } else {
    window.paste(edit cells, @unpack_brick(brick, level).cells, Window.on_part(region, shared))
  }
}

// Returns the bytes that packing the corrected grid would give, on all cores and without making
// that grid. Where corrections overlap, the later one wins. A damaged brick is repaired if they
// replace all of its cells, and otherwise fails the call. This volume doesn't change.
pub fn Volume.correct(self, corrections: [Correction]) -> List<u8> fails Outside | Damaged {
  claim (fails Outside) == any change in corrections { change.box().sticks_out_of(@shape()) }

  for change in corrections {
    if not @shape().encloses(change.box()) { fail Outside { box: change.box(), within: @shape() } }
  }

  // No stream can be kept as it is, since one change may alter the codes that all bricks share.
  overlay = Overlay.new(corrections, @directory.layout)
  pack_bricks(@directory.layout, brick => @corrected_brick(brick, overlay))
}

// Returns a brick's cells once the corrections have been made.
fn Volume.corrected_brick(self, brick: Int, overlay: Overlay) -> Cells<Grid> fails Damaged {
  require 0 <= brick < @brick_count(), overlay.layout == @directory.layout

  spec touching = overlay.touching
  spec corrections = overlay.corrections
  claim never panics
  claim if succeeds {
    match result {
      :all(label) => not touching.has(brick) and @labels(brick) == [label]
      :from(cells) => cells.shape == @region(brick).shape
    }
  }

  // A good brick keeps each label that isn't corrected.
  spec own = touching.get(brick) else []
  claim if @unpack_brick(brick) returns before {
    succeeds
      and (result is not :from(cells)
        or correction.is_overlaid(before.cells, cells.cells, @region(brick), corrections, own))
  }

  // Any brick is accepted if its corrections replace all of it.
  claim if touching.has(brick) and correction.cover(corrections, own, @region(brick)) {
    succeeds
      and result is :from(cells)
      and correction.is_overlaid([], cells.cells, @region(brick), corrections, own)
  }

  // No cell of a damaged brick gets into the new file. One that lists a single label has no stream
  // to damage.
  claim if succeeds and @labels(brick).size > 1 and not (@unpack_brick(brick) returns _) {
    every point: Point {
      if @region(brick).has(point) {
        any change in corrections { change.box().has(point) }
      }
    }
  }

  places = overlay.touching.get(brick) else {
    return if @labels(brick) is [label] { :all(label) } else { :from(@unpack_brick(brick)) }
  }

  region = @region(brick)
  before = @unpack_brick(brick) catch damage {
    return :from(correction.replacement(region, overlay.corrections, places) else fail damage)
  }

  :from(correction.overlaid(before.cells, region, overlay.corrections, places))
}

// Returns the bytes that packing the renumbered grid would give, on all cores and without making
// that grid. The pairs apply all at once, and of two with the same old label, the later one wins.
// Labels that end up with the same number become one. Any damaged brick fails the call. This volume
// doesn't change.
pub fn Volume.renumber(self, pairs: [Renumbering]) -> List<u8> fails Damaged {
  numbers = Numbers.new(pairs)
  pack_bricks(@directory.layout, brick => @renumbered_brick(brick, numbers))
}

// Changing just the brick's list wouldn't do. Its stream gives each label by its place in that
// list, which is in rising order, and labels that become one change its votes and splits.
fn Volume.renumbered_brick(self, brick: Int, numbers: Numbers) -> Cells<Grid> fails Damaged {
  require 0 <= brick < @brick_count()
  claim never panics

  // A brick that lists one label is never made into cells.
  claim if @labels(brick).size == 1 { succeeds and result is :all(_) }

  // A good brick's cells each get the new number of the label that they had.
  claim if @unpack_brick(brick) returns before {
    succeeds and follow(result, before, (label, after) => after == new_number(numbers.pairs, label))
  }

  // No cell is renumbered twice, or given a number that was meant for another label.
  claim if succeeds and @unpack_brick(brick) returns before {
    follow(result, before, (label, after) => is_one_step(numbers.pairs, label, after))
  }

  // No cell of a damaged brick gets into the new file.
  claim if @labels(brick).size > 1 and not (@unpack_brick(brick) returns _) { fails }

  if @labels(brick) is [label] { return :all(numbers.of(label)) }
  :from(numbers.renumbered(@unpack_brick(brick)))
}

// Whether some cells stand for a brick's, and a rule holds between each one's old and new labels.
spec fn follow(cells: Cells<Grid>, before: Grid, rule: fn(Label, Label) -> Bool) -> Bool {
  match cells {
    :all(after) => every label in before.cells { rule(label, after) }
    :from(after) => after.shape == before.shape
      and every at, label in before.cells { rule(label, after.cells[at]) }
  }
}
