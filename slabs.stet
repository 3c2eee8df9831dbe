// Unpacks a box of a volume for `unpack` and `cut`, a slab of bricks at a time.

part of fossil

fn Volume.unpack_box(self, box: Region, level: Level, max_cells: Size) -> Grid
    fails TooLarge | Damaged {
  proved require @shape().at_level(level).encloses(box)
  claim never panics
  claim if succeeds { result.shape == box.shape }
  claim (fails TooLarge) == (box.shape.x * box.shape.y * box.shape.z > max_cells)

  if not (box.shape.cell_count() is some(count) and count <= max_cells) {
    fail TooLarge { shape: box.shape, max_cells }
  }

  if box.shape.is_empty() { return Grid.of(box.shape, []) }

  // Once each brick is one cell, the pyramid goes on by votes among the bricks. The cells under the
  // box are whole families, so they vote as they would in the whole grid.
  brick_level = min(level, @directory.layout.depth)
  proof grid.levels_add_up(@shape(), brick_level, level - brick_level)
  below = @shape().at_level(brick_level).under(box, level - brick_level)
  proof if level > brick_level { grid.part_has_fewer_cells(@directory.layout.bricks(), below) }
  var cells = @join_bricks(below, brick_level)
  for done in 0..level - brick_level {
    invariant cells.shape == below.shape.at_level(done)

    proof grid.levels_add_up(below.shape, done, 1)
    cells = pyramid.halve(cells).grid
  }

  cells
}

// Returns a box's cells, at a level where a brick is still whole cells. Each core fills a slab
// that's one brick thick.
fn Volume.join_bricks(self, box: Region, level: Level) -> Grid fails Damaged {
  proved require level <= @directory.layout.depth and @shape().at_level(level).contains(box)
  proved require box.shape.cell_count() is not none
  claim never panics
  claim if succeeds { result.shape == box.shape }

  var cells = List.filled(box.shape.count_to_allocate(), Label(0))
  plane = box.shape.x * box.shape.y
  thickness = @brick_side() >> level

  // If the box starts partway through a layer of bricks, the rest of that layer comes first.
  head = min((-box.origin.z).floor_mod(thickness) * plane, cells.size)
  @fill_slab(box, 0, level, edit cells[..head])
  cells[head..].parallel_chunks(thickness * plane, (start, edit slab) => {
    @fill_slab(box, head + start, level, edit slab)
  })

  Grid.of(box.shape, cells)
}

// Fills in some whole planes of a box, which begin at `start` among its cells.
fn Volume.fill_slab(self, box: Region, start: Size, level: Level, edit cells: [Label])
    fails Damaged {
  proved require level <= @directory.layout.depth and @shape().at_level(level).contains(box)
  proved require start + cells.size <= box.shape.x * box.shape.y * box.shape.z <= 1 << 56
  claim never panics

  plane = box.shape.x * box.shape.y
  proof grid.planes_fit(plane, box.shape.z, start, cells.size)
  slab = box.planes(start / plane, cells.size / plane)
  if slab.shape.is_empty() { return }
  @directory.layout.each_brick_under(slab, level, (brick, region) => {
    @fill_from(brick, level, region, edit cells, slab)
  })
}

// Gives a box's cells the labels that one brick has for them. The region is the brick's, at a
// level.
fn Volume.fill_from(
  self,
  brick: Int,
  level: Level,
  region: Region,
  edit cells: [Label],
  box: Region,
) fails Damaged {
  // So no brick is unpacked, or found to be damaged, unless it's under the box.
  proved require @directory.layout.is_under(box, level, brick, region)
  proved require @shape().at_level(level).contains(box)
  proved require box.shape.x * box.shape.y * box.shape.z <= cells.size
  claim never panics

  proof layout.brick_shrinks(@region(brick).shape, level)
  shared = region.overlap(box)
  window = Window.on_part(box, shared)
  if @labels(brick).size == 1 { return window.fill(edit cells, @labels(brick)[0]) }

  // Version 2 can write a whole brick in place.
  if @decoder is :version2(slots) and shared == region {
    packed = @checked_brick(brick)
    packed.unpack_into(slots, level, edit cells, window) catch _ { fail :bad_brick(brick) }
  } else {
    window.paste(edit cells, @unpack_brick(brick, level).cells, Window.on_part(region, shared))
  }
}
