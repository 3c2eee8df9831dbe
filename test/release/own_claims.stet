// A program whose own claims rest on the package's, about reading, searching and correcting.

import fossil { Correction, Grid, Label, Outside, Point, Region, Shape, Volume }

fn view(volume: Volume, box: Region) -> Grid {
  claim if succeeds { result.shape == box.shape }

  volume.cut(box)
}

fn first_brick(volume: Volume) -> Grid {
  require volume.brick_count() > 0
  claim if succeeds and volume.labels(0).size == 1 {
    every cell in result.cells { cell == volume.labels(0)[0] }
  }

  volume.unpack_brick(0)
}

fn find(volume: Volume, bone: Label) -> List<Int> {
  claim every brick in 0..volume.brick_count() {
    result.has(brick) == volume.labels(brick).has(bone)
  }

  volume.bricks_with(bone)
}

fn mark(volume: Volume, origin: Point, bone: Label) -> List<u8> {
  claim (fails Outside) == not volume.shape().has(origin)

  volume.correct([Correction { origin, grid: Grid.filled(Shape { x: 1, y: 1, z: 1 }, bone) }])
}

fn main() {
  blank = fossil.open(fossil.blank(Shape { x: 2, y: 1, z: 1 }, 0))
  Console.print("{first_brick(blank).cells}")

  volume = fossil.open(mark(blank, Point { x: 1, y: 0, z: 0 }, 7))
  Console.print("{view(volume, volume.region(0)).cells} is in {find(volume, 7)}")
}
