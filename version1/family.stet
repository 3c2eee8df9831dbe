// What the packer and the unpacker both know when they reach a coarse cell: its label, its
// children so far, and the labels around them. Both get their contexts and guesses from here, which
// is what keeps them in step.

import ../grid { Label, Level, Shape }

// A context says what's around a choice, and so which odds it's coded with.
pub type Context = Int where 0 <= it < context_count

pub const context_count = split_contexts + child_contexts
const split_contexts = 6 * 64
const child_contexts = 2 * 8 * 64

// A brick is at most 64 cells on a side, so these are the levels whose cells have children.
pub type ParentLevel = Level where 1 <= it <= 6

// Bits 0, 1 and 2 say whether a child is in the far half of its parent along x, y and z.
pub type Child = Int where 0 <= it < 8

// The position of a cell within one level of a brick.
pub data Cell { x: u8, y: u8, z: u8 }

pub spec fn Cell.is_in(self, shape: Shape) -> Bool {
  @x < shape.x and @y < shape.y and @z < shape.z
}

// Where a child's label comes from. The first neighbor is the first whose label isn't the parent's,
// and the second is the first whose label is neither of those.
pub type Source = parent | first_neighbor | second_neighbor | new

// One level of a brick.
pub data View { shape: Shape, cells: [Label] }

pub spec fn View.is_whole(self) -> Bool {
  @shape.is_brick() and @cells.size == @shape.x * @shape.y * @shape.z
}

pub type Family {
  pub readonly parent: Label,
  // A child has its parent's label until it's given its own.
  pub children: [Label; 8],
  // For each axis, the four fine cells that touch the near face. They have all been coded already.
  near: [[Label; 4]; 3],
  // For each axis, the coarse cell beyond the far face, whose children haven't been coded yet.
  far: [Label; 3],
  // The position of child 0 among the fine cells, and how far the next child is along each axis.
  first: Int,
  steps: [Int; 3],
  // The axes, as bits, along which the grid ends before the far children.
  cut_axes: Int,
}

// A child's six neighbors: the near ones along x, y and z, and then the far ones.
pub data Neighbors { parent: Label, labels: [Label; 6] }

// Nothing outside the brick is read, so that it can be unpacked alone. The parent's label stands in
// for a neighbor out there.
internal inline fn Family.of(cell: Cell, coarse: View, fine: View) -> Family {
  proved require coarse.is_whole() and fine.is_whole()
  proved require coarse.shape == fine.shape.at_level(1) and cell.is_in(coarse.shape)
  claim never panics
  claim 0 <= result.first and every step in result.steps { 0 <= step <= 64 * 64 }
  claim every child: Child {
    if result.has(child) {
      result.index(child) < fine.cells.size and cell.child(child).is_in(fine.shape)
    }
  }

  (x, y, z) = (Int(cell.x), Int(cell.y), Int(cell.z))
  at = coarse.shape.index(x, y, z)
  parent = coarse.cells[at]
  far = [
    if x + 1 < coarse.shape.x { coarse.cells[at + 1] } else { parent },
    if y + 1 < coarse.shape.y { coarse.cells[at + coarse.shape.x] } else { parent },
    if z + 1 < coarse.shape.z {
      coarse.cells[at + coarse.shape.x * coarse.shape.y]
    } else {
      parent
    },
  ]

  first = fine.shape.index(2 * x, 2 * y, 2 * z)
  row = fine.shape.x
  plane = row * fine.shape.y
  proof planes_are_small(fine.shape)
  step_x = if 2 * x + 1 < fine.shape.x { 1 } else { 0 }
  step_y = if 2 * y + 1 < fine.shape.y { row } else { 0 }
  step_z = if 2 * z + 1 < fine.shape.z { plane } else { 0 }
  prove first + step_x + step_y + step_z < fine.cells.size
  near = [
    if x > 0 { face(fine.cells, first - 1, step_y, step_z) } else { [parent; 4] },
    if y > 0 { face(fine.cells, first - row, step_x, step_z) } else { [parent; 4] },
    if z > 0 { face(fine.cells, first - plane, step_x, step_y) } else { [parent; 4] },
  ]

  cut_axes = Int(step_x == 0) + 2 * Int(step_y == 0) + 4 * Int(step_z == 0)
  steps = [step_x, step_y, step_z]
  family = Family { parent, children: [parent; 8], near, far, first, steps, cut_axes }
  proof children_are_inside(family, cell, fine.shape)
  family
}

proof fn planes_are_small(shape: Shape) {
  require shape.is_brick()
  claim 0 < shape.x <= shape.x * shape.y <= 64 * 64
}

proof fn children_are_inside(family: Family, cell: Cell, fine: Shape) {
  require fine.is_brick(), cell.is_in(fine.at_level(1))
  require family.cut_axes
    == Int(2 * cell.x + 1 >= fine.x)
      + 2 * Int(2 * cell.y + 1 >= fine.y)
      + 4 * Int(2 * cell.z + 1 >= fine.z)
  claim every child: Child {
    if family.has(child) { cell.child(child).is_in(fine) }
  }
}

inline fn face(cells: [Label], first: Int, across: Int, up: Int) -> [Label; 4] {
  [cells[first], cells[first + across], cells[first + up], cells[first + across + up]]
}

pub inline fn Family.has(self, child: Child) -> Bool { child & @cut_axes == 0 }

// This is a loop written out, so that each child gets its own code, which knows where its neighbors
// are without any branches.
pub inline fn each_child<E>(visit: fn(Child) fails E) fails E {
  visit(0)
  visit(1)
  visit(2)
  visit(3)
  visit(4)
  visit(5)
  visit(6)
  visit(7)
}

// Returns a child's position among the fine cells.
pub inline fn Family.index(self, child: Child) -> Int {
  @first + (child & 1) * @steps[0] + (child >> 1 & 1) * @steps[1] + (child >> 2) * @steps[2]
}

pub inline fn Cell.child(self, child: Child) -> Cell {
  Cell { x: 2 * @x + u8(child & 1), y: 2 * @y + u8(child >> 1 & 1), z: 2 * @z + u8(child >> 2) }
}

// The context for whether the parent is split: how many near and far cells have other labels.
pub inline fn Family.split_context(self, level: ParentLevel) -> Context {
  var near = 0, far = 0
  for axis in 0..3 {
    for label in @near[axis] { near += Int(label != @parent) }
    far += Int(@far[axis] != @parent)
  }

  (level - 1) * 64 + near * 4 + far
}

pub inline fn Family.neighbors(self, child: Child) -> Neighbors {
  (x, y, z) = (child & 1, child >> 1 & 1, child >> 2)
  labels = [
    if x == 0 { @near[0][y + 2 * z] } else { @children[child - 1] },
    if y == 0 { @near[1][x + 2 * z] } else { @children[child - 2] },
    if z == 0 { @near[2][x + 2 * y] } else { @children[child - 4] },
    if x == 0 { @parent } else { @far[0] },
    if y == 0 { @parent } else { @far[1] },
    if z == 0 { @parent } else { @far[2] },
  ]

  Neighbors { parent: @parent, labels }
}

// The context for a child's source: which child it is, and which neighbors have other labels.
pub inline fn Neighbors.context(self, level: ParentLevel, child: Child) -> Context {
  var differing = 0
  for side in 0..6 {
    invariant 0 <= differing < 1 << side

    differing += Int(@labels[side] != @parent) << side
  }

  split_contexts + Int(level > 1) * 512 + child * 64 + differing
}

// Returns the first source that gives a label.
pub inline fn Neighbors.source_of(self, label: Label) -> Source {
  claim if result is not :new { @label_from(result) == label }
  claim (result is :parent) == (label == @parent)

  first = @first_other_than(@parent)
  if label == @parent {
    :parent
  } else if label == first {
    :first_neighbor
  } else if label == @first_other_than(first) {
    :second_neighbor
  } else {
    :new
  }
}

// Returns none for a new label, which has to be read from the stream.
pub inline fn Neighbors.label_from(self, source: Source) -> Label? {
  match source {
    :parent => @parent
    :first_neighbor => @first_other_than(@parent)
    :second_neighbor => @first_other_than(@first_other_than(@parent))
    :new => none
  }
}

// Returns the first label that's neither the parent's nor `other`, or the parent's if there's none.
inline fn Neighbors.first_other_than(self, other: Label) -> Label {
  var found = @parent
  for label in reverse @labels {
    found = if (label != @parent) & (label != other) { label } else { found }
  }

  found
}
