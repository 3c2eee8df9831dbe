// Describes one brick from coarse to fine, and reads that description back.
//
// A description starts with the label of the pyramid's top cell. Then, a level at a time, each cell
// that has just been given a label says whether it's split, and if so, where each of its children's
// labels comes from. A cell is split only if it's mixed.

import ./family { Cell, Family, ParentLevel, Source, View, each_child }
import ../grid { Grid, Label, Level, Region, Shape }
import ../layout { most_labels }
import ./levels
import ./model { Model, Token }
import ../pyramid { Halved }
import ./rans { BadStream }

// A brick's description, before it's entropy-coded.
pub type Draft {
  // Each label in the brick, in rising order.
  pub readonly labels: List<Label>,
  pub readonly tokens: List<Token>,
  top: Label,
  // There's one of these for each token whose source is `new`.
  arrivals: List<Arrival>,
}

data Arrival { label: Label, parent: Label }

const top_cell = Cell { x: 0, y: 0, z: 0 }

fn view(grid: Grid) -> View { View { shape: grid.shape, cells: grid.cells } }

// Describes the brick that's in a region of a grid.
pub fn Draft.new(whole: Grid, region: Region) -> Draft {
  require region.shape.cell_count() != 0, region.shape.top_level() <= 6
  require whole.shape.encloses(region)

  // A brick that's all one label lists just that, and has no description.
  claim every label: Label {
    if whole.is_all(region, label) { result.labels == [label] and result.tokens.is_empty() }
  }

  // Much of a scan is bare asphalt, which needs no copy and no pyramid.
  if whole.sole_label(region) is some(label) { return Draft.uniform(label) }

  brick = levels.crop(whole, region)
  above = levels.build(brick)
  var draft = Draft.uniform(above[above.size - 1].grid.cells[0])
  var cells: List<Cell> = [top_cell]
  for below, halved in reverse above {
    invariant below == 0 or every cell in cells { cell.is_in(above[below - 1].grid.shape) }

    fine = if below == 0 { view(brick) } else { view(above[below - 1].grid) }
    cells = draft.describe_level(below + 1, cells, halved, fine)
  }

  // Every other label in the pyramid is a copy of one of these, and each of these won a vote among
  // the brick's cells. So this lists them all, and no others, without another look at the cells.
  for arrival in draft.arrivals { draft.labels.push(arrival.label) }
  draft.labels.sort_by_int(label => label)
  draft.labels.dedup()
  draft
}

// Describes a brick that's all one label. Any other's description starts the same way.
pub fn Draft.uniform(top: Label) -> Draft { Draft { labels: [top], tokens: [], top, arrivals: [] } }

// Holds a brick's place until it's described, and takes no memory of its own.
internal fn Draft.empty() -> Draft { Draft { labels: [], tokens: [], top: 0, arrivals: [] } }

// Describes some cells of a level, and returns those of their children that could be split in turn.
fn Draft.describe_level(
  edit self,
  level: ParentLevel,
  cells: [Cell],
  halved: Halved,
  fine: View,
) -> List<Cell> {
  proved require fine.is_whole() and halved.grid.shape == fine.shape.at_level(1)
  proved require every cell in cells { cell.is_in(halved.grid.shape) }
  claim every cell in result { cell.is_in(fine.shape) }

  coarse = view(halved.grid)
  var children = List<Cell>()
  for cell in cells {
    var family = Family.of(cell, coarse, fine)
    is_split = halved.is_mixed[coarse.shape.index(cell.x, cell.y, cell.z)]
    @tokens.push(Token(family.split_context(level), Int(is_split)))
    if not is_split { continue }

    each_child(child => {
      if not family.has(child) { return }
      label = fine.cells[family.index(child)]
      neighbors = family.neighbors(child)
      source = neighbors.source_of(label)
      @tokens.push(Token(neighbors.context(level, child), Int(source)))
      if source is :new { @arrivals.push(Arrival { label, parent: family.parent }) }
      family.children[child] = label
      if level > 1 { children.push(cell.child(child)) }
    })
  }

  children
}

// Entropy-codes the description. A brick with one label needs no stream, since its list says it
// all.
pub fn Draft.stream(self, model: Model) -> List<u8> {
  if @labels.size == 1 { return [] }

  var writer = rans.Writer.new(), arrivals_left = @arrivals.size
  for token in reverse @tokens {
    if token.symbol() == Int(Source.new) {
      arrivals_left -= 1
      writer.put_below(u32(@arrivals[arrivals_left].place_in(@labels)), u32(@labels.size - 1))
    }

    writer.put(model.odds[token.context()], token.symbol())
  }

  writer.put_below(u32(rank(@labels, @top)), u32(@labels.size))
  writer.finish()
}

fn rank(labels: [Label], label: Label) -> Int { labels.partition_point(other => other < label) }

// A new label is never the parent's, so its place is counted with the parent's left out. In a brick
// of two labels, that makes it free.
fn Arrival.place_in(self, labels: [Label]) -> Int { rank(labels, @label) - Int(@label > @parent) }

inline fn index_of_place(labels: [Label], place: Int, parent: Label) -> Int {
  place + Int(labels[place] >= parent)
}

pub proof fn a_new_label_reads_back(labels: [Label], label: Label, parent: Label) {
  require every i in 0..labels.size {
    every j in 0..i { labels[j] < labels[i] }
  }

  require labels.has(label), labels.has(parent), label != parent

  spec place = Arrival { label, parent }.place_in(labels)
  claim 0 <= place < labels.size - 1
  claim labels[index_of_place(labels, place, parent)] == label
}

// Unpacks a brick down to a level, and reads no more of the stream than that takes. The labels have
// to be in rising order.
pub fn unpack(shape: Shape, labels: [Label], stream: [u8], model: Model, level: Level) -> Grid
    fails BadStream {
  require 0 < labels.size <= most_labels, not shape.is_empty(), shape.top_level() <= 6
  claim never panics
  claim if succeeds { result.shape == shape.at_level(level) }

  proof levels_halve(shape, level)
  if labels.size == 1 { return Grid.filled(shape.at_level(level), labels[0]) }

  var reader = rans.Reader.new(stream), is_named = List.filled(labels.size, false)
  top = reader.next_below(u32(labels.size))
  is_named[top] = true

  var grid = Grid.filled(Shape { x: 1, y: 1, z: 1 }, labels[top]), cells: List<Cell> = [top_cell]
  for below in reverse level..shape.top_level() {
    invariant grid.shape == shape.at_level(below)

    fine_shape = shape.at_level(below)
    proof levels_halve(shape, below)
    var fine = levels.inherited(grid, fine_shape), children = List<Cell>()
    coarse = view(grid)
    for cell in cells {
      invariant every found in children { found.is_in(fine_shape) }

      var family = Family.of(cell, coarse, View { shape: fine_shape, cells: fine })
      if reader.next(model.odds[family.split_context(below + 1)]) == 0 { continue }

      var has_heir = false
      each_child(child => {
        if not family.has(child) { return }
        prove 0 <= family.index(child) < fine.size
        neighbors = family.neighbors(child)
        source = Source.all[reader.next(model.odds[neighbors.context(below + 1, child)])]
        label = neighbors.label_from(source) else {
          index = index_of_place(labels, reader.next_below(u32(labels.size - 1)), family.parent)
          is_named[index] = true
          labels[index]
        }

        has_heir = has_heir or source is :parent
        family.children[child] = label
        fine[family.index(child)] = label
        if below > level { children.push(cell.child(child)) }
      })

      // A label that no child kept could be listed, or seen in a preview, and not be in the brick.
      if not has_heir { fail BadStream {} }
    }

    grid = Grid.of(fine_shape, fine)
    cells = children
  }

  if level == 0 and (is_named.has(false) or not reader.is_finished()) { fail BadStream {} }
  grid
}

proof fn levels_halve(shape: Shape, level: Level) {
  require shape.is_brick()

  spec part = shape.at_level(level)
  claim part.is_brick() and part.cell_count() is not none
  claim if level < 6 { part.at_level(1) == shape.at_level(level + 1) }
  claim if level >= shape.top_level() { part == Shape { x: 1, y: 1, z: 1 } }
}
