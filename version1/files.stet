// Packs a whole grid in version 1 of the format, which codes one cell at a time. Every grid with
// very thin bricks is packed this way.

import parallel
import ../file
import ../layout { Layout }
import ../packing { Cells, Source }
import ./brick { Draft }
import ./model { Model, Tally }

pub fn pack<T: Source, E>(layout: Layout, cells_of: pure fn(Size) -> Cells<T> fails E) -> List<u8>
    fails E {
  drafts = parallel.filled_by(layout.bricks().count_to_allocate(), brick => match cells_of(brick) {
    :all(label) => Draft.uniform(label)
    :from(source) => Draft.new(source.grid(), source.region())
  })

  var tally = Tally.new()
  for draft in drafts { tally.add(draft.tokens) }
  fitted = Model.fit(tally)

  var part = file.Part.new()
  for brick, stream in parallel.map(drafts, draft => draft.stream(fitted)) {
    part.add(drafts[brick].labels, stream)
  }

  file.write(layout, :version1(fitted), [part])
}
