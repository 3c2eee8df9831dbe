// Makes files as version 1 did, so that tests can check that they still open.

import ../file
import ../grid { Grid }
import ../layout { BrickSide, Layout }
import ./brick { Draft }
import ./model { Model, Tally }

pub fn pack(cells: Grid, brick_side: BrickSide) -> List<u8> {
  tiling = Layout.new(cells.shape, brick_side)
  drafts =
    List.filled_by(tiling.bricks().count_to_allocate(), at => Draft.new(cells, tiling.region(at)))

  var tally = Tally.new()
  for draft in drafts { tally.add(draft.tokens) }
  fitted = Model.fit(tally)
  var part = file.Part.new()
  for draft in drafts { part.add(draft.labels, draft.stream(fitted)) }
  file.write(tiling, :version1(fitted), [part])
}
