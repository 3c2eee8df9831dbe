// Packs a whole grid in version 1 of the format, which codes one cell at a time. Every grid with
// very thin bricks is packed this way.

import parallel
import ../file
import ../layout { Layout }
import ./brick { Draft }
import ./model { Model, Tally }

pub fn pack<E>(layout: Layout, describe: pure fn(Size) -> Draft fails E) -> List<u8> fails E {
  // With `parallel.filled_by`, a user's release couldn't prove what the closure needs (AGENTS.md).
  var drafts = List.filled_by(layout.bricks().count_to_allocate(), _ => Draft.empty())
  parallel.each_index(drafts.size, brick => { drafts[brick] = describe(brick) })

  var tally = Tally.new()
  for draft in drafts { tally.add(draft.tokens) }
  fitted = Model.fit(tally)

  var part = file.Part.new()
  for brick, stream in parallel.map(drafts, draft => draft.stream(fitted)) {
    part.add(drafts[brick].labels, stream)
  }

  file.write(layout, :version1(fitted), [part])
}
