// Packs a whole grid in version 2 of the format, whose codebook is fitted to all of its bricks.

import parallel
import ./codebook { Codebook, Tally }
import ./file
import ./layout { Layout }
import ./packer { Packer }
import ./packing { Cells, Source }

internal fn pack<T: Source, E>(
  layout: Layout,
  cells_of: pure fn(Size) -> Cells<T> fails E,
) -> List<u8> fails E {
  count = layout.bricks().count_to_allocate()
  batch_size = max(count.ceil_div(most_batches), fewest_cells_in_a_batch / layout.side().pow(3))

  // With `parallel.filled_by`, a user's release couldn't prove what the closure needs (AGENTS.md).
  var finished = List<Packer?>.filled(count.ceil_div(batch_size), none)
  parallel.each_index(finished.size, number => {
    var batch = Packer.new()
    for brick in number * batch_size..min((number + 1) * batch_size, count) {
      match cells_of(brick) {
        :all(label) => batch.add_uniform(label)
        :from(source) => batch.add(source.grid(), source.region())
      }
    }

    batch.shrink()
    finished[number] = batch
  })

  var batches = List<Packer>()
  for batch in take finished { batches.push(batch else never) }

  var tally = Tally.new()
  for batch in batches { tally.add(batch.tally) }
  book = Codebook.fit(tally)
  words = book.words()
  parts = parallel.map(batches, batch => {
    var part = file.Part.new(), buffer = List<u8>()
    for brick in 0..batch.brick_count() {
      described = batch.draft(brick)
      (start, end) = described.write(words, edit buffer)
      part.add(described.labels, buffer[start..end])
    }

    part
  })

  file.write(layout, :version2(book), parts)
}

// Each batch has its own tally, so it needs enough bricks to be worth making one.
const most_batches = 64
const fewest_cells_in_a_batch = 1 << 18
