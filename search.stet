// An index from a label to the bricks that have it, so that a search needn't read every list. It's
// built when a volume is opened, and isn't part of the file.

part proofs/search

import ./file { Directory, are_lists, list_start }
import ./grid { Label }
import ./hash

// Each label in each brick's list has a place here, in the bucket that it hashes to. Bucket b runs
// from starts[b] up to starts[b + 1], in the order of its bricks.
pub type Index {
  bucket_bits: BucketBits,
  starts: List<Size>,
  labels: List<Label>,
  bricks: List<Size>,
}

type BucketBits = Int where 0 <= it <= 32

// What a search would find by reading the lists of the first `count` bricks.
pub spec fn plain_search(directory: Directory, label: Label, count: Int) -> [Int] {
  require 0 <= count <= directory.entries.size
  claim every brick in result { 0 <= brick < count }
  claim every brick in 0..count { result.has(brick) == is_listed(directory, brick, label) }
  claim every j in 0..result.size {
    every i in 0..j { result[i] < result[j] }
  }

  if count == 0 { return [] }
  earlier = plain_search(directory, label, count - 1)
  if is_listed(directory, count - 1, label) { earlier + [count - 1] } else { earlier }
}

pub spec fn is_listed(directory: Directory, brick: Int, label: Label) -> Bool {
  require 0 <= brick < directory.entries.size

  span = directory.entries[brick].labels
  span.start <= span.end <= directory.labels.size
    and directory.labels[span.start..span.end].has(label)
}

// More buckets than bricks would save a search little, and make the index slower to build.
internal fn Index.new(directory: Directory) -> Index {
  proved require are_lists(directory.entries, directory.labels)
  claim never panics
  claim result.is_of(directory)

  all = directory.labels[..]
  bits: BucketBits = min(directory.entries.size.bit_width(), 32)
  var starts = bucket_ends(all, bits)

  // Each bucket fills from its end, which leaves its start behind.
  var labels = List<Label>.filled(all.size, 0), bricks = List<Size>.filled(all.size, 0)
  for brick, entry in reverse directory.entries {
    invariant are_cursors(starts, all, bits, list_start(directory.entries, brick))
    invariant are_placed(labels, bricks, directory, bits, list_start(directory.entries, brick))

    for at in reverse entry.labels.start..entry.labels.end {
      invariant are_cursors(starts, all, bits, at)
      invariant are_placed(labels, bricks, directory, bits, at)

      proof cursors_step(all, bits, at)
      proof place_is_free(all, bits, at)
      edit start = starts[bucket_of(all[at], bits)]
      start -= 1

      // This is the label's own place, so nothing that's been placed is written over.
      prove start == place(all, bits, at)
      (labels[start], bricks[start]) = (all[at], brick)
    }
  }

  Index { bucket_bits: bits, starts, labels, bricks }
}

fn bucket_ends(all: [Label], bits: BucketBits) -> List<Size> {
  claim never panics
  claim are_cursors(result, all, bits, all.size)

  var ends = List<Size>.filled((1 << bits) + 1, 0)
  for label in all { ends[bucket_of(label, bits)] += 1 }

  for bucket in 1..ends.size {
    invariant every done in 0..bucket { ends[done] == cursor(all, bits, done, all.size) }
    invariant every left in bucket..ends.size { ends[left] == count_in(all, bits, left, all.size) }

    ends[bucket] += ends[bucket - 1]
  }

  ends
}

internal fn Index.bricks_with(self, label: Label, directory: ProofOnly<Directory>) -> List<Int> {
  proved require are_lists(directory.entries, directory.labels) and @is_of(directory)
  claim never panics
  claim result == plain_search(directory, label, directory.entries.size)

  bucket = bucket_of(label, @bucket_bits)
  proof buckets_meet(directory.labels, @bucket_bits, bucket, directory.labels.size)
  proof finds_each_brick(self, directory, label, directory.entries.size)
  (start, end) = (@starts[bucket], @starts[bucket + 1])
  labels = @labels[start..end]
  var found = List<Int>()
  found.reserve_exact(labels.count(other => other == label))
  for i, other in labels {
    invariant found == @matches(label, start, start + i)

    if other == label { found.push(@bricks[start + i]) }
  }

  found
}

fn bucket_of(label: Label, bits: BucketBits) -> Int {
  claim 0 <= result < 1 << bits

  Int(hash.spread(label)) >> (32 - bits)
}
