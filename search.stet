// An index from a label to the bricks that have it, so that a search needn't read every list. It's
// built when a volume is opened, and isn't part of the file.

import ./file { Directory }
import ./grid { Label }

// Each label in each brick's list has a place here, in the bucket that it hashes to. Bucket b runs
// from starts[b] up to starts[b + 1], in the order of its bricks.
pub type Index {
  bucket_bits: BucketBits,
  starts: List<Size>,
  labels: List<Label>,
  bricks: List<Size>,
}

type BucketBits = Int where 0 <= it <= 32

// More buckets than bricks would save a search little, and make the index slower to build.
pub fn Index.new(directory: Directory) -> Index {
  bucket_bits: BucketBits = min(directory.entries.size.bit_width(), 32)
  var starts = List<Size>.filled((1 << bucket_bits) + 1, 0)
  for label in directory.labels { starts[bucket_of(label, bucket_bits)] += 1 }
  for bucket in 1..starts.size { starts[bucket] += starts[bucket - 1] }

  // Each bucket fills from its end, which leaves its start behind.
  var labels = List<Label>.filled(directory.labels.size, 0)
  var bricks = List<Size>.filled(labels.size, 0)
  for brick, entry in reverse directory.entries {
    for label in directory.labels[entry.labels.start..entry.labels.end] {
      edit start = starts[bucket_of(label, bucket_bits)]
      start -= 1
      (labels[start], bricks[start]) = (label, brick)
    }
  }

  Index { bucket_bits, starts, labels, bricks }
}

pub fn Index.bricks_with(self, label: Label) -> List<Int> {
  bucket = bucket_of(label, @bucket_bits)
  (start, end) = (@starts[bucket], @starts[bucket + 1])
  labels = @labels[start..end]
  var found = List<Int>()
  found.reserve_exact(labels.count(other => other == label))
  for i, other in labels {
    if other == label { found.push(@bricks[start + i]) }
  }

  found
}

// Multiplying by the golden ratio spreads out labels that are numbered in steps of any size.
fn bucket_of(label: Label, bits: BucketBits) -> Int { Int(label *% 0x9e37_79b9) >> (32 - bits) }
