// Why the index finds what reading every list would. It's a stable counting sort of the directory's
// labels, so each has a place that can be worked out by counting.

part of search

// How many of the labels before `end` are in a bucket.
spec fn count_in(all: [Label], bits: BucketBits, bucket: Int, end: Int) -> Int {
  claim 0 <= result <= max(end, 0)

  if not (0 < end <= all.size) { return 0 }
  count_in(all, bits, bucket, end - 1) + Int(bucket_of(all[end - 1], bits) == bucket)
}

// How many of them are in the buckets before it.
spec fn count_below(all: [Label], bits: BucketBits, bucket: Int, end: Int) -> Int {
  claim 0 <= result <= max(end, 0)
  claim if bucket <= 0 { result == 0 }

  if not (0 < end <= all.size) { return 0 }
  count_below(all, bits, bucket, end - 1) + Int(bucket_of(all[end - 1], bits) < bucket)
}

// Where a bucket's labels from `at` on start in the index.
spec fn cursor(all: [Label], bits: BucketBits, bucket: Int, at: Int) -> Int {
  count_below(all, bits, bucket, all.size) + count_in(all, bits, bucket, at)
}

// Where one of the directory's labels goes in the index.
spec fn place(all: [Label], bits: BucketBits, at: Int) -> Int {
  opaque

  if 0 <= at < all.size { cursor(all, bits, bucket_of(all[at], bits), at) } else { 0 }
}

spec fn are_cursors(starts: [Size], all: [Label], bits: BucketBits, at: Int) -> Bool {
  starts.size == (1 << bits) + 1
    and every bucket in 0..starts.size { starts[bucket] == cursor(all, bits, bucket, at) }
}

// Each of the directory's labels from `first` on is in its place, beside its brick's number.
spec fn are_placed(
  labels: [Label],
  bricks: [Size],
  directory: Directory,
  bits: BucketBits,
  first: Int,
) -> Bool {
  0 <= first
    and labels.size == bricks.size == directory.labels.size
    and every at in first..labels.size {
      to = place(directory.labels, bits, at)
      0 <= to < labels.size
        and labels[to] == directory.labels[at]
        and owns(directory, bricks[to], at)
    }
}

spec fn owns(directory: Directory, brick: Int, at: Int) -> Bool {
  0 <= brick < directory.entries.size
    and directory.entries[brick].labels.start <= at < directory.entries[brick].labels.end
}

pub spec fn Index.is_of(self, directory: Directory) -> Bool {
  are_cursors(@starts, directory.labels, @bucket_bits, 0)
    and are_placed(@labels, @bricks, directory, @bucket_bits, 0)
}

// The bricks that are beside a label in part of the index.
spec fn Index.matches(self, label: Label, start: Int, end: Int) -> [Int] {
  if not (0 <= start < end <= min(@labels.size, @bricks.size)) { return [] }
  earlier = @matches(label, start, end - 1)
  if @labels[end - 1] == label { earlier + [Int(@bricks[end - 1])] } else { earlier }
}

// The matches that come from the directory's labels before `at`.
spec fn Index.matches_before(self, all: [Label], label: Label, at: Int) -> [Int] {
  bucket = bucket_of(label, @bucket_bits)
  @matches(label, cursor(all, @bucket_bits, bucket, 0), cursor(all, @bucket_bits, bucket, at))
}

proof fn buckets_meet(all: [Label], bits: BucketBits, bucket: Int, end: Int) {
  claim count_below(all, bits, bucket, end) + count_in(all, bits, bucket, end)
    == count_below(all, bits, bucket + 1, end)
}

proof fn buckets_are_apart(all: [Label], bits: BucketBits, low: Int, high: Int, end: Int) {
  claim if low < high {
    count_below(all, bits, low, end) + count_in(all, bits, low, end)
      <= count_below(all, bits, high, end)
  }
}

proof fn counts_grow(all: [Label], bits: BucketBits, bucket: Int, at: Int, end: Int) {
  require 0 <= at < end <= all.size
  decreases end
  claim count_in(all, bits, bucket, at) + Int(bucket_of(all[at], bits) == bucket)
    <= count_in(all, bits, bucket, end)

  if at + 1 < end { counts_grow(all, bits, bucket, at, end - 1) }
}

proof fn cursors_step(all: [Label], bits: BucketBits, at: Int) {
  require 0 <= at < all.size
  claim every bucket in 0..(1 << bits) + 1 {
    count_in(all, bits, bucket, at + 1)
      == count_in(all, bits, bucket, at) + Int(bucket_of(all[at], bits) == bucket)
  }
}

proof fn places_differ(all: [Label], bits: BucketBits, at: Int, later: Int) {
  require 0 <= at < later < all.size
  claim place(all, bits, at) != place(all, bits, later)

  (own, other) = (bucket_of(all[at], bits), bucket_of(all[later], bits))
  counts_grow(all, bits, own, at, later)
  counts_grow(all, bits, own, at, all.size)
  counts_grow(all, bits, other, later, all.size)
  buckets_are_apart(all, bits, own, other, all.size)
  buckets_are_apart(all, bits, other, own, all.size)
}

proof fn place_is_free(all: [Label], bits: BucketBits, at: Int) {
  require 0 <= at < all.size
  claim 0 <= place(all, bits, at) < all.size
  claim every later in at + 1..all.size { place(all, bits, later) != place(all, bits, at) } by {
    places_differ(all, bits, at, later)
  }

  counts_grow(all, bits, bucket_of(all[at], bits), at, all.size)
  buckets_meet(all, bits, bucket_of(all[at], bits), all.size)
}

proof fn lists_are_apart(directory: Directory, low: Int, high: Int) {
  require are_lists(directory.entries, directory.labels)
  require 0 <= low < high < directory.entries.size
  decreases high
  claim directory.entries[low].labels.end <= directory.entries[high].labels.start

  if low + 1 < high { lists_are_apart(directory, low, high - 1) }
}

proof fn finds_one_label(index: Index, directory: Directory, label: Label, brick: Int, at: Int) {
  require are_lists(directory.entries, directory.labels), index.is_of(directory)
  require owns(directory, brick, at)

  spec earlier = index.matches_before(directory.labels, label, at)
  claim index.matches_before(directory.labels, label, at + 1)
    == if directory.labels[at] == label { earlier + [brick] } else { earlier }

  to = place(directory.labels, index.bucket_bits, at)
  found = index.bricks[to]
  prove owns(directory, found, at) and index.labels[to] == directory.labels[at]
  if found != brick {
    lists_are_apart(directory, min(found, brick), max(found, brick))
  }
}

// A list has no label twice, so it gives its brick at most once.
proof fn finds_one_brick(index: Index, directory: Directory, label: Label, brick: Int, at: Int) {
  require are_lists(directory.entries, directory.labels), index.is_of(directory)
  require 0 <= brick < directory.entries.size
  require directory.entries[brick].labels.start <= at <= directory.entries[brick].labels.end
  decreases at

  spec start = directory.entries[brick].labels.start
  spec earlier = index.matches_before(directory.labels, label, start)
  claim index.matches_before(directory.labels, label, at)
    == if directory.labels[start..at].has(label) { earlier + [brick] } else { earlier }

  if start < at {
    finds_one_brick(index, directory, label, brick, at - 1)
    finds_one_label(index, directory, label, brick, at - 1)
  }
}

proof fn finds_each_brick(index: Index, directory: Directory, label: Label, count: Int) {
  require are_lists(directory.entries, directory.labels), index.is_of(directory)
  require 0 <= count <= directory.entries.size
  decreases count
  claim index.matches_before(directory.labels, label, list_start(directory.entries, count))
    == plain_search(directory, label, count)

  if count > 0 {
    finds_each_brick(index, directory, label, count - 1)
    finds_one_brick(index, directory, label, count - 1, list_start(directory.entries, count))
  }
}
