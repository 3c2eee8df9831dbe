// The packed bytes: a header, a directory, and then each brick's stream. The directory has every
// label list and its own checksum, so a search can trust it without touching a stream.

import crc
import cursor { Cursor }
import leb128
import ./codebook { Codebook }
import ./grid { Label, Shape }
import ./layout { Depth, Layout, most_labels }
import ./version1/model { Model }

const magic = "FOSL"
const latest_version: u8 = 2

// The magic, the version, and the size of the directory.
const header_size = 4 + 1 + 8
const checksum_size = 4

pub type Damaged =
  | not_a_volume
  | unknown_version(u8)
  | truncated
  | trailing_bytes
  | bad_directory
  | bad_brick(Size)

Damaged is Shown {
  fn text(self) -> Text {
    match self {
      :not_a_volume => "this isn't a packed volume"
      :unknown_version(found) =>
        "the volume's format is version {found}, and not 1 or {latest_version}"
      :truncated => "the volume is cut short"
      :trailing_bytes => "there's more data after the volume's last brick"
      :bad_directory => "the volume's directory is damaged"
      :bad_brick(brick) => "brick {brick} is damaged"
    }
  }
}

// Some bricks in a row that are ready to be written: their entries in the directory, and their
// streams.
pub type Part { entries: List<u8> = [], streams: List<u8> = [] }

pub fn Part.new() -> Part { Part {} }

// The labels have to be in rising order. A brick with just one has no stream.
pub fn Part.add(edit self, labels: [Label], stream: [u8]) {
  write_labels(edit @entries, labels)
  if labels.size > 1 {
    put_size(edit @entries, stream.size)
    @entries.put_le32(checksum(stream))
    @streams.extend(stream)
  }
}

// Where a brick's labels are among the directory's, and where its stream is in the file. If the
// file ends too soon for the stream, that's just what's left of it.
pub data Entry { labels: Span, stream: Span, is_whole: Bool, checksum: u32 }
pub data Span { start: Size, end: Size }

// The versions differ only in how their streams are coded.
pub type Coding = version1(Model) | version2(Codebook)

pub data Directory { layout: Layout, coding: Coding, entries: List<Entry>, labels: List<Label> }

// The entries divide the labels among them in order, and each has a rising list that isn't empty.
pub spec fn are_lists(entries: [Entry], labels: [Label]) -> Bool {
  list_start(entries, entries.size) == labels.size
    and (every brick in 0..entries.size {
      entries[brick].labels.start == list_start(entries, brick)
    })
    and every entry in entries { is_list(entry.labels, labels) }
}

pub spec fn is_list(span: Span, labels: [Label]) -> Bool {
  span.start < span.end <= min(labels.size, span.start + most_labels)
    and every j in span.start..span.end {
      every i in span.start..j { labels[i] < labels[j] }
    }
}

// Where the lists before a brick's end.
pub spec fn list_start(entries: [Entry], brick: Int) -> Int {
  if 0 < brick <= entries.size { entries[brick - 1].labels.end } else { 0 }
}

// There's an entry for each brick, with a list, and a stream that's inside the file.
pub spec fn Directory.is_sound(self, file_size: Int) -> Bool {
  @layout.bricks().cell_count() == @entries.size
    and are_lists(@entries, @labels)
    and every entry in @entries { entry.stream.start <= entry.stream.end <= file_size }
}

pub fn checksum(bytes: [u8]) -> u32 { crc.crc32c(0, bytes) }

pub fn write(layout: Layout, coding: Coding, parts: [Part]) -> List<u8> {
  version = if coding is :version1(_) { u8(1) } else { latest_version }
  var out = concat([magic, [version], u64(0).le_bytes()])
  for extent in [layout.shape.x, layout.shape.y, layout.shape.z] { put_size(edit out, extent) }
  out.push(u8(layout.depth))
  match coding {
    :version1(model) => model.write(edit out)
    :version2(book) => book.write(edit out)
  }

  out.reserve_exact(checksum_size + parts.sum(part => part.entries.size + part.streams.size))
  for part in parts { out.extend(part.entries) }
  out.store_le64(header_size - 8, u64(out.size - header_size))
  out.put_le32(checksum(out))
  for part in parts { out.extend(part.streams) }
  out
}

// What to do with a file that ends among its streams. A rescued one's entries say what's missing.
pub type IfCutShort = refuse | rescue

// Checks everything but what's inside the streams.
pub fn read_directory(bytes: [u8], if_cut_short: IfCutShort = :refuse) -> Directory fails Damaged {
  claim never panics
  claim if succeeds { result.is_sound(bytes.size) }

  if not bytes.starts_with(magic) { fail :not_a_volume }
  version = bytes.get(magic.size) else fail :truncated
  if not (1 <= version <= latest_version) { fail :unknown_version(version) }
  size = bytes.le64(header_size - 8) else fail :truncated
  if i128(size) > bytes.size - header_size - checksum_size { fail :truncated }

  end = header_size + Int(size)
  if bytes.load_le32(end) != checksum(bytes[..end]) { fail :bad_directory }

  var fields = cursor.new(bytes[header_size..end])
  var streams = Streams { next: end + checksum_size, end: bytes.size, if_cut_short }
  read_fields(edit fields, version, edit streams) catch failure {
    // A forged directory can be wrong after the first entry that lost bytes. Plain opening stops at
    // that entry, and calls the file cut short. Rescuing reads on, and has to fail in that way too.
    if streams.has_run_out { fail :truncated }
    fail if failure is Damaged(damage) { damage } else { Damaged.bad_directory }
  }
}

// The part of a file that's left for the streams of the bricks that are still to come.
type Streams { next: Size, end: Size, if_cut_short: IfCutShort, has_run_out: Bool = false }
  where next <= end

// Returns where the next stream is, or what's left of it.
inline fn Streams.advance(edit self, size: Size) -> Span fails Damaged {
  start = @next
  if size > @end - start {
    if @if_cut_short is :refuse { fail :truncated }
    @has_run_out = true
  }

  @next += min(size, @end - start)
  Span { start, end: @next }
}

fn read_fields(edit fields: Cursor, version: u8, edit streams: Streams) -> Directory {
  claim if succeeds { result.is_sound(old streams.end) }

  shape = Shape { x: fields.varint_size(), y: fields.varint_size(), z: fields.varint_size() }
  layout = Layout { shape, depth: Depth.of(fields.u8()) else fail Damaged.bad_directory }
  coding: Coding = if version == 1 {
    :version1(Model.read(edit fields) else fail Damaged.bad_directory)
  } else {
    :version2(Codebook.read(edit fields) else fail Damaged.bad_directory)
  }

  // The lists grow only as fields are read, so a false count can't claim much memory.
  var entries = List<Entry>(), labels = List<Label>()
  brick_count = layout.bricks().cell_count() else fail Damaged.bad_directory
  for brick in 0..brick_count {
    invariant entries.size == brick and are_lists(entries, labels)
    invariant every entry in entries { entry.stream.start <= entry.stream.end <= streams.end }

    count = fields.varint_size()
    if not (1 <= count <= 1 << (3 * layout.depth)) { fail Damaged.bad_directory }

    first_label = labels.size
    read_labels(edit fields, count, edit labels)
    (size, sum) = if count > 1 { (fields.varint_size(), fields.le32()) } else { (0, checksum([])) }
    stream = streams.advance(size)
    entries.push(Entry {
      labels: Span { start: first_label, end: labels.size },
      stream,
      is_whole: stream.end - stream.start == size,
      checksum: sum,
    })
  }

  if not fields.is_at_end() { fail Damaged.bad_directory }
  if streams.next < streams.end { fail Damaged.trailing_bytes }
  Directory { layout, coding, entries, labels }
}

fn put_size(edit out: List<u8>, size: Size) { leb128.put(edit out, u64(size)) }

// Rising numbers are written as gaps: how many were skipped since the one before.
fn write_labels(edit out: List<u8>, labels: [Label]) {
  put_size(edit out, labels.size)
  var next = 0
  for label in labels {
    put_size(edit out, label - next)
    next = Int(label) + 1
  }
}

fn read_labels(edit fields: Cursor, count: Size, edit labels: List<Label>) {
  claim (old labels).is_prefix_of(labels)
  claim if succeeds { labels.size == old labels.size + count }
  claim every j in old labels.size..labels.size {
    every i in old labels.size..j { labels[i] < labels[j] }
  }

  var next = 0
  for done in 0..count {
    invariant (old labels).is_prefix_of(labels) and labels.size == old labels.size + done
    invariant every j in old labels.size..labels.size {
      labels[j] < next and every i in old labels.size..j { labels[i] < labels[j] }
    }

    label = u32.of(next + fields.varint_size()) else fail Damaged.bad_directory
    labels.push(label)
    next = Int(label) + 1
  }
}
