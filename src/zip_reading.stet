// Reads a dropped zip a piece at a time, so that its size doesn't matter.
import crc
import cursor
import gzip
import ./dropped
import ./zip_records { Directory, Entry, Refusal }

const piece_size = 1 << 16

fn read_at(zip: dropped.File, at: Int, size: Int) -> List<u8> {
  if at < 0 or at + size > zip.stat.size { fail Refusal.damaged }
  zip.read_exact(at, size) else fail Refusal.damaged
}

// The directory has to reach up to the end that points to it. That rules out an end's lookalike in
// the comment, and the end of an inner zip where the outer one was cut short.
fn find_directory(zip: dropped.File) -> Directory {
  tail_start = max(zip.stat.size - zip_records.end_size - zip_records.max_comment_size, 0)
  tail = read_at(zip, tail_start, zip.stat.size - tail_start)
  for at in reverse 0..tail.size {
    directory = zip_records.read_end(tail[at..]) else continue
    end = tail_start + at
    if directory.start + directory.size == end { return directory }

    locator = read_at(zip, end - zip_records.locator_size, zip_records.locator_size)
    end64 = zip_records.read_locator(locator) else continue
    directory64 = zip_records.read_end64(read_at(zip, end64, zip_records.end64_size))
    if directory64.start + directory64.size == end64 { return directory64 }
  }

  fail Refusal.damaged
}

pub fn read_entries(zip: dropped.File) -> List<Entry> {
  {
    directory = find_directory(zip)
    var entries = List<Entry>(), at: Int = directory.start, room = directory.start
    while at < directory.start + directory.size {
      size = zip_records.whole_entry_size(read_at(zip, at, zip_records.entry_size))
      entry = zip_records.read_entry(read_at(zip, at, size))
      at += size

      // Files that shared their data could make a small zip take hours.
      if entry.sums.packed_size > room { fail Refusal.damaged }
      room -= entry.sums.packed_size
      entries.push(entry)
    }

    if at != directory.start + directory.size or entries.size != directory.count {
      fail Refusal.damaged
    }

    entries
  } catch cursor.Error(_) {
    fail Refusal.damaged
  }
}

// What's left to read of one file's data.
data Packed { at: Int, end: Int }

// Fails unless the records around the data agree with the entry.
fn find_data(zip: dropped.File, entry: Entry) -> Packed {
  {
    size = zip_records.whole_header_size(read_at(zip, entry.start, zip_records.header_size))
    packed = Packed { at: entry.start + size, end: entry.start + size + entry.sums.packed_size }
    if zip_records.check_header(read_at(zip, entry.start, size), entry) {
      after = read_at(zip, packed.end, zip_records.max_sums_size)
      if not zip_records.begins_with_sums(after, entry.sums) { fail Refusal.mismatch }
    }

    packed
  } catch cursor.Error(_) {
    fail Refusal.damaged
  }
}

fn Packed.next(edit self, zip: dropped.File) -> List<u8>? {
  if @at == @end { return none }
  piece = read_at(zip, @at, min(@end - @at, piece_size))
  @at += piece.size
  piece
}

// Passes on the first `size` bytes of a file. If that's all of it, this only succeeds if they match
// its size and checksum.
pub fn unpack<E>(zip: dropped.File, entry: Entry, size: Int, handle: fn([u8]) fails E) {
  var packed = find_data(zip, entry), inflater = gzip.Decompressor.new(:raw, entry.sums.size)
  var done = 0, checksum = u32(0)

  // Some programs write no data for an empty file, and still call it deflated.
  is_stored = entry.method is :stored or entry.sums.packed_size == 0
  loop {
    next = if is_stored {
      packed.next(zip)
    } else {
      inflater.next(() => packed.next(zip)) catch gzip.Error(_) { fail Refusal.mismatch }
    }

    piece = next else break
    if piece.size > entry.sums.size - done { fail Refusal.mismatch }
    handle(piece.first_items(size - done))
    done += piece.size
    if size < entry.sums.size and done >= size { return }
    checksum = crc.crc32(checksum, piece)
  }

  if done != entry.sums.size or checksum != entry.sums.crc { fail Refusal.mismatch }
}
