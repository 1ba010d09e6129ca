// The records that a zip is made of, as PKWARE's APPNOTE.TXT lays them out:
//
//     for each file    a header, its data, and perhaps its sums
//     the directory    an entry for each file
//     the end          where the directory is, in the 64-bit form first if that's needed
must not panic

import cursor

// Why nothing is taken out of a zip.
pub table Refusal | reason: Str {
  damaged         | "it's cut short or damaged"
  mismatch        | "a file in it doesn't match its size or checksum"
  password        | "a file in it needs a password"
  other_method    | "a file in it is neither stored nor deflated"
  repeated_path   | "it has a file's path twice"
  outside_path    | "it has a path that begins with a slash or has \"..\" as a part"
  too_large       | "it would unpack to over 100,000,000 bytes, and over 100 times its own size"
}

pub type Method = stored | deflated

pub data Sums { crc: u32, packed_size: Size, size: Size }

// A file, a folder or a link, as the directory lists it. `start` is the offset of its header.
pub data Entry { name: List<u8>, method: Method, sums: Sums, is_link: Bool, start: Size }

pub data Directory { start: Size, size: Size, count: Size }

// The sizes of each record's fixed fields.
pub const header_size = 30
pub const entry_size = 46
pub const end_size = 22
pub const locator_size = 20
pub const end64_size = 56

pub const max_sums_size = 24
pub const max_comment_size = 0xffff

const header_signature = "PK\u{3}\u{4}"
const sums_signature = "PK\u{7}\u{8}"
const entry_signature = "PK\u{1}\u{2}"
const end_signature = "PK\u{5}\u{6}"
const locator_signature = "PK\u{6}\u{7}"
const end64_signature = "PK\u{6}\u{6}"

const password_flag = 1
const sums_follow_flag = 8

fn fields_of(record: [u8], signature: Str) -> cursor.Cursor {
  from record

  cursor.new(record.strip_prefix(signature) else fail Refusal.damaged)
}

fn next_size64(edit fields: cursor.Cursor) -> Size {
  Size.of(fields.le64()) else fail Refusal.damaged
}

// Returns none unless these last bytes of a zip are its end and its comment. Some programs add
// zeros, to fill a block.
pub fn read_end(tail: [u8]) -> Directory? {
  if not tail.starts_with(end_signature) or tail.size < end_size { return none }
  padding = try tail.slice(end_size + Int(try tail.le16(20)), tail.size)
  if padding.any(byte => byte != 0) { return none }
  Directory { count: try tail.le16(10), size: try tail.le32(12), start: try tail.le32(16) }
}

// Returns the offset of the 64-bit end, or none if this isn't the record that points to one.
pub fn read_locator(record: [u8]) -> Size? {
  if record.starts_with(locator_signature) { Size.of(try record.le64(8)) } else { none }
}

pub fn read_end64(record: [u8]) -> Directory {
  var fields = fields_of(record, end64_signature)
  _ = fields.bytes(28)  // Its own size, versions and disks.
  (count, size) = (next_size64(edit fields), next_size64(edit fields))
  Directory { count, size, start: next_size64(edit fields) }
}

// An entry's name, extra fields and comment follow its fixed fields.
pub fn whole_entry_size(fixed: [u8]) -> Size {
  claim if succeeds { result >= entry_size }

  var fields = fields_of(fixed, entry_signature)
  _ = fields.bytes(24)
  entry_size + Int(fields.le16()) + Int(fields.le16()) + Int(fields.le16())
}

// A header has no comment.
pub fn whole_header_size(fixed: [u8]) -> Size {
  var fields = fields_of(fixed, header_signature)
  _ = fields.bytes(22)
  header_size + Int(fields.le16()) + Int(fields.le16())
}

// The fields that a header and an entry both have.
data Common {
  flags: u16,
  method: Method,
  crc: u32,
  packed_size: u32,
  size: u32,
  name_size: u16,
  extras_size: u16,
}

fn next_common(edit fields: cursor.Cursor) -> Common {
  _ = fields.le16()  // The version that's needed.
  flags = fields.le16()
  if (flags & password_flag) != 0 { fail Refusal.password }
  method: Method = match fields.le16() {
    0 => :stored
    8 => :deflated
    else => fail Refusal.other_method
  }

  _ = fields.le32()  // The file's time.
  (crc, packed_size, size) = (fields.le32(), fields.le32(), fields.le32())
  (name_size, extras_size) = (fields.le16(), fields.le16())
  Common { flags, method, crc, packed_size, size, name_size, extras_size }
}

// Returns the extra field that has the 64-bit numbers, which is empty if there's none.
fn wide_fields(extras: [u8]) -> cursor.Cursor {
  var fields = cursor.new(extras)
  while fields.remaining() >= 4 {
    kind = fields.le16()
    contents = fields.bytes(fields.le16())
    if kind == 1 { return cursor.new(contents) }
  }

  cursor.new(extras[..0])
}

// A number that's all ones stands for the next of the 64-bit ones.
fn widened(number: u32, edit wide: cursor.Cursor) -> Size {
  if number == u32.max_value() and not wide.is_at_end() { next_size64(edit wide) } else { number }
}

fn Common.sums(self, edit wide: cursor.Cursor) -> Sums {
  size = widened(@size, edit wide)
  Sums { crc: @crc, size, packed_size: widened(@packed_size, edit wide) }
}

pub fn read_entry(record: [u8]) -> Entry {
  var fields = fields_of(record, entry_signature)
  _ = fields.le16()  // The version that made it.
  common = next_common(edit fields)
  _ = fields.bytes(6)  // The comment's size, the disk, and whether it's text.
  (attributes, start) = (fields.le32(), fields.le32())
  name = fields.bytes(common.name_size)
  var wide = wide_fields(fields.bytes(common.extras_size))
  sums = common.sums(edit wide)
  is_link = attributes >> 28 == 0xa  // The upper half is a Unix mode.
  Entry { name, method: common.method, sums, is_link, start: widened(start, edit wide) }
}

// Fails unless the header agrees with the entry. Returns whether the sums follow the data instead.
pub fn check_header(record: [u8], entry: Entry) -> Bool {
  var fields = fields_of(record, header_signature)
  common = next_common(edit fields)
  if fields.bytes(common.name_size) != entry.name or common.method != entry.method {
    fail Refusal.damaged
  }

  if (common.flags & sums_follow_flag) != 0 { return true }
  var wide = wide_fields(fields.bytes(common.extras_size))
  if common.sums(edit wide) != entry.sums { fail Refusal.mismatch }
  false
}

// Whether the bytes after a file's data are these sums. Their signature is optional, and programs
// disagree about when the sizes take 64 bits.
pub fn begins_with_sums(bytes: [u8], sums: Sums) -> Bool {
  [bytes, bytes.strip_prefix(sums_signature) else bytes].any(fields => {
    fields.le32(0) == sums.crc
      and ((fields.le32(4) == sums.packed_size and fields.le32(8) == sums.size)
        or (fields.le64(4) == u64(sums.packed_size) and fields.le64(12) == u64(sums.size)))
  })
}
