// Writes zips for the tests. It shares no code with the reader.
import crc
import gzip
import random

// A test can set the last fields to what no honest program would write.
pub data Packing {
  name: List<u8>,
  contents: List<u8>,
  mode: u32 = 0o100644,
  flags: u16 = 0,
  method: u16? = none,
  size: Int? = none,
}

pub data Form { is_stored: Bool = false, sizes_follow: Bool = false, is_64_bit: Bool = false }

pub fn file(name: [u8], contents: [u8]) -> Packing { Packing { name, contents } }

pub fn random_bytes(seed: Int, size: Size) -> List<u8> {
  var rng = random.new(seed)
  List.filled_by(size, _ => u8(rng.below(256)))
}

fn deflated(contents: [u8]) -> List<u8> {
  var packed = List<u8>()
  gzip.Compressor.new(:raw).compress_to(piece => packed.extend(piece), pack => pack(contents))
  packed
}

// Each pair is a number's size in bytes, and the number.
fn numbers(fields: [(Int, Int)]) -> List<u8> {
  fields.flat_map(((size, number)) => copy u64(number).le_bytes()[..size])
}

fn Form.narrow(self, number: Int) -> (Int, Int) {
  (4, if @is_64_bit { 0xffff_ffff } else { number })
}

// A time comes first, as a field that the reader has to step over.
fn Form.extras(self, wide: [Int]) -> List<u8> {
  time = numbers([(2, 0x5455), (2, 5), (1, 1), (4, 0)])
  if not @is_64_bit { return time }
  time + numbers([(2, 1), (2, 8 * wide.size)]) + numbers(wide.map(number => (8, number)))
}

pub fn zip_of(files: [Packing], form: Form = Form {}, comment: [u8] = []) -> List<u8> {
  var zip = List<u8>(), directory = List<u8>()
  for packing in files {
    data = if form.is_stored { copy packing.contents } else { deflated(packing.contents) }
    (checksum, size) =
      (Int(crc.crc32(0, packing.contents)), packing.size else packing.contents.size)
    flags = Int(packing.flags) + if form.sizes_follow { 8 } else { 0 }
    method = Int(packing.method else if form.is_stored { 0 } else { 8 })
    opening = numbers([(2, 45), (2, flags), (2, method), (4, 0)])

    extras = form.extras([size, data.size, zip.size])
    directory += concat([
      numbers([(4, 0x0201_4b50), (2, 0x031e)]),
      opening,
      numbers([(4, checksum), form.narrow(data.size), form.narrow(size)]),
      numbers([(2, packing.name.size), (2, extras.size), (6, 0)]),
      numbers([(4, Int(packing.mode) << 16), form.narrow(zip.size)]),
      packing.name,
      extras,
    ])

    known = if form.sizes_follow { [0, 0, 0] } else { [checksum, data.size, size] }
    header_extras = form.extras([known[2], known[1]])
    zip += concat([
      numbers([(4, 0x0403_4b50)]),
      opening,
      numbers([(4, known[0]), form.narrow(known[1]), form.narrow(known[2])]),
      numbers([(2, packing.name.size), (2, header_extras.size)]),
      packing.name,
      header_extras,
      data,
    ])
    if form.sizes_follow {
      width = if form.is_64_bit { 8 } else { 4 }
      zip += numbers([(4, 0x0807_4b50), (4, checksum), (width, data.size), (width, size)])
    }
  }

  concat([zip, directory, form.ending(files.size, zip.size, directory.size, comment)])
}

fn Form.ending(self, count: Int, start: Int, size: Int, comment: [u8]) -> List<u8> {
  narrow_count = (2, if @is_64_bit { 0xffff } else { count })
  end = numbers([(4, 0x0605_4b50), (4, 0), narrow_count, narrow_count])
    + numbers([@narrow(size), @narrow(start), (2, comment.size)])
  if not @is_64_bit { return concat([end, comment]) }
  concat([
    numbers([(4, 0x0606_4b50), (8, 44), (2, 45), (2, 45), (8, 0)]),
    numbers([(8, count), (8, count), (8, size), (8, start)]),
    numbers([(4, 0x0706_4b50), (4, 0), (8, start + size), (4, 1)]),
    end,
    comment,
  ])
}

pub fn each_form() -> Form {
  Form {
    is_stored: each(false, true),
    sizes_follow: each(false, true),
    is_64_bit: each(false, true),
  }
}
