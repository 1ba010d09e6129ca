import io
import system { FakeDisk }
import ./helpers/zip_writer { Form, Packing, each_form, file, random_bytes, zip_of }

with Fs, Disk, FileInfo, FileControl = FakeDisk.new()

fn dropped_as_zip(bytes: [u8]) -> dropped.File {
  io.make_folders("drop")
  io.save("drop/a.zip", bytes)
  drop = io.Folder.open_to_read("drop")
  dropped.File.open(drop, dropped.list(drop).files[0])
}

fn unpacked(bytes: [u8], size: Int = system.no_limit) -> List<Packing> {
  zip = dropped_as_zip(bytes)
  read_entries(zip).map(entry => {
    var contents = List<u8>()
    unpack(zip, entry, size, piece => contents.extend(piece))
    file(entry.name, contents)
  })
}

fn two_files() -> List<Packing> {
  [file("a.txt", "tea, tea, tea, tea"), file("b/c.jpg", "the sea")]
}

test "any files come back as they were packed" (pairs: List<(List<u8>, List<u8>)>, form: Form) {
  files = pairs.map(((name, contents)) => file(name, contents))
  expect unpacked(zip_of(files, form)) == files
}

test "a file of several pieces comes back whole, or just its start" {
  (photo, form) = (random_bytes(1, 70_000) + List.filled(70_000, u8(7)), each_form())
  zip = zip_of([file("a.jpg", photo)], form)
  expect unpacked(zip) == [file("a.jpg", photo)]
  expect unpacked(zip, 4096) == [file("a.jpg", photo[..4096])]
}

test "a zip may have a comment, even one that looks like its end, or be padded with zeros" {
  comment = each(copy "Our holiday".bytes, zip_of([]), List.filled(0xffff, u8('x')))
  expect unpacked(zip_of(two_files(), each_form(), comment)) == two_files()
  expect unpacked(zip_of(two_files()) + List.filled(512, u8(0))) == two_files()
}

test "an empty file needs no data to be deflated" {
  zip = zip_of([Packing { ..file("a", ""), method: 8 }], Form { is_stored: true })
  expect unpacked(zip) == [file("a", "")]
}

test "a zip that's cut short anywhere is refused, even at the end of a zip inside it" {
  zip = zip_of([file("more.zip", zip_of(two_files()))], each_form())
  for size in 0..zip.size { expect unpacked(zip[..size]) fails Refusal.damaged }
}

test "two zips in one file are refused" {
  expect unpacked(zip_of(two_files()) + zip_of(two_files())) fails Refusal.damaged
}

test "a change to any one byte is refused, or changes no name or contents" {
  zip = zip_of(two_files(), each_form())
  flip: u8 = each(0x01, 0x80, 0xff)
  for at in 0..zip.size {
    var changed = copy zip
    changed[at] ^= flip
    files = unpacked(changed) catch Refusal(_) { continue }
    expect files == two_files()
  }
}

test "a file that's longer or shorter than it says is refused" {
  zip = zip_of([Packing { ..file("a", "the sea"), size: each(0, 6, 8) }], each_form())
  expect unpacked(zip) fails Refusal.mismatch
}

test "a password or another method is refused for what it is" {
  expect unpacked(zip_of([
    Packing { ..file("a", "b"), flags: 1, method: each(8, 99) },
  ])) fails Refusal.password
  expect unpacked(zip_of([
    Packing { ..file("a", "b"), method: each(9, 12, 14) },
  ])) fails Refusal.other_method
}

test "files can't share their data" {
  one = zip_of([file("a", random_bytes(1, 500))])
  directory = find_directory(dropped_as_zip(one))
  (entry, end) = (one[directory.start..one.size - 22], one[one.size - 22..])
  var twice = concat([one[..directory.start], entry, entry, end])
  twice.store_le16(twice.size - 12, 2)
  twice.store_le32(twice.size - 10, u32(2 * entry.size))
  expect read_entries(dropped_as_zip(twice)) fails Refusal.damaged
}
