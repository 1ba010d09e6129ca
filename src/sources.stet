// A file that may be an export or an attachment: a dropped one, or one inside a dropped zip.
import codec
import io
import sha256
import system
import ./dropped
import ./exports
import ./zip_reading
import ./zip_records { Entry }
import ./zips { Zip }

// Enough of a file to see whether it begins with a message.
const head_size = 4096

pub type Source {
  pub readonly path: Str,
  pub readonly stat: io.Stat,
  file: read dropped.File,
  zipped: read Entry? = none,
}

pub fn Source.whole(file: dropped.File) -> Source {
  Source { path: file.path, stat: file.stat, file }
}

// `listed` has to come from the zip's own `list`.
pub fn Source.inside(zip: Zip, listed: io.Entry) -> Source {
  Source { path: listed.name, stat: listed.stat, file: zip.file, zipped: zip.entries[listed.name] }
}

pub fn Source.is_in_zip(self) -> Bool { @zipped is not none }

// Passes on the first `size` bytes, or all of a shorter file.
pub fn Source.each_piece<E>(self, size: Int, handle: fn([u8]) fails E) {
  entry = @zipped else return @file.each_piece(size, handle)
  zip_reading.unpack(@file, entry, size, handle)
  @file.check_unchanged()
}

pub fn Source.read(self, size: Int = system.no_limit) -> List<u8> {
  var contents = List<u8>()
  @each_piece(size, piece => contents.extend(piece))
  contents
}

pub fn Source.is_export(self) -> Bool { exports.begins_like_export(@read(head_size)) }

pub fn Source.sha256(self) -> Text {
  var hash = sha256.Sha256.new()
  @each_piece(system.no_limit, piece => hash.add(piece))
  codec.hex(hash.digest())
}
