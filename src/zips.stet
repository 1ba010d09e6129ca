// A dropped zip, which counts as a folder. Its files are read from where they are, and are never
// unpacked under their own names.
import codec
import io
import sha256
import system
import ./drop_paths
import ./dropped
import ./sources { Source }
import ./zip_listings
import ./zip_reading
import ./zip_records { Entry }

// Only `Zip.open` makes one, so nothing can be read out of a zip that's refused.
pub type Zip {
  pub readonly file: read dropped.File,
  pub readonly entries: Map<Text, Entry>,  // By the path that each has in the drop folder.
  pub readonly receipt: Receipt,
}

// Says that a zip was found sound, so that it needn't all be unpacked again. `listing` is a hash of
// its directory, which shows a change that kept the size and time. `exports` has the paths of the
// files that begin like one.
pub data Receipt {
  sha256: Text,
  size: Int,
  modified: system.FileTime,
  listing: Text,
  exports: Set<Text> = Set(),
}

pub fn Receipt.fits(self, stat: io.Stat) -> Bool {
  @size == stat.size and @modified == stat.modified
}

// Fails with a Refusal unless the whole zip is sound. `earlier` is from the last zip at its path.
pub fn Zip.open(file: dropped.File, earlier: Receipt?) -> Zip {
  from file
  claim if succeeds {
    any zip_reading.read_entries(_) returned listed {
      zip_listings.is_acceptable(listed, file.stat.size)
    }
  }

  // All of its files have been unpacked without a failure, unless it's the zip that `earlier` is
  // for.
  claim if succeeds and earlier?.sha256 != result.receipt.sha256 {
    any zip_reading.read_entries(_) returned listed { check_all(entries: listed) returned _ }
  }

  // That zip isn't checked again.
  claim if succeeds and earlier?.sha256 == result.receipt.sha256 { check_all never called }

  // Nothing is written before a zip has passed.
  claim never uses files except [files.read]

  entries = zip_reading.read_entries(file)
  if zip_listings.refusal(entries, Size(file.stat.size)) is some(refusal) { fail refusal }

  listing = digest(entries)
  hash = if earlier is some(known) and known.fits(file.stat) and known.listing == listing {
    known.sha256
  } else {
    Source.whole(file).sha256()
  }

  folder = drop_paths.folder_of_zip(file.path, hash)
  var zip = Zip {
    file,
    entries: Map.of(zip_listings.files(entries), ((path, entry)) => ("{folder}/{path}", entry)),
    receipt: Receipt { sha256: hash, size: file.stat.size, modified: file.stat.modified, listing },
  }

  if earlier is some(known) and known.sha256 == hash {
    zip.receipt.exports = known.exports
  } else {
    check_all(file, entries)
    zip.receipt.exports = zip.find_exports()
  }

  file.check_unchanged()
  zip
}

fn digest(entries: [Entry]) -> Text {
  var hash = sha256.Sha256.new()
  for entry in entries {
    hash.add(entry.name)
    hash.add(" {entry.sums.size} {entry.sums.crc}\n")
  }

  codec.hex(hash.digest())
}

fn check_all(file: dropped.File, entries: [Entry]) {
  claim if succeeds {
    every entry in entries { check_contents(entry: entry) returned _ }
  }

  for entry in entries { check_contents(file, entry) }
}

fn check_contents(file: dropped.File, entry: Entry) {
  zip_reading.unpack(file, entry, system.no_limit, _ => {})
}

fn Zip.find_exports(self) -> Set<Text> {
  var paths = Set<Text>()
  for listed in @list() {
    if not drop_paths.is_zip(listed.name) and Source.inside(self, listed).is_export() {
      paths.add(listed.name)
    }
  }

  paths
}

// Lists its files as the drop folder's are listed, in the order of their paths' bytes. Each path
// has the zip's hash, so its file never changes, and a zip that's saved again gives it no new time.
pub fn Zip.list(self) -> List<io.Entry> {
  modified = system.FileTime.from_seconds(0)
  @entries.map((name, entry) => io.Entry {
    name,
    stat: io.Stat { ..@file.stat, size: entry.sums.size, modified },
  })
}
