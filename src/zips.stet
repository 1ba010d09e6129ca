// A dropped zip, which counts as a folder. Its files are read from where they are, and are never
// unpacked under their own names.
import io
import system
import ./dropped
import ./sources { Source }
import ./zip_listings
import ./zip_reading
import ./zip_records { Entry }

pub fn is_zip(path: Str) -> Bool { path.lower_ascii().ends_with(".zip") }

// Only `Zip.open` makes one, so nothing can be read out of a zip that's refused.
pub type Zip {
  pub readonly file: read dropped.File,
  pub readonly entries: Map<Text, Entry>,  // By the path that each has in the drop folder.
}

// Fails with a Refusal unless the whole zip is sound.
pub fn Zip.open(file: dropped.File) -> Zip {
  entries = zip_reading.read_entries(file)
  if zip_listings.refusal(entries, Size(file.stat.size)) is some(refusal) { fail refusal }
  for entry in entries { check_contents(file, entry) }

  // Taking the hash also shows that the zip hasn't changed since it was listed.
  folder = dropped.folder_of_zip(file.path, Source.whole(file).sha256())
  by_path = Map.of(zip_listings.files(entries), ((path, entry)) => ("{folder}/{path}", entry))
  Zip { file, entries: by_path }
}

fn check_contents(file: dropped.File, entry: Entry) {
  zip_reading.unpack(file, entry, system.no_limit, _ => {})
}

// Lists its files as the drop folder's are listed, in the order of their paths' bytes.
pub fn Zip.list(self) -> List<io.Entry> {
  @entries.map((name, entry) => io.Entry {
    name,
    stat: io.Stat { ..@file.stat, size: entry.sums.size },
  })
}
