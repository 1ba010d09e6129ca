// Decides from a zip's directory alone whether it may be unpacked, and which files it then has.
import system
import ./drop_paths
import ./zip_records { Entry, Refusal }

const always_allowed_size = 100_000_000
const max_ratio = 100

// Returns none for a folder. Some programs write "./chat.txt", which isn't a hidden name.
fn file_path(entry: Entry) -> List<u8>? {
  parts = entry.name.split('/').filter(part => not part.is_empty() and part != ".".bytes)
  if parts.is_empty() or entry.name.ends_with("/") { none } else { parts.join("/") }
}

fn leads_outside(name: [u8]) -> Bool { name.starts_with("/") or name.split('/').list().has("..") }

fn is_too_large(entries: [Entry], zip_size: Size) -> Bool {
  claim result == (unpacked_size(entries) > 100_000_000 and unpacked_size(entries) > 100 * zip_size)

  var room: Int = max(always_allowed_size, max_ratio * zip_size)
  for entry in entries {
    if entry.sums.size > room { return true }
    room -= entry.sums.size
  }

  false
}

spec fn unpacked_size(entries: [Entry]) -> Int { entries.sum(entry => entry.sums.size) }

fn has_repeated_path(entries: [Entry]) -> Bool {
  claim result == has_path_twice(entries)

  var seen = Set<List<u8>>()
  for at, entry in entries {
    invariant not has_path_twice(entries[..at]) and every path: List<u8> {
      seen.has(path) == any earlier in entries[..at] { file_path(earlier) == path }
    }

    path = file_path(entry) else continue
    if seen.has(path) { return true }
    seen.add(path)
  }

  false
}

spec fn has_path_twice(entries: [Entry]) -> Bool {
  any at, entry in entries {
    file_path(entry) is some(path) and any earlier in entries[..at] { file_path(earlier) == path }
  }
}

// Links and ignored names count here too.
pub fn refusal(entries: [Entry], zip_size: Size) -> Refusal? {
  claim (result is none) == is_acceptable(entries, zip_size)

  if entries.any(entry => leads_outside(entry.name)) { return :outside_path }
  if has_repeated_path(entries) { return :repeated_path }
  if is_too_large(entries, zip_size) { return :too_large }
  none
}

pub spec fn is_acceptable(entries: [Entry], zip_size: Int) -> Bool {
  (every entry in entries {
    not entry.name.starts_with("/") and not entry.name.split('/').list().has("..")
  })
    and not has_path_twice(entries)
    and (unpacked_size(entries) <= 100_000_000 or unpacked_size(entries) <= 100 * zip_size)
}

// The files that a folder's listing would have, spelled as it would, in the order of their bytes.
pub fn files(entries: [Entry]) -> List<(Text, Entry)> {
  entries
    .filter_map(entry => if entry.is_link { none } else { (try file_path(entry), copy entry) })
    .sorted_by(((path, _)) => path[..])
    .map(((path, entry)) => (system.decode_file_name(path), copy entry))
    .filter(((path, _)) => not path.split('/').any(part => drop_paths.is_ignored(part)))
}
