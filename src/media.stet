// The history's media/ folder, which has a copy of each file that a message names.
import io
import ./attachments { Attachment }
import ./catalogs { KeptFile }
import ./sources { Source }

// `versions` are the files that have been at the same path. Returns the new one, and those that are
// to be kept beside it. If one is just the start of another, only the whole one counts, whichever
// came first.
pub fn save_copy(folder: Path, file: Source, versions: [KeptFile]) -> (KeptFile, List<KeptFile>) {
  var kept = KeptFile { sha256: file.sha256(), size: file.stat.size, modified: file.stat.modified }
  io.save_with(
    copy_path(folder, file, kept),
    add => file.each_piece(kept.size, piece => add(piece)),
  )

  var others = List<KeptFile>()
  for earlier in versions {
    (earlier_copy, new_copy) = (copy_path(folder, file, earlier), copy_path(folder, file, kept))
    if is_start_of(new_copy, earlier_copy) {
      kept.sha256 = earlier.sha256
    } else if not is_start_of(earlier_copy, new_copy) {
      others.push(earlier)
    }
  }

  (kept, others)
}

fn copy_path(folder: Path, file: Source, kept: KeptFile) -> Path {
  "{folder}/media/{Attachment { path: file.path, sha256: kept.sha256 }.copy_name()}"
}

// Whether `part` is a half-made copy of `whole`: it's the same up to some point, and has nothing
// but zeros after that.
fn is_start_of(part_path: Path, whole_path: Path) -> Bool {
  if not io.exists(part_path) or not io.exists(whole_path) { return false }
  (part, whole) = (io.open(part_path), io.open(whole_path))
  var at: Size = 0, has_stopped = false
  while part.next_at(edit at) is some(piece) {
    original = whole.read_exact(at - piece.size, piece.size) else return false
    for index, byte in piece {
      if byte != original[index] { has_stopped = true }
      if has_stopped and byte != 0 { return false }
    }
  }

  true
}
