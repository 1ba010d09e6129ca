// The history's catalog.json, which says what has been taken. Its types are saved.
import io
import json { Json }
import system
import ./exports { Earlier }
import ./name_lists { Renaming }
import ./zips { Receipt }

pub data Catalog {
  exports: List<KeptExport> = [],
  // By the path in the drop folder, where one file may have replaced another.
  media: Map<Text, List<KeptFile>> = Map(),
  // By the path in the drop folder, for the latest zip that was there.
  zips: Map<Text, Receipt> = Map(),
  // The last list that was read, so that a restart keeps its names while it settles again.
  renamings: List<Renaming> = [],
}

// `stands_for` has the hashes of the other files that this one replaced, or that added nothing to
// it. `continues` has those that it replaced, with the latest first.
pub data KeptExport {
  name: Text,
  sha256: Text,
  stands_for: List<Text> = [],
  continues: List<Earlier> = [],
}

// The entry for a longer export that takes this one's place.
pub fn KeptExport.continued_by(self, name: Str, sha256: Str, earlier: Earlier) -> KeptExport {
  KeptExport {
    name,
    sha256,
    stands_for: @stands_for + [@sha256],
    continues: [copy earlier] + @continues,
  }
}

pub spec fn Catalog.has_taken(self, hash: Text) -> Bool {
  any kept in @exports { kept.sha256 == hash or kept.stands_for.has(hash) }
}

// The size and time are the dropped file's, and tell a later run that it needn't read it again.
// Only repeats.stet decides `is_repeat`, and reads it.
pub data KeptFile { sha256: Text, size: Int, modified: system.FileTime, is_repeat: Bool = false }

Catalog is Json { is_saved = true }

// The history folder isn't as this program left it.
pub data Damaged { file: Text }

Damaged is Shown {
  fn text(self) -> LogLine {
    "the history's {@file} is missing or damaged, so restore it from a backup"
  }
}

pub fn read(folder: Path) -> Catalog {
  saved = io.read("{folder}/catalog.json") catch io.Error { reason: :missing, .. } {
    // The catalog is saved first, so a page without one mustn't be replaced by an empty history.
    if io.exists("{folder}/index.html") { fail Damaged { file: "catalog.json" } }
    return Catalog {}
  }

  json.decode_saved<Catalog>(saved) catch _ { fail Damaged { file: "catalog.json" } }
}

pub fn Catalog.save(self, folder: Path) { io.save("{folder}/catalog.json", json.encode(self)) }
