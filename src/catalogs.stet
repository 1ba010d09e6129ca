// The history's catalog.json, which says what has been taken. Its types are saved.
import io
import json { Json }
import system
import ./archives { Repeats }
import ./attachments { Attachment }
import ./drop_paths { file_name, folder_of }
import ./exports { Earlier }
import ./name_lists { Renaming }
import ./zips { Receipt }

pub data Catalog {
  exports: List<KeptExport> = [],
  // By the path in the drop folder, where one file may have replaced another.
  media: Map<Text, List<KeptFile>> = Map(),
  // By the path in the drop folder, for the latest zip that was there.
  zips: Map<Text, Receipt> = Map(),
  // The last list that was read, so that a restart keeps its names while it settles again.
  renamings: List<Renaming> = [],
}

// `stands_for` has the hashes of the other files that this one replaced, or that added nothing to
// it. `continues` has those that it replaced, with the latest first.
pub data KeptExport {
  name: Text,
  sha256: Text,
  stands_for: List<Text> = [],
  continues: List<Earlier> = [],
}

// The entry for a longer export that takes this one's place.
pub fn KeptExport.continued_by(self, name: Str, sha256: Str, earlier: Earlier) -> KeptExport {
  KeptExport {
    name,
    sha256,
    stands_for: @stands_for + [@sha256],
    continues: [copy earlier] + @continues,
  }
}

pub spec fn Catalog.has_taken(self, hash: Text) -> Bool {
  any kept in @exports { kept.sha256 == hash or kept.stands_for.has(hash) }
}

// The size and time are the dropped file's, and tell a later run that it needn't read it again. A
// repeat only came here with a copy of its export, so it's nothing to the exports that are here.
pub data KeptFile { sha256: Text, size: Int, modified: system.FileTime, is_repeat: Bool = false }

Catalog is Json { is_saved = true }

// The history folder isn't as this program left it.
pub data Damaged { file: Text }

Damaged is Shown {
  fn text(self) -> LogLine {
    "the history's {@file} is missing or damaged, so restore it from a backup"
  }
}

pub fn read(folder: Path) -> Catalog {
  saved = io.read("{folder}/catalog.json") catch io.Error { reason: :missing, .. } {
    // The catalog is saved first, so a page without one mustn't be replaced by an empty history.
    if io.exists("{folder}/index.html") { fail Damaged { file: "catalog.json" } }
    return Catalog {}
  }

  json.decode_saved<Catalog>(saved) catch _ { fail Damaged { file: "catalog.json" } }
}

pub fn Catalog.save(self, folder: Path) { io.save("{folder}/catalog.json", json.encode(self)) }

// Whether the file is new at this path, and beside a copy of an export that has brought it before.
pub fn Catalog.is_repeat(self, path: Str, sha256: Str, repeats: Repeats) -> Bool {
  folder = copy folder_of(path)
  not @has_attachment(path, sha256) and @exports.any(kept => {
    others = repeats.get(kept.name) else return false
    if not others.has(folder) { return false }
    names = [copy kept.name] + kept.continues.map(earlier => copy earlier.name)
    own = names.map(name => copy folder_of(name))
    not own.has(folder)
      and (own + others.keys()).any(other => @has_attachment("{other}{file_name(path)}", sha256))
  })
}

fn Catalog.has_attachment(self, path: Str, sha256: Str) -> Bool {
  @media.get(path) is some(versions)
    and versions.any(kept => kept.sha256 == sha256 and not kept.is_repeat)
}

pub fn Catalog.attachments(self) -> List<Attachment> {
  var all = List<Attachment>()
  for path, versions in @media {
    for kept in versions {
      if not kept.is_repeat { all.push(Attachment { path, sha256: kept.sha256 }) }
    }
  }

  all
}
