// An export that's dropped in again changes nothing, so the photos that come again with it mustn't
// reach anybody else's message of the same file name. Such a photo lands in one of two places:
//
// - Where no export names it. Its bytes then show that it's a copy, so nothing has to be recorded,
//   and `Index.without_copies` in attachments.stet passes it over.
// - Beside another export that names it. It would pass for that export's own photo, and only how it
//   came shows that it isn't. This module notices that as the file is copied, and the catalog keeps
//   the answer in `KeptFile.is_repeat`. The file is kept, but doesn't count.
import ./attachments { Attachment }
import ./catalogs { Catalog, KeptExport }
import ./drop_paths { file_name, folder_of }
import ./sources { Source }

// The folders in which each kept export has been met again, by its name. They needn't be saved,
// since each start reads the dropped exports again.
pub type Repeats { folders: Map<Text, Set<Text>> = Map() }

pub fn Repeats.new() -> Repeats { Repeats {} }

// Records that the file at this path added nothing to the kept export.
pub fn Repeats.record(edit self, export: Str, path: Str) {
  @folders.get_or_insert(export, Set()).add(folder_of(path))
}

// Whether the file is new at its path, and beside a repeat of an export that has brought it before.
pub fn Repeats.came_with_one(self, file: Source, sha256: Str, catalog: Catalog) -> Bool {
  // A zip is a folder of its own, so no copy can be saved beside its exports afterward. What's
  // there was packed with them, and counts.
  if file.is_in_zip() { return false }
  not counts(catalog, file.path, sha256) and catalog.exports.any(export => {
    @folders_if_repeated(export, folder_of(file.path))
      .any(folder => counts(catalog, "{folder}{file_name(file.path)}", sha256))
  })
}

// If the export is only in this folder as a repeat, returns all the folders that it has been in.
fn Repeats.folders_if_repeated(self, export: KeptExport, folder: Str) -> List<Text> {
  repeated_in = @folders.get(export.name) else return []
  if not repeated_in.has(folder) { return [] }
  names = [copy export.name] + export.continues.map(earlier => copy earlier.name)
  own = names.map(name => copy folder_of(name))
  if own.any(its => its == folder) { [] } else { own + repeated_in.keys() }
}

fn counts(catalog: Catalog, path: Str, sha256: Str) -> Bool {
  catalog.media.get(path) is some(versions)
    and versions.any(kept => kept.sha256 == sha256 and not kept.is_repeat)
}

// The files that the page may show.
pub fn files_that_count(catalog: Catalog) -> List<Attachment> {
  var all = List<Attachment>()
  for path, versions in catalog.media {
    for kept in versions {
      if not kept.is_repeat { all.push(Attachment { path, sha256: kept.sha256 }) }
    }
  }

  all
}
