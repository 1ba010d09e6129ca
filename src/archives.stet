// The history folder. It keeps a copy of each export, and everything else follows from those:
//
//     catalog.json    which copies count, in order of arrival, which zips have been checked, and
//                     the list of names
//     exports/        the copies, each named by its SHA-256
//     media/          copies of the files that messages name, named in the same way
//     index.html      the page
//
// A copy is saved first, then the catalog, then the page, and each appears whole or not at all. So
// after a crash the catalog never names a missing copy, and the page can be made again.
import codec
import file_changes
import io
import json { Json }
import sha256
import system
import ./attachments { Attachment }
import ./drop_paths { file_name, folder_of }
import ./exports
import ./histories { History }
import ./joining { Join }
import ./name_lists { Renaming }
import ./page
import ./sources { Source }
import ./zips { Receipt }

data Catalog {
  exports: List<KeptExport> = [],
  // By the path in the drop folder, where one file may have replaced another.
  media: Map<Text, List<KeptFile>> = Map(),
  // By the path in the drop folder, for the latest zip that was there.
  zips: Map<Text, Receipt> = Map(),
  // The last list that was read, so that a restart keeps its names while it settles again.
  renamings: List<Renaming> = [],
}

// `stands_for` has the hashes of the other files that this one replaced, or that added nothing to
// it. `continues` has those that it replaced, with the latest first.
data KeptExport {
  name: Text,
  sha256: Text,
  stands_for: List<Text> = [],
  continues: List<exports.Earlier> = [],
}

spec fn Catalog.has_taken(self, hash: Text) -> Bool {
  any kept in @exports { kept.sha256 == hash or kept.stands_for.has(hash) }
}

// The size and time are the dropped file's, and tell a later run that it needn't read it again. A
// repeat only came here with a copy of its export, so it's nothing to the exports that are here.
data KeptFile { sha256: Text, size: Int, modified: system.FileTime, is_repeat: Bool = false }

Catalog is Json { is_saved = true }

// The history folder isn't as this program left it.
pub data Damaged { file: Text }

Damaged is Shown {
  fn text(self) -> LogLine {
    "the history's {@file} is missing or damaged, so restore it from a backup"
  }
}

pub type Archive {
  folder: Path,
  lock: io.Lock,
  catalog: Catalog,
  pub readonly history: History = History.new(),
  is_page_stale: Bool = true,
}
  // An export that has been taken is never forgotten.
  claim every method {
    every hash: Text {
      if (old @catalog).has_taken(hash) { @catalog.has_taken(hash) }
    }
  }

// The folders in which each kept export has been met again, by its name.
pub type Repeats = Map<Text, Set<Text>>

pub type Outcome =
  | added(List<Join>)
  | continues(export: Text)
  | part_of(export: Text)
  | not_utf8
  | no_messages

// Fails with `busy` if another watcher has the folder.
pub fn Archive.open(folder: Path) -> Archive {
  claim if succeeds {
    every kept in result.catalog.exports { is_read_into(result.history, kept) }
  }

  io.make_folders(folder)
  lock = io.lock("{folder}/", 0s)
  for copies in ["exports", "media"] {
    io.make_folders("{folder}/{copies}")
    _ = file_changes.remove_temps("{folder}/{copies}")
  }

  var archive = Archive { folder, lock, catalog: read_catalog(folder) }
  archive.rebuild()
  archive
}

fn read_catalog(folder: Path) -> Catalog {
  saved = io.read("{folder}/catalog.json") catch io.Error { reason: :missing, .. } {
    // The catalog is saved first, so a page without one mustn't be replaced by an empty history.
    if io.exists("{folder}/index.html") { fail Damaged { file: "catalog.json" } }
    return Catalog {}
  }

  json.decode_saved<Catalog>(saved) catch _ { fail Damaged { file: "catalog.json" } }
}

fn Archive.rebuild(edit self) {
  claim if succeeds {
    every kept in @catalog.exports { is_read_into(@history, kept) }
  }

  @history = History.new()
  for kept in @catalog.exports {
    // An earlier version may have kept an export whose messages were really all notices.
    export = exports.parse(kept.name, read_copy(@folder, kept), kept.continues) else continue
    _ = @history.add(export)
  }
}

// Whether the history has all the messages that were read from this copy.
spec fn is_read_into(history: History, kept: KeptExport) -> Bool {
  any read_copy(_, copied) returned text {
    copied == kept
      and if exports.parse(kept.name, text, kept.continues) is some(export) {
        history.has_all_of(export.readings)
      }
  }
}

fn read_copy(folder: Path, kept: KeptExport) -> Text {
  contents = io.read("{folder}/exports/{kept.sha256}.txt")
  if digest(contents) != kept.sha256 { fail damaged(kept) }
  exports.plain_text(contents) else fail damaged(kept)
}

fn damaged(kept: KeptExport) -> Damaged { Damaged { file: "exports/{kept.sha256}.txt" } }

fn digest(contents: [u8]) -> Text { codec.hex(sha256.sha256(contents)) }

// An export that continues an earlier one takes its place, since that one's last message may have
// been cut short.
pub fn Archive.add_export(edit self, name: Str, contents: [u8]) -> Outcome {
  // Under any name, an export that has been taken before changes nothing and saves nothing.
  claim if (old @catalog).has_taken(digest(contents)) {
    succeeds and result is :part_of(_) and identical(self, old self) and io.save never called
  }

  // Whatever isn't refused has been taken.
  claim if succeeds and result is not :not_utf8 | :no_messages {
    @catalog.has_taken(digest(contents))
  }

  // It adds nothing just when it was taken before, or a copy that's kept has all of its text.
  claim if succeeds and result is not :added(_) | :continues(_) {
    identical(@history, old @history)
  }

  claim if succeeds and exports.plain_text(contents) is some(text) {
    if result is :part_of(_) {
      (old @catalog).has_taken(digest(contents))
        or any read_copy(_, _) returned kept_text { exports.includes(kept_text, text) }
    } else {
      every kept in old @catalog.exports {
        any read_copy(_, other) returned kept_text {
          other == kept and not exports.includes(kept_text, text)
        }
      }
    }
  }

  // Otherwise the history now has all of its messages.
  claim if succeeds and result is :added(_) {
    exports.plain_text(contents) is some(text)
      and exports.parse(name, text) is some(export)
      and @history.has_all_of(export.readings)
      and every readings: exports.Readings {
        if (old @history).has_all_of(readings) { @history.has_all_of(readings) }
      }
  }

  claim if succeeds and result is :continues(_) {
    every kept in @catalog.exports { is_read_into(@history, kept) }
  }

  claim if succeeds and result is :added(_) | :continues(_) { @is_page_stale }

  // A copy only gives up its place to an export that has all of its text.
  claim every at, kept in old @catalog.exports {
    at < @catalog.exports.size
      and (@catalog.exports[at].sha256 == kept.sha256
        or (exports.plain_text(contents) is some(text)
          and any read_copy(_, other) returned kept_text {
            other == kept and exports.includes(text, kept_text)
          }))
  }

  hash = digest(contents)
  if @catalog.exports.first_where(kept => kept.sha256 == hash or kept.stands_for.has(hash))
      is some(same) {
    return :part_of(same.name)
  }

  text = exports.plain_text(contents) else return :not_utf8
  var continued: (Size, exports.Earlier)? = none
  for at in 0..@catalog.exports.size {
    other_text = read_copy(@folder, @catalog.exports[at])
    if exports.includes(other_text, text) {
      @catalog.exports[at].stands_for.push(hash)
      @is_page_stale = true
      return :part_of(@catalog.exports[at].name)
    }

    if exports.includes(text, other_text) {
      continued = (at, exports.Earlier { name: @catalog.exports[at].name, size: other_text.size })
    }
  }

  export = exports.parse(name, text) else return :no_messages
  io.save("{@folder}/exports/{hash}.txt", contents)
  @is_page_stale = true
  (at, earlier) = continued else {
    @catalog.exports.push(KeptExport { name, sha256: hash })
    return :added(@history.add(export))
  }

  stands_for = @catalog.exports[at].stands_for + [@catalog.exports[at].sha256]
  continues = [copy earlier] + @catalog.exports[at].continues
  @catalog.exports[at] = KeptExport { name, sha256: hash, stands_for, continues }
  @rebuild()
  :continues(earlier.name)
}

pub fn Archive.receipt(self, path: Str) -> Receipt? { copy try @catalog.zips.get(path) }

pub fn Archive.has_receipt(self, file: io.Entry) -> Bool {
  @catalog.zips.get(file.name) is some(receipt) and receipt.fits(file.stat)
}

pub fn Archive.set_receipt(edit self, path: Str, receipt: Receipt?) {
  if @receipt(path) == receipt { return }
  if receipt is some(its) { @catalog.zips[path] = its } else { _ = @catalog.zips.swap_remove(path) }
  @is_page_stale = true
}

pub fn Archive.set_renamings(edit self, renamings: [Renaming]) {
  // Nothing is left of the last list, and no message, export or photo is touched.
  claim identical(@catalog, Catalog { ..old @catalog, renamings })
  claim identical(@history, old @history)
  claim @is_page_stale == (old @is_page_stale or old @catalog.renamings != renamings)

  if @catalog.renamings == renamings { return }
  @catalog.renamings = renamings
  @is_page_stale = true
}

// Returns the files that a message names, and that there's no copy of yet.
pub fn Archive.wanted(self, files: [io.Entry]) -> List<io.Entry> {
  index = attachments.Index.new(@history, [])
  files.filter(file => index.is_mentioned(file.name) and not @has_copy(file))
}

pub fn Archive.has_copy(self, file: io.Entry) -> Bool {
  versions = @catalog.media.get(file.name) else return false
  versions.any(kept => kept.size == file.stat.size and kept.modified == file.stat.modified)
}

// Earlier files at the same path are kept too. But if one is just the start of another, only the
// whole one counts, whichever came first.
pub fn Archive.add_attachment(edit self, file: Source, repeats: Repeats = Map()) {
  var kept = KeptFile { sha256: file.sha256(), size: file.stat.size, modified: file.stat.modified }
  io.save_with(@media_path(file.path, kept), add => file.each_piece(kept.size, piece => add(piece)))

  var versions = List<KeptFile>()
  for earlier in @catalog.media.get(file.path) else [] {
    (earlier_copy, new_copy) = (@media_path(file.path, earlier), @media_path(file.path, kept))
    if is_start_of(new_copy, earlier_copy) {
      kept.sha256 = earlier.sha256
    } else if not is_start_of(earlier_copy, new_copy) {
      versions.push(earlier)
    }
  }

  kept.is_repeat = @catalog.is_repeat(file.path, kept.sha256, repeats)
  @catalog.media[file.path] = versions + [kept]
  @is_page_stale = true
}

// Whether the file is new at this path, and beside a copy of an export that has brought it before.
fn Catalog.is_repeat(self, path: Str, sha256: Str, repeats: Repeats) -> Bool {
  folder = copy folder_of(path)
  not @has_attachment(path, sha256) and @exports.any(kept => {
    others = repeats.get(kept.name) else return false
    if not others.has(folder) { return false }
    names = [copy kept.name] + kept.continues.map(earlier => copy earlier.name)
    own = names.map(name => copy folder_of(name))
    not own.has(folder)
      and (own + others.keys()).any(other => @has_attachment("{other}{file_name(path)}", sha256))
  })
}

fn Catalog.has_attachment(self, path: Str, sha256: Str) -> Bool {
  @media.get(path) is some(versions)
    and versions.any(kept => kept.sha256 == sha256 and not kept.is_repeat)
}

fn Archive.media_path(self, path: Str, kept: KeptFile) -> Path {
  "{@folder}/media/{Attachment { path, sha256: kept.sha256 }.copy_name()}"
}

// Whether `part` is `whole` up to some point, and has nothing but zeros after that.
fn is_start_of(part_path: Path, whole_path: Path) -> Bool {
  if not io.exists(part_path) or not io.exists(whole_path) { return false }
  (part, whole) = (io.open(part_path), io.open(whole_path))
  var at: Size = 0, has_stopped = false
  while part.next_at(edit at) is some(piece) {
    original = whole.read_exact(at - piece.size, piece.size) else return false
    for index, byte in piece {
      if byte != original[index] { has_stopped = true }
      if has_stopped and byte != 0 { return false }
    }
  }

  true
}

fn Catalog.attachments(self) -> List<Attachment> {
  var all = List<Attachment>()
  for path, versions in @media {
    for kept in versions {
      if not kept.is_repeat { all.push(Attachment { path, sha256: kept.sha256 }) }
    }
  }

  all
}

// Makes what has been added last, and shows it.
pub fn Archive.publish(edit self) {
  claim if succeeds and old @is_page_stale {
    any io.save(_, saved, _) returned _ {
      saved == page.render(@history, @catalog.attachments(), @catalog.renamings).text().bytes
    }
  }

  if not @is_page_stale { return }
  io.save("{@folder}/catalog.json", json.encode(@catalog))
  io.save(
    "{@folder}/index.html",
    page.render(@history, @catalog.attachments(), @catalog.renamings).text(),
  )
  @is_page_stale = false
}
