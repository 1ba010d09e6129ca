// The history folder. It keeps a copy of each export, and everything else follows from those:
//
//     catalog.json    which copies count, in order of arrival, which zips have been checked, and
//                     the list of names
//     exports/        the copies, each named by its SHA-256
//     media/          copies of the files that messages name, named in the same way
//     index.html      the page
//
// A copy is saved first, then the catalog, then the page, and each appears whole or not at all. So
// after a crash the catalog never names a missing copy, and the page can be made again.
import file_changes
import io
import ./attachments
import ./catalogs { Catalog, KeptExport }
import ./export_copies { digest, read_copy, save_copy }
import ./exports
import ./histories { History }
import ./joining { Join }
import ./media
import ./name_lists { Renaming }
import ./page
import ./repeats { Repeats, files_that_count }
import ./sources { Source }
import ./zips { Receipt }

pub type Archive {
  folder: Path,
  lock: io.Lock,
  catalog: Catalog,
  pub readonly history: History = History.new(),
  is_page_stale: Bool = true,
}
  // An export that has been taken is never forgotten.
  claim every method {
    every hash: Text {
      if (old @catalog).has_taken(hash) { @catalog.has_taken(hash) }
    }
  }

pub type Outcome =
  | added(List<Join>)
  | continues(export: Text)
  | part_of(export: Text)
  | not_utf8
  | no_messages

// Fails with `busy` if another watcher has the folder.
pub fn Archive.open(folder: Path) -> Archive {
  claim if succeeds {
    every kept in result.catalog.exports { is_read_into(result.history, kept) }
  }

  io.make_folders(folder)
  lock = io.lock("{folder}/", 0s)
  for copies in ["exports", "media"] {
    io.make_folders("{folder}/{copies}")
    _ = file_changes.remove_temps("{folder}/{copies}")
  }

  var archive = Archive { folder, lock, catalog: catalogs.read(folder) }
  archive.rebuild()
  archive
}

fn Archive.rebuild(edit self) {
  claim if succeeds {
    every kept in @catalog.exports { is_read_into(@history, kept) }
  }

  @history = History.new()
  for kept in @catalog.exports {
    // An earlier version may have kept an export whose messages were really all notices.
    export = exports.parse(kept.name, read_copy(@folder, kept), kept.continues) else continue
    _ = @history.add(export)
  }
}

// Whether the history has all the messages that were read from this copy.
spec fn is_read_into(history: History, kept: KeptExport) -> Bool {
  any read_copy(_, copied) returned text {
    copied == kept
      and if exports.parse(kept.name, text, kept.continues) is some(export) {
        history.has_all_of(export.readings)
      }
  }
}

// An export that continues an earlier one takes its place, since that one's last message may have
// been cut short.
pub fn Archive.add_export(edit self, name: Str, contents: [u8]) -> Outcome {
  // Under any name, an export that has been taken before changes nothing and saves nothing.
  claim if (old @catalog).has_taken(digest(contents)) {
    succeeds and result is :part_of(_) and identical(self, old self) and io.save never called
  }

  // Whatever isn't refused has been taken.
  claim if succeeds and result is not :not_utf8 | :no_messages {
    @catalog.has_taken(digest(contents))
  }

  // It adds nothing just when it was taken before, or a copy that's kept has all of its text.
  claim if succeeds and result is not :added(_) | :continues(_) {
    identical(@history, old @history)
  }

  claim if succeeds and exports.plain_text(contents) is some(text) {
    if result is :part_of(_) {
      (old @catalog).has_taken(digest(contents))
        or any read_copy(_, _) returned kept_text { exports.includes(kept_text, text) }
    } else {
      every kept in old @catalog.exports {
        any read_copy(_, other) returned kept_text {
          other == kept and not exports.includes(kept_text, text)
        }
      }
    }
  }

  // Otherwise the history now has all of its messages.
  claim if succeeds and result is :added(_) {
    exports.plain_text(contents) is some(text)
      and exports.parse(name, text) is some(export)
      and @history.has_all_of(export.readings)
      and every readings: exports.Readings {
        if (old @history).has_all_of(readings) { @history.has_all_of(readings) }
      }
  }

  claim if succeeds and result is :continues(_) {
    every kept in @catalog.exports { is_read_into(@history, kept) }
  }

  claim if succeeds and result is :added(_) | :continues(_) { @is_page_stale }

  // A copy only gives up its place to an export that has all of its text.
  claim every at, kept in old @catalog.exports {
    at < @catalog.exports.size
      and (@catalog.exports[at].sha256 == kept.sha256
        or (exports.plain_text(contents) is some(text)
          and any read_copy(_, other) returned kept_text {
            other == kept and exports.includes(text, kept_text)
          }))
  }

  hash = digest(contents)
  if @catalog.exports.first_where(kept => kept.sha256 == hash or kept.stands_for.has(hash))
      is some(same) {
    return :part_of(same.name)
  }

  text = exports.plain_text(contents) else return :not_utf8
  kinship = export_copies.kinship(@folder, @catalog.exports, text)
  if kinship is :part_of(at) {
    @catalog.exports[at].stands_for.push(hash)
    @is_page_stale = true
    return :part_of(@catalog.exports[at].name)
  }

  export = exports.parse(name, text) else return :no_messages
  save_copy(@folder, hash, contents)
  @is_page_stale = true
  :continues(at, earlier) = kinship else {
    @catalog.exports.push(KeptExport { name, sha256: hash })
    return :added(@history.add(export))
  }

  @catalog.exports[at] = @catalog.exports[at].continued_by(name, hash, earlier)
  @rebuild()
  :continues(earlier.name)
}

pub fn Archive.receipt(self, path: Str) -> Receipt? { copy try @catalog.zips.get(path) }

pub fn Archive.has_receipt(self, file: io.Entry) -> Bool {
  @catalog.zips.get(file.name) is some(receipt) and receipt.fits(file.stat)
}

pub fn Archive.set_receipt(edit self, path: Str, receipt: Receipt?) {
  if @receipt(path) == receipt { return }
  if receipt is some(its) { @catalog.zips[path] = its } else { _ = @catalog.zips.swap_remove(path) }
  @is_page_stale = true
}

pub fn Archive.set_renamings(edit self, renamings: [Renaming]) {
  // Nothing is left of the last list, and no message, export or photo is touched.
  claim identical(@catalog, Catalog { ..old @catalog, renamings })
  claim identical(@history, old @history)
  claim @is_page_stale == (old @is_page_stale or old @catalog.renamings != renamings)

  if @catalog.renamings == renamings { return }
  @catalog.renamings = renamings
  @is_page_stale = true
}

// Returns the files that a message names, and that there's no copy of yet.
pub fn Archive.wanted(self, files: [io.Entry]) -> List<io.Entry> {
  index = attachments.Index.new(@history, [])
  files.filter(file => index.is_mentioned(file.name) and not @has_copy(file))
}

pub fn Archive.has_copy(self, file: io.Entry) -> Bool {
  versions = @catalog.media.get(file.name) else return false
  versions.any(kept => kept.size == file.stat.size and kept.modified == file.stat.modified)
}

pub fn Archive.add_attachment(edit self, file: Source, repeats: Repeats) {
  var (kept, others) = media.save_copy(@folder, file, @catalog.media.get(file.path) else [])
  kept.is_repeat = repeats.came_with_one(file, kept.sha256, @catalog)
  @catalog.media[file.path] = others + [kept]
  @is_page_stale = true
}

// Makes what has been added last, and shows it.
pub fn Archive.publish(edit self) {
  claim if succeeds and old @is_page_stale {
    any io.save(_, saved, _) returned _ {
      saved == page.render(@history, files_that_count(@catalog), @catalog.renamings).text().bytes
    }
  }

  if not @is_page_stale { return }
  @catalog.save(@folder)
  io.save(
    "{@folder}/index.html",
    page.render(@history, files_that_count(@catalog), @catalog.renamings).text(),
  )
  @is_page_stale = false
}
