// Reads the drop folder. Other people fill it, so no link is followed, and any file may change or
// vanish while it's read.
import io
import ./drop_paths { file_name, is_ignored }

// This is a problem with one dropped file. Any other failure is a problem with the history.
pub data Unreadable { cause: io.Error }

// The failures are by path.
pub data Listing { files: List<io.Entry> = [], failures: Map<Text, io.Error> = Map() }

// A file that couldn't be looked up may still be there.
pub fn Listing.lacks(self, path: Str) -> Bool {
  not @files.any(file => file.name == path) and not @failures.has(path)
}

// Lists the regular files at any depth. Each name is looked up by itself, since one bad entry would
// make `Folder.walk` give up on its whole folder.
pub fn list(drop: io.Folder) -> Listing {
  var listing = Listing {}, paths = drop.list_names()
  while paths.pop() is some(path) {
    if is_ignored(file_name(path)) { continue }
    {
      stat = drop.stat(path) else continue
      if stat.kind is :file { listing.files.push(io.Entry { name: path, stat }) }
      if stat.kind is :folder {
        paths.append(drop.list_names(path).map(name => "{path}/{name}"))
      }
    } catch failure {
      if failure.reason is not :missing { listing.failures[path] = failure }
    }
  }

  listing
}

// Linux can only tell for a file on a local disk that's this user's own. For the rest, the wait for
// it to settle has to do.
pub fn is_being_written(drop: io.Folder, entry: io.Entry) -> Bool {
  (drop.is_open_for_writing(entry.name) catch cause { fail Unreadable { cause } }) == true
}

// One version of a file. `each_piece` fails unless the file is still as it was listed.
pub type File { pub readonly path: Text, pub readonly stat: io.Stat, file: io.File }

pub fn File.open(drop: io.Folder, entry: io.Entry) -> File {
  file = drop.open(entry.name) catch cause { fail Unreadable { cause } }
  File { path: entry.name, stat: entry.stat, file }
}

// Passes on the first `size` bytes, or all of a shorter file.
pub fn File.each_piece<E>(self, size: Int, handle: fn([u8]) fails E) {
  var at: Size = 0
  while at < size {
    wanted = size - at
    piece = (@file.next_at(edit at) catch cause { fail Unreadable { cause } }) else break
    handle(piece.first_items(wanted))
  }

  @check_unchanged()
}

pub fn File.check_unchanged(self) {
  stat_now = @file.stat() catch cause { fail Unreadable { cause } }
  if stat_now != @stat { fail Unreadable { cause: @file.error(:changed) } }
}

// Returns none if the file ends first. This doesn't look at whether the file has changed.
pub fn File.read_exact(self, at: Int, size: Int) -> List<u8>? {
  @file.read_exact(at, size) catch cause { fail Unreadable { cause } }
}
