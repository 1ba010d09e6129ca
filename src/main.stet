// family-chat DROP HISTORY [--once] [--settle DURATION]
//
// A signal simply ends the program, since the history is safe to leave at any point.
import cli
import error
import file_watch
import io
import ./archives { Archive }
import ./histories
import ./sources { Source }
import ./watcher { Watcher }
import ./zip_reading
import ./zips { Zip }

// A dropped file only reaches the history by `add_export`, which knows what has been taken before.
claim never uses histories.History.add except [Archive.add_export, Archive.open]

// Once a zip has been checked, its files are only read as Sources, which take an open Zip.
claim never uses zip_reading.unpack except [Zip.open, Source.each_piece]

// Splices the chat exports that are saved in DROP into one history, HISTORY/index.html.
data Options {
  drop: cli.File,
  history: cli.File,
  once: Bool,             // take the files that are there now, and exit
  settle: Duration = 5s,  // how long a file has to stay the same before it's read
}

Options is cli.Cli {
  drop as "DROP", history as "HISTORY", settle as "--settle DURATION"
}

fn run(options: Options) -> u8 {
  (drop_path, history_path) = (options.drop.path(), options.history.path())
  _ = io.Folder.open_to_read(drop_path)  // A mistyped name shouldn't leave a new history behind.
  if io.is_within(history_path, drop_path) or io.is_within(drop_path, history_path) {
    fail error.other("neither folder may be inside the other")
  }

  archive = Archive.open(history_path) catch io.Error { reason: :busy, .. } {
    fail error.other("another watcher is using that history")
  }

  var watcher = Watcher.new(drop_path, archive, options.settle)
  if options.once {
    return if watcher.run_once() { 0 } else { 1 }
  }

  var changes = file_watch.watch_tree(drop_path, [])
  watcher.run(edit changes)
  0
}

fn main() -> u8 {
  options = cli.read<Options>("family-chat") catch e { return cli.report(e) }
  run(options) catch e { io.report(1, "family-chat: {e}") }
}
