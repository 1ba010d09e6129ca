// family-chat DROP HISTORY
//
// Splices the chat exports in DROP into one history, which is HISTORY/index.html.
import cli
import error
import io
import ./archives { Archive }
import ./dropped
import ./exports

// Splices the chat exports that are saved in DROP into one history, HISTORY/index.html.
data Options { drop: cli.File, history: cli.File }

Options is cli.Cli { drop as "DROP", history as "HISTORY" }

fn run(drop_path: Path, history_path: Path) {
  drop = io.Folder.open_to_read(drop_path)
  if io.is_within(history_path, drop_path) or io.is_within(drop_path, history_path) {
    fail error.other("neither folder may be inside the other")
  }

  var archive = Archive.open(history_path) catch io.Error { reason: :busy, .. } {
    fail error.other("another watcher is using that history")
  }

  files = dropped.list(drop, (_, failure) => Log.line("{failure}"))
  for entry in files {
    file = dropped.File.open(drop, entry)
    if exports.begins_like_export(file.read(4096)) {
      _ = archive.add_export(file.path, file.read())
    }
  }

  for entry in archive.wanted(files) { archive.add_attachment(dropped.File.open(drop, entry)) }
  archive.publish()
}

fn main() -> u8 {
  options = cli.read<Options>("family-chat") catch e { return cli.report(e) }
  run(options.drop.path(), options.history.path()) catch e {
    return io.report(1, "family-chat: {e}")
  }

  0
}
