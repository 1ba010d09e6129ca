// Takes each file from the drop folder into the history, once it has settled.
import error
import file_watch
import io
import system
import tasks
import ./archives { Archive }
import ./dropped { Unreadable }
import ./exports
import ./settling { Tracker }

// A network disk doesn't report what other machines write, so the folder is listed this often
// anyway. It's also how long a file that couldn't be read waits for another try.
const poll_interval = 1m

// A long copy causes a stream of events, and this keeps it from causing a stream of listings.
const rest = 200ms

// Enough of a file to see whether it begins with a message.
const head_size = 4096

pub type Watcher {
  drop_path: Path,
  archive: Archive,
  settle: Duration,
  tracker: Tracker,
  problems: Set<Text> = Set(),  // Each is only logged once, though its file is tried again.
}

pub fn Watcher.new(drop_path: Path, take archive: Archive, settle: Duration) -> Watcher {
  Watcher { drop_path, archive, settle, tracker: Tracker.new(settle) }
}

// Takes the files that are there now. Returns false if any had to be left out.
pub fn Watcher.run_once(edit self) -> Bool {
  @look()
  _ = tasks.sleep(@settle)
  @look()
  for path in @tracker.waiting() { @report("{path}: left for another run") }
  @problems.is_empty()
}

// `changes` has to be watching before the first listing, or a file could arrive unseen.
pub fn Watcher.run(edit self, edit changes: file_watch.TreeWatch) {
  while tasks.sleep(rest) is :woke {
    @look()
    until_due = if @tracker.next_due() is some(due) { due - Clock.monotonic() } else { forever }
    if until_due <= rest { continue }

    for change in tasks.limit_waits(min(until_due, poll_interval), () => changes.next()) else [] {
      if change.kind is :watch_ended { fail folder_gone() }
      @tracker.forget(system.decode_file_name(change.name))
    }
  }
}

fn folder_gone() -> error.Error { error.other("the drop folder was moved or removed") }

// The folder is opened each time, since Linux doesn't report the removal of one that's held open.
fn Watcher.look(edit self) {
  drop = io.Folder.open_to_read(@drop_path) catch io.Error { reason: :missing, .. } {
    fail folder_gone()
  }

  listing = dropped.list(drop)
  for failure in listing.failures { @report(failure.unquoted()) }

  @tracker.observe(listing.files, Clock.monotonic())
  due = @tracker.take_due(Clock.monotonic())
  for entry in due { @take_in(drop, entry, :export) }

  // A new export may name a photo that settled long ago.
  wanted = if due.is_empty() { [] } else { @archive.wanted(@tracker.settled()) }
  for entry in wanted { @take_in(drop, entry, :attachment) }
  @archive.publish()

  copied = wanted.count(entry => @archive.has_copy(entry))
  if copied > 0 {
    say("{copied.with_noun("attachment", "attachments")} connected")
  }
}

type Role = export | attachment

// Trouble with one dropped file doesn't stop the others. Trouble with the history does.
fn Watcher.take_in(edit self, drop: io.Folder, entry: io.Entry, role: Role) {
  {
    if dropped.is_being_written(drop, entry) {
      @tracker.retry(entry, Clock.monotonic() + max(@settle, 1s))
      return
    }

    file = dropped.File.open(drop, entry)
    match role {
      :export => @try_as_export(file)
      :attachment => @archive.add_attachment(file)
    }
  } catch Unreadable(failure) {
    if failure.cause.reason is not :changed | :missing { @report(failure.cause.unquoted()) }
    @tracker.retry(entry, Clock.monotonic() + poll_interval)
  }
}

fn Watcher.try_as_export(edit self, file: dropped.File) {
  path = file.path
  if not exports.begins_like_export(file.read(head_size)) {
    if path.lower_ascii().ends_with(".zip") { say("{path}: if this is an export, unzip it here") }
    if path.lower_ascii().ends_with(".txt") { say("{path}: not a chat export") }
    return
  }

  outcome = @archive.add_export(path, file.read())
  @archive.publish()
  match outcome {
    :added([]) => say("{path}: kept as a stretch of its own")
    :added(joins) => for join in joins { say(join.description()) }
    :continues(export) => say("{path}: continues {export}, and takes its place")
    :part_of(export) => if export != path { say("{path}: adds nothing to {export}") }
    :no_messages => say("{path}: has no messages")
    :not_utf8 => @report("{path}: left out, since it isn't UTF-8")
  }
}

fn Watcher.report(edit self, problem: Str) {
  if not @problems.has(problem) { say(problem) }
  @problems.add(problem)
}

fn say(message: Str) { Log.line(system.unquoted_line(message)) }
