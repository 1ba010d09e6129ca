// Takes each file from the drop folder into the history, once it has settled.
import error
import file_watch
import io
import system
import tasks
import ./archives { Archive, Outcome }
import ./drop_paths
import ./dropped { Unreadable }
import ./name_lists
import ./repeats { Repeats }
import ./settling { Tracker }
import ./sources { Source }
import ./zip_records { Refusal }
import ./zips { Zip }

// A network disk doesn't report what other machines write, so the folder is listed this often
// anyway. It's also how long a file that couldn't be read waits for another try.
const poll_interval = 1m

// A long copy causes a stream of events, and this keeps it from causing a stream of listings.
const rest = 200ms

pub type Watcher {
  drop_path: Path,
  archive: Archive,
  settle: Duration,
  tracker: Tracker,
  // Each is only logged once, though its file is tried again. A zip's is logged once for each
  // version, since many zips come under one name, and so is a bad line of the list.
  problems: Set<(Text, io.Stat?)> = Set(),
  repeats: Repeats = Repeats.new(),
}

pub fn Watcher.new(drop_path: Path, take archive: Archive, settle: Duration) -> Watcher {
  Watcher { drop_path, archive, settle, tracker: Tracker.new(settle) }
}

// Takes the files that are there now. Returns false if any had to be left out.
pub fn Watcher.run_once(edit self) -> Bool {
  @look()
  _ = tasks.sleep(@settle)
  @look()
  for path in @tracker.waiting() { @report("{path}: left for another run") }
  @problems.is_empty()
}

// `changes` has to be watching before the first listing, or a file could arrive unseen.
pub fn Watcher.run(edit self, edit changes: file_watch.TreeWatch) {
  while tasks.sleep(rest) is :woke {
    @look()
    until_due = if @tracker.next_due() is some(due) { due - Clock.monotonic() } else { forever }
    if until_due <= rest { continue }

    for change in tasks.limit_waits(min(until_due, poll_interval), () => changes.next()) else [] {
      if change.kind is :watch_ended { fail folder_gone() }
      @tracker.forget(system.decode_file_name(change.name))
    }
  }
}

fn folder_gone() -> error.Error { error.other("the drop folder was moved or removed") }

// The folder is opened each time, since Linux doesn't report the removal of one that's held open.
fn Watcher.look(edit self) {
  drop = io.Folder.open_to_read(@drop_path) catch io.Error { reason: :missing, .. } {
    fail folder_gone()
  }

  listing = dropped.list(drop)
  for _, failure in listing.failures { @report(failure.unquoted()) }
  if listing.lacks(name_lists.path) { @archive.set_renamings([]) }

  @tracker.observe(listing.files, Clock.monotonic())
  due = @tracker.take_due(Clock.monotonic())
  for entry in due { @take_in(drop, entry, first_role(entry.name)) }

  if not due.is_empty() { @connect_attachments(drop) }
  @archive.publish()
}

// A new export may name a photo that settled long ago, by itself or in a zip.
fn Watcher.connect_attachments(edit self, drop: io.Folder) {
  for entry in @tracker.settled() {
    if @archive.has_receipt(entry) { @take_in(drop, entry, :zip_of_attachments) }
  }

  // A copy of the list would stay on the page once the list was removed.
  wanted = @archive.wanted(@tracker.settled().filter(entry => entry.name != name_lists.path))
  for entry in wanted { @take_in(drop, entry, :attachment) }
  @archive.publish()
  @say_connected(wanted)
}

fn Watcher.say_connected(self, wanted: [io.Entry]) {
  copied = wanted.count(entry => @archive.has_copy(entry))
  if copied > 0 {
    say("{copied.with_noun("attachment", "attachments")} connected")
  }
}

// What a dropped file is read as. Each that settles has one of the first three roles, and it may be
// read again in one of the last two, once a message is waiting for it.
type Role = zip | list_of_names | possible_export | attachment | zip_of_attachments

fn first_role(path: Str) -> Role {
  if drop_paths.is_zip(path) { return :zip }
  if path == name_lists.path { :list_of_names } else { :possible_export }
}

// Trouble with one dropped file doesn't stop the others. Trouble with the history does.
fn Watcher.take_in(edit self, drop: io.Folder, entry: io.Entry, role: Role) {
  {
    if dropped.is_being_written(drop, entry) {
      @tracker.retry(entry, Clock.monotonic() + max(@settle, 1s))
      return
    }

    file = dropped.File.open(drop, entry)
    @take_as(file, role) catch Refusal(refusal) { @refuse_zip(file, refusal) }
  } catch Unreadable(failure) {
    if failure.cause.reason is not :changed | :missing { @report(failure.cause.unquoted()) }
    @tracker.retry(entry, Clock.monotonic() + poll_interval)
  }
}

fn Watcher.take_as(edit self, file: dropped.File, role: Role) {
  match role {
    :zip => @take_zip(file)
    :list_of_names => @take_list(Source.whole(file))
    :possible_export => @try_as_export(Source.whole(file))
    :attachment => @archive.add_attachment(Source.whole(file), @repeats)
    :zip_of_attachments => @finish_zip(@open_zip(file), outcomes: [])
  }
}

fn Watcher.take_zip(edit self, file: dropped.File) {
  zip = @open_zip(file)
  outcomes = @add_exports(zip)
  @finish_zip(zip, outcomes)
}

fn Watcher.open_zip(edit self, file: dropped.File) -> Zip {
  from file

  zip = Zip.open(file, @archive.receipt(file.path))
  @archive.set_receipt(file.path, zip.receipt)
  zip
}

// Copies the files that messages name. Only then does it show the exports that were just added, and
// log their outcomes, since whoever sees the messages may overwrite the zip.
fn Watcher.finish_zip(edit self, zip: Zip, outcomes: [(Text, Outcome)]) {
  wanted = @archive.wanted(zip.list())
  if outcomes.is_empty() and wanted.is_empty() { return }
  for listed in wanted {
    @archive.add_attachment(Source.inside(zip, listed), @repeats)
  }

  @archive.publish()
  for (path, outcome) in outcomes { @say_outcome(path, outcome) }
  @say_connected(wanted)
}

// A refused zip stays settled, so it can be an attachment, and isn't tried again until it changes.
fn Watcher.refuse_zip(edit self, file: dropped.File, refusal: Refusal) {
  file.check_unchanged()  // One that's overwritten while it's read only seems damaged.
  @archive.set_receipt(file.path, none)
  @report("{file.path}: refused, since {refusal.reason}", file.stat)
}

fn Watcher.add_exports(edit self, zip: Zip) -> List<(Text, Outcome)> {
  var outcomes = List<(Text, Outcome)>()
  for listed in zip.list() {
    if zip.receipt.exports.has(listed.name) {
      outcomes.push((listed.name, @add_export(Source.inside(zip, listed))))
    } else {
      say_if_text(listed.name)
    }
  }

  outcomes
}

fn Watcher.add_export(edit self, source: Source) -> Outcome {
  outcome = @archive.add_export(source.path, source.read())
  if outcome is :part_of(export) { @repeats.record(export, source.path) }
  outcome
}

fn Watcher.take_list(edit self, source: Source) {
  // An export is one under any name, or its messages would be lost.
  if source.is_export() {
    @archive.set_renamings([])
    return @try_as_export(source)
  }

  list = name_lists.parse(source.read())
  @archive.set_renamings(list.renamings)
  for line in list.bad_lines {
    problem = "{source.path}: line {line.number} is passed over, since {line.fault.reason}"
    @report(problem, source.stat)
  }
}

fn Watcher.try_as_export(edit self, source: Source) {
  if not source.is_export() { return say_if_text(source.path) }
  outcome = @add_export(source)
  @archive.publish()
  @say_outcome(source.path, outcome)
}

// A text file that isn't an export was probably meant to be one.
fn say_if_text(path: Str) {
  if path.lower_ascii().ends_with(".txt") { say("{drop_paths.shown(path)}: not a chat export") }
}

fn Watcher.say_outcome(edit self, path: Str, outcome: Outcome) {
  name = drop_paths.shown(path)
  match outcome {
    :added([]) => say("{name}: kept as a stretch of its own")
    :added(joins) => for join in joins { say(join.description()) }
    :continues(export) => say("{name}: continues {drop_paths.shown(export)}, and takes its place")
    :part_of(export) => if export != path {
      say("{name}: adds nothing to {drop_paths.shown(export)}")
    }
    :no_messages => say("{name}: has no messages")
    :not_utf8 => @report("{name}: left out, since it isn't UTF-8")
  }
}

fn Watcher.report(edit self, problem: Str, version: io.Stat? = none) {
  if not @problems.has((problem, version)) { say(problem) }
  @problems.add((problem, version))
}

fn say(message: Str) { Log.line(system.unquoted_line(message)) }
