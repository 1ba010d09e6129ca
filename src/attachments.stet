// Connects photos and other files to the messages that name them. Each phone numbers its own files,
// so two phones can give one name to different photos.
import ./drop_paths { file_name }
import ./histories { History }
import ./messages { Message }

// A file from the drop folder that the history has a copy of.
pub data Attachment { path: Text, sha256: Text }

// The files for one message. They're ambiguous if the name fits several files or several messages.
pub data Found { files: List<Attachment>, is_ambiguous: Bool }

pub type Index {
  by_name: Map<Text, List<Attachment>> = Map(),
  // How many messages expect a file at each path, and with each name.
  path_mentions: Map<Text, Int> = Map(),
  name_mentions: Map<Text, Int> = Map(),
}
  claim every name, files in @by_name {
    every file in files { file_name(file.path) == name }
  }

pub spec fn Index.has(self, file: Attachment) -> Bool {
  @by_name.get(file_name(file.path)) is some(named) and named.has(file)
}

// Whether some message expects a file at just this path.
pub spec fn Index.is_expected(self, path: Text) -> Bool { @path_mentions.has(path) }

// Whether a file of this name, with the same bytes, is just where some message expects it.
pub spec fn Index.is_copy_of_expected(self, file: Attachment) -> Bool {
  @by_name.get(file_name(file.path)) is some(named)
    and any other in named { other.sha256 == file.sha256 and @is_expected(other.path) }
}

spec fn Index.expects_all(self, messages: [Message]) -> Bool {
  every message in messages {
    every path in message.files { @is_expected(path) }
  }
}

const picture_extensions: List<Text> = ["jpg", "jpeg", "png", "gif", "webp"]

fn Attachment.extension(self) -> Text {
  extension = file_name(@path).cut_last('.').1 else ""
  is_usual =
    1 <= extension.size <= 8 and extension.bytes.all(byte => byte.is_letter() or byte.is_digit())
  if is_usual { extension.lower_ascii() } else { "bin" }
}

// A browser needs the extension to know what the copy is.
pub fn Attachment.copy_name(self) -> Text { "{@sha256}.{@extension()}" }

pub fn Attachment.is_picture(self) -> Bool { picture_extensions.has(@extension()) }

pub fn Index.new(history: History, attachments: [Attachment]) -> Index {
  claim every file in attachments { result.has(file) }
  claim every stretch in history.stretches { result.expects_all(stretch.readings[0]) }

  var index = Index {}
  for attachment in attachments {
    index.by_name.get_or_insert(file_name(attachment.path), []).push(attachment)
  }

  for stretch in history.stretches {
    for message in stretch.messages() {
      for at, path in message.files {
        index.path_mentions.increment(path)
        name = file_name(path)
        if not message.files[..at].any(other => file_name(other) == name) {
          index.name_mentions.increment(name)
        }
      }
    }
  }

  index
}

// Whether any message could be waiting for the file at this path.
pub fn Index.is_mentioned(self, path: Str) -> Bool { @name_mentions.has(file_name(path)) }

// Prefers the message's sure files, which are from an export that has the whole album.
pub fn Index.find(self, message: Message) -> Found? {
  // A file that's beside the message's export is never left waiting.
  claim every file: Attachment {
    if @has(file) and message.files.has(file.path) { result is not none }
  }

  // Nor is another folder's file of that name shown in its place, unless that may be the one that
  // an export with more of the album names.
  claim every file: Attachment {
    if @has(file) and message.files.has(file.path) and result is some(its) {
      every shown in its.files {
        file_name(shown.path) != file_name(file.path)
          or message.files.has(shown.path)
          or (not message.is_sure_of(file.path) and is_surely_named(shown, message))
      }
    }
  }

  // Once a file is beside an export that has the whole album, none that may be a neighbor's is
  // shown.
  claim every file: Attachment {
    if @has(file) and message.is_sure_of(file.path) and result is some(its) {
      every shown in its.files {
        message.is_sure_of(shown.path)
          or (is_surely_named(shown, message) and not @is_expected(shown.path))
      }
    }
  }

  // A file is only shown if the message names it, and never if it's just another message's, or a
  // copy of that.
  claim if result is some(its) {
    every file in its.files {
      (any path in message.files { file_name(path) == file_name(file.path) })
        and (message.files.has(file.path)
          or not (@is_expected(file.path) or @is_copy_of_expected(file)))
    }
  }

  @find_among(message.files.filter(path => message.is_sure_of(path)))
    else @find_among(message.files)
}

spec fn is_surely_named(file: Attachment, message: Message) -> Bool {
  any path in message.files {
    message.is_sure_of(path) and file_name(path) == file_name(file.path)
  }
}

// Prefers a file that's beside the message's own export. Otherwise any with the right name will do,
// unless it's beside another export that names it, or is a copy of one that is.
fn Index.find_among(self, paths: [Text]) -> Found? {
  claim if result is some(its) {
    every file in its.files {
      any path in paths { file_name(path) == file_name(file.path) }
    }
  }

  awaited = paths.filter(path => not @has_beside_export(paths, file_name(path)))
  options =
    paths.filter_map(path => @beside_export(path)) + awaited.filter_map(path => @elsewhere(path))
  options.first_where(found => not found.is_ambiguous) else options.first()
}

fn Index.has_beside_export(self, paths: [Text], name: Str) -> Bool {
  paths.any(path => file_name(path) == name and @beside_export(path) is not none)
}

fn Index.beside_export(self, path: Str) -> Found? {
  claim every file: Attachment {
    if @has(file) and file.path == path { result is not none }
  }

  claim if result is some(its) {
    every file in its.files { file.path == path }
  }

  named = try @by_name.get(file_name(path))
  found(named.filter(file => file.path == path), @path_mentions.get(path) == 1)
}

fn Index.elsewhere(self, path: Str) -> Found? {
  claim if result is some(its) {
    every file in its.files {
      file_name(file.path) == file_name(path)
        and not @is_expected(file.path)
        and not @is_copy_of_expected(file)
    }
  }

  named = try @by_name.get(file_name(path))
  found(@without_copies(named), @name_mentions.get(file_name(path)) == 1)
}

// Of these files of one name, leaves out those that are just where some message expects them, and
// any with the same bytes. That covers most photos that come with a repeat (repeats.stet).
fn Index.without_copies(self, named: [Attachment]) -> List<Attachment> {
  expected = named.filter(file => @path_mentions.has(file.path))
  named.filter(file => not expected.any(other => other.sha256 == file.sha256))
}

fn found(take files: List<Attachment>, has_one_message: Bool) -> Found? {
  claim (result is none) == (old files).is_empty()
  claim if result is some(its) {
    not its.files.is_empty() and every file in its.files { (old files).has(file) }
  }

  if files.is_empty() { return none }
  files.sort_by(file => file.sha256[..])
  files.dedup_by(file => file.sha256[..])
  is_ambiguous = not has_one_message or files.size > 1
  Found { files, is_ambiguous }
}
