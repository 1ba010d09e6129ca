// What follows a message's stamp: the sender, the words, and the app's own markers.
import ./messages { Message }
import ./minutes { Minute }
import ./notices { event_in }

// An iPhone puts this invisible mark before the words that the app wrote.
const app_mark = "\u{200e}"

const direction_marks: List<Text> = [app_mark, "\u{200f}", "\u{202a}", "\u{202c}"]

const admin_notices: List<Text> = ["You're now an admin", "You're no longer an admin"]

// How a location, a poll, a call or a deleted message begins. It may go on, as in "3 joined".
const personal_openings: List<Text> = [
  "Location:",
  "Live location",
  "POLL:",
  "Voice call",
  "Video call",
  "Voice chat",
  "Group call",
  "Group voice call",
  "Group video call",
  "Missed ",
  "This message was deleted",
  "You deleted this message",
]

const omitted_kinds: List<Text> = [
  "image", "video", "audio", "sticker", "GIF", "document", "Contact card",
]

// `folders` are where the message was dropped, and each is empty or ends with a slash. Returns none
// for the note about encryption, which belongs to the phone and not to the chat.
pub fn read(time: Minute, body: Str, folders: [Str]) -> Message? {
  (name, said) = split_sender(body)
  if name is none or (said.starts_with(app_mark) and not has_attachment(said)) {
    if is_encryption_note(said) { return none }
    if name is none or sounds_like_notice(said) {
      text = clean(said)
      return Message { time, sender: "", kind: :notice, text, event: event_in(text) }
    }
  }

  sender = clean(name else "")
  (file, caption) = split_attachment(said)
    else return Message { time, sender, text: as_others_saw(clean(said)) }
  var files = List<Text>()
  if file is some(named) {
    for folder in folders { files.push_unique("{folder}{clean(named)}") }
  }

  Message { time, sender, kind: :attachment, text: clean(caption), files }
}

fn split_sender(body: Str) -> (Str?, Str) {
  (first_line, _) = body.cut('\n')
  colon = first_line.find_bytes(": ") else {
    // An empty message may have lost the space after its colon.
    name = first_line.strip_suffix(":") else return (none, body)
    return (name, body[first_line.size..])
  }

  // A notice has a colon only where it quotes the group's title.
  name = body[..colon]
  if name.contains(" changed the ") or name.contains(" created group ") { return (none, body) }
  (name, body[colon + 2..])
}

// Its wording has varied, but it's always one line that begins like this.
fn is_encryption_note(said: Str) -> Bool {
  cleaned = clean(said)
  note = cleaned.trim_prefix("\u{1f512}").trim()
  note.starts_with("Messages ") and note.contains("end-to-end encrypt") and not note.contains("\n")
}

// An iPhone puts a sender on its notices, and also marks some of a person's lines as the app's.
fn sounds_like_notice(said: Str) -> Bool {
  text = clean(said)
  if text.contains("\n") or is_personal(text) { return false }
  event_in(text) is not none or admin_notices.has(text.replace("’", "'").trim_suffix("."))
}

// A location may also be the name of a place, and then a link.
fn is_personal(text: Str) -> Bool {
  personal_openings.any(opening => text.starts_with(opening))
    or (text.cut_last(' ') is (before, some(link))
      and before.ends_with(":")
      and link.starts_with("http"))
}

fn has_attachment(said: Str) -> Bool { split_attachment(said) is not none }

// Returns the file's name, unless it was left out of the export, and the caption.
fn split_attachment(said: Str) -> (Str?, Text)? {
  (first_line, below) = said.cut('\n')
  if first_line.trim_end().strip_suffix(" (file attached)") is some(name) and is_file_name(name) {
    return (name, below else "")
  }

  if first_line.trim_end() == "<Media omitted>" { return (none, below else "") }

  text = without_edit_note(said)
  if text.cut_text("<attached: ") is (before, some(rest))
      and rest.cut('>') is (name, some(after))
      and is_file_name(name) {
    return (name, before + after)
  }

  for kind in omitted_kinds {
    if text == "{kind} omitted" { return (none, "") }
    if text.strip_suffix("{app_mark}{kind} omitted") is some(caption) { return (none, caption) }
  }

  none
}

fn is_file_name(name: Str) -> Bool { not name.contains("/") }

fn without_edit_note(text: Str) -> Str {
  text.trim().trim_suffix("<This message was edited>").trim_suffix(app_mark).trim()
}

// Leaves out what one phone adds to a text and another doesn't.
fn clean(text: Str) -> Text {
  var cleaned = copy without_edit_note(text)
  for mark in direction_marks {
    if cleaned.contains(mark) { cleaned = cleaned.replace(mark, "") }
  }

  cleaned.trim()
}

fn as_others_saw(text: Str) -> Str {
  is_deleted = text.trim_suffix(".") is "You deleted this message" | "This message was deleted"
  if is_deleted { "This message was deleted" } else { text }
}
