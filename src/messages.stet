// One message of the chat.
import ./minutes { Minute }
import ./notices { Event }

// A notice, such as "Mum added Bob", is the app's own and has no sender.
pub type Kind = words | attachment | notice

pub data Message {
  time: Minute,
  sender: Text,
  kind: Kind = :words,
  text: Text,  // For an attachment, this is its caption.
  // Where the attachment would be in the drop folder. Each phone has its own name for the file, and
  // an export that was made without media has none.
  files: List<Text> = [],
  // Those of `files` that may be a neighbor's, as unsure_files.stet explains.
  unsure_files: List<Text> = [],
  event: Event? = none,  // What a notice reports, if it's of a known kind.
}

// A list in which somebody says something.
pub type Messages = List<Message> where it.any(message => message.kind is not :notice)

pub fn Message.is_sure_of(self, file: Str) -> Bool {
  @files.any(path => path == file) and not @unsure_files.any(path => path == file)
}

pub fn Message.has_sure_file(self) -> Bool { @files.any(file => @is_sure_of(file)) }

// The text without its @mentions' names, which each phone writes with its own nicknames.
pub fn Message.wording(self) -> Text { without_mentions(@text) }

fn without_mentions(text: Str) -> Text {
  claim if not text.contains("@\u{2068}") { result == text }

  var wording = "", rest = text
  while rest.cut_text("@\u{2068}") is (before, some(mention))
      and mention.cut_text("\u{2069}") is (_, some(after)) {
    wording.add("{before}@")
    rest = after
  }

  wording + rest
}

// Whether these could be two phones' copies of one message, apart from their times and senders.
pub fn Message.says_the_same_as(self, other: Message) -> Bool {
  if @kind != other.kind or @event != other.event { return false }
  if @text == other.text { return true }
  match @kind {
    :words => @wording() == other.wording()
    // An export without media may leave the caption out too.
    :attachment => @text.is_empty() or other.text.is_empty() or @wording() == other.wording()
    // Each phone words a notice for its owner, as in "You added Bob".
    :notice => @event is not none or @wording() == other.wording()
  }
}

pub spec fn says(message: Message, wording: Text) -> Bool {
  message.kind is :words and message.wording() == wording
}

pub spec fn times_said(messages: [Message], wording: Text) -> Int {
  messages.count(message => says(message, wording))
}
