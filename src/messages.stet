// One message of the chat.
import ./minutes { Minute }

// A notice, such as "Mum added Bob", is the app's own and has no sender.
pub type Kind = words | attachment | notice

pub data Message {
  time: Minute,
  sender: Text,
  kind: Kind = :words,
  text: Text,  // For an attachment, this is its caption.
  // Where the attachment would be in the drop folder. Each phone has its own name for the file, and
  // an export that was made without media has none.
  files: List<Text> = [],
}

// The text without its @mentions' names, which each phone writes with its own nicknames.
pub fn Message.wording(self) -> Text {
  var wording = "", rest: Str = @text
  while rest.cut_text("@\u{2068}") is (before, some(mention))
    and mention.cut_text("\u{2069}") is (_, some(after)) {
    wording.add("{before}@")
    rest = after
  }

  wording + rest
}
