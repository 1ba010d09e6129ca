// One message of the chat.
import ./minutes { Minute }

// A notice, such as "Mum added Bob", is the app's own and has no sender.
pub type Kind = words | attachment | notice

pub data Message {
  time: Minute,
  sender: Text,
  kind: Kind = :words,
  text: Text,  // For an attachment, this is its caption.
  // Where the attachment would be in the drop folder. Each phone has its own name for the file, and
  // an export that was made without media has none.
  files: List<Text> = [],
}
