// A short way to write messages in tests: "10 Ann hi" is Ann's "hi" at minute 10, and commas go
// between messages. "#" is a photo that was left out, "#a.jpg" one with a name, and "-" sends a
// notice.
import ../exports { Export }
import ../histories { History }
import ../messages { Message, Messages }
import ../notices { event_in }
import ./arrivals { history_after }

pub fn chat(script: Str) -> List<Message> { script.split_text(", ").map(line => message(line)) }

pub fn script(messages: [Message]) -> Text { messages.map(each_one => line(each_one)).join(", ") }

fn message(line: Str) -> Message {
  (digits, some(rest)) = line.cut(' ') else panic("a time comes first")
  (sender, some(text)) = rest.cut(' ') else panic("a sender comes next")
  time = digits.to_int() else panic("the time is a number")
  if sender == "-" {
    return Message { time, sender: "", kind: :notice, text, event: event_in(text) }
  }

  (file, caption) = (text.strip_prefix("#") else return Message { time, sender, text }).cut(' ')
  files: List<Text> = if file.is_empty() { [] } else { [file] }
  Message { time, sender, kind: :attachment, text: caption else "", files }
}

fn line(message: Message) -> Text {
  match message.kind {
    :words => "{message.time} {message.sender} {message.text}"
    :notice => "{message.time} - {message.text}"
    :attachment =>
      "{message.time} {message.sender} #{message.files.join("+")} {message.text}".trim()
  }
}

// " or " goes between two readings.
pub fn export_of(name: Str, text: Str) -> Export {
  Export { name, readings: text.split_text(" or ").map(reading => Messages(chat(reading))) }
}

// The scripts arrive in order, as the exports 0.txt, 1.txt and so on.
pub fn history_of(scripts: [Str]) -> History {
  history_after(List.filled_by(scripts.size, at => export_of("{at}.txt", scripts[at])))
}
