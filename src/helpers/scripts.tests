// A short way to write messages in tests: "10 Ann hi" is Ann's "hi" at minute 10, and commas go
// between messages. "#" is a photo that was left out, "#a.jpg" one with a name, and "-" sends a
// notice.
import ../exports { Export }
import ../histories { History }
import ../messages { Message, Messages }
import ../notices { event_in }

pub fn chat(script: Str) -> List<Message> { script.split_text(", ").map(line => message(line)) }

pub fn script(messages: [Message]) -> Text { messages.map(each_one => line(each_one)).join(", ") }

fn message(line: Str) -> Message {
  (digits, some(rest)) = line.cut(' ') else panic("a time comes first")
  (sender, some(text)) = rest.cut(' ') else panic("a sender comes next")
  time = digits.to_int() else panic("the time is a number")
  if sender == "-" {
    return Message { time, sender: "", kind: :notice, text, event: event_in(text) }
  }

  (file, caption) = (text.strip_prefix("#") else return Message { time, sender, text }).cut(' ')
  files: List<Text> = if file.is_empty() { [] } else { [file] }
  Message { time, sender, kind: :attachment, text: caption else "", files }
}

fn line(message: Message) -> Text {
  match message.kind {
    :words => "{message.time} {message.sender} {message.text}"
    :notice => "{message.time} - {message.text}"
    :attachment =>
      "{message.time} {message.sender} #{message.files.join("+")} {message.text}".trim()
  }
}

// Adds the scripts in order, as the exports 0.txt, 1.txt and so on. " or " goes between two
// readings.
pub fn history_of(scripts: [Str]) -> History {
  var history = History.new()
  for number, text in scripts {
    readings = text.split_text(" or ").map(reading => Messages(chat(reading)))
    _ = history.add(Export { name: "{number}.txt", readings })
  }

  history
}

// The lines that a reader sees below the page's heading and its links to years.
pub fn visible_lines(html: Str) -> List<Text> {
  body = html.cut_text("</nav>").1 else panic("the page has links to years")
  body.lines()
    .map(line => line.split('<').map(piece => piece.cut('>').1 else piece).join(""))
    .filter(line => not line.is_empty())
}
