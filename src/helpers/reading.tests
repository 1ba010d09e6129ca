// Reads a page back, as a person would see it.

// A line's text, with each picture's file name in brackets.
fn visible(line: Str) -> Text {
  pieces = line.split('<').map(piece => {
    if piece.strip_prefix("img src='media/") is some(rest) { return "[{rest.cut('\'').0}]" }
    copy (piece.cut('>').1 else piece)
  })

  pieces.join("")
}

// Every line below the page's heading and its links to years.
pub fn visible_lines(html: Str) -> List<Text> {
  body = html.cut_text("</nav>").1 else panic("the page has links to years")
  body.lines().map(line => visible(line)).filter(line => not line.is_empty())
}

// Just the messages, each with its date, as in "13 March 2021 18:00 Ann hi".
pub fn message_lines(html: Str) -> List<Text> {
  var lines = List<Text>(), date = ""
  for line in html.lines() {
    if line.cut_text("<h3>").1 is some(rest) { date = rest.cut('<').0 }
    if line.starts_with("<p><time>") { lines.push("{date} {visible(line)}") }
  }

  lines
}

// Each message's sender, with the number of its color. A notice has none.
pub fn colored_senders(html: Str) -> List<(Text, Char)> {
  html.split_text("<b class='c")[1..]
    .map(rest => (copy rest[3..].cut_text("</b>").0, Char(rest[0])))
}

pub fn senders(html: Str) -> List<Text> { colored_senders(html).map(((name, _)) => copy name) }
