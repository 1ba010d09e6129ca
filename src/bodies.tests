import ./drop_paths { file_name }

fn describe(body: Str) -> Text {
  message = read(0, body, ["trip/"]) else return "nothing"
  "{message.kind.name}|{message.sender}|{message.text}|{message.files.join(",")}"
}

test describe {
  "Ann: note: two\nlines"                        => "words|Ann|note: two\nlines|"
  "Ann:"                                         => "words|Ann||"
  "\u{202a}+44 7700 900123\u{202c}: hi"          => "words|+44 7700 900123|hi|"
  "Ann: tea \u{200e}<This message was edited>"   => "words|Ann|tea|"
  "Ann: \u{200e}You deleted this message."       => "words|Ann|This message was deleted|"
  "Ann: I added salt"                            => "words|Ann|I added salt|"
  "Ann: is this end-to-end encrypted?"           => "words|Ann|is this end-to-end encrypted?|"
  "Ann: why was the image omitted"               => "words|Ann|why was the image omitted|"
  "Ann: IMG-1.jpg (file attached)\nthe beach"    => "attachment|Ann|the beach|trip/IMG-1.jpg"
  "Ann: we left \u{200e}<attached: 07-PHOTO.jpg>" => "attachment|Ann|we left|trip/07-PHOTO.jpg"
  "Ann: \u{200e}<attached: what I added last.pdf>" => "attachment|Ann||trip/what I added last.pdf"
  "Ann: <Media omitted>"                         => "attachment|Ann||"
  "Ann: the beach \u{200e}image omitted"         => "attachment|Ann|the beach|"
  "Ann added Bob"                                => "notice||Ann added Bob|"
  "Family: \u{200e}Ann added Bob"                => "notice||Ann added Bob|"
  "Family: \u{200e}You’re now an admin."         => "notice||You’re now an admin.|"
  "Ann changed the subject to \"Re: us\""        => "notice||Ann changed the subject to \"Re: us\"|"
  "Messages and calls are end-to-end encrypted." => "nothing"
  "Family: \u{200e}Messages and calls are end-to-end encrypted." => "nothing"
  "Ann: \u{200e}<attached: 07-PHOTO.jpg>\nthe beach" => "attachment|Ann|the beach|trip/07-PHOTO.jpg"
  "Ann: \u{200e}POLL:\nWho left a hat?"          => "words|Ann|POLL:\nWho left a hat?|"
}

test "words that resemble the app's markers are kept" {
  expect describe("Ann: Pay by 14/3 or lose it (file attached)")
    == "words|Ann|Pay by 14/3 or lose it (file attached)|"
  expect describe("Ann: it says <attached: this/that>")
    == "words|Ann|it says <attached: this/that>|"
  expect describe("Ann: \u{200e}POLL:\nMove to an end-to-end encrypted app?")
    == "words|Ann|POLL:\nMove to an end-to-end encrypted app?|"
}

table Marker | text: Str {
  app_mark   | "\u{200e}"
  new_line   | "\n"
  slash      | "/"
  colon      | ": "
  attached   | " (file attached)"
  opening    | "<attached: "
  closing    | ">"
  omitted    | "<Media omitted>"
  no_image   | "\u{200e}image omitted"
  edited     | "<This message was edited>"
  added      | " added "
  encrypted  | " end-to-end encrypted"
}

type Pieces = List<Marker?> where it.size <= 8

// The page shows a message's text, and the last part of its file's path.
test "whatever markers are among somebody's words, each word is still shown" (pieces: Pieces) {
  var body = "Ann: ", words = List<Text>()
  for at, piece in pieces {
    if piece is none { words.push("w{at}") }
    body.add(piece?.text else "w{at}")
  }

  message = read(0, body, ["trip/"])
  shown = message.map(its => "{its.text} {file_name(its.files.first() else "")}") else ""
  for word in words { expect shown.contains(word) }
}
