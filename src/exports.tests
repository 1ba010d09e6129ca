import time

fn read(contents: Str) -> Export {
  text = plain_text(contents) else panic("it's UTF-8")
  parse("ann/chat.txt", text) else panic("it's an export")
}

fn dates(messages: [Message]) -> Text {
  messages.map(message => "{time.date(Moment.from_seconds(message.time * 60))}").join(" ")
}

fn stamped(days: [Str]) -> Text { days.map(day => "{day}, 10:00 - Ann: hi\n").join("") }

test "a message runs to the next stamp in the export's own style" {
  export = read("""
    \u{feff}13/03/2021, 09:00 - Messages and calls are end-to-end encrypted.\r
    13/03/2021, 10:00 - Ann: Bob wrote:\r
    \r
    [12/03/2021, 08:00:00] Bob: pasted\r
    31/02/2021, 08:00 - no such day\r
    13/03/2021, 10:01 - Bob: IMG-1.jpg (file attached)\r
    """)
  expect export.readings[0].map(message => message.text)
    == ["Bob wrote:\n\n[12/03/2021, 08:00:00] Bob: pasted\n31/02/2021, 08:00 - no such day", ""]
  expect export.readings[0][1].files == ["ann/IMG-1.jpg"]
}

test "identical lines are separate messages" {
  expect read(stamped(["13/03/21", "13/03/21"])).readings[0].size == 2
}

test "one date past the twelfth settles the order of them all" {
  export = read(stamped(["3/4/21", "3/13/21"]))
  expect dates(export.readings[0]) == "2021-03-04 2021-03-13" and export.readings.size == 1
}

test "otherwise both readings are kept, and the one with closer dates comes first" {
  export = read(stamped(["1/2/21", "1/3/21"]))
  expect dates(export.readings[0]) == "2021-01-02 2021-01-03"
  expect export.readings is [_, other] and dates(other) == "2021-02-01 2021-03-01"
}

test "on a single day, AM and PM suggest that the month comes first" {
  expect dates(read("3/4/21, 10:00 AM - Ann: hi").readings[0]) == "2021-03-04"
  expect dates(read("3/4/21, 10:00 - Ann: hi").readings[0]) == "2021-04-03"
}

test "a date with the year first has one reading" {
  expect read(stamped(["2021-03-04"])).readings.size == 1
}

test includes {
  "a: ok\nb: hi\n", "a: ok\n"   => true
  "a: ok\nb: hi\n", "a: ok\n\n" => true
  "a: ok", "a: ok \n"           => true
  "a: okay\n", "a: ok"          => true
  "a: okay\n", "a: ok\n"        => false
  "a: ok then\n", "a: ok\n"     => false
  "a: ok\n", "a: ok\na: ok\n"   => false
  "b: hi\na: ok\n", "a: ok\n"   => false
}

test "other files aren't exports" {
  for text in ["", "shopping list", "31/31/21, 10:00 - Ann: hi"] { expect parse("a", text) is none }
  expect parse("a", "13/03/21, 10:00 - Ann added Bob") is none
  expect not begins_like_export([0xff, 0xd8, 0xff])
  expect begins_like_export("\u{feff}\n[3/4/21, 10:00:00] Ann: h".bytes + [0xc3])
}

test "a damaged export never panics" (position: u16, new_byte: u8?) {
  var contents = copy """
    [3/4/21, 9:00:00\u{202f}AM] Us: \u{200e}Ann added Bob
    \u{200e}[3/4/21, 9:01:00 AM] Zoë: é \u{200e}<attached: a.jpg>
    [3/4/21, 9:02:00 AM] Bob:
    more
    """.bytes
  at = Int(position) % contents.size
  if new_byte is some(byte) { contents[at] = byte } else { contents.truncate(at) }
  if plain_text(contents) is some(text) and parse("a", text) is some(export) {
    expect export.readings[0].size <= 3
  }
}
