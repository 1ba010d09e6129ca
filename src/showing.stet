// What the claims mean by "the page shows these messages". None of this runs.
part of page

// Whether the text has a line for each message, in order, and no two of those overlap.
spec fn shows(text: [u8], messages: [Message]) -> Bool {
  last = messages.last() else return true
  any start in 0..=text.size {
    any end in start..=text.size {
      shows(text[..start], messages[..messages.size - 1]) and is_line(text[start..end], last)
    }
  }
}

// Whether it has the message's time, its sender, and its words or caption.
spec fn is_line(text: [u8], message: Message) -> Bool {
  opaque
  text.contains(escaped(clock_text(message.time)).text())
    and (message.kind is :notice or text.contains(escaped(message.sender).text()))
    and text.contains(escaped(message.text).text())
}

proof fn shows_one(line: [u8], message: Message) {
  require is_line(line, message)
  claim shows(line, [message])
}

proof fn shows_both(one: [u8], its: [Message], other: [u8], others: [Message]) {
  require shows(one, its), shows(other, others)
  claim shows(one + other, its + others)
  decreases others.size

  if others.last() is some(last) {
    spec rest = others[..others.size - 1]
    prove every start in 0..=other.size {
      every end in start..=other.size {
        if shows(other[..start], rest) and is_line(other[start..end], last) {
          shows(one + other, its + others)
        }
      }
    } by {
      shows_both(one, its, other[..start], rest)
      prove (one + other)[one.size + start..one.size + end] == other[start..end]
    }
  }
}

// The second text may have anything before it and after it.
proof fn shows_next(
  one: [u8],
  its: [Message],
  before: [u8],
  other: [u8],
  others: [Message],
  after: [u8],
) {
  require shows(one, its), shows(other, others)
  claim shows(one + before + other + after, its + others)

  shows_both(one + before, its, other, others)
}
