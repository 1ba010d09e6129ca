// What the claims mean by "the page shows these messages". None of this runs.
part of page

// Whether the text has a line for each message, in order, and no two of those overlap.
spec fn shows(text: [u8], messages: [Message], list: [Renaming]) -> Bool {
  last = messages.last() else return true
  any start in 0..=text.size {
    any end in start..=text.size {
      shows(text[..start], messages[..messages.size - 1], list)
        and is_line(text[start..end], last, list)
    }
  }
}

// Whether it has the message's time, what the list calls its sender, and its words or caption.
spec fn is_line(text: [u8], message: Message, list: [Renaming]) -> Bool {
  opaque
  text.contains(escaped(clock_text(message.time)).text())
    and (message.kind is :notice or text.contains(escaped(called(message.sender, list)).text()))
    and text.contains(escaped(message.text).text())
}

proof fn shows_one(line: [u8], message: Message, list: [Renaming]) {
  require is_line(line, message, list)
  claim shows(line, [message], list)
}

proof fn shows_both(one: [u8], its: [Message], other: [u8], others: [Message], list: [Renaming]) {
  require shows(one, its, list), shows(other, others, list)
  claim shows(one + other, its + others, list)
  decreases others.size

  if others.last() is some(last) {
    spec rest = others[..others.size - 1]
    prove every start in 0..=other.size {
      every end in start..=other.size {
        if shows(other[..start], rest, list) and is_line(other[start..end], last, list) {
          shows(one + other, its + others, list)
        }
      }
    } by {
      shows_both(one, its, other[..start], rest, list)
      prove (one + other)[one.size + start..one.size + end] == other[start..end]
    }
  }
}

// The second text may have anything before it and after it.
proof fn shows_next(
  one: [u8],
  its: [Message],
  before: [u8],
  other: [u8],
  others: [Message],
  after: [u8],
  list: [Renaming],
) {
  require shows(one, its, list), shows(other, others, list)
  claim shows(one + before + other + after, its + others, list)

  shows_both(one + before, its, other, others, list)
}
