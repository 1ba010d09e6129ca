// Reads a whole export. It has no message numbers, so a message runs from one stamp to the next.
import ./bodies
import ./drop_paths { folder_of }
import ./messages { Message, Messages }
import ./minutes
import ./phone_numbers
import ./stamps { DateOrder, Stamp }

// There's a second reading, with days and months swapped, if all the dates make sense both ways.
// The likelier one comes first.
pub type Readings = List<Messages> where it.size > 0

// The name is the export's path in the drop folder, as the page gives it.
pub data Export { name: Text, readings: Readings }

// An earlier export that had the first `size` bytes of this one's text. Its messages' attachments
// may still be in its folder.
pub data Earlier { name: Text, size: Size }

// A line that begins with a stamp. `start` and `body` are offsets in the export.
data Heading { stamp: Stamp, start: Size, body: Size }

// Leaves out what changes when a file passes through an editor or another system, and the zeros
// that stand for the rest of a half-copied one.
pub fn plain_text(contents: [u8]) -> Text? {
  text = (try contents.utf8()).trim_end_chars("\u{0}")
  text.trim_prefix("\u{feff}").trim_start().trim_suffix("\r").replace("\r\n", "\n")
}

// Tells an export by its first bytes, so that its name doesn't matter.
pub fn begins_like_export(head: [u8]) -> Bool {
  stamps.split(decoded(head).trim_prefix("\u{feff}").trim_start()) is not none
}

// An export in UTF-16 isn't read, but it has to be recognized to be reported.
fn decoded(head: [u8]) -> Text {
  match head.be16(0) else 0 {
    0xfeff => Text.from_utf16(head.chunks(2).filter_map(unit => unit.be16(0)))
    0xfffe => Text.from_utf16(head.chunks(2).filter_map(unit => unit.le16(0)))
    else => head.utf8_lossy()
  }
}

// Whether `text` has all of `part`, which may be an earlier export from the same phone or a copy
// that was cut short. Blank lines at its end don't count.
pub fn includes(text: Str, part: Str) -> Bool {
  claim if text.starts_with(part) { result }
  claim if result { text.starts_with(part.trim_end()) }

  text.starts_with(part)
    or (text.strip_prefix(part.trim_end()) is some(rest) and rest.cut('\n').0.is_blank())
}

// Takes the text from `plain_text`. Returns none if it isn't an export, or has no messages.
pub fn parse(name: Str, text: Str, earlier: [Earlier] = []) -> Export? {
  (first, _) = try stamps.split(text)
  headings = find_headings(text, first.style)
  orders = likely_orders(headings, first)
  readings = orders.filter_map(order => read_messages(text, headings, order, name, earlier))
  Export { name: drop_paths.shown(name), readings: try Readings.of(readings) }
}

fn find_headings(text: Str, style: stamps.Style) -> List<Heading> {
  var headings = List<Heading>(), start = 0
  for line in text.split('\n') {
    if stamps.split(line) is some((stamp, rest)) and stamp.style == style {
      headings.push(Heading { stamp, start, body: start + line.size - rest.size })
    }

    start += line.size + 1
  }

  headings
}

// Returns the orders that make sense of the most dates, with the likelier first.
fn likely_orders(headings: [Heading], first: Stamp) -> List<DateOrder> {
  is_american = first.is_twelve_hour and first.style.separator == '/'
  var orders: List<DateOrder> = if is_american {
    [:month_first, :day_first]
  } else {
    [:day_first, :month_first]
  }

  orders.retain(order => first.minute(order) is not none)
  [one, other] = orders else return orders

  (one_times, other_times) = (times(headings, one), times(headings, other))
  if one_times == other_times or one_times.size > other_times.size { return [one] }
  if one_times.size < other_times.size { return [other] }

  // The wrong order turns days into months, so its dates jump about.
  if distance_traveled(other_times) < distance_traveled(one_times) {
    [other, one]
  } else {
    [one, other]
  }
}

fn times(headings: [Heading], order: DateOrder) -> List<minutes.Minute> {
  headings.filter_map(heading => heading.stamp.minute(order))
}

fn distance_traveled(times: [minutes.Minute]) -> Int {
  var distance = 0
  for at in 1..times.size { distance += (times[at] - times[at - 1]).abs() }
  distance
}

// A line whose date doesn't exist in this order stays a part of the message above it.
fn read_messages(
  text: Str,
  headings: [Heading],
  order: DateOrder,
  name: Str,
  earlier: [Earlier],
) -> Messages? {
  var messages = List<Message>(), end = text.size
  for _, heading in reverse headings {
    time = heading.stamp.minute(order) else continue
    folders = [folder_of(name)]
      + earlier.filter(other => heading.start < other.size).map(other => folder_of(other.name))
    if bodies.read(time, text[heading.body..end], folders) is some(message) {
      messages.push(message)
    }

    end = heading.start
  }

  messages.reverse()
  phone_numbers.spell_alike(edit messages)
  Messages.of(messages)
}
