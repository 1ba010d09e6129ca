// Android exports from March 2021, for tests that go from an export's text to the page. A line such
// as "13 18:00 Ann: hi" begins with its day, and the page is read back in the same form.
import ../attachments { Attachment }
import ./arrivals { page_after, parsed }
import ./reading { message_lines }

pub const opening: List<Text> = [
  "13 18:00 Ann: Who's coming to lunch?",
  "13 18:05 Ann: Anybody there",
  "13 18:06 Ann: Bring chairs please",
]

// The opening lines, all from this sender.
pub fn lunch(sender: Str) -> List<Text> { opening.map(line => line.replace("Ann", sender)) }

pub const closing: List<Text> = [
  "15 19:00 Ann: See you all Sunday",
  "15 19:05 Bob: I'll bring wine",
  "15 19:06 Ann: Red please",
]

pub fn around(middle: [Str]) -> List<Text> { opening + middle.map(line => copy line) + closing }

pub fn export_text(lines: [Text]) -> Text {
  lines.map(line => "{line[..2]}/03/2021, {line[3..8]} - {line[9..]}\n").join("")
}

// The exports arrive in this order, as ann.txt, bob.txt and carl.txt.
pub fn page_from(all: [List<Text>], files: [Attachment] = []) -> Text {
  names = ["ann.txt", "bob.txt", "carl.txt"]
  page_after(List.filled_by(all.size, at => parsed(names[at], export_text(all[at]))), files)
}

pub fn lines_on(html: Str) -> List<Text> {
  message_lines(html.replace("</b>", ":</b>"))
    .map(line => line.replace(" March 2021", "").replace("&#39;", "'").replace("&quot;", "\""))
}

pub fn joined(all: [List<Text>]) -> List<Text> { lines_on(page_from(all)) }
