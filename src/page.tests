import ./helpers/arrivals { page_after, parsed }
import ./helpers/march { export_text, lunch }
import ./helpers/reading { visible_lines }
import ./helpers/scripts { history_of }

fn shown(scripts: [Str]) -> List<Text> { visible_lines(render(history_of(scripts), []).text()) }

test "a joined stretch shows how it was joined, and its messages day by day" {
  expect shown(["0 A a, 10 B b, 30 A c", "60 X a, 70 B b, 90 X c, 1500 X # look, 1501 - X left"])
    == [
      "1 January 1970 to 2 January 1970",
      "Times and names are as in 0.txt.",
      "1.txt shares 3 messages with 0.txt, and adds 2. Its times were moved 1 h back. Its X is A.",
      "1 January 1970",
      "00:00 A a",
      "00:10 B b",
      "00:30 A c",
      "2 January 1970",
      "00:00 A (attachment left out of the export) look",
      "00:01 X left",
    ]
}

fn breaks(scripts: [Str]) -> List<Text> {
  shown(scripts).filter(line => line.contains("own clock")).map(line => copy line.cut('.').0)
}

test "stretches are in order of time, with each gap marked once" {
  expect breaks(["2000 A c", "0 A a, 10 A b", "2000 B d"]) == [
    "No export covers the time between 1 January 1970 at 00:10 and 2 January 1970 at 09:20",
    "This next part has too little in common with the above to be lined up with it",
  ]
}

test "a quiet month inside an export isn't a gap" { expect breaks(["0 A a, 50000 A b"]) == [] }

test "unclear dates are pointed out" {
  expect shown(["0 A a or 50000 A a"]).any(line => line.contains("swapped"))
}

test "what people write can't become markup" {
  html = render(history_of(["0 <u>A <script>x, 1 - <u>, 2 A #<u>.jpg"]), []).into_text()
  expect not html.contains("<script") and not html.contains("<u>")
}

test "a picture is shown, another file is linked, and a missing one is awaited" {
  files = [Attachment { path: "a.jpg", sha256: "11" }, Attachment { path: "<b>.pdf", sha256: "22" }]
  html = render(history_of(["0 A #a.jpg, 1 A #<b>.pdf, 2 A #ann/c.jpg"]), files).into_text()
  expect html.contains("<img src='media/11.jpg'")
    and html.contains("<a href='media/22.pdf'>&lt;b&gt;.pdf</a>")
  expect html.contains("(waiting for c.jpg)") and not html.contains("uncertain")
}

test "each year has one link, in order, to just above its first day" {
  html = page_after([
    parsed("ann.txt", export_text(lunch("Hubby")) + "20/06/2023, 09:00 - Ann: Hello"),
    parsed("bob.txt", "20/06/2019, 09:00 - Bob: Hi"),
    parsed("cat.txt", "20/06/2023, 10:00 - Cat: Morning"),
  ])
  links = [2019, 2021, 2023].map(year => "<a href='#y{year}'>{year}</a> ")
  expect html.contains("<nav>{links.join("")}</nav>")
  for (year, day) in [(2019, "20 June"), (2021, "13 March"), (2023, "20 June")] {
    target = "<a id='y{year}'></a>"
    expect html.count(target) == 1
    expect html.cut_text(" {year}</h3>").0.ends_with("{target}<article><h3>{day}")
  }
}

type Span { start: Place, size: Place }
type Place = Int where 0 <= it <= 20
type Spans = List<Span> where it.size <= 5

fn marked_gaps(scripts: [Text]) -> List<Text> {
  breaks(scripts.map(its => its[..])).filter(line => line.starts_with("No export"))
}

// Each part lists an export's messages by number, and they were sent `pause` minutes apart.
fn holes(parts: [List<Int>], pause: Int) -> List<Text> {
  sent = Set.of(parts.flat_map(part => copy part)).keys().sorted()
  var found = List<Text>()
  for at in 1..sent.size {
    (from, to) = (sent[at - 1], sent[at])
    if not parts.any(part => part.has(from) and part.has(to)) {
      (start, end) = (moment_text(pause * from), moment_text(pause * to))
      found.push("No export covers the time between {start} and {end}")
    }
  }

  found
}

// The claims are about stretches, and this is about the exports that they're joined from.
test "just the holes between exports are marked, whichever of them are joined" (spans: Spans) {
  // Message n is sent at minute 10n.
  parts = spans.map(span => List.filled_by(span.size % 7 + 1, n => span.start + n))
  scripts = parts.map(part => part.map(n => "{10 * n} A m{n}").join(", "))
  expect marked_gaps(scripts) == holes(parts, 10)
}

// An iPhone's copied messages look just like its export's, and keep their old dates.
test "old messages that are pasted into a later export don't join it to theirs" {
  old_ones = "0 A a, 10 B b, 30 A c"
  expect breaks([old_ones, "5000 A remember, {old_ones}, 5010 B yes"])
    == ["No export covers the time between 1 January 1970 at 00:30 and 4 January 1970 at 11:20"]
}

test "an export that ends with a pasted message still covers its own" {
  expect breaks(["0 A a, 3000 B b, 9000 A look, 10 Plumber Friday", "5000 A c"])
    == ["This next part has too little in common with the above to be lined up with it"]
}

// After one of an export's messages, somebody pastes some of the chat's earlier ones.
type Quoting { span: Span, after: Place, quoted: Span }
type Quotings = List<Quoting> where it.size <= 4

test "whatever is pasted into them, just the holes between exports are marked" (
  quotings: Quotings,
) {
  pause = 2 * minutes.day
  var parts = List<List<Int>>(), scripts = List<Text>()
  for Quoting { span, after, quoted } in quotings {
    part = List.filled_by(span.size % 7 + 1, n => span.start + n)
    at = after % part.size
    pasted = List.filled_by(quoted.size % 7, n => quoted.start + n).filter(n => n < part[at])
    lines = part[..at + 1] + pasted + part[at + 1..]
    scripts.push(lines.map(n => "{pause * n} A m{n}").join(", "))
    parts.push(part)
  }

  expect marked_gaps(scripts) == holes(parts, pause)
}
