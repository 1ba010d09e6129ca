// These tests go from a list's text to the page.
import ./helpers/arrivals { history_after, parsed }
import ./helpers/reading { colored_senders, senders, visible_lines }
import ./helpers/scripts { export_of, history_of }
import ./histories { History }
import ./page

fn page_with(list: Str, history: History) -> Text {
  page.render(history, [], name_lists.parse(list).renamings).into_text()
}

test "each stretch says which lines apply to it, in the list's order, after its joins" {
  history = history_of([
    "0 A a, 10 B ask A, 30 A c",
    "0 X a, 10 B ask A, 30 X c, 31 - C left",
    "5000 C d, 5001 A e",
  ])
  expect visible_lines(page_with("C = Carl\nX = Nobody\nB = Bob\nA = Ann", history)) == [
    "1 January 1970",
    "Times and names are as in 0.txt.",
    "1.txt shares 3 messages with 0.txt, and adds 1. Their clocks agree. Its X is A.",
    "B is shown as Bob.",
    "A is shown as Ann.",
    "1 January 1970",
    "00:00 Ann a",
    "00:10 Bob ask A",
    "00:30 Ann c",
    "00:31 C left",
    "No export covers the time between 1 January 1970 at 00:30 and 4 January 1970 at 11:20. Each side keeps its own clock.",
    "4 January 1970",
    "Times and names are as in 2.txt.",
    "C is shown as Carl.",
    "4 January 1970",
    "11:20 Carl d",
    "11:21 A e",
  ]
}

test "lines don't chain, and one name has one color" {
  html = page_with("A = B\nB = A\nD = C", history_of(["0 A a, 1 B b, 2 C c, 3 D d"]))
  expect colored_senders(html) == [("B", '0'), ("A", '1'), ("C", '2'), ("C", '2')]
}

test "a name that has its export's added is somebody else" {
  history = history_of(["0 Mum x, 9 A a, 10 A b, 30 A c", "9 A a, 10 A b, 30 A c, 40 Mum y"])
  (line, expected) =
    each(("Mum = Jo", "Jo, A, A, A, Mum (in 1.txt)"), ("Mum (in 1.txt) = Jo", "Mum, A, A, A, Jo"))
  expect shown_senders(line, history) == expected
}

fn shown_senders(list: Str, history: History) -> Text {
  senders(page_with(list, history)).join(", ")
}

// Each of these is chat.txt, as when one zip is saved over another.
fn under_one_name(scripts: [Str]) -> History {
  history_after(scripts.map(script => export_of("chat.txt", script)))
}

test "a line that names an export applies in each stretch that's headed by that name" {
  history = under_one_name(["0 A a", "5000 A b"])
  expect shown_senders("A = Ann\nA (in chat.txt) = Al", history) == "Al, Al"
  expect not page_with("A = Ann\nA (in chat.txt) = Al", history).contains("as Ann")
}

test "a line that names an export also matches each sender whom the page calls just that" {
  history = under_one_name([
    "0 M x, 9 A a, 10 A b, 30 A c",
    "9 A a, 10 A b, 30 A c, 40 M y",
    "5000 M z, 5009 A d, 5010 A e, 5030 A f",
    "5009 A d, 5010 A e, 5030 A f, 5040 M w",
  ])
  expect shown_senders("M (in chat.txt) = Jo", history) == "Jo, A, A, A, Jo, Jo, A, A, A, Jo"
}

test "a nickname that only looks as if it named an export is still a nickname" {
  texts = [13, 20].map(day => "{day}/03/2021, 10:00 - Bob (in Spain): hola {day}")
  history = history_after(texts.map(text => parsed("chat.txt", text)))
  expect shown_senders("Bob (in Spain) = Rob", history) == "Rob, Bob (in Spain)"
}

test "a sender with an odd space after the name can still be listed" {
  expect colored_senders(page_with("A = Ann", history_of(["0 A\u{a0} a"]))) == [("Ann", '0')]
}

test "what the list says can't become markup" {
  html = page_with("<u>A = <script>", history_of(["0 <u>A a"]))
  expect html.contains("&lt;u&gt;A is shown as &lt;script&gt;.")
  expect not html.contains("<script") and not html.contains("<u>")
}

table Name  | text: Str | who: Int {
  ann       | "Ann"     | 0
  small_ann | "ann"     | 1
  sis       | "Sis"     | 2
  number    | "+1-23"   | 3
  respelled | "+123"    | 3
  digits    | "123"     | 4
}

type Senders = List<Name> where 1 <= it.size <= 6
type Stretches = List<Senders> where it.size <= 3

// These stretches share no words, so none is joined. They arrive in order, as 0.txt and so on.
fn chat_of(stretches: [Senders], is_latest_first: Bool, name_of: fn(Int, Name) -> Text) -> History {
  var scripts = List<Text>()
  for at, people in stretches {
    time = 5000 * if is_latest_first { 3 - at } else { at }
    said = people.map(who => "{time} {name_of(at, who)} {at} @{who.text}")
    scripts.push((said + ["{time} - Ann left", "{time} Al #Ann Sis"]).join(", "))
  }

  history_of(scripts.map(script => script[..]))
}

type Export = Int where 0 <= it <= 3
type Line { left: Name, export: Export?, right: Name }

fn Line.text(self) -> Text {
  where_from = if @export is some(number) { " (in {number}.txt)" } else { "" }
  "{@left.text}{where_from} = {@right.text}\n"
}

fn line_for(sender: Name, at: Int, stretches: [Senders], lines: [Line]) -> Line? {
  is_first = not stretches[..at].any(people => people.any(name => name.who == sender.who))
  about_them = lines.filter(line => line.left.who == sender.who)
  about_them.first_where(line => line.export == at)
    else about_them.first_where(line => line.export is none and (is_first or sender.text[0] == '+'))
}

test "but for its notes, the page is as if the phones had had the list's names" (
  stretches: Stretches,
  lines: List<Line>,
  is_latest_first: Bool,
) {
  list = lines.map(line => line.text()).join("")
  html = page_with(list, chat_of(stretches, is_latest_first, (_, name) => name.text))
  renamed = chat_of(stretches, is_latest_first, (at, name) => {
    (line_for(name, at, stretches, lines)?.right else name).text
  })

  expect html.lines().filter(line => not line.contains(" is shown as "))
    == page_with("", renamed).lines()

  var notes = 0
  for at, people in stretches {
    applying = people.filter(name => line_for(name, at, stretches, lines) is not none)
    notes += Set.of(applying.map(name => name.who)).size
  }

  expect html.count(" is shown as ") == notes
}

test "a plain line for a nickname never renames people in two stretches" (
  stretches: Stretches,
  nickname: Name,
  is_latest_first: Bool,
) {
  if nickname.text[0] == '+' { return }
  history = chat_of(stretches, is_latest_first, (_, name) => name.text)
  sections = page_with("{nickname.text} = Zed", history).split_text("<h2>").map(part => copy part)
  expect sections.count(section => section.contains(">Zed</b>"))
    == Int(stretches.any(people => people.has(nickname)))
}
