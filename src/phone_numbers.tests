import random
import ./helpers/arrivals { history_after, parsed }
import ./helpers/march { around, export_text, joined, opening, page_from }
import ./helpers/reading { senders }

test "a number that's silent in the overlap is one person, and a silent Gran isn't" {
  ann = ["12 10:00 +1 (555) 010-0199: Hello all", "12 10:01 Gran: Hello dear"] + opening
  bob = opening + [
    "14 10:00 {each("+1 555-010-0199", "+1 (555) 010-0199")}: Hello again",
    "14 10:01 Gran: Morning",
  ]
  expect joined([ann, bob])
    == ann + ["14 10:00 +1 (555) 010-0199: Hello again", "14 10:01 Gran (in bob.txt): Morning"]
}

fn spelling(person: Int, style: Int) -> Text {
  [
    "+1 (555) 010-019{person}",
    "+1 555-010-019{person}",
    "+1555010019{person}",
    "+1\u{a0}555\u{a0}010\u{2011}019{person}",
  ][style]
}

// Message n is sent at minute n.
fn line(at: Int, sender: Str) -> Text { "13 10:{at.zero_pad(2)} {sender}: m{at}" }

test "whoever is silent, and however it's spelled, each number is one person with one name" (
  seed: u64,
) {
  var rng = random.new(seed)
  people = List.filled_by(40, _ => rng.below(9))
  var spans = [(0, 13 + rng.below(5)), (10, 28 + rng.below(5)), (25, 40)]
  rng.shuffle(edit spans)
  all = spans.map(((start, end)) => {
    List.filled_by(end - start, n => line(start + n, spelling(people[start + n], rng.below(4))))
  })

  names = senders(page_from(all))
  expect names.size == people.size
  for at, name in names {
    expect [0, 1, 2, 3].any(style => name == spelling(people[at], style))
    expect name == names[people.find(people[at]) else panic("they're one of them")]

    // The first export's first spelling is the stretch's.
    (start, end) = spans[0]
    if people[start..end].find(people[at]) is some(first) {
      expect all[0][first] == line(start + first, name)
    }
  }
}

test digits_of {
  "+44 (0) 7700-900123" => "4407700900123"
  "44 7700 900123"      => none
  "+44 7700 Dad"        => none
  "+44 7700.900123"     => none
  "++44"                => none
  "+ (-)"               => none
}

// Each of these sends one message, from minute `start` on.
fn from(start: Int, names: [Str]) -> List<Text> {
  List.filled_by(names.size, n => line(start + n, names[n]))
}

test "a number that an overlap matched with a nickname keeps it, though it's silent in the next" {
  (ann, bob) = (from(0, ["Carl", "A", "A"]), from(0, ["+1 23", "A", "A", "A", "A", "A"]))
  carl = from(3, ["A", "A", "A", "+123"])
  for all in [[ann, bob, carl], [ann, carl, bob]] {
    expect senders(page_from(all)).join(", ") == "Carl, A, A, A, A, A, Carl"
  }
}

test "a later stretch's nickname for a number gives way to the earlier stretch's spelling" {
  all = [
    from(0, ["+1 23", "A", "A", "A"]),
    from(4, ["A", "A", "A", "Carl"]),
    from(5, ["A", "A", "+123"]),
    from(1, ["A", "A", "A", "A", "A", "A"]),
  ]
  history = history_after(all.map(lines => parsed("chat.txt", export_text(lines))))
  [stretch] = history.stretches else panic("they're joined")
  expect stretch.messages().map(message => message.sender).join(", ")
    == "+1 23, A, A, A, A, A, A, +1 23"
}

test "a number that the stretch shows stays that number, though it also has a nickname there" {
  ann = from(0, ["+1 23", "Carl", "A", "A"])
  bob = from(1, ["+123", "A", "A", "+123"])
  expect senders(page_from([ann, bob])).join(", ") == "+1 23, Carl, A, A, +1 23"
}

test "two numbers in a chorus pair by their digits" {
  ann = around(["13 18:07 +1 23: yay", "13 18:07 +4 56: yay", "13 18:08 +1 23: <Media omitted>"])
  bob = around(["13 18:07 +456: yay", "13 18:07 +789: yay", "13 18:07 +123: yay"])
  expect senders(page_from([ann, bob])).filter(name => name.starts_with("+")).sorted()
    == ["+1 23", "+1 23", "+4 56", "+789"]
}

test "the same words are an overtaken message from one number, but not from two" {
  question = "13 18:20 Ann: Any news?"
  ann = around([question, "13 18:40 +1 23: Late"])
  expect joined([ann, around(["13 18:10 +123: Late", question])]) == ann
  expect joined([ann, around(["13 18:10 +456: Late", question])]).size == ann.size + 1
}
