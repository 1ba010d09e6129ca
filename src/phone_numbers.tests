import random
import ./march { joined, opening }

test "a number that's silent in the overlap is one person, and a silent Gran isn't" {
  ann = ["12 10:00 +1 (555) 010-0199: Hello all", "12 10:01 Gran: Hello dear"] + opening
  bob = opening + [
    "14 10:00 {each("+1 555-010-0199", "+1 (555) 010-0199")}: Hello again",
    "14 10:01 Gran: Morning",
  ]
  expect joined([ann, bob])
    == ann + ["14 10:00 +1 (555) 010-0199: Hello again", "14 10:01 Gran (in bob.txt): Morning"]
}

fn spelling(person: Int, style: Int) -> Text {
  [
    "+1 (555) 010-019{person}",
    "+1 555-010-019{person}",
    "+1555010019{person}",
    "+1\u{a0}555\u{a0}010\u{2011}019{person}",
  ][style]
}

// Message n is sent at minute n.
fn line(at: Int, sender: Str) -> Text { "13 10:{at.zero_pad(2)} {sender}: m{at}" }

fn sender_of(shown: Str) -> Text { shown[9..].cut(':').0 }

test "whoever is silent, and however it's spelled, each number is one person with one name" (
  seed: u64,
) {
  var rng = random.new(seed)
  people = List.filled_by(40, _ => rng.below(9))
  var spans = [(0, 13 + rng.below(5)), (10, 28 + rng.below(5)), (25, 40)]
  rng.shuffle(edit spans)
  all = spans.map(((start, end)) => {
    List.filled_by(end - start, n => line(start + n, spelling(people[start + n], rng.below(4))))
  })

  names = joined(all).map(shown => sender_of(shown))
  expect names.size == people.size
  for at, name in names {
    expect [0, 1, 2, 3].any(style => name == spelling(people[at], style))
    expect name == names[people.find(people[at]) else panic("they're one of them")]

    // The first export's first spelling is the stretch's.
    (start, end) = spans[0]
    if people[start..end].find(people[at]) is some(first) {
      expect name == sender_of(all[0][first])
    }
  }
}
