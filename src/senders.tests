// Overlaps that can't settle who is who.
import random
import ./attachments { Attachment }
import ./helpers/march { lines_on, lunch, page_from }
import ./helpers/reading { senders }

test "a name that one phone has for two people is taken for neither" {
  ann = lunch("Grandpa") + ["13 18:10 Cousin John: On my way"]
  bob = lunch("John") + ["13 18:10 John: On my way", "13 19:00 John: I passed my driving test"]
  html = page_from([ann, bob])
  expect senders(html).join(", ") == "Grandpa, Grandpa, Grandpa, Cousin John, John"
  expect not html.contains("Its John is")
}

test "two names that no export tells apart may be one person" {
  early: List<Text> = ["13 10:00 Ann: Anyone up", "13 10:05 Ann: I have news"]
  wine = "I'll bring wine"
  (ann, bob) = (early + lunch("Hubby"), lunch("Hubby") + ["13 19:00 Sis: {wine}"])
  carl = ann.map(line => line.replace("Ann:", "Annie:"))
    + ["13 19:00 Annie: {wine}", "13 20:00 Annie: On the train"]
  html = page_from([ann, bob, carl])
  expect senders(html).join(", ") == "Ann, Ann, Hubby, Hubby, Hubby, Sis, Ann"
  expect html.contains("Its Annie is Ann.")
}

fn page_with_photo(all: [List<Text>]) -> Text {
  page_from(all, [Attachment { path: "IMG-1.jpg", sha256: "beard" }])
}

const left_out = "(attachment left out of the export) "

test "a photo that could be either of two people's goes to its sender's name, and shows no more" {
  lovely = "13 18:30 Hubby: Lovely"
  ann = lunch("Hubby") + ["13 18:07 Mum: <Media omitted>", "13 18:07 Dad: <Media omitted>", lovely]
  bob = lunch("Hubby")
    + ["13 18:07 Dad: IMG-1.jpg (file attached)", lovely, "13 19:00 Dad: I have shaved"]
  html = page_with_photo([ann, bob])
  expect lines_on(html)[3..] == [
    "13 18:07 Mum: {left_out}",
    "13 18:07 Dad: [beard.jpg]",
    lovely,
    "13 19:00 Dad (in bob.txt): I have shaved",
  ]
  expect not html.contains("Its Dad is")
}

const people: List<Text> = ["Jo", "Mum", "Dad", "Gran"]

// Each message's words name the person who truly sent it.
fn said(minute: Int, person: Int, names: [Text]) -> Text {
  "13 19:{minute.zero_pad(2)} {names[person]}: {people[person]} says {minute}"
}

fn is_anothers(line: Str) -> Bool {
  (sender, words) = line[9..].cut_text(": ")
  people.any(person => person == sender) and not (words else "").starts_with("{sender} says")
}

test "whichever people a phone gives one name, nobody's words are shown as another's" (seed: u64) {
  var rng = random.new(seed), order = [0, 1, 2, 3]
  rng.shuffle(edit order)

  // Everybody speaks in the overlap, which is the first twelve messages.
  chat = List.filled_by(20, at => if at < 4 { order[at] } else { rng.below(4) })
  nicknames = people.map(_ => copy ["John", "Sam", "Mum", "Dad"][rng.below(4)])
  (ann, bob) = (
    List.filled_by(12, at => said(at, chat[at], people)),
    List.filled_by(20, at => said(at, chat[at], nicknames)),
  )

  // The export that tells them apart needn't be the first.
  before: List<List<Text>> = if rng.below(2) == 0 { [] } else { [lunch("Hubby")] }
  lines = lines_on(page_from(before + [lunch("Hubby") + ann, bob]))[3..]
  expect lines[..12] == ann and lines.size == 20 and not lines.any(line => is_anothers(line))
  for at in 12..20 {
    has_own_name = nicknames.count(name => name == nicknames[chat[at]]) == 1
    expect (lines[at] == said(at, chat[at], people)) == has_own_name
  }
}

test "whoever's photos of one minute a phone deleted, nobody's words are shown as another's" (
  seed: u64,
) {
  var rng = random.new(seed), posters = [0, 1, 2, 3], nicknames = copy people
  rng.shuffle(edit posters)
  has_same_names = rng.below(2) == 0
  if not has_same_names { rng.shuffle(edit nicknames) }
  all = List.filled_by(2 + rng.below(3), at => (7 + rng.below(3), posters[at])).sorted()
  var kept = [copy all, all.filter(_ => rng.below(2) == 0)]
  rng.shuffle(edit kept)

  lovely: List<Text> = if rng.below(2) == 0 { [] } else { ["13 18:30 Hubby: Lovely"] }
  ann = kept[0].map(((minute, person)) => "13 18:0{minute} {people[person]}: <Media omitted>")
  bob = kept[1].map(((minute, person)) => {
    "13 18:0{minute} {nicknames[person]}: {people[person]}.jpg (file attached)"
  })

  later = List.filled_by(4, person => said(person, person, nicknames))
  lines =
    lines_on(page_from([lunch("Hubby") + ann + lovely, lunch("Hubby") + bob + lovely + later]))

  // A name that the first export doesn't have is the second's, and so stands for nobody in the
  // first.
  for line in lines.last_items(4) {
    expect not is_anothers(line)
      or not ann.any(other => other[9..].cut(':').0 == line[9..].cut(':').0)
  }

  if has_same_names {
    expect lines.size == 3 + all.size + lovely.size + 4
    for (_, person) in kept[1] {
      name = people[person]
      expect lines.any(line => line.ends_with(" {name}: (waiting for {name}.jpg) "))
    }
  }
}

test "a name for two people is told from the same name in the history" {
  ann = lunch("Grandpa") + ["13 18:10 John: On my way"]
  bob = lunch("John") + ["13 18:10 John: On my way", "13 19:00 John: I passed my driving test"]
  expect senders(page_from([ann, bob])).join(", ")
    == "Grandpa, Grandpa, Grandpa, John, John (in bob.txt)"
}

test "a stretch whose first phone has one name for two people keeps it for both" {
  ann = lunch("John") + ["13 18:10 John: On my way"]
  bob = lunch("Grandpa") + ["13 18:10 Cousin: On my way", "13 19:00 Cousin: Here I am"]
  expect senders(page_from([ann, bob])).join(", ") == "John, John, John, John, John"
}

test "such a photo doesn't go to a namesake who is known to be somebody else" {
  // Bob's phone has the two names the other way round, as either their words or their "ok"s show.
  hellos = each(["Hello", "Hi there"], ["ok", "ok"])
  ann = lunch("Hubby") + [
    "13 18:10 Mum: {hellos[0]}",
    "13 18:20 Dad: {hellos[1]}",
    "13 18:30 Dad: <Media omitted>",
    "13 18:30 Mum: <Media omitted>",
  ]
  bob = lunch("Hubby") + [
    "13 18:10 Dad: {hellos[0]}",
    "13 18:20 Mum: {hellos[1]}",
    "13 18:30 Dad: IMG-1.jpg (file attached)",
  ]
  expect lines_on(page_with_photo([ann, bob]))[5..]
    == ["13 18:30 Dad: {left_out}", "13 18:30 Mum: [beard.jpg]"]
}

test "a photo still shows who its sender is, if the other person's is too far away" {
  bob = lunch("Hubby") + ["13 18:10 Pa: <Media omitted>", "13 19:00 Pa: I have shaved"]
  for (minute, sender) in [("08", "Pa"), ("07", "Dad")] {
    ann = lunch("Hubby") + ["13 18:{minute} Mum: <Media omitted>", "13 18:10 Dad: <Media omitted>"]
    expect lines_on(page_from([ann, bob])).last() == "13 19:00 {sender}: I have shaved"
  }
}
