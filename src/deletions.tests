// Generated chats, from which each phone deleted different messages.
import random
import time
import ./helpers/phones { Phone, Said, expected_line, page_of, true_chat }
import ./helpers/reading { message_lines }
import ./minutes

const pauses: List<Int> = [0, 0, 0, 1, 2, 3, 60, 1440]

// No year has a month 13, so these dates can only be read one way.
fn clear_start() -> Int {
  minutes.of(time.Date.of(2021, 3, 14) else panic("it exists"), 0)
}

// If no export had both of these, they would be one, as README.md says. They look alike, and are
// within two minutes or may have the same neighbors. A rare "ok" may also pass for summer time.
fn are_twins(one: Said, other: Said, chat: [Said]) -> Bool {
  if one == other or one.person != other.person { return false }
  (start, end) = (min(one.time, other.time), max(one.time, other.time))
  apart = end - start
  is_near = apart <= 2 or not chat.any(said => said.sort is :news and start < said.time < end)
  if one.is_photo() { return other.is_photo() and is_near }
  one.sort is :ok and other.sort is :ok and (is_near or 58 <= apart <= 62)
}

// No export says which of two twins was deleted, so here they go together or both stay. With more
// than two phones they stay, since a third phone may have begun between them.
fn after_deletions(edit rng: random.Rng, chat: [Said], phone_count: Int) -> List<Said> {
  var gone = chat.filter(said => said.sort is not :news and rng.below(4) == 0)
  if phone_count > 2 {
    gone.retain(said => not chat.any(other => are_twins(said, other, chat)))
  }

  while chat.first_where(
    said => not gone.has(said) and gone.any(other => are_twins(said, other, chat))
  ) is some(twin) {
    gone.push(twin)
  }

  chat.filter(said => not gone.has(said))
}

// By NOTES.md, such exports aren't joined.
fn mostly_differ(one: Phone, other: Phone) -> Bool {
  shared = one.saw.count(said => other.saw.has(said))
  shared > 0 and 2 * shared <= min(count_during(one, other), count_during(other, one))
}

fn count_during(phone: Phone, other: Phone) -> Int {
  phone.saw.count(said => other.saw[0].time <= said.time <= other.saw[other.saw.size - 1].time)
}

// Two phones either don't overlap, or do for long enough that everybody has some news in both.
fn overlapping_phones(edit rng: random.Rng, chat: [Said], count: Int) -> List<Phone> {
  var phones = List<Phone>()
  while phones.size < count {
    number = phones.size
    start = 24 * (number - rng.below(2)) - rng.below(4)
    end = 24 * (number + 1 + rng.below(2)) + 16 + rng.below(4)
    saw = after_deletions(edit rng, chat, count).filter(said => start <= said.id < end)
    phone = Phone.random(edit rng, number, saw)
    if phones.any(other => mostly_differ(phone, other)) {
      phones.clear()
    } else {
      phones.push(phone)
    }
  }

  rng.shuffle(edit phones)
  phones
}

// Within one minute, only an export that has both messages can tell their order. A third export
// doesn't change the order that two have settled.
fn is_order_known(earlier: Said, later: Said, phones: [Phone]) -> Bool {
  deciders = phones.first_items(if phones.size == 2 { 2 } else { 1 })
  earlier.time < later.time
    or deciders.any(phone => phone.saw.has(earlier) and phone.saw.has(later))
}

fn check_chat(seed: u64, phone_count: Int) {
  var rng = random.new(seed)
  chat = true_chat(edit rng, 24 * phone_count + 16, clear_start(), pauses)
  phones = overlapping_phones(edit rng, chat, phone_count)
  kept = chat.filter(said => phones.any(phone => phone.saw.has(said)))
  expected = kept.map(said => expected_line(said, phones))
  shown = message_lines(page_of(phones))
  expect shown.sorted() == expected.sorted()

  // Messages that look the same on the page are taken to be in order.
  var places = List<Size>()
  for line in expected {
    for at, other in shown {
      if other == line and not places.has(at) {
        places.push(at)
        break
      }
    }
  }

  for later in 0..kept.size {
    for earlier in 0..later {
      if places[earlier] > places[later] {
        expect not is_order_known(kept[earlier], kept[later], phones)
      }
    }
  }
}

test "what any phone kept is there once, in order, with its time, sender and photo" (seed: u64) {
  check_chat(seed, each(2, 4))
}
