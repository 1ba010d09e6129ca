import random
import ./helpers/arrivals { history_after }
import ./helpers/scripts { history_of, script }

fn scripts_in(history: History) -> List<Text> {
  history.stretches.map(stretch => script(stretch.messages()))
}

fn stretches(scripts: [Str]) -> List<Text> { scripts_in(history_of(scripts)) }

const early = "0 A a, 10 B b, 30 A c"
const late = "560 X x, 570 Y y, 590 X z"

test "too little overlap leaves a separate stretch, with its own times" {
  expect stretches([early, "70 Y b, 90 X c, 99 X d"]) == [early, "70 Y b, 90 X c, 99 X d"]
}

test "an export that bridges two stretches puts them on the first one's clock" {
  bridge = "5 P a, 15 Q b, 35 P c, 200 Q m, 505 P x, 515 Q y, 535 P z"
  history = history_of([early, "{late}, 600 Y end", bridge])
  [stretch] = history.stretches else panic("they're joined")
  expect script(stretch.messages()) == "{early}, 195 B m, 500 A x, 510 B y, 530 A z, 540 B end"
  expect stretch.joins.map(join => "{join.export} {join.shared} {join.added} {join.shifts}")
    == ["2.txt 3 4 [-5]", "1.txt 3 1 [-60]"]
}

test "an export with clear dates settles earlier ones' unclear dates" {
  unclear = "40000 A a, 40010 B b, 40030 A c or {early}"
  history = history_of([unclear, unclear, "{early}, 40 A d"])
  [stretch] = history.stretches else panic("they're joined")
  expect stretch.readings.map(reading => script(reading)) == ["{early}, 40 A d"]
}

fn readings(scripts: [Str]) -> List<Text> {
  history_of(scripts).stretches
    .map(stretch => stretch.readings.map(its => script(its)).join(" or "))
}

test "the reading that shares more wins, though another lines up too" {
  (wrong, right) = ("{early}, 40000 A d", "{early}, 1500 A d")
  expect readings([right, "{wrong} or {right}"]) == [right]
  expect readings(["{wrong} or {right}", right]) == [right]
}

test "an overlap that's the same in both readings leaves the dates unclear" {
  unclear = "{early}, 1500 A d or {early}, 40000 A d"
  expect readings([early, unclear]) == [unclear]
}

test "a wrong reading can't win by making a daily greeting look distinctive" {
  unclear = "0 A hi, 1500 A hi, 2900 A hi or 0 A hi, 40000 A hi, 80000 A hi"
  expect readings([unclear, unclear]) == [unclear, unclear]
}

test "a stretch's readings don't multiply without end" {
  scripts = List.filled_by(6, n => "{early}, {100 + n} A x{n} or {early}, {40000 + 9 * n} A x{n}")
  [stretch] = history_of(scripts.map(its => its[..])).stretches else panic("they're joined")
  expect stretch.readings.size == 8
}

// A true chat with many lookalikes. Every fourth message is distinctive, and each person has one in
// any twelve in a row.
fn true_chat(edit rng: random.Rng, size: Int) -> List<Message> {
  var chat = List<Message>(), time = 0
  for at in 0..size {
    time += [0, 0, 0, 1, 2, 60, 1440][rng.below(7)]
    chat.push(
      if at % 4 == 0 {
        Message { time, sender: "{at % 3}", text: "news {at}" }
      } else if rng.below(2) == 0 {
        Message { time, sender: "{rng.below(3)}", text: "ok" }
      } else {
        Message { time, sender: "{rng.below(3)}", kind: :attachment, text: "" }
      }
    )
  }

  chat
}

fn on_phone(chat: [Message], phone: Int, shift: Int) -> Messages {
  chat.map(message => Message {
    ..message,
    time: message.time + shift,
    sender: "{message.sender}@{phone}",
  })
}

fn export_from(chat: [Message], phone: Int, shift: Int) -> Export {
  Export { name: "{phone}", readings: [on_phone(chat, phone, shift)] }
}

test "overlapping exports in any order give back the true chat" (seed: u64) {
  var rng = random.new(seed)
  chat = true_chat(edit rng, 136)
  shifts = List.filled_by(4, _ => rng.below(1500) - 750)
  var phones = [0, 1, 2, 3]
  rng.shuffle(edit phones)
  all = phones.map(phone => {
    part = chat[max(30 * phone - rng.below(30), 0)..min(30 * phone + 46 + rng.below(30), chat.size)]
    export_from(part, phone, shifts[phone])
  })

  expect scripts_in(history_after(all)) == [script(on_phone(chat, phones[0], shifts[phones[0]]))]
}

test "whatever each phone deleted, no export's messages are lost" (seed: u64) {
  var rng = random.new(seed), all = List<Export>(), parts = List<List<Message>>()
  chat = true_chat(edit rng, 60)
  for phone in 0..4 {
    start = rng.below(40)
    parts.push(
      [chat[start]]
        + chat[start + 1..start + 1 + rng.below(60 - start)].filter(_ => rng.below(5) > 0)
    )
    all.push(export_from(parts[phone], phone, rng.below(600)))
  }

  kept = history_after(all).stretches.flat_map(stretch => copy stretch.messages())
  for part in parts {
    for message in part {
      expect kept.count(other => other.text == message.text)
        >= part.count(other => other.text == message.text)
    }
  }
}

test "two phones' Mums stay two people, and an export that has both adds nothing" {
  expect stretches([
    "-20 Mum g, -10 Sarah s, {early}",
    "{early}, 40 Mum t",
    "-20 Gran g, -10 Sarah s, {early}, 40 Sarah t",
  ]) == ["-20 Mum g, -10 Sarah s, {early}, 40 Mum (in 1.txt) t"]
}

// Every phone has the same six nicknames, for different people.
fn with_shuffled_names(edit rng: random.Rng, chat: [Message]) -> Messages {
  var names = [0, 1, 2, 3, 4, 5]
  rng.shuffle(edit names)
  chat.map(message => Message {
    ..message,
    sender: "{names[message.sender.to_int() else panic("it's a number")]}",
  })
}

test "whoever is silent in the overlaps, each message is there once and no name is two people" (
  seed: u64,
) {
  var rng = random.new(seed)
  chat = List.filled_by(40, at => Message { time: 9 * at, sender: "{rng.below(6)}", text: "m{at}" })
  var spans = [(0, 13 + rng.below(5)), (10, 28 + rng.below(5)), (25, 40), (0, 40)]
  rng.shuffle(edit spans)
  all = spans.map(((start, end)) => {
    Export { name: "chat.txt", readings: [with_shuffled_names(edit rng, chat[start..end])] }
  })

  history = history_after(all)
  [stretch] = history.stretches else panic("they're joined")
  expect stretch.messages().map(message => message.text) == chat.map(message => message.text)
  var person_called = Map<Text, Text>()
  for at, message in stretch.messages() {
    expect person_called.get_or_insert(message.sender, chat[at].sender) == chat[at].sender
  }
}

test "a pasted line doesn't take the place of the message that it quotes" {
  expect stretches(["-9 A look, -5000 B old, {early}", "-5000 B old, -9 A look, {early}"])
    == ["-5000 B old, -9 A look, -5000 B old, {early}"]
}

test "a burst that one phone dates differently is there once, and moves no other message" (
  seed: u64,
) {
  var rng = random.new(seed)
  (size, before, after) = (1 + rng.below(5), 6 + rng.below(4), rng.below(3))
  chat = List.filled_by(before + size + 6, at => {
    // The burst is all in one minute.
    time = 30 * if before <= at < before + size { before } else { at }
    Message { time, sender: "{at % 2}", text: "m{at}" }
  })

  // NOTES.md takes about an hour for summer time.
  delay = if rng.below(2) == 0 { 3 + rng.below(55) } else { 63 + rng.below(600) }
  var delayed = copy chat
  for edit message in delayed[before..before + size] { message.time -= delay }

  // A burst that's too short for a run needs a shared neighbor on both sides.
  end = before + size + if size < 3 { after + 1 } else { after }
  all = [export_from(chat[..end], 0, 0), export_from(delayed, 1, rng.below(600))]
  expect scripts_in(history_after(all)) == [script(on_phone(chat, 0, 0))]
}

test "a wrong reading can't tie by passing for a delay" {
  right = "{early}, 1500 A d, 1510 B e, 90000 A f"
  wrong = "{early}, 44000 A d, 44010 B e, 90000 A f"
  expect readings(["{wrong} or {right}", right]) == [right]
}

// Its sender's phone dates a message when it was typed, and the others when it arrived.
fn as_seen_by(phone: Int, chat: [Message], delays: [Int]) -> List<Message> {
  var seen = copy chat
  for at, edit message in seen {
    if message.sender != "{phone}" { message.time += delays[at] }
  }

  seen.sorted_by(message => message.time)
}

test "whatever overtakes a delayed message, the chat is as the first phone saw it" (seed: u64) {
  var rng = random.new(seed), phones = [0, 1, 2]
  chat = List.filled_by(100, at => Message { time: 30 * at, sender: "{at % 3}", text: "m{at}" })

  // Each is under a day late, and arrives in a minute of its own before the chat ends.
  delays = List.filled_by(chat.size, at => {
    if 5 <= at < 50 and at % 5 == 0 { 30 * rng.below([3, 47][rng.below(2)]) + at / 2 } else { 0 }
  })

  // One phone may have deleted a message that was on time, which another then brings back.
  deleted_by = List.filled_by(chat.size, at => {
    if 5 <= at < 97 and delays[at] == 0 { rng.below(12) } else { -1 }
  })

  shifts = List.filled_by(3, _ => rng.below(1500) - 750)
  rng.shuffle(edit phones)
  all = phones.map(phone => {
    kept = as_seen_by(phone, chat, delays)
      .filter(message => deleted_by[message.text[1..].to_int() else panic("it's one")] != phone)
    export_from(kept, phone, shifts[phone])
  })

  first = phones[0]
  expect scripts_in(history_after(all))
    == [script(on_phone(as_seen_by(first, chat, delays), first, shifts[first]))]
}

test "a wrong reading can't win by making two months' words look like an overtaken message" {
  other = "{early}, 50 B hi, 60 A d, 3000 A e"
  (right, wrong) = ("{early}, 60 A d, 40000 B hi", "{early}, 60 A d, 1400 B hi")
  [stretch] = history_of([other, "{right} or {wrong}"]).stretches else panic("they're joined")
  expect script(stretch.messages()) == "{other}, 40000 B hi"
}

test "words that a stretch with unclear dates repeats aren't taken to have been overtaken" {
  first = "{early}, 50 B hi, 60 A d, 3000 A e"
  second = "{early}, 60 A d, 70 B hi, 3000 A e"
  expect stretches([first, "{second}, 9000 B hi"]) == ["{first}, 9000 B hi"]

  // With a second reading, on either side, the two are kept apart.
  both = "{early}, 50 B hi, 60 A d, 70 B hi, 3000 A e, 9000 B hi"
  expect stretches([first, "{second}, 9000 B hi or {second}, 90000 B hi"]) == [both]
  expect stretches(["{first}, 9000 B hi or {first}, 90000 B hi", second]) == [both]
}
