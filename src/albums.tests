// Albums from which a phone deleted something.
import random
import server/scenarios { write_file }
import ./attachments { Attachment }
import ./helpers/arrivals { page_after, parsed }
import ./helpers/machine { run_once, save_and_run, shown, with_drop_folder }
import ./helpers/march { closing, export_text, lines_on, lunch, opening }
import ./helpers/zip_writer { file, zip_of }

// What a phone exports: its lines after the opening ones, and each file's name and contents.
data Dropping { owner: Text, lines: List<Text>, files: List<(Text, Text)> }

fn Dropping.text(self) -> Text { export_text(opening + @lines) }

fn Dropping.save_zip(self) {
  files = [file("chat.txt", @text())] + @files.map(((name, contents)) => file(name, contents))
  save_and_run("{@owner}.zip", zip_of(files))
}

fn with_photos(owner: Str, numbers: [Int]) -> Dropping {
  Dropping {
    owner,
    lines: numbers.map(number => "13 18:10 Ann: {owner}{number}.jpg (file attached)"),
    files: numbers.map(number => ("{owner}{number}.jpg", "photo {number}")),
  }
}

test "an album is whole, whichever photo one phone deleted and whichever export comes first"
    with scenarios {
  with_drop_folder(() => {
    var arrivals = [with_photos("A", each([2, 3], [1, 3], [1, 2])), with_photos("B", [1, 2, 3])]
    if each(false, true) { arrivals.reverse() }
    if each(true, false) {
      for phone in arrivals { phone.save_zip() }
    } else {
      for phone in arrivals { save_and_run("{phone.owner}/chat.txt", phone.text()) }

      for phone in arrivals {
        for (name, contents) in phone.files { write_file("drop/{phone.owner}/{name}", contents) }
        run_once()
      }
    }

    expect shown() == opening + [1, 2, 3].map(number => "13 18:10 Ann: [photo {number}]")
  })
}

test "a deleted photo keeps its caption, and the voice note after it is there once" with scenarios {
  with_drop_folder(() => {
    Dropping {
      owner: "ann",
      lines: ["13 18:10 Ann: A2.opus (file attached)"],
      files: [("A2.opus", "voice")],
    }.save_zip()

    Dropping {
      owner: "bob",
      lines: [
        "13 18:10 Ann: B1.jpg (file attached)\nThe cake",
        "13 18:10 Ann: B2.opus (file attached)",
      ],
      files: [("B1.jpg", "cake"), ("B2.opus", "voice")],
    }.save_zip()

    expect shown() == opening + ["13 18:10 Ann: [cake]The cake", "13 18:10 Ann: [voice]B2.opus"]
  })
}

test "a whole copy's order doesn't move one person's photo or caption to another" with scenarios {
  with_drop_folder(() => {
    ann = lunch("Hubby")
      + ["13 18:10 Mum: <Media omitted>", "13 18:10 Dad: <Media omitted>\nThe cake"]
    bob = lunch("Hubby")
      + ["13 18:10 Pa: B1.jpg (file attached)\nThe cake", "13 18:10 Ma: B2.jpg (file attached)"]
    write_file("drop/B1.jpg", "B1")
    write_file("drop/B2.jpg", "B2")
    save_and_run("ann.txt", export_text(ann))
    save_and_run("bob.txt", export_text(bob))
    expect shown() == lunch("Hubby") + ["13 18:10 Mum: [B2]", "13 18:10 Dad: [B1]The cake"]
  })
}

fn with_captions(owner: Str, captions: [Str]) -> Dropping {
  Dropping {
    owner,
    lines: captions.map(its => "13 18:10 Ann: {owner}{its}.jpg (file attached)\n{its}"),
    files: captions.map(its => ("{owner}{its}.jpg", its.lower_ascii())),
  }
}

test "of two whole copies of an album, the first to arrive gives the order" with scenarios {
  with_drop_folder(() => {
    var arrivals = [with_captions("ann", ["Sea", "Dog"]), with_captions("bob", ["Dog", "Sea"])]
    var album: List<Text> = ["13 18:10 Ann: [sea]Sea", "13 18:10 Ann: [dog]Dog"]
    if each(false, true) {
      arrivals.reverse()
      album.reverse()
    }

    for phone in arrivals { phone.save_zip() }
    expect shown() == opening + album
  })
}

// One message of a true chat. A photo's id stands for its hash, so the page shows which one it has.
data Sent { id: Int, minute: Int, sender: Text, is_photo: Bool, text: Text }

// Ann's album, with some of Bob's words and photos amid it.
fn true_album(edit rng: random.Rng) -> List<Sent> {
  var chat = List<Sent>(), minute = 10
  (caption_odds, interruption_odds) = (rng.below(4), rng.below(3))
  for _ in 0..2 + rng.below(5) {
    minute += [0, 0, 0, 1, 2][rng.below(5)]
    if rng.below(4) < interruption_odds {
      text = ["", "nice {chat.size}"][rng.below(2)]
      chat.push(Sent { id: chat.size, minute, sender: "Bob", is_photo: text == "", text })
    }

    text = if rng.below(3) < caption_odds { "caption {chat.size}" } else { "" }
    chat.push(Sent { id: chat.size, minute, sender: "Ann", is_photo: true, text })
  }

  chat
}

type Media = files | just_names | just_captions | nothing

// A phone may have the same name for a photo as another does, or the same name for another photo.
type Naming = own | alike | in_turn

data Phone { folder: Text, kept: List<Sent>, media: Media, naming: Naming }

fn Phone.whole(edit rng: random.Rng, chat: [Sent]) -> Phone {
  Phone { folder: "whole", kept: chat, media: :files, naming: Naming.all[rng.below(3)] }
}

fn Phone.partial(edit rng: random.Rng, chat: [Sent], folder: Str) -> Phone {
  Phone {
    folder,
    kept: chat.filter(sent => sent.sender != "Ann" or rng.below(3) > 0),
    media: [Media.files, :files, :just_names, :just_captions, :nothing][rng.below(5)],
    naming: Naming.all[rng.below(3)],
  }
}

fn Phone.file_name(self, photo: Sent) -> Text {
  match @naming {
    :own => "{@folder}{photo.id}.jpg"
    :alike => "{photo.id}.jpg"
    :in_turn => "{@kept.count(sent => sent.is_photo and sent.id < photo.id)}.jpg"
  }
}

fn Phone.line(self, sent: Sent) -> Text {
  body = match (sent.is_photo, @media) {
    (false, _) => copy sent.text
    (true, :files | :just_names) => "{@file_name(sent)} (file attached)\n{sent.text}"
    (true, :just_captions) => "{sent.text} \u{200e}image omitted"
    (true, :nothing) => "<Media omitted>"
  }

  "13 18:{sent.minute} {sent.sender}: {body}"
}

fn Phone.photos(self) -> List<Attachment> {
  @kept
    .filter(sent => sent.is_photo and @media is :files)
    .map(photo => Attachment { path: "{@folder}/{@file_name(photo)}", sha256: "{photo.id}" })
}

// The page's lines for the album. Bob speaks before it, so that everybody is known.
fn album_on_page(phones: [Phone], ending: [Text]) -> List<Text> {
  start = opening + ["13 18:07 Bob: Hello"]
  all = phones.map(phone => {
    text = export_text(start + phone.kept.map(sent => phone.line(sent)) + ending)
    parsed("{phone.folder}/chat.txt", text)
  })

  lines = lines_on(page_after(all, phones.flat_map(phone => phone.photos())))
  copy lines[start.size..lines.size - ending.size]
}

fn Sent.expected(self) -> Text {
  "13 18:{@minute} {@sender}: {if @is_photo { "[{@id}.jpg]" } else { "" }}{@text}"
}

fn any_ending(edit rng: random.Rng) -> List<Text> {
  if rng.below(2) == 0 { closing } else { [] }
}

fn without_times(lines: [Text]) -> List<Text> { lines.map(line => copy line[9..]) }

test "whatever one phone deleted from an album, the page has it as the other kept it" (seed: u64) {
  var rng = random.new(seed)
  for _ in 0..10 {
    chat = true_album(edit rng)
    var phones = [Phone.partial(edit rng, chat, "part"), Phone.whole(edit rng, chat)]
    rng.shuffle(edit phones)
    expect album_on_page(phones, any_ending(edit rng)) == chat.map(sent => sent.expected())
  }
}

test "an album is whole, though the phones disagree about its times" (seed: u64) {
  var rng = random.new(seed)
  for _ in 0..10 {
    chat = true_album(edit rng).filter(sent => sent.sender == "Ann")
    delay = 1 + rng.below(2)
    late = chat.map(sent => Sent { ..sent, minute: sent.minute + delay })
    var phones = [Phone.partial(edit rng, late, "part"), Phone.whole(edit rng, chat)]
    rng.shuffle(edit phones)
    expect without_times(album_on_page(phones, any_ending(edit rng)))
      == without_times(chat.map(sent => sent.expected()))
  }
}

test "an album that two phones pieced together takes the order of a third that kept it whole" {
  chat =
    List.filled_by(3, id => Sent { id, minute: 10, sender: "Ann", is_photo: true, text: "c{id}" })
  phones = [
    phone_with("ann", chat, [1, 2]),
    phone_with("cat", chat, [0, 2]),
    phone_with("bob", chat, [0, 1, 2]),
  ]
  expect album_on_page(phones, closing) == chat.map(sent => sent.expected())
}

fn photos_in(lines: [Text]) -> List<Text> {
  lines.filter_map(line => { copy (try line.cut('[').1).cut(']').0 })
}

// As README.md says, exports that lack parts of a longer album can merge lookalikes that are too
// far apart for the whole one to sort out. That may leave a caption or a blank over, but loses no
// photo.
test "an album is whole and in order, however many phones lacked parts of it" (seed: u64) {
  var rng = random.new(seed)
  for _ in 0..10 {
    chat = true_album(edit rng).filter(sent => sent.sender == "Ann")
    var phones = List.filled_by(2 + rng.below(2), at => Phone.partial(edit rng, chat, "part{at}"))
    phones.push(Phone.whole(edit rng, chat))
    rng.shuffle(edit phones)
    (lines, expected) =
      (album_on_page(phones, any_ending(edit rng)), chat.map(sent => sent.expected()))
    expect photos_in(lines) == photos_in(expected)
    if chat[chat.size - 1].minute - chat[0].minute <= 2 {
      expect without_times(lines) == without_times(expected)
    }
  }
}

fn phone_with(folder: Str, chat: [Sent], ids: [Int], media: Media = :files) -> Phone {
  Phone { folder, kept: ids.map(id => chat[id]), media, naming: :own }
}

fn photos_at(minutes: [Int], senders: [Str]) -> List<Sent> {
  List.filled_by(minutes.size, id => {
    Sent { id, minute: minutes[id], sender: senders[id], is_photo: true, text: "" }
  })
}

test "an album is whole, though two other phones' lookalikes were taken for a delayed photo" {
  chat = photos_at([10, 10, 13, 14], ["Ann"; 4])
  phones = [
    phone_with("ann", chat, [0, 2, 3], :nothing),
    phone_with("cat", chat, [0, 1, 2]),
    phone_with("bob", chat, [0, 1, 2, 3]),
  ]
  expect without_times(album_on_page(phones, closing))
    == without_times(chat.map(sent => sent.expected()))
}

test "an album stays whole when another phone has it late" {
  (chat, late) = (photos_at([10, 10, 10], ["Ann"; 3]), photos_at([10, 15, 15], ["Ann"; 3]))
  phones = [
    phone_with("ann", chat, [1, 2]),
    phone_with("bob", chat, [0, 1, 2]),
    phone_with("cat", late, [0, 1, 2], :nothing),
  ]
  expect album_on_page(phones, closing) == chat.map(sent => sent.expected())
}

test "an album stays in its place before one from somebody who is otherwise silent" {
  chat = photos_at([10, 10, 11, 11], ["Ann", "Ann", "Ann", "Gran"])
  partial_copy = phone_with("ann", chat, [0, 2, 3])
  expect album_on_page([partial_copy, phone_with("bob", chat, [0, 1, 2, 3])], [])
    == chat.map(sent => sent.expected())
}

test "a longer copy isn't whole if it lacks a caption, so that stays with its own photo" {
  var chat = photos_at([10, 10, 10], ["Ann"; 3])
  chat[0].text = "The cake"
  expect album_on_page([phone_with("ann", chat, [0]), phone_with("bob", chat, [1, 2])], closing)
    == [chat[0].expected(), chat[2].expected()]
}
