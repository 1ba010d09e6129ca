// Makes up a true chat, and phones that export parts of it as text. A test can then compare the
// page with the truth.
import random
import ../attachments { Attachment }
import ../exports { Export }
import ../minutes { Minute, clock_text, date_text }
import ./arrivals { page_after, parsed }

// Every fourth message is news, which is distinctive, and each person has some in any twelve in a
// row. A remark is distinctive too, and the others look alike.
pub type Sort = news | remark | ok | photo | captioned_photo

// The id is the message's position in the true chat, which no export shows.
pub data Said { id: Size, time: Minute, person: Int, sort: Sort }

pub fn true_chat(edit rng: random.Rng, size: Int, start: Minute, pauses: [Int]) -> List<Said> {
  var chat = List<Said>(), time = start
  for id in 0..size {
    time += pauses[rng.below(pauses.size)]
    sort = [Sort.remark, :ok, :ok, :photo, :photo, :captioned_photo][rng.below(6)]
    chat.push(
      if id % 4 == 0 {
        Said { id, time, person: id % 3, sort: :news }
      } else {
        Said { id, time, person: rng.below(3), sort }
      }
    )
  }

  chat
}

pub fn Said.is_photo(self) -> Bool { @sort is :photo | :captioned_photo }

pub fn Said.text(self) -> Text {
  match @sort {
    :news | :remark | :captioned_photo => "{@sort.name} {@id}"
    :ok => "ok"
    :photo => ""
  }
}

pub data Phone { number: Int, shift: Int, is_month_first: Bool, has_media: Bool, saw: List<Said> }

pub fn Phone.random(edit rng: random.Rng, number: Int, take saw: List<Said>) -> Phone {
  shift = rng.below(1500) - 750
  Phone { number, shift, is_month_first: rng.below(2) == 0, has_media: rng.below(3) > 0, saw }
}

// Every phone has the same nicknames, for different people.
fn Phone.nickname(self, said: Said) -> Str { ["Ann", "Bob", "Mum"][(said.person + @number) % 3] }

// Every phone numbers its photos from 0, so they all use the same names too.
fn Phone.file_name(self, photo: Said) -> Text {
  "IMG-{@saw.count(other => other.is_photo() and other.id < photo.id)}.jpg"
}

pub fn Phone.export_name(self) -> Text { "{@number}/chat.txt" }

fn Phone.export_text(self) -> Text { @saw.map(said => @export_line(said)).join("") }

fn Phone.export_line(self, said: Said) -> Text {
  date = minutes.date(said.time + @shift)
  (first, second) = if @is_month_first { (date.month, date.day) } else { (date.day, date.month) }
  body = match (said.is_photo(), @has_media) {
    (false, _) => said.text()
    (true, true) => "{@file_name(said)} (file attached)\n{said.text()}"
    (true, false) => "<Media omitted>"
  }

  "{first}/{second}/{date.year}, {clock_text(said.time + @shift)} - {@nickname(said)}: {body}\n"
}

// A photo's id stands for its hash, so the page shows which photo it has.
fn Phone.photos(self) -> List<Attachment> {
  @saw
    .filter(said => said.is_photo() and @has_media)
    .map(photo => Attachment { path: "{@number}/{@file_name(photo)}", sha256: "{photo.id}" })
}

pub fn Phone.export(self) -> Export { parsed(@export_name(), @export_text()) }

// Their exports arrive in this order.
pub fn page_of(phones: [Phone]) -> Text {
  page_after(phones.map(phone => phone.export()), phones.flat_map(phone => phone.photos()))
}

// How a message should look on a page that has the first phone's clock and names.
pub fn expected_line(said: Said, phones: [Phone]) -> Text {
  (time, name) = (said.time + phones[0].shift, phones[0].nickname(said))
  body = if not said.is_photo() {
    said.text()
  } else if phones.any(phone => phone.has_media and phone.saw.has(said)) {
    "[{said.id}.jpg]{said.text()}"
  } else {
    "(attachment left out of the export) "
  }

  "{date_text(time)} {clock_text(time)} {name} {body}"
}
