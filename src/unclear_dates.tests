// Generated chats whose dates can often be read with either the day or the month first.
import random
import time
import ./helpers/arrivals { history_after }
import ./helpers/phones { Phone, Said, expected_line, page_of, true_chat }
import ./helpers/reading { message_lines }
import ./messages { Message }
import ./minutes { day }

// A daily chat has closer dates when it's read rightly, and a monthly one when it's read wrongly.
fn early_in_months(edit rng: random.Rng, size: Int) -> List<Said> {
  date = time.Date.of(2021, 1 + rng.below(12), 1 + rng.below(12)) else panic("it exists")
  long_pause = [day / 2, day, 31 * day][rng.below(3)]
  pauses = List.filled(1 + rng.below(12), 1) + [0, 60, long_pause]
  true_chat(edit rng, size, minutes.of(date, rng.below(day)), pauses)
}

// Each of three phones has `overlap` messages in common with the next.
fn phones_in_a_row(edit rng: random.Rng, chat: [Said], overlap: Int) -> List<Phone> {
  var phones = List<Phone>()
  for number in 0..3 {
    phones.push(Phone.random(edit rng, number, chat[24 * number..24 * (number + 1) + overlap]))
  }

  rng.shuffle(edit phones)
  phones
}

fn has_true_times(reading: [Message], chat: [Said], shift: Int) -> Bool {
  reading.all(message => {
    chat.any(
      said => said.time + shift == message.time
        and (message.text == "" or message.text == said.text())
    )
  })
}

test "whatever the overlap, a stretch never gives up the true dates" (seed: u64) {
  var rng = random.new(seed)
  chat = early_in_months(edit rng, 88)
  phones = phones_in_a_row(edit rng, chat, rng.below(17))
  for stretch in history_after(phones.map(phone => phone.export())).stretches {
    first = phones.first_where(phone => phone.export_name() == stretch.name) else panic("it's one")
    expect stretch.readings.any(reading => has_true_times(reading, chat, first.shift))
  }
}

test "the page has the true chat, or has all of it and says that its dates are unclear" (
  seed: u64,
) {
  var rng = random.new(seed)
  chat = early_in_months(edit rng, 88)
  phones = phones_in_a_row(edit rng, chat, 16)
  page = page_of(phones)
  if page.contains("days and months swapped") {
    expect message_lines(page).size == chat.size
  } else {
    expect message_lines(page) == chat.map(said => expected_line(said, phones))
  }
}

test "an export of the whole chat, with a clear date, settles all the others" (seed: u64) {
  var rng = random.new(seed), chat = early_in_months(edit rng, 88)
  var phones = phones_in_a_row(edit rng, chat, 16)
  while minutes.date(chat[chat.size - 1].time).day != 20 {
    chat.push(Said { id: chat.size, time: chat[chat.size - 1].time + day, person: 0, sort: :news })
  }

  phones.insert(rng.below(4), Phone.random(edit rng, 3, chat))
  page = page_of(phones)
  expect message_lines(page) == chat.map(said => expected_line(said, phones))
  expect not page.contains("days and months swapped")
}
