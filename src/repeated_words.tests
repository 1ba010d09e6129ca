// Words that a stretch repeats can't get it joined to another while its dates are unclear.
import server/scenarios { run_command, wait, write_file }
import ./helpers/arrivals { history_after, parsed }
import ./helpers/machine { once, page, with_drop_folder }
import ./helpers/reading { message_lines }

// With a last line on the 20th, these are monthly. Without one, they may be daily.
fn greetings(time_and_sender: Str, words: [Str]) -> Text {
  List.filled_by(3, at => "01/0{at + 1}/2021, {time_and_sender}: {words[at]}\n").join("")
}

const mornings = ["Good morning", "Good morning", "Good morning"]

fn ann(words: [Str]) -> (Text, Text) {
  ("ann.txt", greetings("08:00 - Ann", words) + "20/03/2021, 10:00 - Ann: Home again\n")
}

fn bob(words: [Str], ending: Str = "") -> (Text, Text) {
  ("bob.txt", greetings("09:00 - Bob", words) + ending)
}

fn anns_lines(words: [Str]) -> List<Text> {
  [
    "1 January 2021 08:00 Ann {words[0]}",
    "1 February 2021 08:00 Ann {words[1]}",
    "1 March 2021 08:00 Ann {words[2]}",
    "20 March 2021 10:00 Ann Home again",
  ]
}

// The files arrive in this order.
fn log_after(files: [(Text, Text)]) -> List<Text> {
  for (name, text) in files {
    write_file("drop/{name}", text)
    wait(1m)
  }

  result = run_command(once)
  expect result.exit_code == 0
  result.stderr.lines().map(line => copy line)
}

const unclear = "These dates also make sense with days and months swapped."

test "a daily greeting isn't lined up with a monthly one, whichever comes first" with scenarios {
  with_drop_folder(() => {
    var files = [ann(mornings), bob(mornings)]
    if each(false, true) { files.reverse() }
    expect log_after(files) == files.map(((name, _)) => "{name}: kept as a stretch of its own")

    [_, anns, bobs] = page().split_text("Times and names are as in ") else panic("there are two")
    expect anns.starts_with("ann.txt") and not anns.contains(unclear)
    expect message_lines(anns) == anns_lines(mornings)
    expect bobs.starts_with("bob.txt") and bobs.contains(unclear)
    expect message_lines(bobs) == [1, 2, 3].map(day => "{day} January 2021 09:00 Bob Good morning")
  })
}

test "words that are said once join an export whose dates are unclear" with scenarios {
  with_drop_folder(() => {
    words = ["One", "Two", "Three"]
    expect log_after([ann(words), bob(words)]) == [
      "ann.txt: kept as a stretch of its own",
      "bob.txt shares 3 messages with ann.txt, and adds 0. Its times were moved 1 h back. Its Bob is Ann.",
    ]
    expect message_lines(page()) == anns_lines(words)
  })
}

test "a monthly greeting joins two exports whose dates are clear" with scenarios {
  with_drop_folder(() => {
    expect log_after([ann(mornings), bob(mornings, "20/03/2021, 11:00 - Bob: Home again\n")]) == [
      "ann.txt: kept as a stretch of its own",
      "bob.txt shares 4 messages with ann.txt, and adds 0. Its times were moved 1 h back. Its Bob is Ann.",
    ]
    expect message_lines(page()) == anns_lines(mornings)
  })
}

// Both phones have each of these words on the first of a month, in 2021. Ann's may also have them a
// year earlier, and Bob's a year later.
type Shared { ann_repeats: Bool, bob_repeats: Bool }
type Overlap = List<Shared> where 3 <= it.size <= 6

fn lines_in(year: Int, time_and_sender: Str, overlap: [Shared], has: fn(Shared) -> Bool) -> Text {
  var text = ""
  for at, shared in overlap {
    if has(shared) {
      text.add("01/0{at + 1}/{year}, {time_and_sender}: Words {at}\n")
    }
  }

  text
}

test "joining takes three messages whose words no export with unclear dates repeats" (
  overlap: Overlap,
) {
  (is_ann_clear, is_bob_clear) = (each(false, true), each(false, true))
  var anns = lines_in(2020, "08:00 - Ann", overlap, shared => shared.ann_repeats)
    + lines_in(2021, "08:00 - Ann", overlap, _ => true)
  var bobs = lines_in(2021, "09:00 - Bob", overlap, _ => true)
    + lines_in(2022, "09:00 - Bob", overlap, shared => shared.bob_repeats)
  if is_ann_clear { anns.add("20/12/2021, 08:00 - Ann: Home again\n") }
  if is_bob_clear { bobs.add("20/12/2022, 09:00 - Bob: Off again\n") }

  var arrivals = [parsed("ann.txt", anns), parsed("bob.txt", bobs)]
  if each(false, true) { arrivals.reverse() }
  stretches = history_after(arrivals).stretches
  telling = overlap.count(shared => {
    (is_ann_clear or not shared.ann_repeats) and (is_bob_clear or not shared.bob_repeats)
  })

  if telling >= 3 {
    expect stretches.size == 1
  } else {
    expect stretches.map(its => copy its.readings) == arrivals.map(its => copy its.readings)
  }
}
