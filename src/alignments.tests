import ./helpers/scripts { chat }

// Shows each incoming message's partner, or a dash if it's new.
fn partners(base: Str, incoming: Str) -> Text {
  (base_messages, incoming_messages) = (chat(base), chat(incoming))
  alignment = align(base_messages, incoming_messages) else return "not aligned"
  alignment.pairing.base_of.map(partner => if partner is some(b) { "{b}" } else { "-" }).join(" ")
}

const three = "0 A a, 10 B b, 30 A c"

test "too little overlap isn't aligned" {
  expect partners(three, "10 B b, 30 A c, 40 A d") == "not aligned"
}

test "repeated messages pair one to one, from where they touch the run" {
  expect partners("{three}, 31 A ok", "{three}, 31 A ok, 31 A ok") == "0 1 2 3 -"
  expect partners("-1 A #, -1 A #, -1 A #, {three}", "-1 A #c.jpg, {three}") == "2 3 4 5"
}

test "the same words at another time, or from another person, are new" {
  expect partners("{three}, 31 A ok", "{three}, 40 A ok") == "0 1 2 -"
  expect partners("{three}, 31 A ok", "{three}, 31 B ok") == "0 1 2 -"
  expect partners("{three}, 31 A d, 32 B e", "{three}, 31 B d, 32 B e") == "0 1 2 - 4"
}

test "messages pair across a deletion" {
  expect partners("{three}, 31 B oops, 32 A ok, 33 A ok", "{three}, 32 A ok, 33 A ok")
    == "0 1 2 4 5"
}

test "a chorus in another order pairs by sender" {
  expect partners("{three}, 31 A yay, 31 Gran yay", "{three}, 31 Jo yay, 31 A yay") == "0 1 2 4 3"
}

test "a delayed message pairs by its neighbors" {
  expect partners("{three}, 50 B late, 51 A d", "{three}, 35 B late, 51 A d") == "0 1 2 3 4"
}

test "new messages take the shift of the nearest pair, across summer time" {
  (base, incoming) = (chat("{three}, 900 B d"), chat("-5 B y, {three}, 35 B z, 960 B d, 970 A e"))
  expect align(base, incoming)?.shifts == [0, 0, 0, 0, 0, -60, -60]
}

test "a run amid disagreement is a coincidence" {
  monday = "{three}, 40 A d, 50 B e, 60 A f, 70 A g"
  tuesday = "1440 A a, 1450 B b, 1470 A c, 1480 A p, 1490 B q, 1500 A r, 1510 A s"
  expect partners(monday, tuesday) == "not aligned"
}

test "someone who only sent a photo is recognized" {
  (base, incoming) = (chat("{three}, 31 Gran #"), chat("{three}, 31 Jo #a.jpg"))
  expect align(base, incoming)?.nicknames.differences() == [("Jo", "Gran")]
}

test "a message from before the overlap isn't taken for one from after it" {
  quick = "0 A a, 0 B b, 1 A c"
  expect partners("0 A ok, 0 A #, {quick}", "{quick}, 1 A ok, 1 A #") == "2 3 4 - -"
  expect partners("{quick}, 1 A ok, 1 A #", "0 A ok, 0 A #, {quick}") == "- - 0 1 2"
  expect partners("-20 A ok, {three}", "{three}, 40 A ok") == "1 2 3 -"
}

test "a lookalike an hour away doesn't pass for summer time" {
  expect partners("{three}, 31 A #", "{three}, 35 B d, 91 A #, 95 B e") == "0 1 2 - - -"
  expect partners("-1 A #, {three}", "-61 A #, -5 B z, {three}") == "- - 1 2 3"
}

test "summer time can come and go between two pairs in a week, but not in an evening" {
  expect partners("{three}, 31 A #, 35 B no, 10000 B d", "{three}, 91 A #, 10000 B d")
    == "0 1 2 3 5"
  expect partners("{three}, 31 A #, 35 B no, 100 B d", "{three}, 91 A #, 100 B d") == "0 1 2 - 5"
}

test "summer time can begin among the overlap's last lookalikes, or after a deletion" {
  expect partners("{three}, 31 A #, 40 B #", "{three}, 91 A #, 100 B #") == "0 1 2 3 4"
  expect partners("-9 A #, -1 B #, {three}", "-69 A #, -61 B #, {three}") == "0 1 2 3 4"
  expect partners("{three}, 31 B oops, 40 A d", "{three}, 100 A d") == "0 1 2 4"
}

test "where an export begins amid lookalikes, they pair from the overlap outward" {
  expect partners("-3 A #, -2 A #, {three}", "-2 A #, -1 B oops, {three}") == "1 - 2 3 4"
  expect partners("-2 A #, {three}", "-3 A #, -2 A #, -1 B oops, {three}") == "- 0 - 1 2 3"
}

test "a lookalike in its own place is preferred to one out of order" {
  expect partners(
    "0 A a, 0 B oops, 1 A ok, 1 B no, 10 B b, 30 A c",
    "0 A ok, 0 A a, 1 A ok, 10 B b, 30 A c",
  ) == "- 0 2 4 5"
}

test "if one of two photos was deleted, the other pairs by its exact time or caption" {
  expect partners("{three}, 31 A # sea, 31 A #, 40 B d", "{three}, 31 A #, 40 B d") == "0 1 2 4 5"
  expect partners("{three}, 31 A #, 32 A #, 40 B d", "{three}, 32 A #, 40 B d") == "0 1 2 4 5"
}

test "two delayed messages in a row pair by their neighbors" {
  expect partners(
    "{three}, 50 B late, 50 B later, 51 A d",
    "{three}, 35 B late, 36 B later, 51 A d",
  ) == "0 1 2 3 4 5"
}

test "delayed messages at the end of an overlap don't move the rest of the export" {
  base = chat("{three}, 110 B p, 110 B q, 110 B r")
  incoming = chat("{three}, 35 B p, 36 B q, 36 B r, 120 A d")
  expect align(base, incoming)?.shifts.last() == 0
}

test "the messages after a delayed run pair at the clock's own shift" {
  expect partners(
    "{three}, 110 B p, 110 B q, 110 B r, 120 A d",
    "{three}, 35 B p, 36 B q, 36 B r, 120 A d",
  ) == "0 1 2 3 4 5 6"
}

test "pasted lines at the end of an overlap pair, though they're on neither phone's clock" {
  pasted = "-9000 P p, -8998 A q, -8990 P r"
  (base, incoming) = ("{three}, {pasted}", "300 A a, 310 B b, 330 A c, {pasted}, 340 B d")
  expect partners(base, incoming) == "0 1 2 3 4 5 -"
  (base_messages, incoming_messages) = (chat(base), chat(incoming))
  expect align(base_messages, incoming_messages)?.shifts.last() == -300
}

test "a message between matching neighbors may be three weeks late, and no more" {
  sent = "{three}, 40 B #, 50000 A d"
  last_minute = 40 + 21 * 24 * 60
  expect partners("{three}, {last_minute} B #, 50000 A d", sent) == "0 1 2 3 4"
  expect partners("{three}, {last_minute + 1} B #, 50000 A d", sent) == "0 1 2 - 4"
}

test "a run is taken for a delay until it has lasted a day" {
  clock = "{three}, 3000 A d"
  for (span, shift) in [(24 * 60 - 1, 0), (24 * 60, 300)] {
    base = chat("{clock}, 4300 B p, 4310 B q, {4300 + span} B r")
    incoming = chat("{clock}, 4000 B p, 4010 B q, {4000 + span} B r, 9000 A e")
    expect align(base, incoming)?.shifts.last() == shift
  }
}

const last = "900 A y, 910 B z"

test "the same words aren't an overtaken message if they're from two people" {
  expect partners("{three}, 50 A d, 60 B hi, {last}", "{three}, 40 A hi, 50 A d, {last}")
    == "0 1 2 - 3 5 6"

  // Only their photos show who these two are.
  photos = "{three}, 31 C #, 35 D #"
  expect partners("{photos}, 50 A d, 60 C hi, {last}", "{photos}, 40 D hi, 50 A d, {last}")
    == "0 1 2 3 4 - 5 7 8"
}

test "both copies of an overtaken message have to be in the period that both lists cover" {
  (early, late) = ("{three}, 40 B hi, 50 A d", "{three}, 50 A d, 70 B hi")
  expect partners(late, "{early}, 70 A e") == "0 1 2 4 3 -"
  expect partners(late, "{early}, 69 A e") == "0 1 2 - 3 -"
  expect partners("{early}, 70 A e", late) == "0 1 2 4 3"
  expect partners("{early}, 69 A e", late) == "0 1 2 4 -"

  (before, during) = ("-9 B hi, {three}, 50 A d", "{three}, 40 B hi, 50 A d")
  expect partners(before, "-9 A e, {during}") == "- 1 2 3 0 4"
  expect partners(before, "-8 A e, {during}") == "- 1 2 3 - 4"
  expect partners("-8 A e, {during}", before) == "- 1 2 3 5"
}

test "photos, and words that either list repeats, aren't taken to have been overtaken" {
  expect partners("{three}, 50 A d, 70 B #, {last}", "{three}, 40 B #, 50 A d, {last}")
    == "0 1 2 - 3 5 6"
  (once, twice) =
    ("{three}, 50 A d, 70 B hi, {last}", "{three}, 40 B hi, 50 A d, {last}, 3000 B hi")
  expect partners(once, twice) == "0 1 2 - 3 5 6 -"
  expect partners(twice, once) == "0 1 2 4 - 5 6"
}

test "overtaken messages don't make up for an overlap that mostly differs" {
  base = "{three}, 100 A p, 200 A q, 300 A r, 400 A s, 500 A t"
  expect partners(base, "{three}, 110 A s, 210 A r, 330 A q, 410 A p, 500 A u") == "not aligned"
}

test "an overtaken message doesn't pass its delay on to new messages" {
  base = chat("{three}, 50 A d, 70 B hi, 200 A e")
  incoming = chat("{three}, 40 B hi, 41 B new, 50 A d, 90 A newer")
  alignment = align(base, incoming) else panic("they overlap")
  expect alignment.overtaken.keys() == [3] and alignment.shifts.all(shift => shift == 0)
}

test "an overtaken message shows who a stranger is, but doesn't give them a known name" {
  incoming = chat("{three}, 40 Jo hi, 50 A d, {last}")
  for (sender, name) in [("Gran", "Gran"), ("B", "Jo")] {
    base = chat("{three}, 50 A d, 70 {sender} hi, {last}")
    alignment = align(base, incoming) else panic("they overlap")
    expect alignment.overtaken.has(3) and alignment.nicknames.in_base("Jo", "b.txt") == name
  }
}
