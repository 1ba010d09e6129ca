import ./helpers/scripts { chat }

fn shifts(base: Str, incoming: Str) -> List<Int> {
  find(find_anchors(chat(base), chat(incoming), Set())).map(run => run.shift)
}

const three = "0 A a, 10 B b, 30 A c"

test "three messages with the same spacing give the shift, whoever's names are on them" {
  expect shifts(three, "300 X a, 310 Y b, 330 X c") == [-300]
  expect shifts(three, "-7 X a, 3 Y b, 23 X c") == [7]
}

test "two messages aren't enough" { expect shifts(three, "10 B b, 30 A c, 40 A d") == [] }

test "the same words with other spacing aren't a run" {
  expect shifts(three, "0 A a, 10 B b, 33 A c") == []
}

test "a minute's disagreement doesn't change the shift" {
  expect shifts(three, "61 A a, 70 B b, 90 A c") == [-60]
}

test "a shift can be as wide as the world, and no wider" {
  expect shifts(three, "1560 A a, 1570 B b, 1590 A c") == [-1560]
  expect shifts(three, "1563 A a, 1573 B b, 1593 A c") == []
}

test "repeated words, daily greetings and photos are no evidence" {
  expect shifts("0 A ok, 1 B ok, 2 A ok", "0 A ok, 1 B ok, 2 A ok") == []
  expect shifts("{three}, 1440 A a, 1450 B b, 1470 A c", "2880 A a, 2890 B b, 2910 A c") == []
  expect shifts("0 A #a, 1 B #b, 2 A #c", "0 A #a, 1 B #b, 2 A #c") == []
}

test "words that come again next week match in their own week" {
  expect shifts("{three}, 10080 A a, 10090 B b, 10110 A c", "10140 A a, 10150 B b, 10170 A c")
    == [-60]
}

test "a mention matches under another nickname" {
  expect shifts(
    "0 A a, 1 B b, 2 A hi @\u{2068}Mum\u{2069}!",
    "0 A a, 1 B b, 2 A hi @\u{2068}Jo\u{2069}!",
  ) == [0]
}

test "summer time starts a new run" {
  expect shifts("{three}, 500 A d, 510 A e, 520 A f", "{three}, 560 A d, 570 A e, 580 A f")
    == [0, -60]
}

test "of two runs that contradict each other, only a longer one is kept" {
  later = "500 A d, 510 A e, 520 A f"
  expect shifts("{three}, {later}", "{later}, 900 A a, 910 B b, 930 A c") == []
  expect shifts("{three}, {later}, 525 A g", "{later}, 525 A g, 900 A a, 910 B b, 930 A c") == [0]
  expect shifts("{three}, 35 A g, {later}", "{later}, 900 A a, 910 B b, 930 A c, 935 A g") == [-900]
}

test "a message that's out of order doesn't count toward a run" {
  expect shifts("0 A ok, 0 A a, 1 B b", "0 A a, 1 B b, 1 A ok") == []
}

test "a chance match doesn't cut a run in two" {
  expect shifts("-900 A ok, {three}", "0 A a, 5 A ok, 10 B b, 30 A c") == [0]
}
