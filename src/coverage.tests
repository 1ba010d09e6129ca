import ./helpers/scripts { chat }

fn gaps(spans: [(Int, Int)]) -> List<Period?> {
  periods = spans.map(((start, end)) => Period { start, end })
  List.filled_by(periods.size, at => gap_before(periods, at))
}

test "the time between two periods is a gap, in whichever order they're listed" {
  expect gaps([(0, 10), (50, 60)]) == [none, Period { start: 10, end: 50 }]
  expect gaps([(50, 60), (0, 10)]) == [Period { start: 10, end: 50 }, none]
}

test "a long period covers the time between two short ones" {
  expect gaps([(0, 100), (10, 20), (50, 60), (100, 110)]).all(gap => gap is none)
}

test "a notice doesn't extend an export's period" {
  expect period_of(chat("0 - Ann created the group, 500 A a, 510 B b"))
    == Period { start: 500, end: 510 }
}

test "a line with a date far in the past or the future doesn't move an export's period" {
  stray = each("-9000 P x", "505 P x", "900000 P x")
  expect period_of(chat("500 A a, 510 B b, {stray}, 520 A c, 530 B d"))
    == Period { start: 500, end: 530 }
}
