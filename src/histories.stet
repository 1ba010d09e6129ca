// The history: the exports so far, joined wherever they overlap enough.
import ./albums
import ./alignments { Alignment }
import ./casts { Cast }
import ./evidence
import ./exports { Export, Readings }
import ./keeping { keeps_itself, keeps_through }
import ./messages { Message, Messages }
import ./minutes
import ./phone_numbers { Owner }
import ./splicing

// Each export that only overlaps on a day such as 3/3 could double a stretch's readings.
const max_readings = 8

pub type History { pub readonly stretches: List<Stretch> = [], export_count: Int = 0 }
  claim every stretch in @stretches { stretch.arrival < @export_count }
  // Once the history has all of an export's messages, it always does.
  claim every method {
    every readings: Readings {
      if (old self).has_all_of(readings) { @has_all_of(readings) }
    }
  }

// Exports that are on one clock. It's the clock of the first of them to arrive, whose name and
// place in the order of arrival the stretch has.
pub data Stretch {
  name: Text,
  arrival: Int,
  readings: Readings,
  numbers: List<Owner>,
  casts: List<Cast>,
  joins: List<Join> = [],
}

// How an export was joined to an earlier one.
pub data Join {
  export: Text,
  onto: Text,
  shared: Size,
  added: Int,
  shifts: List<Int>,
  nicknames: List<(Text, Text)>,
}

pub fn History.new() -> History { History {} }

pub fn Stretch.messages(self) -> [Message] { @readings[0] }

pub spec fn History.has_all_of(self, readings: [Messages]) -> Bool {
  any stretch in @stretches { stretch.has_all_of(readings) }
}

// However the stretch is read, it has each message of one of these readings.
pub spec fn Stretch.has_all_of(self, readings: [Messages]) -> Bool {
  every own in @readings {
    any reading in readings { keeping.has_all_of(own, reading) }
  }
}

// It also has the earlier stretch's name, and its messages' order, times and senders.
spec fn Stretch.extends(self, earlier: Stretch) -> Bool {
  @name == earlier.name and @arrival == earlier.arrival and every own in @readings {
    any reading in earlier.readings { keeping.extends(own, reading) }
  }
}

spec fn may_join(older: [Messages], newer: [Messages]) -> Bool {
  any base in older {
    any incoming in newer { evidence.overlap(base, incoming) }
  }
}

// An export that overlaps several stretches makes them one. Returns the joins that it led to.
pub fn History.add(edit self, take export: Export) -> List<Join> {
  // An export that isn't joined is kept just as it was read, and changes no other stretch.
  claim if result.is_empty() {
    @stretches.size == old @stretches.size + 1
      and @stretches[..@stretches.size - 1] == old @stretches
      and @stretches[@stretches.size - 1].readings == old export.readings
  }

  // The last stretch has all of the export, and all of each stretch that isn't left as it was.
  claim @stretches.last() is some(last)
    and last.has_all_of(old export.readings)
    and every earlier in old @stretches {
      @stretches.has(earlier) or last.has_all_of(earlier.readings)
    }

  // It's only joined if it shares a run of three distinctive messages with a stretch.
  claim result.is_empty()
    or any earlier in old @stretches { may_join(earlier.readings, old export.readings) }

  // Each join makes two stretches one.
  claim @stretches.size == old @stretches.size + 1 - result.size

  // The stretch that came first keeps its clock and its names.
  claim if not result.is_empty() {
    @stretches.last() is some(last)
      and (any earlier in old @stretches { last.extends(earlier) })
      and every earlier in old @stretches {
        @stretches.has(earlier) or last.arrival <= earlier.arrival
      }
  }

  var stretch = Stretch {
    name: export.name,
    arrival: @export_count,
    numbers: phone_numbers.owners_in(export.readings[0]),
    casts: [Cast.of(export.readings[0])],
    readings: take export.readings,
  }

  @export_count += 1
  var joins = List<Join>()
  proof stretch_keeps_itself(stretch)
  while @find_overlap(stretch) is some((at, joined)) {
    // The growing stretch has all of the export, and of each stretch that has been removed.
    invariant stretch.has_all_of(old export.readings) and every earlier in old @stretches {
      @stretches.has(earlier) or stretch.has_all_of(earlier.readings)
    }

    invariant every other in @stretches { (old @stretches).has(other) }

    invariant if joins.is_empty() {
      @stretches == old @stretches
        and stretch.readings == old export.readings
        and stretch.arrival == old @export_count
    } else {
      any earlier in old @stretches { stretch.extends(earlier) }
    }

    proof stretch_keeps_through(joined, stretch, old export.readings)
    prove every earlier in old @stretches {
      (if stretch.has_all_of(earlier.readings) { joined.has_all_of(earlier.readings) })
        and if joined.extends(stretch) and stretch.extends(earlier) { joined.extends(earlier) }
    } by {
      stretch_extends_through(joined, stretch, earlier)
    }

    joins.push(joined.joins[joined.joins.size - 1])
    @stretches.remove(at)
    stretch = joined
  }

  @stretches.push(stretch)
  joins
}

fn History.find_overlap(self, stretch: Stretch) -> (Size, Stretch)? {
  claim if result is some((at, joined)) {
    @stretches.get(at) is some(other)
      and joined.has_all_of(other.readings)
      and joined.has_all_of(stretch.readings)
      and if other.arrival < stretch.arrival {
        joined.extends(other) and may_join(other.readings, stretch.readings)
      } else {
        joined.extends(stretch) and may_join(stretch.readings, other.readings)
      }
  }

  for at, other in @stretches {
    joined = if other.arrival < stretch.arrival {
      join(other, stretch)
    } else {
      join(stretch, other)
    }

    if joined is some(found) { return (at, found) }
  }

  none
}

// Only the readings that line up the most messages are kept, so an export with clear dates settles
// those of another. A wrong reading can share some too, since 3/3 is the same day either way.
fn join(older: Stretch, newer: Stretch) -> Stretch? {
  claim if result is some(joined) {
    joined.extends(older)
      and joined.has_all_of(older.readings)
      and joined.has_all_of(newer.readings)
  }

  claim result is none or may_join(older.readings, newer.readings)

  // So a splice's claims about the newer stretch's times and senders hold here too.
  claim if result is some(joined) {
    every own in joined.readings {
      is_splice(own, older, newer, older.doubtful_wordings().union(newer.doubtful_wordings()))
    }
  }

  doubtful = older.doubtful_wordings().union(newer.doubtful_wordings())
  by_number = phone_numbers.in_common(older.numbers, newer.numbers)
  var readings = List<Messages>(), numbers = List<Owner>(), casts = List<Cast>()
  var best: Join? = none, most = 0
  for base in older.readings {
    for incoming in newer.readings {
      invariant every own in readings { is_splice(own, older, newer, doubtful) }
      invariant every own in readings {
        (any reading in older.readings {
          keeping.extends(own, reading) and keeping.has_all_of(own, reading)
        }) and any reading in newer.readings { keeping.has_all_of(own, reading) }
      }

      first_try = alignments.align(base, incoming, doubtful, by_number, older.casts) else continue
      is_in_order = first_try.swaps.is_empty()
      reordered = if is_in_order { [] } else { albums.swapped(base, first_try.swaps) }
      alignment = if is_in_order {
        first_try
      } else {
        alignments.align(reordered, incoming, doubtful, by_number, older.casts) else first_try
      }

      lined_up = alignment.lined_up()
      if lined_up > most {
        most = lined_up
        best = summarize(alignment, newer.name, older.name)
        numbers = joined_numbers(alignment, older, newer)
        casts = joined_casts(alignment, older, newer)
        readings.clear()
      }

      if lined_up == most and readings.size < max_readings {
        spliced = splicing.splice(alignment, newer.name)
        proof keeps_through(spliced, reordered, base)

        // allow(slow-guard): The check stops at the first message that isn't a notice.
        readings.push_unique(spliced)
      }
    }
  }

  joins = older.joins + newer.joins + [try best]
  Stretch {
    name: older.name,
    arrival: older.arrival,
    readings: try Readings.of(readings),
    numbers,
    casts,
    joins,
  }
}

fn joined_numbers(alignment: Alignment, older: Stretch, newer: Stretch) -> List<Owner> {
  renamed = newer.numbers.map(owner => Owner {
    ..owner,
    name: alignment.nicknames.in_base(owner.name, newer.name),
  })

  phone_numbers.first_of_each(older.numbers + renamed)
}

fn joined_casts(alignment: Alignment, older: Stretch, newer: Stretch) -> List<Cast> {
  var casts = copy older.casts
  for cast in newer.casts {
    casts.push_unique(cast.renamed(name => alignment.nicknames.all_in_base(name, newer.name)))
  }

  casts
}

spec fn is_splice(own: [Message], older: Stretch, newer: Stretch, doubtful: Set<Text>) -> Bool {
  by_number = phone_numbers.in_common(older.numbers, newer.numbers)
  any base in older.readings {
    any incoming in newer.readings {
      alignments.align(base, incoming, doubtful, by_number, older.casts) is some(first_try)
        and (own == splicing.splice(first_try, newer.name)
          or (alignments.align(
            albums.swapped(base, first_try.swaps),
            incoming,
            doubtful,
            by_number,
            older.casts,
          ) is some(alignment) and own == splicing.splice(alignment, newer.name)))
    }
  }
}

// A wrong reading can put months between one day's "ok" and the next's, so that they look
// distinctive. It would then line up where the true one doesn't, and win.
fn Stretch.doubtful_wordings(self) -> Set<Text> {
  if @readings.size == 1 { return Set() }
  var uses = Map<Text, Int>()
  for message in @messages() {
    if message.kind is :words { uses.increment(message.wording()) }
  }

  Set.of(uses.filter((_, count) => count > 1).keys())
}

fn summarize(alignment: Alignment, export: Str, onto: Str) -> Join {
  shared = alignment.pairing.size()
  Join {
    export,
    onto,
    shared,
    added: alignment.pairing.incoming.size - shared,
    shifts: Set.of(alignment.shifts).keys(),
    nicknames: alignment.nicknames.differences(),
  }
}

pub fn Join.description(self) -> Text {
  clock = if @shifts == [0] {
    "Their clocks agree."
  } else {
    "Its times were moved {@shifts.map(minutes.shift_text).join(" or ")}."
  }

  names = @nicknames.map(((name, in_base)) => " Its {name} is {in_base}.").join("")
  "{@export} shares {@shared.with_noun("message", "messages")} with {@onto}, and adds {@added.with_commas()}. {clock}{names}"
}

proof fn stretch_keeps_itself(stretch: Stretch) {
  claim stretch.has_all_of(stretch.readings)

  prove every own in stretch.readings { keeping.has_all_of(own, own) } by { keeps_itself(own) }
}

proof fn stretch_keeps_through(last: Stretch, middle: Stretch, first: [Messages]) {
  claim if last.has_all_of(middle.readings) and middle.has_all_of(first) { last.has_all_of(first) }

  prove every a in last.readings {
    every b in middle.readings {
      every c in first {
        if keeping.has_all_of(a, b) and keeping.has_all_of(b, c) { keeping.has_all_of(a, c) }
      }
    }
  } by {
    keeps_through(a, b, c)
  }
}

proof fn stretch_extends_through(last: Stretch, middle: Stretch, first: Stretch) {
  claim if last.extends(middle) and middle.extends(first) { last.extends(first) }

  prove every a in last.readings {
    every b in middle.readings {
      every c in first.readings {
        if keeping.extends(a, b) and keeping.extends(b, c) { keeping.extends(a, c) }
      }
    }
  } by {
    keeps_through(a, b, c)
  }
}
