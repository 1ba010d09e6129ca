// The history: the exports so far, joined wherever they overlap enough.
import ./casts { Cast }
import ./exports { Export, Readings }
import ./joining { Join, join, may_join }
import ./keeping { keeps_itself, keeps_through }
import ./messages { Message, Messages }
import ./phone_numbers { Owner }

pub type History { pub readonly stretches: List<Stretch> = [], export_count: Int = 0 }
  claim every stretch in @stretches { stretch.arrival < @export_count }
  // Once the history has all of an export's messages, it always does.
  claim every method {
    every readings: Readings {
      if (old self).has_all_of(readings) { @has_all_of(readings) }
    }
  }

// Exports that are on one clock. It's the clock of the first of them to arrive, whose name and
// place in the order of arrival the stretch has.
pub data Stretch {
  name: Text,
  arrival: Int,
  readings: Readings,
  numbers: List<Owner>,
  casts: List<Cast>,
  joins: List<Join> = [],
}

pub fn History.new() -> History { History {} }

pub fn Stretch.messages(self) -> [Message] { @readings[0] }

pub spec fn History.has_all_of(self, readings: [Messages]) -> Bool {
  any stretch in @stretches { stretch.has_all_of(readings) }
}

// However the stretch is read, it has each message of one of these readings.
pub spec fn Stretch.has_all_of(self, readings: [Messages]) -> Bool {
  every own in @readings {
    any reading in readings { keeping.has_all_of(own, reading) }
  }
}

// It also has the earlier stretch's name, and its messages' order, times and senders. Each caption
// and file is still its own sender's.
pub spec fn Stretch.extends(self, earlier: Stretch) -> Bool {
  @name == earlier.name and @arrival == earlier.arrival and every own in @readings {
    any reading in earlier.readings { keeping.extends(own, reading) }
  }
}

// An export that overlaps several stretches makes them one. Returns the joins that it led to.
pub fn History.add(edit self, take export: Export) -> List<Join> {
  // An export that isn't joined is kept just as it was read, and changes no other stretch.
  claim if result.is_empty() {
    @stretches.size == old @stretches.size + 1
      and @stretches[..@stretches.size - 1] == old @stretches
      and @stretches[@stretches.size - 1].readings == old export.readings
  }

  // The last stretch has all of the export, and all of each stretch that isn't left as it was.
  claim @stretches.last() is some(last)
    and last.has_all_of(old export.readings)
    and every earlier in old @stretches {
      @stretches.has(earlier) or last.has_all_of(earlier.readings)
    }

  // It's only joined if it shares a run of three distinctive messages with a stretch.
  claim result.is_empty()
    or any earlier in old @stretches { may_join(earlier.readings, old export.readings) }

  // Each join makes two stretches one.
  claim @stretches.size == old @stretches.size + 1 - result.size

  // The stretch that came first keeps its clock and its names.
  claim if not result.is_empty() {
    @stretches.last() is some(last)
      and (any earlier in old @stretches { last.extends(earlier) })
      and every earlier in old @stretches {
        @stretches.has(earlier) or last.arrival <= earlier.arrival
      }
  }

  var stretch = Stretch {
    name: export.name,
    arrival: @export_count,
    numbers: phone_numbers.owners_in(export.readings[0]),
    casts: [Cast.of(export.readings[0])],
    readings: take export.readings,
  }

  @export_count += 1
  var joins = List<Join>()
  proof stretch_keeps_itself(stretch)
  while @find_overlap(stretch) is some((at, joined)) {
    // The growing stretch has all of the export, and of each stretch that has been removed.
    invariant stretch.has_all_of(old export.readings) and every earlier in old @stretches {
      @stretches.has(earlier) or stretch.has_all_of(earlier.readings)
    }

    invariant every other in @stretches { (old @stretches).has(other) }

    invariant if joins.is_empty() {
      @stretches == old @stretches
        and stretch.readings == old export.readings
        and stretch.arrival == old @export_count
    } else {
      any earlier in old @stretches { stretch.extends(earlier) }
    }

    proof stretch_keeps_through(joined, stretch, old export.readings)
    prove every earlier in old @stretches {
      (if stretch.has_all_of(earlier.readings) { joined.has_all_of(earlier.readings) })
        and if joined.extends(stretch) and stretch.extends(earlier) { joined.extends(earlier) }
    } by {
      stretch_extends_through(joined, stretch, earlier)
    }

    joins.push(joined.joins[joined.joins.size - 1])
    @stretches.remove(at)
    stretch = joined
  }

  @stretches.push(stretch)
  joins
}

fn History.find_overlap(self, stretch: Stretch) -> (Size, Stretch)? {
  claim if result is some((at, joined)) {
    @stretches.get(at) is some(other)
      and joined.has_all_of(other.readings)
      and joined.has_all_of(stretch.readings)
      and if other.arrival < stretch.arrival {
        joined.extends(other) and may_join(other.readings, stretch.readings)
      } else {
        joined.extends(stretch) and may_join(stretch.readings, other.readings)
      }
  }

  for at, other in @stretches {
    joined = if other.arrival < stretch.arrival {
      join(other, stretch)
    } else {
      join(stretch, other)
    }

    if joined is some(found) { return (at, found) }
  }

  none
}

proof fn stretch_keeps_itself(stretch: Stretch) {
  claim stretch.has_all_of(stretch.readings)

  prove every own in stretch.readings { keeping.has_all_of(own, own) } by { keeps_itself(own) }
}

proof fn stretch_keeps_through(last: Stretch, middle: Stretch, first: [Messages]) {
  claim if last.has_all_of(middle.readings) and middle.has_all_of(first) { last.has_all_of(first) }

  prove every a in last.readings {
    every b in middle.readings {
      every c in first {
        if keeping.has_all_of(a, b) and keeping.has_all_of(b, c) { keeping.has_all_of(a, c) }
      }
    }
  } by {
    keeps_through(a, b, c)
  }
}

proof fn stretch_extends_through(last: Stretch, middle: Stretch, first: Stretch) {
  claim if last.extends(middle) and middle.extends(first) { last.extends(first) }

  prove every a in last.readings {
    every b in middle.readings {
      every c in first.readings {
        if keeping.extends(a, b) and keeping.extends(b, c) { keeping.extends(a, c) }
      }
    }
  } by {
    keeps_through(a, b, c)
  }
}
