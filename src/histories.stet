// The history: the exports so far, joined wherever they overlap enough.
import ./alignments { Alignment }
import ./exports { Export, Readings }
import ./messages { Message, Messages }
import ./minutes
import ./splicing

pub type History { pub readonly stretches: List<Stretch> = [], export_count: Int = 0 }

// Exports that are on one clock. It's the clock of the first of them to arrive, whose name and
// place in the order of arrival the stretch has.
pub data Stretch { name: Text, arrival: Int, readings: Readings, joins: List<Join> = [] }

// How an export was joined to an earlier one.
pub data Join {
  export: Text,
  onto: Text,
  shared: Size,
  added: Int,
  shifts: List<Int>,
  nicknames: List<(Text, Text)>,
}

pub fn History.new() -> History { History {} }

pub fn Stretch.messages(self) -> [Message] { @readings[0] }

// An export that overlaps several stretches makes them one. Returns the joins that it led to.
pub fn History.add(edit self, take export: Export) -> List<Join> {
  // An export that isn't joined is kept just as it was read, and changes no other stretch.
  claim if result.is_empty() {
    @stretches.size == old @stretches.size + 1
      and @stretches[..@stretches.size - 1] == old @stretches
      and @stretches[@stretches.size - 1].readings == old export.readings
  }

  var stretch = Stretch {
    name: export.name,
    arrival: @export_count,
    readings: take export.readings,
  }

  @export_count += 1
  var joins = List<Join>()
  while @find_overlap(stretch) is some((at, joined)) {
    joins.push(joined.joins[joined.joins.size - 1])
    @stretches.remove(at)
    stretch = joined
  }

  @stretches.push(stretch)
  joins
}

fn History.find_overlap(self, stretch: Stretch) -> (Size, Stretch)? {
  for at, other in @stretches {
    joined = if other.arrival < stretch.arrival {
      join(other, stretch)
    } else {
      join(stretch, other)
    }

    if joined is some(found) { return (at, found) }
  }

  none
}

// Only the readings that line up are kept, so an export with clear dates settles those of another.
fn join(older: Stretch, newer: Stretch) -> Stretch? {
  var readings = List<Messages>(), joins = older.joins + newer.joins
  for base in older.readings {
    for incoming in newer.readings {
      alignment = alignments.align(base, incoming) else continue
      if readings.is_empty() { joins.push(summarize(alignment, newer.name, older.name)) }

      // allow(slow-guard): The check stops at the first message that isn't a notice.
      readings.push(splicing.splice(alignment, newer.name))
      break
    }
  }

  Stretch { name: older.name, arrival: older.arrival, readings: try Readings.of(readings), joins }
}

fn summarize(alignment: Alignment, export: Str, onto: Str) -> Join {
  shared = alignment.pairing.size()
  Join {
    export,
    onto,
    shared,
    added: alignment.pairing.incoming.size - shared,
    shifts: Set.of(alignment.shifts).keys(),
    nicknames: alignment.nicknames.differences(),
  }
}

pub fn Join.description(self) -> Text {
  clock = if @shifts == [0] {
    "Their clocks agree."
  } else {
    "Its times were moved {@shifts.map(minutes.shift_text).join(" or ")}."
  }

  names = @nicknames.map(((name, in_base)) => " Its {name} is {in_base}.").join("")
  "{@export} shares {@shared.with_noun("message", "messages")} with {@onto}, and adds {@added.with_commas()}. {clock}{names}"
}
