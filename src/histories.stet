// The history: the exports so far, joined wherever they overlap enough.
import ./alignments { Alignment }
import ./exports { Export, Readings }
import ./messages { Message, Messages }
import ./minutes
import ./splicing

// Each export that only overlaps on a day such as 3/3 could double a stretch's readings.
const max_readings = 8

pub type History { pub readonly stretches: List<Stretch> = [], export_count: Int = 0 }

// Exports that are on one clock. It's the clock of the first of them to arrive, whose name and
// place in the order of arrival the stretch has.
pub data Stretch { name: Text, arrival: Int, readings: Readings, joins: List<Join> = [] }

// How an export was joined to an earlier one.
pub data Join {
  export: Text,
  onto: Text,
  shared: Size,
  added: Int,
  shifts: List<Int>,
  nicknames: List<(Text, Text)>,
}

pub fn History.new() -> History { History {} }

pub fn Stretch.messages(self) -> [Message] { @readings[0] }

// An export that overlaps several stretches makes them one. Returns the joins that it led to.
pub fn History.add(edit self, take export: Export) -> List<Join> {
  // An export that isn't joined is kept just as it was read, and changes no other stretch.
  claim if result.is_empty() {
    @stretches.size == old @stretches.size + 1
      and @stretches[..@stretches.size - 1] == old @stretches
      and @stretches[@stretches.size - 1].readings == old export.readings
  }

  var stretch = Stretch {
    name: export.name,
    arrival: @export_count,
    readings: take export.readings,
  }

  @export_count += 1
  var joins = List<Join>()
  while @find_overlap(stretch) is some((at, joined)) {
    joins.push(joined.joins[joined.joins.size - 1])
    @stretches.remove(at)
    stretch = joined
  }

  @stretches.push(stretch)
  joins
}

fn History.find_overlap(self, stretch: Stretch) -> (Size, Stretch)? {
  for at, other in @stretches {
    joined = if other.arrival < stretch.arrival {
      join(other, stretch)
    } else {
      join(stretch, other)
    }

    if joined is some(found) { return (at, found) }
  }

  none
}

// Only the readings that share the most messages are kept, so an export with clear dates settles
// those of another. A wrong reading can share some too, since 3/3 is the same day either way.
fn join(older: Stretch, newer: Stretch) -> Stretch? {
  doubtful = older.doubtful_wordings().union(newer.doubtful_wordings())
  var readings = List<Messages>(), best: Join? = none
  for base in older.readings {
    for incoming in newer.readings {
      alignment = alignments.align(base, incoming, doubtful) else continue
      shared = alignment.pairing.size()
      if shared > (best?.shared else -1) {
        best = summarize(alignment, newer.name, older.name)
        readings.clear()
      }

      if shared == best?.shared and readings.size < max_readings {
        // allow(slow-guard): The check stops at the first message that isn't a notice.
        readings.push_unique(splicing.splice(alignment, newer.name))
      }
    }
  }

  joins = older.joins + newer.joins + [try best]
  Stretch { name: older.name, arrival: older.arrival, readings: try Readings.of(readings), joins }
}

// A wrong reading can put months between one day's "ok" and the next's, so that they look
// distinctive. It would then line up where the true one doesn't, and win.
fn Stretch.doubtful_wordings(self) -> Set<Text> {
  if @readings.size == 1 { return Set() }
  var uses = Map<Text, Int>()
  for message in @messages() {
    if message.kind is :words { uses.increment(message.wording()) }
  }

  Set.of(uses.filter((_, count) => count > 1).keys())
}

fn summarize(alignment: Alignment, export: Str, onto: Str) -> Join {
  shared = alignment.pairing.size()
  Join {
    export,
    onto,
    shared,
    added: alignment.pairing.incoming.size - shared,
    shifts: Set.of(alignment.shifts).keys(),
    nicknames: alignment.nicknames.differences(),
  }
}

pub fn Join.description(self) -> Text {
  clock = if @shifts == [0] {
    "Their clocks agree."
  } else {
    "Its times were moved {@shifts.map(minutes.shift_text).join(" or ")}."
  }

  names = @nicknames.map(((name, in_base)) => " Its {name} is {in_base}.").join("")
  "{@export} shares {@shared.with_noun("message", "messages")} with {@onto}, and adds {@added.with_commas()}. {clock}{names}"
}
