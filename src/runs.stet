// Finds the evidence that two lists of messages overlap: runs of distinctive messages that both
// have, with the same clock shift throughout.
import diff
import ./messages { Message }
import ./minutes { hour }

// How far two phones may disagree about one message's time, once the shift is allowed for.
pub const tolerance = 2

// The world's time zones span 26 hours. A match that's further off is somebody repeating
// themselves.
pub const max_shift = 26 * hour + tolerance

pub const min_run_size = 3

// The positions of one message in both lists, and what to add to its incoming time.
pub data Anchor { incoming: Size, base: Size, shift: Int }

fn Anchor.agrees_with(self, other: Anchor) -> Bool { (@shift - other.shift).abs() <= tolerance }

type Anchors = List<Anchor> where it.size >= min_run_size

// An overlap has several runs if its shift changes, as when only one country goes on summer time.
pub data Run { anchors: Anchors, shift: Int }

pub fn find(anchors: [Anchor]) -> List<Run> {
  var runs = List<Run>(), current = List<Anchor>()
  for at, anchor in anchors {
    if current.first() is some(first) and not anchor.agrees_with(first) {
      // A rare "ok" can match another by chance, and shouldn't cut a run in two.
      if anchors[at + 1..].first_items(min_run_size - 1).any(next => next.agrees_with(first)) {
        continue
      }

      add_run(edit runs, current)
      current.clear()
    }

    current.push(anchor)
  }

  add_run(edit runs, current)
  runs
}

// Two runs that come in opposite orders can't both be right. The longer stays, and in a tie
// neither.
fn add_run(edit runs: List<Run>, candidate: [Anchor]) {
  anchors = Anchors.of(in_order(candidate)) else return
  while runs.last() is some(earlier) and anchors[anchors.size - 1].base < earlier.anchors[0].base {
    rival_size = earlier.anchors.size
    if rival_size <= anchors.size { _ = runs.pop() }
    if rival_size >= anchors.size { return }
  }

  median_shift = anchors.map(anchor => anchor.shift).sorted()[anchors.size / 2]
  runs.push(Run { anchors, shift: median_shift })
}

// An "ok" just before the overlap and another just after it look like one message that's out of
// order. So a run only keeps the anchors that come in the same order in both lists.
fn in_order(anchors: [Anchor]) -> List<Anchor> {
  positions = anchors.map(anchor => anchor.base)
  diff.items(positions, positions.sorted())
    .filter_map(change => if change is :same(at, _) { anchors[at] } else { none })
}

// Returns the distinctive messages that both lists have, in the incoming order.
pub fn find_anchors(base: [Message], incoming: [Message], doubtful: Set<Text>) -> List<Anchor> {
  in_base = distinctive(base)
  var anchors = List<Anchor>()
  for wording, positions in distinctive(incoming) {
    if doubtful.has(wording) { continue }
    candidates = in_base.get(wording) else continue
    for position in positions {
      time = incoming[position].time
      nearest = candidates.partition_point(at => base[at].time < time - max_shift)
      if candidates.get(nearest) is some(at) and base[at].time <= time + max_shift {
        anchors.push(Anchor { incoming: position, base: at, shift: base[at].time - time })
      }
    }
  }

  anchors.sort_by_int(anchor => anchor.incoming)
  anchors
}

// Lists where each wording is used, in order of time. It leaves out a use that's so near another
// that some shift could confuse them, as with "ok" or a daily "Good morning".
fn distinctive(messages: [Message]) -> Map<Text, List<Size>> {
  var positions_of = Map<Text, List<Size>>()
  for position, message in messages {
    if message.kind is :words {
      positions_of.get_or_insert(message.wording(), []).push(position)
    }
  }

  for _, edit positions in positions_of {
    if positions.size > 1 { positions = far_apart(messages, positions) }
  }

  positions_of
}

fn far_apart(messages: [Message], positions: [Size]) -> List<Size> {
  by_time = positions.sorted_by(at => messages[at].time)
  var kept = List<Size>()
  for index, at in by_time {
    is_crowded = [index - 1, index + 1].any(beside => {
      by_time.get(beside) is some(other)
        and (messages[other].time - messages[at].time).abs() <= 2 * max_shift
    })

    if not is_crowded { kept.push(at) }
  }

  kept
}
