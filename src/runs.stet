// Finds the evidence that two lists of messages overlap: runs of distinctive messages that both
// have, with the same clock shift throughout.
import diff
import ./coverage { is_pasted }
import ./evidence { has_run, is_distinctive, is_match, is_measured, matches_near, overlap_without }
import ./messages { Message, says }
import ./minutes { day, hour }

// How far two phones may disagree about one message's time, once the shift is allowed for.
pub const tolerance = 2

// The world's time zones span 26 hours. A match that's further off is somebody repeating
// themselves.
pub const max_shift = 26 * hour + tolerance

pub const min_run_size = 3

// The positions of one message in both lists, and what to add to its incoming time.
pub data Anchor { incoming: Size, base: Size, shift: Int }

fn Anchor.agrees_with(self, other: Anchor) -> Bool { (@shift - other.shift).abs() <= tolerance }

type Anchors = List<Anchor> where it.size >= min_run_size

// An overlap has several runs if its shift changes, as when only one country goes on summer time.
pub data Run { anchors: Anchors, shift: Int }

pub spec fn are_in_order(anchors: [Anchor]) -> Bool {
  every at, anchor in anchors {
    every earlier in anchors[..at] { earlier.incoming < anchor.incoming }
  }
}

spec fn are_near(anchors: [Anchor], shift: Int) -> Bool {
  every anchor in anchors { (anchor.shift - shift).abs() <= 2 }
}

// Its anchors are some of these, and are all near one shift. Its own shift is one of theirs.
pub spec fn Run.is_among(self, anchors: [Anchor]) -> Bool {
  are_in_order(@anchors)
    and (every anchor in @anchors { anchors.has(anchor) })
    and (any anchor in @anchors { anchor.shift == @shift })
    and any near: Int { are_near(@anchors, near) }
}

pub spec fn are_matches(anchors: [Anchor], base: [Message], incoming: [Message]) -> Bool {
  are_in_order(anchors) and every anchor in anchors {
    is_match(base, anchor.base, incoming, anchor.incoming, anchor.shift)
  }
}

spec fn avoid(anchors: [Anchor], incoming: [Message], wordings: Set<Text>) -> Bool {
  every anchor in anchors {
    incoming.get(anchor.incoming) is some(message) and not wordings.has(message.wording())
  }
}

pub proof fn run_is_measured(
  run: Run,
  anchors: [Anchor],
  base: [Message],
  incoming: [Message],
  doubtful: Set<Text>,
) {
  require run.is_among(anchors), are_matches(anchors, base, incoming)
  require avoid(anchors, incoming, doubtful)
  claim is_measured(base, incoming, run.shift) and overlap_without(base, incoming, doubtful)

  prove every near: Int {
    if are_near(run.anchors, near) {
      has_run(base, incoming, near, Set())
        and has_run(base, incoming, near, doubtful)
        and (run.shift - near).abs() <= 2
    }
  } by {
    prove run.anchors[0].incoming < run.anchors[1].incoming < run.anchors[2].incoming
  }
}

pub fn find(anchors: [Anchor]) -> List<Run> {
  proved require are_in_order(anchors)
  claim every run in result { run.is_among(anchors) }

  var runs = List<Run>(), current = List<Anchor>()
  for at, anchor in anchors {
    invariant every run in runs { run.is_among(anchors) }
    invariant every earlier in current {
      anchors[..at].has(earlier) and (earlier.shift - current[0].shift).abs() <= 2
    }

    if current.first() is some(first) and not anchor.agrees_with(first) {
      // A rare "ok" can match another by chance, and shouldn't cut a run in two.
      if anchors[at + 1..].first_items(min_run_size - 1).any(next => next.agrees_with(first)) {
        continue
      }

      add_run(edit runs, current)
      current.clear()
    }

    current.push(anchor)
  }

  add_run(edit runs, current)
  runs
}

// Two runs that come in opposite orders can't both be right. The longer stays, and in a tie
// neither.
fn add_run(edit runs: List<Run>, candidate: [Anchor]) {
  proved require are_in_order(candidate)
  proved require every anchor in candidate { (anchor.shift - candidate[0].shift).abs() <= 2 }
  claim every run in runs { (old runs).has(run) or run.is_among(candidate) }

  anchors = Anchors.of(in_order(candidate)) else return
  while runs.last() is some(earlier) and anchors[anchors.size - 1].base < earlier.anchors[0].base {
    rival_size = earlier.anchors.size
    if rival_size <= anchors.size { _ = runs.pop() }
    if rival_size >= anchors.size { return }
  }

  median_shift = anchors.map(anchor => anchor.shift).sorted()[anchors.size / 2]
  prove are_near(anchors, candidate[0].shift)
  runs.push(Run { anchors, shift: median_shift })
}

// An "ok" just before the overlap and another just after it look like one message that's out of
// order. So a run only keeps the anchors that come in the same order in both lists.
fn in_order(anchors: [Anchor]) -> List<Anchor> {
  claim every anchor in result { anchors.has(anchor) }
  claim if are_in_order(anchors) { are_in_order(result) }

  positions = anchors.map(anchor => anchor.base)
  var kept = List<Anchor?>.filled(anchors.size, none)
  for change in diff.items(positions, positions.sorted()) {
    invariant kept.size == anchors.size
      and every at, slot in kept { slot is none or slot == anchors[at] }

    if change is :same(at, _) { kept[at] = anchors[at] }
  }

  kept.filter_map(slot => slot)
}

// A burst of messages that was sent without a signal, or pasted, can make a run whose shift is no
// clock's. Returns the shifts of the brief runs that don't fit any of the main ones.
pub fn stray_shifts(runs: [Run], incoming: [Message]) -> List<Int> {
  largest = runs.max_by(run => (run.anchors.size, run.duration(incoming))) else return []
  longest = runs.map(run => run.duration(incoming)).max() else panic("there's a run")
  main_shifts = [largest.shift]
    + runs.filter(run => run.duration(incoming) >= min(longest, day)).map(run => run.shift)
  runs
    .map(run => run.shift)
    .filter(shift => not main_shifts.any(main => is_same_clock(shift, main)))
}

fn Run.duration(self, incoming: [Message]) -> Int {
  incoming[@anchors[@anchors.size - 1].incoming].time - incoming[@anchors[0].incoming].time
}

// They may differ by summer time.
fn is_same_clock(shift: Int, other: Int) -> Bool {
  [-hour, 0, hour].any(change => (shift - other - change).abs() <= tolerance)
}

// Returns the distinctive messages that both lists have, in the incoming order.
pub fn find_anchors(base: [Message], incoming: [Message], doubtful: Set<Text>) -> List<Anchor> {
  claim are_matches(result, base, incoming)
  claim avoid(result, incoming, doubtful)

  in_base = distinctive(base)
  var anchors = List<Anchor?>.filled(incoming.size, none)
  for wording, positions in distinctive(incoming) {
    if doubtful.has(wording) { continue }
    candidates = in_base.get(wording) else continue
    for position in positions {
      invariant every i, slot in anchors {
        if slot is some(anchor) {
          anchor.incoming == i
            and is_match(base, anchor.base, incoming, i, anchor.shift)
            and not doubtful.has(incoming[i].wording())
        }
      }

      time = incoming[position].time
      nearest = candidates.partition_point(at => base[at].time < time - max_shift)
      if candidates.get(nearest) is some(at) and base[at].time <= time + max_shift {
        if is_pasted(incoming, position) or is_pasted(base, at) { continue }
        anchors[position] = Anchor { incoming: position, base: at, shift: base[at].time - time }
      }
    }
  }

  anchors.filter_map(slot => slot)
}

// Lists where each wording is used, in order of time. It leaves out a use that's so near another
// that some shift could confuse them, as with "ok" or a daily "Good morning".
fn distinctive(messages: [Message]) -> Map<Text, List<Size>> {
  claim every wording, positions in result {
    every at in positions {
      is_distinctive(messages, at) and messages[at].wording() == wording
    }
  }

  var positions_of = Map<Text, List<Size>>()
  for position, message in messages {
    invariant every wording, positions in positions_of {
      every at in positions { at < position and says(messages[at], wording) }
    }

    invariant every at in 0..position {
      if messages[at].kind is :words {
        positions_of.get(messages[at].wording()) is some(its) and its.has(at)
      }
    }

    if message.kind is :words {
      positions_of.get_or_insert(message.wording(), []).push(position)
    }
  }

  for _, edit positions in positions_of {
    if positions.size > 1 { positions = far_apart(messages, positions) }
  }

  positions_of
}

fn far_apart(messages: [Message], positions: [Size]) -> List<Size> {
  proved require every at in positions { at < messages.size }
  claim every at in result {
    positions.has(at) and every other in positions {
      other == at or (messages[other].time - messages[at].time).abs() > 52 * 60
    }
  }

  by_time = positions.sorted_by(at => messages[at].time)
  var kept = List<Size>()
  for index, at in by_time {
    is_crowded = [index - 1, index + 1].any(beside => {
      by_time.get(beside) is some(other)
        and (messages[other].time - messages[at].time).abs() <= 2 * max_shift
    })

    if not is_crowded { kept.push(at) }
  }

  kept
}
