// What the claims mean by "enough overlap" and "no guessed shift". None of this runs. Its limits
// are written out from NOTES.md, so that a slip in the code's constants can't move them.
import ./messages { Message, Messages, says, times_said }

// It's text, and its list doesn't repeat it within 52 hours.
pub spec fn is_distinctive(messages: [Message], at: Int) -> Bool {
  messages.get(at) is some(message)
    and message.kind is :words
    and every other_at, other in messages {
      other_at == at
        or not says(other, message.wording())
        or (other.time - message.time).abs() > 52 * 60
    }
}

// The stretch's dates are unclear, and the reading that's shown has these words more than once.
pub spec fn is_doubtful(readings: [Messages], wording: Text) -> Bool {
  readings.size > 1 and times_said(readings[0], wording) > 1
}

// Whether the same words are distinctive at both positions, and `shift` minutes later in the base.
pub spec fn is_match(base: [Message], b: Int, incoming: [Message], i: Int, shift: Int) -> Bool {
  is_distinctive(base, b)
    and is_distinctive(incoming, i)
    and base[b].wording() == incoming[i].wording()
    and base[b].time - incoming[i].time == shift
    and shift.abs() <= 26 * 60 + 2
}

pub spec fn matches_near(base: [Message], incoming: [Message], i: Int, shift: Int) -> Bool {
  any b in 0..base.size {
    any own in shift - 2..=shift + 2 { is_match(base, b, incoming, i, own) }
  }
}

// Whether three different messages match at this shift, give or take two minutes, without counting
// any that has one of these wordings.
pub spec fn has_run(base: [Message], incoming: [Message], shift: Int, without: Set<Text>) -> Bool {
  any first in 0..incoming.size {
    any second in 0..incoming.size {
      any third in 0..incoming.size {
        first < second < third
          and matches_near(base, incoming, first, shift)
          and matches_near(base, incoming, second, shift)
          and matches_near(base, incoming, third, shift)
          and not without.has(incoming[first].wording())
          and not without.has(incoming[second].wording())
          and not without.has(incoming[third].wording())
      }
    }
  }
}

// Whether it's exactly the difference between two matching messages' times, and a run agrees.
pub spec fn is_measured(base: [Message], incoming: [Message], shift: Int) -> Bool {
  opaque
  (any b in 0..base.size {
    any i in 0..incoming.size { is_match(base, b, incoming, i, shift) }
  }) and any near in shift - 2..=shift + 2 { has_run(base, incoming, near, Set()) }
}

pub spec fn overlap(base: [Message], incoming: [Message]) -> Bool {
  any shift: Int { is_measured(base, incoming, shift) }
}

pub spec fn overlap_without(base: [Message], incoming: [Message], wordings: Set<Text>) -> Bool {
  opaque
  any shift: Int { has_run(base, incoming, shift, wordings) }
}

pub spec fn is_hours_from_measured(base: [Message], incoming: [Message], shift: Int) -> Bool {
  any measured: Int {
    is_measured(base, incoming, measured) and (shift - measured).floor_mod(60) == 0
  }
}

// A shift is measured, or else it's whole hours from a measured one, and puts a message that both
// lists have within two minutes of its copy.
pub spec fn is_founded(base: [Message], incoming: [Message], shift: Int) -> Bool {
  is_measured(base, incoming, shift)
    or (is_hours_from_measured(base, incoming, shift) and any theirs in base {
      any ours in incoming {
        theirs.says_the_same_as(ours) and (ours.time + shift - theirs.time).abs() <= 2
      }
    })
}
