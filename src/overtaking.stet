// Finds the messages that were sent without a signal, and overtaken by others. Neither their times
// nor their neighbors match, so only their words show that two phones' copies are one message.
import ./coverage { period_of }
import ./evidence { is_match }
import ./messages { Message }
import ./minutes { day }
import ./pairings { Pairing }
import ./runs { Anchor }

// Both lists have to be on one clock. This also returns the distinctive messages that were on time.
pub fn find(base: [Message], incoming: [Message], doubtful: Set<Text>) -> List<Anchor> {
  claim every found in result { may_be_one(base, found.base, incoming, found.incoming) }

  (theirs, ours) = (period_of(base), period_of(incoming))
  (start, end) = (max(theirs.start, ours.start), min(theirs.end, ours.end))
  runs.find_anchors(base, incoming, doubtful).filter(anchor => {
    anchor.shift.abs() <= day
      and start <= base[anchor.base].time <= end
      and start <= incoming[anchor.incoming].time <= end
  })
}

// The same words are distinctive in both lists, at most 24 hours apart, and at times that both
// cover.
pub spec fn may_be_one(base: [Message], b: Int, incoming: [Message], i: Int) -> Bool {
  (any delay in -24 * 60..=24 * 60 { is_match(base, b, incoming, i, delay) })
    and every period in [period_of(base), period_of(incoming)] {
      period.start <= base[b].time <= period.end and period.start <= incoming[i].time <= period.end
    }
}

// In the overlap's first and last minutes, only the order shows what both lists cover. If one copy
// comes before the overlap and the other after it, the words were said twice.
pub fn are_outside_overlap(pairing: Pairing, i: Int, b: Int) -> Bool {
  Pairing { base, incoming, base_of, incoming_of } = pairing
  (begins_after(incoming, base_of, b) and ends_before(base, incoming_of, i))
    or (begins_after(base, incoming_of, i) and ends_before(incoming, base_of, b))
}

// `at` is a position in the other list.
fn begins_after(messages: [Message], partners: [Size?], at: Int) -> Bool {
  messages.find_where(message => message.kind is not :notice) is some(first)
    and partners[first] is some(partner)
    and partner > at
}

fn ends_before(messages: [Message], partners: [Size?], at: Int) -> Bool {
  messages.find_last_where(message => message.kind is not :notice) is some(last)
    and partners[last] is some(partner)
    and partner < at
}
