// Finds the messages that were sent without a signal, and overtaken by others. Neither their times
// nor their neighbors match, so only their words show that two phones' copies are one message.
import ./coverage { period_of }
import ./evidence { is_match }
import ./messages { Message }
import ./minutes { day }
import ./nicknames { Nicknames, Relation }
import ./pairings { Pairing }
import ./phone_numbers { digits_of }
import ./runs { Anchor }
import ./senders { may_pair, senders_may_match }

// Returns the incoming messages that it paired.
pub fn pair(
  edit pairing: Pairing,
  shifts: [Int],
  doubtful: Set<Text>,
  from_runs: Nicknames,
  edit from_pairs: Nicknames,
) -> Set<Size> {
  proved require shifts.size == pairing.incoming.size, senders_may_match(pairing, from_runs)
  claim pairing.base == old pairing.base and pairing.incoming == old pairing.incoming
  claim senders_may_match(pairing, from_runs)
  claim are_overtaken(pairing, shifts, doubtful, result)

  var paired = Set<Size>()
  if not has_words_left_over(pairing, shifts) { return paired }  // This only saves time.
  for found in find(pairing.base, moved(pairing.incoming, shifts), doubtful) {
    (i, b) = (found.incoming, found.base)
    (name, base_name) = (pairing.incoming[i].sender, pairing.base[b].sender)
    if not may_pair(pairing, i, b, from_runs) { continue }
    relation = from_pairs.relation(name, base_name)
    if are_two_people(name, base_name, relation) or are_outside_overlap(pairing, i, b) { continue }

    // allow(slow-guard): The check reads the two messages' texts once more.
    pairing.pair(i, b)
    paired.add(i)

    // Two people may have said the same by chance, so this never gives a known name to another.
    if relation is :namesakes | :strangers { from_pairs.learn(name, base_name) }
  }

  paired
}

// Here two numbers count as two people too, until shared messages show that they're one.
fn are_two_people(name: Str, base_name: Str, relation: Relation) -> Bool {
  are_numbers = digits_of(name) is not none and digits_of(base_name) is not none
  not relation.may_be_same or (are_numbers and not relation.is_same)
}

// Whether the base lacks some incoming words from the period that it covers.
fn has_words_left_over(pairing: Pairing, shifts: [Int]) -> Bool {
  period = period_of(pairing.base)
  for i, message in pairing.incoming {
    if message.kind is not :words or pairing.base_of[i] is not none { continue }
    if period.start <= message.time + shifts[i] <= period.end { return true }
  }

  false
}

fn moved(messages: [Message], shifts: [Int]) -> List<Message> {
  List.filled_by(messages.size, i => Message { ..messages[i], time: messages[i].time + shifts[i] })
}

// Both lists have to be on one clock. This also returns the distinctive messages that were on time.
fn find(base: [Message], incoming: [Message], doubtful: Set<Text>) -> List<Anchor> {
  claim every found in result {
    may_be_one(base, found.base, incoming, found.incoming, doubtful)
  }

  (theirs, ours) = (period_of(base), period_of(incoming))
  (start, end) = (max(theirs.start, ours.start), min(theirs.end, ours.end))
  runs.find_anchors(base, incoming, doubtful).filter(anchor => {
    anchor.shift.abs() <= day
      and start <= base[anchor.base].time <= end
      and start <= incoming[anchor.incoming].time <= end
  })
}

pub spec fn are_overtaken(
  pairing: Pairing,
  shifts: [Int],
  doubtful: Set<Text>,
  positions: Set<Size>,
) -> Bool {
  every i in positions {
    pairing.base_of.get(i) is some(some(b))
      and may_be_one(pairing.base, b, moved(pairing.incoming, shifts), i, doubtful)
  }
}

// The same words are distinctive in both lists and aren't doubtful. They're at most 24 hours apart,
// and at times that both cover.
spec fn may_be_one(
  base: [Message],
  b: Int,
  incoming: [Message],
  i: Int,
  doubtful: Set<Text>,
) -> Bool {
  (any delay in -24 * 60..=24 * 60 { is_match(base, b, incoming, i, delay) })
    and not doubtful.has(incoming[i].wording())
    and every period in [period_of(base), period_of(incoming)] {
      period.start <= base[b].time <= period.end and period.start <= incoming[i].time <= period.end
    }
}

// In the overlap's first and last minutes, only the order shows what both lists cover. If one copy
// comes before the overlap and the other after it, the words were said twice.
fn are_outside_overlap(pairing: Pairing, i: Int, b: Int) -> Bool {
  Pairing { base, incoming, base_of, incoming_of } = pairing
  (begins_after(incoming, base_of, b) and ends_before(base, incoming_of, i))
    or (begins_after(base, incoming_of, i) and ends_before(incoming, base_of, b))
}

// `at` is a position in the other list.
fn begins_after(messages: [Message], partners: [Size?], at: Int) -> Bool {
  messages.find_where(message => message.kind is not :notice) is some(first)
    and partners[first] is some(partner)
    and partner > at
}

fn ends_before(messages: [Message], partners: [Size?], at: Int) -> Bool {
  messages.find_last_where(message => message.kind is not :notice) is some(last)
    and partners[last] is some(partner)
    and partner < at
}
