// A burst is some attachments, each within two minutes of the next in either list. They may be from
// several people, and then their times and order can't show whose is whose.
import ./coverage { is_pasted }
import ./messages { Message }
import ./minutes { Minute }
import ./nicknames { Nicknames }
import ./pairings { Pairing }
import ./runs { tolerance }

// Positions in the two lists, each in order.
pub data Burst { incoming: List<Size> = [], base: List<Size> = [] }

// Only returns those that both lists have a part of.
pub fn find(pairing: Pairing, shifts: [Int]) -> List<Burst> {
  var timed = List<Timed>()
  for at in attachments_in(pairing.incoming) {
    timed.push(Timed { at, is_incoming: true, time: pairing.incoming[at].time + shifts[at] })
  }

  for at in attachments_in(pairing.base) {
    timed.push(Timed { at, is_incoming: false, time: pairing.base[at].time })
  }

  timed.sort_by_int(one => one.time)
  var found = List<Burst>(), start = 0
  for end in 1..=timed.size {
    if end < timed.size and timed[end].time - timed[end - 1].time <= tolerance { continue }
    (incoming, base) =
      (side(timed[start..end], is_incoming: true), side(timed[start..end], is_incoming: false))
    start = end

    // A delayed message's partner may be in another burst, and that pair is left as it is.
    burst = Burst {
      incoming: incoming.filter(i => is_free_or_among(pairing.base_of[i], base)),
      base: base.filter(b => is_free_or_among(pairing.incoming_of[b], incoming)),
    }

    if not burst.incoming.is_empty() and not burst.base.is_empty() { found.push(burst) }
  }

  found
}

data Timed { at: Size, is_incoming: Bool, time: Minute }

fn side(timed: [Timed], is_incoming: Bool) -> List<Size> {
  var positions =
    timed.filter_map(one => if one.is_incoming == is_incoming { one.at } else { none })
  positions.sort()
  positions
}

// A pasted line's time isn't on its list's clock.
pub fn attachments_in(messages: [Message]) -> List<Size> {
  var positions = List<Size>()
  for at, message in messages {
    if message.kind is :attachment and not is_pasted(messages, at) { positions.push(at) }
  }

  positions
}

fn is_free_or_among(partner: Size?, positions: [Size]) -> Bool {
  at = partner else return true
  positions.get(positions.partition_point(other => other < at)) == at
}

// Gives each person whom both lists have here a part of their own. Everybody else shares one.
pub fn Burst.by_sender(self, pairing: Pairing, from_pairs: Nicknames) -> List<Burst> {
  names = Set.of(@incoming.map(i => copy pairing.incoming[i].sender)).keys()
  base_names = Set.of(@base.map(b => copy pairing.base[b].sender)).keys()
  people =
    names.map(name => base_names.find_where(other => from_pairs.relation(name, other).is_same))
  var parts = Map<Int?, Burst>()
  for i in @incoming {
    person = people[names.find(pairing.incoming[i].sender) else panic("it's one of them")]
    parts.get_or_insert(person, Burst {}).incoming.push(i)
  }

  for b in @base {
    at = names.find_where(name => from_pairs.relation(name, pairing.base[b].sender).is_same)
    person: Int? = if at is some(found) { people[found] } else { none }
    parts.get_or_insert(person, Burst {}).base.push(b)
  }

  parts.values()
}

// Returns the incoming attachments whose pair shows nothing of who is who, since one of the two
// could as well be another person's attachment.
pub fn contested(pairing: Pairing, shifts: [Int], from_runs: Nicknames) -> Set<Size> {
  var found = Set<Size>()
  has_strangers = attachments_in(pairing.incoming)
    .any(i => pairing.base_of[i] is some(b) and not is_matched(pairing, i, b, from_runs))
  if not has_strangers { return found }  // This only saves time.
  for burst in find(pairing, shifts) {
    incoming = unmatched(burst.incoming, pairing.incoming, i => {
      pairing.base_of[i] is some(b) and is_matched(pairing, i, b, from_runs)
    })

    base = unmatched(burst.base, pairing.base, b => {
      pairing.incoming_of[b] is some(i) and is_matched(pairing, i, b, from_runs)
    })

    for name, positions in incoming {
      for i in positions {
        b = pairing.base_of[i] else continue
        has_rival = base.any((other_name, others) => {
          other_name != pairing.base[b].sender
            and others.any(other => could_pair(pairing, i, other, shifts, from_runs))
        })
          or incoming.any((other_name, others) => {
            other_name != name
              and others.any(other => could_pair(pairing, other, b, shifts, from_runs))
          })

        if has_rival { found.add(i) }
      }
    }
  }

  found
}

// Groups the positions by sender, without those that are already paired by who sent them.
fn unmatched(
  positions: [Size],
  messages: [Message],
  is_matched_at: fn(Size) -> Bool,
) -> Map<Text, List<Size>> {
  positions.filter(at => not is_matched_at(at)).group_by(at => copy messages[at].sender)
}

fn is_matched(pairing: Pairing, i: Size, b: Size, from_runs: Nicknames) -> Bool {
  from_runs.relation(pairing.incoming[i].sender, pairing.base[b].sender) is :matched
}

fn could_pair(pairing: Pairing, i: Size, b: Size, shifts: [Int], from_runs: Nicknames) -> Bool {
  (ours, theirs) = (pairing.incoming[i], pairing.base[b])
  (ours.time + shifts[i] - theirs.time).abs() <= tolerance
    and theirs.says_the_same_as(ours)
    and from_runs.relation(ours.sender, theirs.sender).may_be_same
}
