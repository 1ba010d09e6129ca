// A burst is some attachments, each within two minutes of the next in either list. They may be from
// several people, and then their times and order can't show whose is whose.
import ./coverage { is_pasted }
import ./messages { Message }
import ./minutes { Minute }
import ./nicknames { Nicknames }
import ./pairings { Pairing }
import ./runs { tolerance }

// Positions in the two lists, each in order.
pub data Burst { incoming: List<Size> = [], base: List<Size> = [] }

// Only returns those that both lists have a part of.
pub fn find(pairing: Pairing, shifts: [Int]) -> List<Burst> {
  var timed = List<Timed>()
  for at in attachments_in(pairing.incoming) {
    timed.push(Timed { at, is_incoming: true, time: pairing.incoming[at].time + shifts[at] })
  }

  for at in attachments_in(pairing.base) {
    timed.push(Timed { at, is_incoming: false, time: pairing.base[at].time })
  }

  timed.sort_by_int(one => one.time)
  var found = List<Burst>(), start = 0
  for end in 1..=timed.size {
    if end < timed.size and timed[end].time - timed[end - 1].time <= tolerance { continue }
    (incoming, base) =
      (side(timed[start..end], is_incoming: true), side(timed[start..end], is_incoming: false))
    start = end

    // A delayed message's partner may be in another burst, and that pair is left as it is.
    burst = Burst {
      incoming: incoming.filter(i => is_free_or_among(pairing.base_of[i], base)),
      base: base.filter(b => is_free_or_among(pairing.incoming_of[b], incoming)),
    }

    if not burst.incoming.is_empty() and not burst.base.is_empty() { found.push(burst) }
  }

  found
}

data Timed { at: Size, is_incoming: Bool, time: Minute }

fn side(timed: [Timed], is_incoming: Bool) -> List<Size> {
  var positions =
    timed.filter_map(one => if one.is_incoming == is_incoming { one.at } else { none })
  positions.sort()
  positions
}

// A pasted line's time isn't on its list's clock.
pub fn attachments_in(messages: [Message]) -> List<Size> {
  var positions = List<Size>()
  for at, message in messages {
    if message.kind is :attachment and not is_pasted(messages, at) { positions.push(at) }
  }

  positions
}

fn is_free_or_among(partner: Size?, positions: [Size]) -> Bool {
  at = partner else return true
  positions.get(positions.partition_point(other => other < at)) == at
}

// Gives each person whom both lists have here a part of their own. Everybody else shares one.
pub fn Burst.by_sender(self, pairing: Pairing, from_pairs: Nicknames) -> List<Burst> {
  people = @people_in_both(pairing, from_pairs)
  var parts = Map<Int?, Burst>()
  for i in @incoming {
    sender = pairing.incoming[i].sender
    person = people.first_where(one => one.incoming_name == sender)
    parts.get_or_insert(person?.id, Burst {}).incoming.push(i)
  }

  for b in @base {
    sender = pairing.base[b].sender
    person = people.first_where(one => from_pairs.relation(one.incoming_name, sender).is_same)
    parts.get_or_insert(person?.id, Burst {}).base.push(b)
  }

  parts.values()
}

// Two incoming names have one id if they're the same person in the base.
data Person { incoming_name: Str, id: Int }

fn Burst.people_in_both(self, pairing: Pairing, from_pairs: Nicknames) -> List<Person> {
  base_names = senders_at(@base, pairing.base)
  senders_at(@incoming, pairing.incoming).filter_map(name => {
    id = try base_names.find_where(base_name => from_pairs.relation(name, base_name).is_same)
    Person { incoming_name: name, id }
  })
}

fn senders_at(positions: [Size], messages: [Message]) -> List<Str> {
  var senders = List<Str>()
  for at in positions { senders.push_unique(messages[at].sender) }
  senders
}
