// Learns who is who from what two lists share. An alignment does that twice:
//
//     from_runs     what the runs show. It's known before anything is paired, and no pair may go
//                   against it.
//     from_pairs    that, and what the other pairs show too. It says whose an album is, and what a
//                   new message's sender is called.
import ./casts { Cast }
import ./messages { Message }
import ./nicknames { Nicknames }
import ./pairings { Pairing }
import ./rivals
import ./runs { Anchor, Run, tolerance }

pub fn learn_from_runs(
  found: [Run],
  base: [Message],
  incoming: [Message],
  by_number: Map<Text, Text>,
) -> Nicknames {
  var base_names = Set<Text>()
  for message in base {
    if message.kind is not :notice { base_names.add(message.sender) }
  }

  var nicknames = Nicknames.new(base_names, by_number)
  for run in found {
    for anchor in run.anchors {
      nicknames.learn(incoming[anchor.incoming].sender, base[anchor.base].sender)
    }
  }

  nicknames
}

// Some people only ever send photos or say "ok". The casts are those of the base's exports.
pub fn learn_from_pairs(
  pairing: Pairing,
  shifts: [Int],
  anchors: [Anchor],
  from_runs: Nicknames,
  casts: [Cast],
) -> Nicknames {
  var nicknames = from_runs
  for Anchor { incoming, base, .. } in anchors {
    if pairing.base_of[incoming] != base { continue }
    nicknames.learn_distinctive(pairing.incoming[incoming].sender, pairing.base[base].sender, casts)
  }

  contested = rivals.contested(pairing, shifts, from_runs)
  for i, message in pairing.incoming {
    b = pairing.base_of[i] else continue
    if message.kind is :notice or contested.has(i) or is_in_chorus(pairing.incoming, i) { continue }
    nicknames.learn(message.sender, pairing.base[b].sender)
  }

  nicknames
}

// When several people say "Happy birthday!" at once, phones can show them in different orders.
pub fn is_in_chorus(messages: [Message], at: Int) -> Bool {
  message = messages[at]
  [at - 1, at + 1].any(beside => {
    messages.get(beside) is some(other)
      and other.sender != message.sender
      and other.says_the_same_as(message)
      and (other.time - message.time).abs() <= tolerance
  })
}

pub fn may_pair(pairing: Pairing, i: Int, b: Int, from_runs: Nicknames) -> Bool {
  pairing.can_pair(i, b)
    and from_runs.relation(pairing.incoming[i].sender, pairing.base[b].sender).may_be_same
}

pub spec fn senders_may_match(pairing: Pairing, nicknames: Nicknames) -> Bool {
  every i, partner in pairing.base_of {
    if partner is some(b) {
      nicknames.relation(pairing.incoming[i].sender, pairing.base[b].sender).may_be_same
    }
  }
}
