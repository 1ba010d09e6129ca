// Joins two aligned lists of messages into one.
import ./alignments { Alignment }
import ./keeping { Places, extends_at, has_all_at, has_all_of, keeps, stays_with_sender_at }
import ./messages { Message, times_said }
import ./pairings { Pairing, paired_or_not, times_unpaired }
import ./unsure_files { Unsure, with_files_of_both }

// Adds the new messages to the base's, on its clock and with its nicknames. A new message stays
// between its neighbors. `export` names the incoming side.
pub fn splice(alignment: Alignment, export: Str) -> List<Message> {
  // Words that either side has several times are there at least as many times.
  claim every wording: Text {
    times_said(result, wording) >= times_said(alignment.pairing.base, wording)
      and times_said(result, wording) >= times_said(alignment.pairing.incoming, wording)
  }

  // Only the messages that have no partner are added.
  claim result.size
    == alignment.pairing.base.size + alignment.pairing.base_of.count(partner => partner is none)

  // The base's messages stay in order, with their times, senders, captions and files.
  claim any places: Places {
    extends_at(result, alignment.pairing.base, places.list)
      and stays_with_sender_at(result, alignment.pairing.base, places.list)
  }

  // Each incoming message has a place of its own, with its words or its caption and files.
  claim has_all_of(result, alignment.pairing.incoming)

  // That place has its partner's time and sender, or else its own, on the base's clock and with the
  // base's nickname. The new ones stay in order.
  claim any places: Places {
    has_all_at(result, alignment.pairing.incoming, places.list)
      and are_translated(result, alignment, export, places.list)
  }

  pairing = alignment.pairing
  unsure = Unsure(alignment.albums, pairing)
  var joined = List<Message>(), next = 0

  // Where each message has gone so far. An incoming one that has a partner is listed as -1.
  spec var base_at: [Int] = []
  spec var new_at: [Int] = []
  for i, partner in pairing.base_of {
    invariant 0 <= next <= pairing.base.size
    invariant base_at.size == next and new_at.size == i
    invariant are_placed(joined, alignment, export, base_at, new_at)
    invariant joined.size == next + pairing.base_of[..i].count(other => other is none)
    invariant every wording: Text {
      times_said(joined, wording)
        == times_said(pairing.base[..next], wording)
          + times_unpaired(pairing.incoming, pairing.base_of, wording, i)
    }

    while next < pairing.base.size and goes_first(alignment, next, i) {
      invariant 0 <= next <= pairing.base.size
      invariant base_at.size == next and new_at.size == i
      invariant are_placed(joined, alignment, export, base_at, new_at)
      invariant joined.size == next + pairing.base_of[..i].count(other => other is none)
      invariant every wording: Text {
        times_said(joined, wording)
          == times_said(pairing.base[..next], wording)
            + times_unpaired(pairing.incoming, pairing.base_of, wording, i)
      }

      spec base_at = base_at + [joined.size]
      joined.push(completed(alignment, unsure, next))
      next += 1
    }

    spec new_at = new_at + [if partner is none { joined.size } else { -1 }]
    if partner is none { joined.push(translated(alignment, unsure, i, export)) }
  }

  for b in next..pairing.base.size {
    invariant base_at.size == b and new_at.size == pairing.incoming.size
    invariant are_placed(joined, alignment, export, base_at, new_at)
    invariant joined.size == b + pairing.base_of.count(other => other is none)
    invariant every wording: Text {
      times_said(joined, wording)
        == times_said(pairing.base[..b], wording)
          + times_unpaired(pairing.incoming, pairing.base_of, wording, pairing.incoming.size)
    }

    spec base_at = base_at + [joined.size]
    joined.push(completed(alignment, unsure, b))
  }

  // Each paired incoming message is there as its partner.
  prove every wording: Text {
    times_said(joined, wording) >= times_said(pairing.incoming, wording)
  } by {
    paired_or_not(pairing.incoming, pairing.base_of, wording)
    paired_or_not(pairing.base, pairing.incoming_of, wording)
  }

  spec incoming_at = range_list(0, new_at.size)
    .map(i => if pairing.base_of[i] is some(b) { base_at[b] } else { new_at[i] })
  spec (base_places, incoming_places) = (Places { list: base_at }, Places { list: incoming_at })
  prove extends_at(joined, pairing.base, base_places.list)
  prove stays_with_sender_at(joined, pairing.base, base_places.list)
  prove has_all_at(joined, pairing.incoming, incoming_places.list)
  prove are_translated(joined, alignment, export, incoming_places.list)
  joined
}

spec fn are_translated(
  joined: [Message],
  alignment: Alignment,
  export: Str,
  places: [Int],
) -> Bool {
  pairing = alignment.pairing
  every i in 0..pairing.incoming.size {
    places.get(i) is some(at)
      and joined.get(at) is some(placed)
      and if pairing.base_of[i] is some(b) {
        placed.time == pairing.base[b].time and placed.sender == pairing.base[b].sender
      } else {
        is_translation(placed, alignment, i, export)
          and every earlier in 0..i { pairing.base_of[earlier] is not none or places[earlier] < at }
      }
  }
}

spec fn is_translation(placed: Message, alignment: Alignment, i: Int, export: Str) -> Bool {
  alignment.pairing.incoming.get(i) is some(message)
    and alignment.shifts.get(i) is some(shift)
    and placed.time == message.time + shift
    and placed.sender == alignment.nicknames.in_base(message.sender, export)
    and (placed.kind, placed.text, placed.files) == (message.kind, message.text, message.files)
    and placed.event == message.event
}

spec fn is_completion(placed: Message, pairing: Pairing, b: Int) -> Bool {
  pairing.base.get(b) is some(message)
    and placed.time == message.time
    and placed.sender == message.sender
    and keeps(placed, message)
    and if pairing.incoming_of[b] is some(i) { keeps(placed, pairing.incoming[i]) }
}

spec fn are_placed(
  joined: [Message],
  alignment: Alignment,
  export: Str,
  base_at: [Int],
  new_at: [Int],
) -> Bool {
  (every b, at in base_at {
    0 <= at < joined.size and is_completion(joined[at], alignment.pairing, b)
  })
    and (every b in 0..base_at.size {
      every earlier in 0..b { base_at[earlier] < base_at[b] }
    })
    and (every i, at in new_at {
      if alignment.pairing.base_of.get(i) is some(none) {
        0 <= at < joined.size and is_translation(joined[at], alignment, i, export)
      } else {
        at == -1
      }
    })
    and (every i in 0..new_at.size {
      every earlier in 0..i { new_at[i] == -1 or new_at[earlier] < new_at[i] }
    })
    and (every one in base_at {
      every other in new_at { one != other }
    })
}

// Whether base message `b` has to be placed by the time that incoming message `i` is. Their times
// only decide if neither phone had both, and an overtaken message's two copies count as two.
fn goes_first(alignment: Alignment, b: Size, i: Size) -> Bool {
  pairing = alignment.pairing
  if pairing.base_of[i] is some(partner) and not alignment.overtaken.has(i) { return b <= partner }
  if pairing.incoming_of[b] is some(partner) and not alignment.overtaken.has(partner) {
    return false
  }

  pairing.base[b].time <= pairing.incoming[i].time + alignment.shifts[i]
}

// An attachment's other copy may have a caption or a file name that this one lacks.
fn completed(alignment: Alignment, unsure: Unsure, b: Size) -> Message {
  claim is_completion(result, alignment.pairing, b)

  // A file only comes from the message itself or its partner.
  claim every file in result.files {
    alignment.pairing.base[b].files.has(file)
      or (alignment.pairing.incoming_of[b] is some(i)
        and alignment.pairing.incoming[i].files.has(file))
  }

  pairing = alignment.pairing
  if pairing.base[b].kind is not :attachment { return pairing.base[b] }
  var message = unsure.base_message(pairing, b)
  i = pairing.incoming_of[b] else return message
  other = unsure.incoming_message(pairing, i)
  if message.text.is_empty() { message.text = other.text }
  with_files_of_both(message, other)
}

fn translated(alignment: Alignment, unsure: Unsure, i: Size, export: Str) -> Message {
  claim is_translation(result, alignment, i, export)

  message = unsure.incoming_message(alignment.pairing, i)
  sender = alignment.nicknames.in_base(message.sender, export)
  Message { ..message, time: message.time + alignment.shifts[i], sender }
}
