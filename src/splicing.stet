// Joins two aligned lists of messages into one.
import ./alignments { Alignment }
import ./messages { Message, times_said }
import ./pairings { Pairing, paired_or_not, times_unpaired }

// Adds the new messages to the base's, on its clock and with its nicknames. A new message stays
// between its neighbors. `export` names the incoming side.
pub fn splice(alignment: Alignment, export: Str) -> List<Message> {
  // Words that either side has several times are there at least as many times.
  claim every wording: Text {
    times_said(result, wording) >= times_said(alignment.pairing.base, wording)
      and times_said(result, wording) >= times_said(alignment.pairing.incoming, wording)
  }

  // Only the messages that have no partner are added.
  claim result.size
    == alignment.pairing.base.size + alignment.pairing.base_of.count(partner => partner is none)

  pairing = alignment.pairing
  var joined = List<Message>(), next = 0
  for i, partner in pairing.base_of {
    invariant 0 <= next <= pairing.base.size
    invariant joined.size == next + pairing.base_of[..i].count(other => other is none)
    invariant every wording: Text {
      times_said(joined, wording)
        == times_said(pairing.base[..next], wording)
          + times_unpaired(pairing.incoming, pairing.base_of, wording, i)
    }

    while next < pairing.base.size and goes_first(alignment, next, i) {
      invariant 0 <= next <= pairing.base.size
      invariant joined.size == next + pairing.base_of[..i].count(other => other is none)
      invariant every wording: Text {
        times_said(joined, wording)
          == times_said(pairing.base[..next], wording)
            + times_unpaired(pairing.incoming, pairing.base_of, wording, i)
      }

      joined.push(completed(pairing, next))
      next += 1
    }

    if partner is none { joined.push(translated(alignment, i, export)) }
  }

  for b in next..pairing.base.size {
    invariant joined.size == b + pairing.base_of.count(other => other is none)
    invariant every wording: Text {
      times_said(joined, wording)
        == times_said(pairing.base[..b], wording)
          + times_unpaired(pairing.incoming, pairing.base_of, wording, pairing.incoming.size)
    }

    joined.push(completed(pairing, b))
  }

  // Each paired incoming message is there as its partner.
  prove every wording: Text {
    times_said(joined, wording) >= times_said(pairing.incoming, wording)
  } by {
    paired_or_not(pairing.incoming, pairing.base_of, wording)
    paired_or_not(pairing.base, pairing.incoming_of, wording)
  }

  joined
}

// Whether base message `b` has to be placed by the time that incoming message `i` is. Their times
// only decide if neither phone had both.
fn goes_first(alignment: Alignment, b: Size, i: Size) -> Bool {
  pairing = alignment.pairing
  if pairing.base_of[i] is some(partner) { return b <= partner }
  pairing.incoming_of[b] is none
    and pairing.base[b].time <= pairing.incoming[i].time + alignment.shifts[i]
}

// An attachment's other copy may have a caption or a file name that this one lacks.
fn completed(pairing: Pairing, b: Size) -> Message {
  message = pairing.base[b]
  if message.kind is not :attachment { return message }
  other = pairing.incoming[pairing.incoming_of[b] else return message]
  Message {
    ..message,
    text: if message.text.is_empty() { other.text } else { message.text },
    files: message.files + other.files.filter(file => not message.files.has(file)),
  }
}

fn translated(alignment: Alignment, i: Size, export: Str) -> Message {
  message = alignment.pairing.incoming[i]
  sender = alignment.nicknames.in_base(message.sender, export)
  Message { ..message, time: message.time + alignment.shifts[i], sender }
}
