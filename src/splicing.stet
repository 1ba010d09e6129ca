// Joins two aligned lists of messages into one.
import ./alignments { Alignment }
import ./messages { Message }
import ./pairings { Pairing }

// Adds the new messages to the base's, on its clock and with its nicknames. `export` names the
// incoming side.
pub fn splice(alignment: Alignment, export: Str) -> List<Message> {
  pairing = alignment.pairing
  weave(pairing, alignment.shifts).map(origin => match origin {
    :base(b) => if pairing.incoming_of[b] is some(i) {
      completed(pairing.base[b], pairing.incoming[i])
    } else {
      pairing.base[b]
    }
    :incoming(i) => {
      message = pairing.incoming[i]
      sender = alignment.nicknames.in_base(message.sender, export)
      Message { ..message, time: message.time + alignment.shifts[i], sender }
    }
  })
}

// The other copy may have a caption or a file name that this one lacks.
fn completed(take message: Message, other: Message) -> Message {
  if message.text.is_empty() { message.text = other.text }
  for file in other.files { message.files.push_unique(file) }
  message
}

type Origin = base(Size) | incoming(Size)

// Returns the order of the joined messages. A new message stays between its neighbors, and the time
// only decides its place among the messages that its own phone didn't have.
fn weave(pairing: Pairing, shifts: [Int]) -> List<Origin> {
  var order = List<Origin>(), next = 0
  for i, partner in pairing.base_of {
    while next < pairing.base.size and goes_first(pairing, shifts, next, i) {
      order.push(:base(next))
      next += 1
    }

    if partner is none { order.push(:incoming(i)) }
  }

  for b in next..pairing.base.size { order.push(:base(b)) }
  order
}

// Whether base message `b` has to be placed by the time that incoming message `i` is.
fn goes_first(pairing: Pairing, shifts: [Int], b: Size, i: Size) -> Bool {
  if pairing.base_of[i] is some(partner) { return b <= partner }
  pairing.incoming_of[b] is none and pairing.base[b].time <= pairing.incoming[i].time + shifts[i]
}
