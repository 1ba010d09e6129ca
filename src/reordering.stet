// Exports that each lack a part of an album can only guess at its order. This gives the base's copy
// the order of a whole one that comes later.
import ./albums { Album }
import ./keeping {
  Places, extends, extends_at, has_all_of, keeps_itself, keeps_through, stays_with_sender_at,
}
import ./messages { Message }
import ./pairings { Pairing }

// Two positions in the base, whose captions and files are to change places.
data Swap { one: Size, other: Size }

spec fn have_one_sender(messages: [Message], one: Size, other: Size) -> Bool {
  messages.get(one)?.sender == messages.get(other)?.sender
}

// Returns none if every album's order stands.
pub fn reordered_base(albums: [Album], pairing: Pairing) -> List<Message>? {
  claim if result is some(reordered) {
    has_all_of(reordered, pairing.base) and extends(reordered, pairing.base)
  }

  swaps = swaps_for(albums, pairing)
  if swaps.is_empty() { none } else { swapped(pairing.base, swaps) }
}

fn swaps_for(albums: [Album], pairing: Pairing) -> List<Swap> {
  claim every swap in result { have_one_sender(pairing.base, swap.one, swap.other) }

  var found = List<Swap>()
  for album in albums {
    if not has_better_order(album, pairing) { continue }
    var order = copy album.base
    for at, pair in album.pairs {
      from = at + (order[at..].find(pair.base) else panic("it hasn't been placed yet"))
      if from != at {
        found.push(Swap { one: album.base[at], other: album.base[from] })
      }

      order.swap(at, from)
    }
  }

  found
}

// Where both copies are whole, the base's order stands. So it does if its copy has several senders,
// since a swap would then give one's photo to another.
fn has_better_order(album: Album, pairing: Pairing) -> Bool {
  is_base_whole =
    album.base.size == album.incoming.size and album.base.all(b => pairing.base[b].has_sure_file())
  album.pairs.size == album.base.size
    and not is_base_whole
    and album.incoming.all(i => pairing.incoming[i].has_sure_file())
    and album.base.all(b => pairing.base[b].sender == pairing.base[album.base[0]].sender)
}

// The captions and files change places, and the times stay.
fn swapped(messages: [Message], swaps: [Swap]) -> List<Message> {
  proved require every swap in swaps { have_one_sender(messages, swap.one, swap.other) }
  claim has_all_of(result, messages) and extends(result, messages)

  var reordered = messages.list()
  proof keeps_itself(messages)
  for Swap { one, other } in swaps {
    invariant reordered.size == messages.size
      and every at, message in reordered { message.sender == messages[at].sender }

    spec before = reordered
    swap_contents(edit reordered, one, other)
    proof keeps_through(reordered, before, messages)
  }

  reordered
}

fn swap_contents(edit messages: [Message], one: Size, other: Size) {
  require one < messages.size and messages[one].kind is :attachment
  require other < messages.size and messages[other].kind is :attachment
  proved require have_one_sender(messages, one, other)
  claim has_all_of(messages, old messages) and extends(messages, old messages)

  (first, second) = (messages[one], messages[other])
  messages[one] = Message { ..second, time: first.time, sender: first.sender }
  messages[other] = Message { ..first, time: second.time, sender: second.sender }

  spec same = Places { list: range_list(0, messages.size) }
  spec moved = Places {
    list: same.list.map(at => if at == one { other } else if at == other { one } else { at }),
  }

  // Each time and sender is where it was, and each caption and file is where it was moved to.
  prove extends_at(messages, old messages, same.list)
  prove stays_with_sender_at(messages, old messages, moved.list)
}
