// What the claims mean by "nothing is lost". None of this runs.
import ./messages { Message }

// Whether `kept` has the same words as `message`, or its caption and all of its files' names. Each
// phone words a notice for its owner, so one stands for another of its kind, if it has a kind.
pub spec fn keeps(kept: Message, message: Message) -> Bool {
  kept.kind == message.kind and match message.kind {
    :words => kept.wording() == message.wording()
    :attachment => (message.wording().is_empty() or kept.wording() == message.wording())
      and every file in message.files { kept.files.has(file) }
    :notice => kept.event == message.event
      and (message.event is not none or kept.wording() == message.wording())
  }
}

// A position in one list for each message of another.
pub spec data Places { list: [Int] }

// Whether each message of `part` is kept in `whole`, and no two of them by the same message.
pub spec fn has_all_of(whole: [Message], part: [Message]) -> Bool {
  any places: Places { has_all_at(whole, part, places.list) }
}

pub spec fn has_all_at(whole: [Message], part: [Message], places: [Int]) -> Bool {
  places.size == part.size
    and (every i, at in places { 0 <= at < whole.size and keeps(whole[at], part[i]) })
    and every i in 0..places.size {
      every earlier in 0..i { places[earlier] != places[i] }
    }
}

// Whether `whole` has each message's time and sender, in the same order. An attachment's caption
// and files may have moved, as they do when an album is put in order, but only to another message
// from the same sender.
pub spec fn extends(whole: [Message], part: [Message]) -> Bool {
  (any places: Places { extends_at(whole, part, places.list) })
    and any places: Places { stays_with_sender_at(whole, part, places.list) }
}

pub spec fn stays_with_sender_at(whole: [Message], part: [Message], places: [Int]) -> Bool {
  has_all_at(whole, part, places) and every i, at in places { whole[at].sender == part[i].sender }
}

pub spec fn extends_at(whole: [Message], part: [Message], places: [Int]) -> Bool {
  places.size == part.size
    and (every i, at in places {
      0 <= at < whole.size
        and whole[at].time == part[i].time
        and whole[at].sender == part[i].sender
        and whole[at].kind == part[i].kind
        and (part[i].kind is :attachment or keeps(whole[at], part[i]))
    })
    and every i in 0..places.size {
      every earlier in 0..i { places[earlier] < places[i] }
    }
}

pub proof fn keeps_itself(messages: [Message]) {
  claim has_all_of(messages, messages) and extends(messages, messages)

  spec places = Places { list: range_list(0, messages.size) }
  prove stays_with_sender_at(messages, messages, places.list)
  prove extends_at(messages, messages, places.list)
}

// What one join kept is still there after the next.
pub proof fn keeps_through(last: [Message], middle: [Message], first: [Message]) {
  claim if has_all_of(last, middle) and has_all_of(middle, first) { has_all_of(last, first) }
  claim if extends(last, middle) and extends(middle, first) { extends(last, first) }

  prove every outer: Places {
    every inner: Places { composes(last, middle, first, outer.list, inner.list) }
  } by {
    compose(last, middle, first, outer, inner)
  }
}

// Whatever holds of both steps holds of the whole way, for some places.
spec fn composes(
  last: [Message],
  middle: [Message],
  first: [Message],
  outer: [Int],
  inner: [Int],
) -> Bool {
  (if has_all_at(last, middle, outer) and has_all_at(middle, first, inner) {
    has_all_of(last, first)
  })
    and (if extends_at(last, middle, outer) and extends_at(middle, first, inner) {
      any places: Places { extends_at(last, first, places.list) }
    })
    and if stays_with_sender_at(last, middle, outer)
        and stays_with_sender_at(middle, first, inner) {
          any places: Places { stays_with_sender_at(last, first, places.list) }
        }
}

proof fn compose(
  last: [Message],
  middle: [Message],
  first: [Message],
  outer: Places,
  inner: Places,
) {
  claim composes(last, middle, first, outer.list, inner.list)

  spec places = Places { list: inner.list.map(at => outer.list.get(at) else 0) }
  prove if has_all_at(last, middle, outer.list) and has_all_at(middle, first, inner.list) {
    has_all_at(last, first, places.list)
  }

  prove if extends_at(last, middle, outer.list) and extends_at(middle, first, inner.list) {
    extends_at(last, first, places.list)
  }

  prove if stays_with_sender_at(last, middle, outer.list)
      and stays_with_sender_at(middle, first, inner.list) {
    stays_with_sender_at(last, first, places.list)
  }
}
