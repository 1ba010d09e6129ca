// What the claims mean by "nothing is lost". None of this runs.
import ./messages { Message }

// Whether `kept` has the same words as `message`, or its caption and all of its files' names. Each
// phone words a notice for its owner, so any notice stands for another.
pub spec fn keeps(kept: Message, message: Message) -> Bool {
  kept.kind == message.kind and match message.kind {
    :words => kept.wording() == message.wording()
    :attachment => (message.wording().is_empty() or kept.wording() == message.wording())
      and every file in message.files { kept.files.has(file) }
    :notice => true
  }
}

// A position in one list for each message of another.
pub spec data Places { list: [Int] }

// Whether each message of `part` is kept in `whole`, and no two of them by the same message.
pub spec fn has_all_of(whole: [Message], part: [Message]) -> Bool {
  any places: Places { has_all_at(whole, part, places.list) }
}

pub spec fn has_all_at(whole: [Message], part: [Message], places: [Int]) -> Bool {
  places.size == part.size
    and (every i, at in places { 0 <= at < whole.size and keeps(whole[at], part[i]) })
    and every i in 0..places.size {
      every earlier in 0..i { places[earlier] != places[i] }
    }
}

// Whether they're also in the same order, with the same times and senders.
pub spec fn extends(whole: [Message], part: [Message]) -> Bool {
  any places: Places { extends_at(whole, part, places.list) }
}

pub spec fn extends_at(whole: [Message], part: [Message], places: [Int]) -> Bool {
  has_all_at(whole, part, places)
    and (every i, at in places {
      whole[at].time == part[i].time and whole[at].sender == part[i].sender
    })
    and every i in 0..places.size {
      every earlier in 0..i { places[earlier] < places[i] }
    }
}
