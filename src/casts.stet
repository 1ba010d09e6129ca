// A stretch can have two names for one person, who was silent in an overlap. So two of its names
// are only known to be two people if one export tells them apart.
import ./messages { Message }

// What one export calls the senders that it has, by the stretch's name for each.
pub data Cast { own_names: Map<Text, Set<Text>> = Map() }

pub fn Cast.of(messages: [Message]) -> Cast {
  var cast = Cast {}
  for message in messages {
    if message.kind is :notice or cast.own_names.has(message.sender) { continue }
    cast.own_names[message.sender] = Set.of([copy message.sender])
  }

  cast
}

// The same export's cast, once each of its stretch's names has become one or more of another's.
pub fn Cast.renamed(self, new_names: fn(Str) -> List<Text>) -> Cast {
  var cast = Cast {}
  for name, own in @own_names {
    for new_name in new_names(name) { cast.own_names.get_or_insert(new_name, Set()).add_all(own) }
  }

  cast
}

pub fn Cast.tells_any_apart(self, names: [Text]) -> Bool {
  own = names.filter_map(name => { copy try @own_names.get(name) })
  own.any(one => own.any(other => one.intersection(other).is_empty()))
}
