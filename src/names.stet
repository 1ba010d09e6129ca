// What the page calls each sender, given the family's list.
import ./messages { Message }
import ./name_lists { Person, Renaming, person }

pub type Names { pub readonly renamings: [Renaming], positions: Map<Person, Size> }
  claim every who: Person { @positions.get(who) == line_about(who, @renamings) }

spec fn line_about(who: Person, list: [Renaming]) -> Int? {
  list.find_where(renaming => person(renaming.name) == who)
}

// The right side of the first line that's about the sender, or else the sender's own name.
pub spec fn called(sender: Str, list: [Renaming]) -> Str {
  at = line_about(person(sender), list) else return sender
  list[at].shown_as
}

// A list only changes the names of those whom it's about.
pub proof fn leaves_others_alone(sender: Str, list: [Renaming]) {
  require every renaming in list { person(renaming.name) != person(sender) }
  claim called(sender, list) == sender
}

pub fn Names.new(renamings: [Renaming]) -> Names {
  claim result.renamings == renamings

  var positions = Map<Person, Size>()
  for at, renaming in renamings { _ = positions.get_or_insert(person(renaming.name), at) }
  Names { renamings, positions }
}

// There's just one lookup, so lines don't chain.
pub fn Names.shown(self, sender: Str) -> Str {
  claim result == called(sender, @renamings)

  if @positions.get(person(sender)) is some(at) { @renamings[at].shown_as } else { sender }
}

// The lines for these messages' senders, in the list's order.
pub fn Names.applying_to(self, messages: [Message]) -> List<Renaming> {
  var found = Set<Size>()
  for message in messages {
    if message.kind is not :notice and @positions.get(person(message.sender)) is some(at) {
      found.add(at)
    }
  }

  found.keys().sorted().map(at => @renamings[at])
}
