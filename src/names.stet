// What the page calls each sender, given the family's list. Each stretch has its own phone's
// nicknames, so one nickname may be two people in two stretches.
import ./histories { Stretch }
import ./messages { Message }
import ./name_lists { Person, Renaming, person }
import ./suffixes { suffix_for }

pub type Names {
  pub readonly renamings: [Renaming],
  pub readonly stretches: [Stretch],
  positions: Map<Person, Size>,
  first_arrivals: Map<Person, Int>,  // Of the stretches in which each sent a message.
}
  claim every who: Person { @positions.get(who) == line_about(who, @renamings) }
  claim are_first_arrivals(@first_arrivals, @stretches)

spec fn line_about(who: Person, list: [Renaming]) -> Int? {
  list.find_where(renaming => person(renaming.name) == who)
}

spec fn has_sent(who: Person, stretch: Stretch) -> Bool {
  any message in stretch.readings[0] {
    message.kind is not :notice and person(message.sender) == who
  }
}

spec fn are_first_arrivals(arrivals: Map<Person, Int>, stretches: [Stretch]) -> Bool {
  (every who, first in arrivals {
    any stretch in stretches { has_sent(who, stretch) and stretch.arrival == first }
  })
    and every who: Person {
      every stretch in stretches {
        if has_sent(who, stretch) {
          arrivals.get(who) is some(first) and first <= stretch.arrival
        }
      }
    }
}

// A phone number is one person everywhere, and a name such as "Mum (in bob.txt)" has its export.
spec fn is_more_than_nickname(sender: Str, stretch: Stretch) -> Bool {
  person(sender) is :number(_)
    or any join in stretch.joins { sender.ends_with(suffix_for(join.export)) }
}

// Whether a line whose left side is just the sender's name applies in this stretch.
spec fn is_in_reach(sender: Str, stretch: Stretch, all: [Stretch]) -> Bool {
  is_more_than_nickname(sender, stretch) or every other in all {
    if has_sent(person(sender), other) { stretch.arrival <= other.arrival }
  }
}

// The right side of the first line that's about the sender in this stretch's export, or else about
// just the sender, or else the sender's own name.
pub spec fn called(sender: Str, stretch: Stretch, all: [Stretch], list: [Renaming]) -> Str {
  if line_about(in_export(sender, stretch), list) is some(at) { return list[at].shown_as }
  at = line_about(person(sender), list) else return sender
  if is_in_reach(sender, stretch, all) { list[at].shown_as } else { sender }
}

// The stretch's messages as the page has them. Nothing changes but what their senders are called.
pub spec fn as_called(stretch: Stretch, all: [Stretch], list: [Renaming]) -> [Message] {
  stretch.readings[0].map(message => Message {
    ..message,
    sender: called(message.sender, stretch, all, list),
  })
}

// A list only changes the names of those whom it's about.
pub proof fn leaves_others_alone(sender: Str, stretch: Stretch, all: [Stretch], list: [Renaming]) {
  require every renaming in list {
    person(renaming.name) != person(sender) and person(renaming.name) != in_export(sender, stretch)
  }

  claim called(sender, stretch, all, list) == sender
}

// A plain line for a nickname never renames people in two stretches.
pub proof fn renames_in_one(
  sender: Str,
  earlier: Stretch,
  later: Stretch,
  all: [Stretch],
  line: Renaming,
) {
  require all.has(earlier), has_sent(person(sender), earlier), earlier.arrival < later.arrival
  require not is_more_than_nickname(sender, later), person(line.name) != in_export(sender, later)
  claim called(sender, later, all, [line]) == sender
}

fn in_export(sender: Str, stretch: Stretch) -> Person {
  person("{sender}{suffix_for(stretch.name)}")
}

pub fn Names.new(renamings: [Renaming], stretches: [Stretch]) -> Names {
  claim result.renamings == renamings and result.stretches == stretches

  var positions = Map<Person, Size>()
  for at, renaming in renamings { _ = positions.get_or_insert(person(renaming.name), at) }
  Names { renamings, stretches, positions, first_arrivals: first_arrivals_in(stretches) }
}

fn first_arrivals_in(stretches: [Stretch]) -> Map<Person, Int> {
  claim are_first_arrivals(result, stretches)

  var arrivals = Map<Person, Int>()
  for stretch in stretches {
    record_arrival(edit arrivals, people_in(stretch), stretch.arrival)
  }

  arrivals
}

fn people_in(stretch: Stretch) -> Set<Person> {
  claim every who: Person { result.has(who) == has_sent(who, stretch) }

  var people = Set<Person>()
  for at, message in stretch.messages() {
    // This spares the prover a long search.
    invariant every who: Person {
      people.has(who) == any earlier in stretch.readings[0][..at] {
        earlier.kind is not :notice and person(earlier.sender) == who
      }
    }

    if message.kind is not :notice { people.add(person(message.sender)) }
  }

  people
}

fn record_arrival(edit arrivals: Map<Person, Int>, people: Set<Person>, arrival: Int) {
  claim every who: Person {
    arrivals.get(who)
      == if people.has(who) {
        min((old arrivals).get(who) else arrival, arrival)
      } else {
        (old arrivals).get(who)
      }
  }

  for who in people { arrivals[who] = min(arrivals.get(who) else arrival, arrival) }
}

// There's just one line for a sender, so lines don't chain.
fn Names.line_for(self, sender: Str, stretch: Stretch) -> Size? {
  claim called(sender, stretch, @stretches, @renamings)
    == if result is some(at) { @renamings[at].shown_as } else { sender }

  if @positions.get(in_export(sender, stretch)) is some(at) { return at }
  at = try @positions.get(person(sender))
  is_first = not (@first_arrivals.get(person(sender)) is some(first) and first < stretch.arrival)
  names_export = stretch.joins.any(join => sender.ends_with(suffix_for(join.export)))
  if is_first or person(sender) is :number(_) or names_export { at } else { none }
}

pub fn Names.renamed(self, stretch: Stretch) -> List<Message> {
  claim result == as_called(stretch, @stretches, @renamings)

  var shown = Map<Text, Text>(), messages = List<Message>()
  for at, message in stretch.messages() {
    invariant messages == as_called(stretch, @stretches, @renamings)[..at]
    invariant every sender, name in shown {
      name == called(sender, stretch, @stretches, @renamings)
    }

    if not shown.has(message.sender) { shown[message.sender] = @shown(message.sender, stretch) }
    messages.push(Message { ..message, sender: shown[message.sender] })
  }

  messages
}

fn Names.shown(self, sender: Str, stretch: Stretch) -> Str {
  claim result == called(sender, stretch, @stretches, @renamings)

  if @line_for(sender, stretch) is some(at) { @renamings[at].shown_as } else { sender }
}

// The lines for this stretch's senders, in the list's order.
pub fn Names.applying_to(self, stretch: Stretch) -> List<Renaming> {
  var senders = Set<Text>()
  for message in stretch.messages() {
    if message.kind is not :notice { senders.add(message.sender) }
  }

  found = senders.keys().filter_map(sender => @line_for(sender, stretch))
  Set.of(found).keys().sorted().map(at => @renamings[at])
}
