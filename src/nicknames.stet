// Works out who is who, from the names that two exports put on the same messages. Spelling says
// little, since "Mum" is somebody else on each generation's phone.
import ./casts { Cast }
import ./phone_numbers
import ./suffixes { suffix_for }

pub type Nicknames {
  base_names: Set<Text>,  // Including those of people who are silent in the overlap.
  // The base name for each incoming one that has the same phone number.
  by_number: Map<Text, Text>,
  found_by_number: Set<Text>,                       // Those base names.
  shared_messages: Map<(Text, Text), Int> = Map(),  // By the incoming name and the base name.
  best_for_incoming: Map<Text, Match> = Map(),
  best_for_base: Map<Text, Match> = Map(),
  // The base names that are on each incoming name's distinctive messages.
  distinctive: Map<Text, List<Text>> = Map(),
  for_several_people: Set<Text> = Set(),  // Incoming names.
}

// It's tied if another name has as many shared messages.
data Match { name: Text, shared_messages: Int, is_tied: Bool = false }

pub fn Nicknames.new(take base_names: Set<Text>, by_number: Map<Text, Text> = Map()) -> Nicknames {
  Nicknames { base_names, by_number, found_by_number: Set.of(by_number.values()) }
}

// Records that one message bears both names.
pub fn Nicknames.learn(edit self, incoming: Str, base: Str) {
  edit count = @shared_messages.get_or_insert((incoming, base), 0)
  count += 1
  keep_best(edit @best_for_incoming, incoming, Match { name: base, shared_messages: count })
  keep_best(edit @best_for_base, base, Match { name: incoming, shared_messages: count })
}

// Records that one distinctive message bears both names. The casts are those of the base's exports.
pub fn Nicknames.learn_distinctive(edit self, incoming: Str, base: Str, casts: [Cast]) {
  edit names = @distinctive.get_or_insert(incoming, [])
  if names.any(name => name == base) { return }
  names.push(base)
  if casts.any(cast => cast.tells_any_apart(names)) { @for_several_people.add(incoming) }
}

fn keep_best(edit best: Map<Text, Match>, name: Str, take candidate: Match) {
  edit so_far = best.get_or_insert(name, Match { name: "", shared_messages: 0 })
  if candidate.shared_messages == so_far.shared_messages { so_far.is_tied = true }
  if candidate.shared_messages > so_far.shared_messages { so_far = candidate }
}

fn is_clearly(best: read Match?, name: Str) -> Bool {
  best is some(its) and its.name == name and not its.is_tied
}

// What's known of an incoming name and a base name. A name is known if a shared message or a phone
// number ties it to some name on the other side.
pub table Relation | is_same: Bool | may_be_same: Bool {
  matched          | true          | true  // More than their spelling shows that they're one person.
  namesakes        | true          | true  // Neither is known, and they're spelled alike.
  strangers        | false         | true  // Neither is known, and they're spelled differently.
  one_known        | false         | true  // One is somebody else's match, who may have two names.
  different        | false         | false  // Each is somebody else's match.
}

// One name can match several, as when only one phone knows both of somebody's numbers.
pub fn Nicknames.relation(self, incoming: Str, base: Str) -> Relation {
  by_number = @by_number.get(incoming)
  if by_number == base { return :matched }
  (for_incoming, for_base) = (@best_for_incoming.get(incoming), @best_for_base.get(base))
  if is_clearly(for_incoming, base) or is_clearly(for_base, incoming) { return :matched }

  knows_incoming = for_incoming is not none or by_number is not none
  knows_base = for_base is not none or @found_by_number.has(base)
  if not knows_incoming and not knows_base {
    return if incoming == base { :namesakes } else { :strangers }
  }

  // Where only a number is known of either, their spelling still counts.
  if for_incoming is none and for_base is none and incoming == base { return :matched }
  if knows_incoming and knows_base { :different } else { :one_known }
}

// A number that both sides show is certain. A nickname that an earlier overlap matched with it is
// less so than this overlap's messages.
fn Nicknames.best_in_base(self, incoming: Str) -> Text? {
  by_number = @by_number.get(incoming)
  if by_number is some(name) and phone_numbers.are_same(incoming, name) { return name }
  if @for_several_people.has(incoming) { return by_number }
  @best_for_incoming.get(incoming)?.name else by_number
}

// Someone who was silent in the overlap keeps their nickname, and so do people who share one. If
// the base uses it too, that may be for another person, so the export's name is added to tell them
// apart.
pub fn Nicknames.in_base(self, incoming: Str, export: Str) -> Text {
  if @best_in_base(incoming) is some(name) { return name }

  // Several exports may have had one name, since a file can be overwritten.
  var name = copy incoming
  while @base_names.has(name) { name.add(suffix_for(export)) }
  name
}

// Every name that the joined list has on that sender's distinctive or new messages.
pub fn Nicknames.all_in_base(self, incoming: Str, export: Str) -> List<Text> {
  [@in_base(incoming, export)] + (@distinctive.get(incoming) else [])
}

// Lists each incoming name that the base spells differently, with that spelling.
pub fn Nicknames.differences(self) -> List<(Text, Text)> {
  @best_for_incoming
    .filter_map((name, _) => (name, try @best_in_base(name)))
    .filter(((name, in_base)) => name != in_base and not @for_several_people.has(name))
}
