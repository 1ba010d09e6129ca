// A phone shows a number for somebody who isn't among its contacts. Unlike a nickname, that's the
// same person on every phone, however it's spaced.
import ./messages { Message }

// Whom a list of messages has for a number. That's a nickname, if an overlap has matched the two.
pub data Owner { digits: Text, name: Text }

// Returns none unless the name is a phone number.
pub fn digits_of(name: Str) -> Text? {
  var digits = ""
  for char in (try name.strip_prefix("+")).chars {
    match char {
      '0'..='9' => digits.push_char(char)
      // Some phones use spaces and hyphens at which a line can't break.
      ' ' | '\u{a0}' | '\u{202f}' | '-' | '\u{2011}' | '(' | ')' => {}
      else => return none
    }
  }

  if digits.is_empty() { none } else { digits }
}

pub fn are_same(name: Str, other: Str) -> Bool {
  digits_of(name) is some(digits) and digits_of(other) == digits
}

// Gives each number its first spelling throughout.
pub fn spell_alike(edit messages: [Message]) {
  var spellings = Map<Text, Text>()
  for edit message in messages {
    digits = digits_of(message.sender) else continue
    message.sender = spellings.get_or_insert(digits, message.sender)
  }
}

pub fn owners_in(messages: [Message]) -> List<Owner> {
  first_of_each(messages.filter_map(message => {
    Owner { digits: try digits_of(message.sender), name: message.sender }
  }))
}

// Keeps the first owner that each number has.
pub fn first_of_each(owners: [Owner]) -> List<Owner> {
  var by_digits = Map<Text, Owner>()
  for owner in owners { _ = by_digits.get_or_insert(owner.digits, owner) }
  by_digits.values()
}

// Gives the base's name for each incoming name that has one of its numbers.
pub fn in_common(base: [Owner], incoming: [Owner]) -> Map<Text, Text> {
  in_base = Map.of(base, owner => (owner.digits, owner.name))
  Map.of_pairs(incoming.filter_map(owner => (owner.name, try in_base.get(owner.digits))))
}
