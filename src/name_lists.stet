// Reads the family's own list of what people are called, which has lines such as "Hubby = Tom".
import unicode
import ./phone_numbers
import ./suffixes { split_suffix }

// Where the list is in the drop folder.
pub const path = "names.txt"

// `name` is what the page would call somebody without the list. It may also say in which export's
// stretch, as in "Hubby (in dora.txt)".
pub data Renaming { name: Text, shown_as: Text }

// Why a line can't be followed.
pub table Fault  | reason: Str {
  not_utf8       | "it isn't UTF-8 text"
  no_equals_sign | "it has no equals sign"
  empty_left     | "its left side is empty"
  empty_right    | "its right side is empty"
  repeated       | "an earlier line has the same left side"
}

pub data BadLine { number: Int, fault: Fault }
pub data NameList { renamings: List<Renaming> = [], bad_lines: List<BadLine> = [] }

// What names are compared by.
pub type Person = number(digits: Text) | named(Text)

pub fn person(name: Str) -> Person {
  bare = unicode.trim(name)

  // With a suffix, even a number only stands for somebody in one export's stretch, so it isn't a
  // `number`. It's still compared by its digits.
  if split_suffix(bare) is some((before, suffix)) {
    who = unicode.trim(before)
    return :named("{phone_numbers.digits_of(who).map(digits => "+{digits}") else who}{suffix}")
  }

  if phone_numbers.digits_of(bare) is some(digits) { :number(digits) } else { :named(bare) }
}

// Nobody is left without a name, or given two.
spec fn gives_one_name_each(list: [Renaming]) -> Bool {
  every at, renaming in list {
    not renaming.shown_as.is_empty()
      and every earlier in 0..at { person(list[earlier].name) != person(renaming.name) }
  }
}

// Each line is decoded by itself, so that one in another encoding doesn't spoil the rest.
pub fn parse(contents: [u8]) -> NameList {
  claim gives_one_name_each(result.renamings)

  var list = NameList {}, people = Set<Person>()
  for at, line in (contents.strip_prefix("\u{feff}") else contents).split('\n').list() {
    invariant every renaming in list.renamings { people.has(person(renaming.name)) }

    {
      renaming = read_line(line) else continue
      if people.has(person(renaming.name)) { fail Fault.repeated }
      people.add(person(renaming.name))
      list.renamings.push(renaming)
    } catch fault {
      list.bad_lines.push(BadLine { number: at + 1, fault })
    }
  }

  list
}

// Returns none for a blank line.
fn read_line(line: [u8]) -> Renaming? {
  // Zeros would pass for UTF-8, but they come from UTF-16 or from a copy that stalled.
  if line.has(0) { fail Fault.not_utf8 }
  text = unicode.trim(line.utf8() else fail Fault.not_utf8)
  if text.is_empty() { return none }

  (left, some(right)) = text.cut_last('=') else fail Fault.no_equals_sign
  (name, shown_as) = (unicode.trim(left), unicode.trim(right))
  if name.is_empty() { fail Fault.empty_left }
  if shown_as.is_empty() { fail Fault.empty_right }
  Renaming { name, shown_as }
}
