// A name such as "Mum (in bob.txt)" says whose "Mum" is meant. A join gives such names to senders,
// and the list of names can have them on its left side.
const opening = " (in "

pub fn suffix_for(export: Str) -> Text { "{opening}{export})" }

// Returns the nickname and all that follows it, or none if the name has no suffix.
pub fn split_suffix(name: Str) -> (Str, Text)? {
  (nickname, rest) = name.cut_text(opening)
  (nickname, "{opening}{try rest}")
}

expect split_suffix("Mum{suffix_for("a (in b).txt")}") == ("Mum", " (in a (in b).txt)")
expect split_suffix("Mum (at home)") is none
