fn followed(contents: [u8]) -> List<(Text, Text)> {
  parse(contents).renamings.map(renaming => (renaming.name, renaming.shown_as))
}

fn faults(contents: [u8]) -> List<(Int, Fault)> {
  parse(contents).bad_lines.map(line => (line.number, line.fault))
}

test "spaces, blank lines, line endings and a byte order mark don't count" {
  contents = each(
    "Hubby = Tom\nSis = Ann\n",
    "\u{feff}Hubby=Tom\r\n\r\n  Sis  =  Ann",
    "\n\tHubby\u{a0}=\u{202f}Tom \n \u{a0}\nSis = Ann\r",
  )
  expect followed(contents) == [("Hubby", "Tom"), ("Sis", "Ann")] and faults(contents) == []
}

expect parse(each("", "\u{feff}", "\r\n \n")) == NameList {}
expect followed("E=mc2 = Uncle  Al") == [("E=mc2", "Uncle  Al")]

test "a line that can't be followed is passed over, and doesn't use up its left side" {
  contents = "Hubby Tom\nSis =\n\n = Bob\nHubby = Tom\nHubby = Thomas\nSis = Ann\nhubby = Tom"
  expect followed(contents) == [("Hubby", "Tom"), ("Sis", "Ann"), ("hubby", "Tom")]
  expect faults(contents)
    == [(1, :no_equals_sign), (2, :empty_right), (4, :empty_left), (6, :repeated)]
}

test "a phone number is repeated if its digits are" {
  expect faults("+44 7700 900123 = Gran\n447700900123 = Al\n+44(7700)900-123 = Nan")
    == [(3, :repeated)]
}

test "a line in another encoding doesn't spoil the others" {
  contents = concat(["Hubby = Tom\nKid = Zo", [0xeb], "\nSis = Zoë"])
  expect followed(contents) == [("Hubby", "Tom"), ("Sis", "Zoë")]
  expect faults(contents) == [(2, :not_utf8)]
}

test "no line of a list in UTF-16 is taken for one that's waiting" {
  var contents = List<u8>()
  for unit in "\u{feff}Hubby = Tom\r\nSis = Ann".to_utf16() { contents.put_le16(unit) }
  expect followed(contents) == [] and faults(contents) == [(1, :not_utf8), (2, :not_utf8)]
}

test "a copy that stalled at its full size gives nobody half a name" {
  contents = "Hubby = Tom\nSis = A\u{0}\u{0}\u{0}"
  expect followed(contents) == [("Hubby", "Tom")] and faults(contents) == [(2, :not_utf8)]
}

table Piece | bytes: [u8] {
  letter    | "a"
  number    | "+1"
  equals    | "="
  space     | " "
  line_end  | "\n"
  latin     | [0xeb]
}

test "each line that isn't blank is either followed or reported" (pieces: List<Piece>) {
  contents = pieces.flat_map(piece => copy piece.bytes)
  expect followed(contents).size + faults(contents).size
    == contents.split('\n').filter(line => not line.trim().is_empty()).size
}
