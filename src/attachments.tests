import ./helpers/scripts { history_of }

// `files` has a path and its contents for each file, as in "a.jpg=sea b.jpg=dog". The answer has
// what each message shows, with a question mark if that's uncertain.
fn shown(exports: [Str], files: Str) -> Text {
  history = history_of(exports)
  attachments =
    files.words().map(file => Attachment { path: file.cut('=').0, sha256: file.cut('=').1 else "" })
  index = Index.new(history, attachments)
  history.stretches
    .flat_map(stretch => stretch.messages().filter(message => message.kind is :attachment))
    .map(message => describe(index.find(message)))
    .join(" ")
}

fn describe(result: Found?) -> Text {
  its = result else return "waiting"
  its.files.map(file => file.sha256).join("+") + if its.is_ambiguous { "?" } else { "" }
}

test "a file is found by its name, in any folder" {
  expect shown(["0 A #ann/1.jpg, 1 A #ann/2.jpg"], "photos/1.jpg=sea more/1.jpg=sea")
    == "sea waiting"
}

test "either phone's name for a photo will do, and it's shown once" {
  exports = ["0 A a, 1 A b, 2 A c, 3 A #ann/1.jpg", "0 A a, 1 A b, 2 A c, 3 A #bob/7.jpg"]
  expect shown(exports, each("7.jpg=sea", "1.jpg=sea 7.jpg=small")) == "sea"
}

test "two phones' photos of one name go to their own messages" {
  exports = ["0 A #ann/1.jpg", "9 B #bob/1.jpg"]
  expect shown(exports, "bob/1.jpg=dog") == "waiting dog"
  expect shown(exports, "bob/1.jpg=dog ann/1.jpg=sea") == "sea dog"
}

test "a name that fits several messages or files is marked as uncertain" {
  expect shown(["0 A #ann/1.jpg", "9 B #bob/1.jpg"], "1.jpg=dog") == "dog? dog?"
  expect shown(["0 A #1.jpg"], "1.jpg=sea 1.jpg=dog") == "dog+sea?"
}

test "a copy's name takes only a plain extension" {
  names = ["a/B.JPG", "a.b/c", "a.j g"].map(path => Attachment { path, sha256: "00" }.copy_name())
  expect names == ["00.jpg", "00.bin", "00.bin"]
}

test "two files beside an export aren't both passed over for a third of that name" {
  expect shown(["0 A #ann/1.jpg"], "ann/1.jpg=sea ann/1.jpg=sky other/1.jpg=dog") == "sea+sky?"
}

test "a copy of one message's photo isn't given to another, but a different photo may be" {
  exports = ["0 A #ann/1.jpg", "9 B #bob/1.jpg"]
  expect shown(exports, "bob/1.jpg=dog copy/1.jpg=dog") == "waiting dog"
  expect shown(exports, "bob/1.jpg=dog copy/1.jpg=dog photos/1.jpg=sea") == "sea? dog"
  expect shown(exports, "bob/1.jpg=dog ann/1.jpg=dog") == "dog dog"
}

test "a whole album's files are preferred, though they're not beside its export" {
  three = "0 A a, 1 A b, 2 A c"
  ann = "{three}, 3 A #ann/2.jpg, 3 A #ann/3.jpg"
  bob = "{three}, 3 A #bob/1.jpg, 3 A #bob/2.jpg, 3 A #bob/3.jpg"
  exports = each([ann[..], bob[..]], [bob[..], ann[..]])
  zipped = "zip/1.jpg=one zip/2.jpg=two zip/3.jpg=three"
  expect shown(exports, "ann/2.jpg=two ann/3.jpg=three {zipped}") == "one two three"

  // The phones may disagree about where somebody's words came.
  (first, amid) = (ann.replace("3 A #ann/2", "3 B hi, 3 A #ann/2"), "{bob}, 3 B hi")
  expect shown([first, amid], "ann/2.jpg=two ann/3.jpg=three {zipped}") == "one two three"

  // Ann's phone may also have numbered them for itself.
  renumbered = "{three}, 3 A #ann/1.jpg, 3 A #ann/2.jpg"
  expect shown([renumbered, bob], "ann/1.jpg=two ann/2.jpg=three {zipped}") == "one two three"
}
