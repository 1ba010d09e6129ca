// An export that's dropped in again changes nothing, and nor do the photos that come with it.
import server/scenarios { remove_file, wait, write_file }
import ./helpers/machine { page, pictures, run_once, save_and_run, shown, with_drop_folder }
import ./helpers/march { export_text, opening }
import ./helpers/sunday { ann, said, with_ann, with_photo }
import ./helpers/zip_writer { Packing, file, zip_of }

test "the same export adds nothing, under any name, even if it's too short to align"
    with scenarios {
  with_ann(() => {
    short = "20/04/2021, 10:00 - Ann: ok\n20/04/2021, 10:00 - Ann: ok\n"
    write_file("drop/short.txt", short)
    run_once()
    before = page()
    write_file(
      "drop/a copy.bak",
      each(ann, short, "\u{feff}{short.replace("\n", "\r\n")}\r\n", short.trim()),
    )
    run_once()
    expect page() == before and said().size == 6
  })
}

// These are too short to align, so one that's taken twice shows twice.
table Version | text: Str {
  cut_short   | "20/04/2021, 10:00 - Ann: ok"
  whole       | "20/04/2021, 10:00 - Ann: ok\n"
  resaved     | "\u{feff}20/04/2021, 10:00 - Ann: ok\r\n\r\n"
  continued   | "20/04/2021, 10:00 - Ann: ok\n20/04/2021, 10:01 - Dad: ok\n"
  edited      | "20/04/2021, 10:00 - Ann: okay\n"
}

type Versions = List<Version> where it.size <= 5

// The earlier files stay, so each run meets them again too.
fn check_repeats(versions: [Version]) {
  with_ann(() => {
    run_once()
    for number, version in versions {
      write_file("drop/{number}.txt", version.text)
      run_once()
    }

    before = page()
    for number, version in versions { write_file("drop/again/{number}", version.text) }
    run_once()
    expect page() == before
    expect said().count(line => line == "10:00 Ann ok") <= 1
  })
}

test "an export adds nothing again, whatever has continued it since" (versions: Versions)
    with scenarios {
  check_repeats(versions)
}

test "a resaved export adds nothing, though the first copy has been continued" with scenarios {
  check_repeats(each([Version.whole, :resaved, :continued], [Version.whole, :continued, :resaved]))
}

test "an export that added nothing stays that way, when the copy that had it is replaced"
    with scenarios {
  check_repeats([:cut_short, :whole, :edited])
}

test "a repeated export doesn't change where photos are looked for" with scenarios {
  with_ann(() => {
    write_file("drop/dad/chat.txt", with_photo)
    write_file("drop/dad/IMG-1.jpg", "the sea")
    run_once()
    before = page()
    write_file("drop/again/chat.txt", with_photo)
    write_file("drop/again/IMG-1.jpg", "a dog")
    run_once()
    expect page() == before and pictures() == ["the sea"]
  })
}

const waiting = "13 09:00 Ann: IMG-1.jpg (file attached)"
const his_chat = export_text(opening + ["13 19:00 Bob: IMG-1.jpg (file attached)"])

fn his_files() -> List<Packing> { [file("chat.txt", his_chat), file("IMG-1.jpg", "dog")] }

fn unzip(files: [Packing], folder: Str) {
  for one in files {
    write_file("drop/{folder}{one.name.utf8_lossy()}", one.contents)
  }
}

test "the same zip again, under another name or unzipped, leaves another's message waiting"
    with scenarios {
  with_drop_folder(() => {
    save_and_run("ann.txt", export_text([copy waiting] + opening))
    save_and_run("bob.zip", zip_of(his_files()))
    before = page()
    expect shown()[0] == "13 09:00 Ann: (waiting for IMG-1.jpg)"

    name = each("bob (1).zip", "old.zip", "bob/")
    if name == "old.zip" { remove_file("drop/bob.zip") }
    if name == "bob/" {
      unzip(his_files(), name)
    } else {
      write_file("drop/{name}", zip_of(his_files()))
    }

    run_once()
    expect page() == before
  })
}

test "a repeated export still connects the photos that it brings" with scenarios {
  with_drop_folder(() => {
    save_and_run("bob.txt", his_chat)
    if each(false, true) {
      unzip(his_files(), "bob/")
    } else {
      write_file("drop/bob.zip", zip_of(his_files()))
    }

    run_once()
    expect shown() == opening + ["13 19:00 Bob: [dog]"]
  })
}

// Where a phone's files are saved. Several phones may share the top of the drop folder.
type Place = zip | folder | top

fn save_in(place: Place, name: Str, files: [Packing]) {
  match place {
    :zip => write_file("drop/{name}.zip", zip_of(files))
    :folder => unzip(files, "{name}/")
    :top => unzip(
      files.map(one => if one.name == "chat.txt".bytes {
        file("{name}.txt", one.contents)
      } else {
        one
      }),
      "",
    )
  }

  run_once()
}

// Every phone uses the same two names for photos of its own, and may have come without them.
type Dropped { place: Place, has_photos: (Bool, Bool), is_joined: Bool }
type Droppings = List<Dropped> where 1 <= it.size <= 3

fn Dropped.files(self, number: Int) -> List<Packing> {
  lines = [1, 2].map(photo => "2{number} 0{photo}:00 P{number}: IMG-{photo}.jpg (file attached)")
  var files =
    [file("chat.txt", export_text(if @is_joined { opening + lines } else { lines }))].list()
  if @has_photos.0 { files.push(file("IMG-1.jpg", "first of {number}")) }
  if @has_photos.1 { files.push(file("IMG-2.jpg", "second of {number}")) }
  files
}

test "a copy of any phone's files, wherever it's saved, leaves the page as it was" (
  phones: Droppings,
  place: Place,
) with scenarios {
  with_drop_folder(() => {
    for number, phone in phones { save_in(phone.place, "{number}", phone.files(number)) }
    before = page()
    for number, phone in phones {
      save_in(place, "copy of {number}", phone.files(number))
      expect page() == before
    }

    // A restart meets the copies again.
    run_once()
    expect page() == before
  })
}

test "a repeated zip that brought photos changes nothing when it's unzipped beside another export"
    with scenarios {
  with_drop_folder(() => {
    save_and_run("ann.txt", export_text([copy waiting] + opening))
    save_and_run("bob/chat.txt", his_chat)
    save_and_run("bob.zip", zip_of(his_files()))
    before = page()
    unzip(his_files(), "")
    run_once()
    expect page() == before

    // Her own photo still finds its message.
    save_and_run("IMG-1.jpg", "the sea")
    expect shown()[0] == "13 09:00 Ann: [the sea]"
  })
}

test "a photo counts for a new export that's zipped with it, though a repeat is there too"
    with scenarios {
  with_drop_folder(() => {
    save_and_run("bob.zip", zip_of(his_files()))
    anns = export_text([copy waiting] + opening)
    save_and_run("both.zip", zip_of(his_files() + [file("ann.txt", anns)]))
    expect shown()[0] == "13 09:00 Ann: [dog]" and shown().last() == "13 19:00 Bob: [dog]"
  })
}

// Bob's zip is taken first. His export and photo then come again, with a new export that names it.
const hello = export_text(["13 18:00 Bob: Hello", "13 18:01 Bob: P.jpg (file attached)"])
const morning = "20/06/2021, 09:00 - Ann: Morning\n20/06/2021, 09:01 - Ann: P.jpg (file attached)\n"

fn after_bobs_zip(scene: fn()) {
  with_drop_folder(() => {
    save_and_run("bob.zip", zip_of([file("bob.txt", hello), file("P.jpg", "dog")]))
    scene()
  })
}

fn shown_if_ann_has(photo: Str) -> List<Text> {
  [
    "13 18:00 Bob: Hello",
    "13 18:01 Bob: [dog]",
    "20 June 2021 09:00 Ann: Morning",
    "20 June 2021 09:01 Ann: {photo}",
  ]
}

test "in a zip, a repeat's photo also counts for a separate stretch's new export" with scenarios {
  after_bobs_zip(() => {
    both = [file("ann.txt", morning), file("bob.txt", hello), file("P.jpg", "dog")]
    save_and_run("both.zip", zip_of(both))
    expect shown() == shown_if_ann_has("[dog]")
  })
}

test "in a folder, a repeat's photo leaves a new export's message waiting" with scenarios {
  after_bobs_zip(() => {
    for one in [file("ann.txt", morning), file("bob.txt", hello), file("P.jpg", "dog")] {
      unzip([one], "both/")
      wait(1m)
    }

    run_once()
    expect shown() == shown_if_ann_has("(waiting for P.jpg)")
  })
}

test "a new export in a folder of its own gets its photo, though a repeat has it too"
    with scenarios {
  after_bobs_zip(() => {
    unzip([file("bob.txt", hello), file("P.jpg", "dog")], "bob/")
    unzip([file("ann.txt", morning), file("P.jpg", "dog")], "ann/")
    run_once()
    expect shown() == shown_if_ann_has("[dog]")
  })
}
