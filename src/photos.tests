// A dropped photo ends up with its own message.
import codec
import sha256
import sim
import server/scenarios { remove_file, run_command, write_file }
import ./helpers/machine { once, page, pictures, run_once }
import ./helpers/sunday { with_ann, with_photo }

test "a photo meets its message, whichever arrives first" with scenarios {
  with_ann(() => {
    var arrivals = [("drop/new.txt", with_photo), ("drop/photos/IMG-1.jpg", "the sea")]
    if each(false, true) { arrivals.reverse() }
    for (path, contents) in arrivals {
      expect pictures() == []
      write_file(path, contents)
      run_once()
    }

    remove_file("drop/photos/IMG-1.jpg")
    run_once()
    expect pictures() == ["the sea"]
  })
}

test "a photo that's rewritten at any moment is copied under its own hash or not at all"
    with scenarios {
  with_ann(() => {
    write_file("drop/new.txt", with_photo)
    run_once()
    write_file("drop/IMG-1.jpg", "the sea")
    operation = each(1..=250)
    (_, rewrite) = sim.pause_at_file_operation(
      operation,
      1m,
      () => run_command(once),
      _ => write_file("drop/IMG-1.jpg", "a large dog"),
    )
    if operation == 250 { expect rewrite is none }  // So no operation was left out.

    for picture in pictures() {
      expect picture is "the sea" | "a large dog"
      expect page().contains(codec.hex(sha256.sha256(picture)))
    }
  })
}

const bobs_photo = "20/09/2021, 10:00 - Bob: IMG-1.jpg (file attached)\n"

test "a photo stays with its message when the export is continued in another folder"
    with scenarios {
  with_ann(() => {
    write_file("drop/dad/chat.txt", with_photo)
    write_file("drop/dad/IMG-1.jpg", "the sea")
    write_file("drop/bob.txt", bobs_photo)
    write_file("drop/IMG-1.jpg", "a dog")
    run_once()
    write_file("drop/dad.txt", "{with_photo}14/03/2021, 10:00 - Dad: Home again\n")
    run_once()
    expect pictures() == ["the sea", "a dog"]
  })
}

type Folder = own | second | third | bobs
type Folders = List<Folder> where it.size <= 3

// Bob's phone uses the same name for another photo, which may not have come yet.
test "wherever an export is continued, each photo stays with its own message" (
  folders: Folders,
  has_bobs: Bool,
) with scenarios {
  with_ann(() => {
    var chat = copy with_photo
    write_file("drop/own/chat.txt", chat)
    write_file("drop/own/IMG-1.jpg", "the sea")
    write_file("drop/bobs/bob.txt", bobs_photo)
    if has_bobs { write_file("drop/bobs/IMG-1.jpg", "a dog") }
    run_once()
    before = pictures()
    for number, folder in folders {
      chat.add("14/03/2021, 10:0{number} - Dad: Home again\n")
      write_file("drop/{folder.name}/chat.txt", chat)
      run_once()
      expect pictures() == before
    }

    // A restart reads the same from the history alone.
    run_once()
    expect pictures() == before and before.first() == "the sea"
  })
}
