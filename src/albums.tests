// Albums from which a phone deleted something.
import server/scenarios { read_file, run_command, write_file }
import ./main as program
import ./march { export_text, lines_on, opening }
import ./zipping { file, zip_of }

// What a phone exports: its lines after the opening ones, and each file's name and contents.
data Dropping { owner: Text, lines: List<Text>, files: List<(Text, Text)> }

fn Dropping.text(self) -> Text { export_text(opening + @lines) }

fn Dropping.save_zip(self) {
  files = [file("chat.txt", @text())] + @files.map(((name, contents)) => file(name, contents))
  write_file("drop/{@owner}.zip", zip_of(files))
  run_once()
}

fn with_drop_folder(scene: fn()) {
  scenarios.run(program.main, autostart: false, files: [("drop/.empty", "")], scene)
}

fn run_once() { expect run_command("drop history --once").exit_code == 0 }

// The lines after the opening ones, with what each linked copy has, as in "13 18:10 Ann: [sea]".
fn shown() -> List<Text> {
  page = read_file("history/index.html") else ""
  pieces = page.replace("<img src=", "<img ").split_text("<a href='media/").map(piece => copy piece)
  links = pieces[1..].map(piece => {
    "[{read_file("history/media/{piece.cut('\'').0}") else "missing"}]<{piece}"
  })

  lines_on(pieces[0] + links.join(""))[opening.size..].map(line => copy line.trim_end())
}

fn with_photos(owner: Str, numbers: [Int]) -> Dropping {
  Dropping {
    owner,
    lines: numbers.map(number => "13 18:10 Ann: {owner}{number}.jpg (file attached)"),
    files: numbers.map(number => ("{owner}{number}.jpg", "photo {number}")),
  }
}

test "an album is whole, whichever photo one phone deleted and whichever export comes first"
    with scenarios {
  with_drop_folder(() => {
    var arrivals = [with_photos("A", each([2, 3], [1, 3], [1, 2])), with_photos("B", [1, 2, 3])]
    if each(false, true) { arrivals.reverse() }
    if each(true, false) {
      for phone in arrivals { phone.save_zip() }
    } else {
      for phone in arrivals {
        write_file("drop/{phone.owner}/chat.txt", phone.text())
        run_once()
      }

      for phone in arrivals {
        for (name, contents) in phone.files { write_file("drop/{phone.owner}/{name}", contents) }
        run_once()
      }
    }

    expect shown() == [1, 2, 3].map(number => "13 18:10 Ann: [photo {number}]")
  })
}

test "a deleted photo keeps its caption, and the voice note after it is there once" with scenarios {
  with_drop_folder(() => {
    Dropping {
      owner: "ann",
      lines: ["13 18:10 Ann: A2.opus (file attached)"],
      files: [("A2.opus", "voice")],
    }.save_zip()

    Dropping {
      owner: "bob",
      lines: [
        "13 18:10 Ann: B1.jpg (file attached)\nThe cake",
        "13 18:10 Ann: B2.opus (file attached)",
      ],
      files: [("B1.jpg", "cake"), ("B2.opus", "voice")],
    }.save_zip()

    expect shown() == ["13 18:10 Ann: [cake]The cake", "13 18:10 Ann: [voice]B2.opus"]
  })
}
