// Histories that earlier versions of the program saved.
import codec
import sha256
import server/scenarios { write_file }
import ./helpers/machine { page, pictures, run_once, with_drop_folder, with_dropped }
import ./helpers/march { around, export_text, lines_on }
import ./helpers/sunday { ann, joined, said }

// As earlier versions of the program wrote it. Each photo has a path and its contents.
fn write_old_history(exports: [(Str, Text)], photos: [(Str, Str)] = [], renamings: Str = "") {
  var entries = List<Text>(), media = List<Text>()
  for (path, contents) in photos {
    hash = codec.hex(sha256.sha256(contents))
    write_file("history/media/{hash}.jpg", contents)
    kept = `"sha256":"HASH","size":1,"modified":"1799337786420038449"`.replace("HASH", hash)
    media.push("\"{path}\":[\{{kept}}]")
  }

  for (name, text) in exports {
    hash = codec.hex(sha256.sha256(text))
    write_file("history/exports/{hash}.txt", text)
    entries.push("\{\"name\":\"{name}\",\"sha256\":\"{hash}\",\"stands_for\":[],\"continues\":[]}")
  }

  list = if renamings.is_empty() { "" } else { ",\"renamings\":[{renamings}]" }
  write_file(
    "history/catalog.json",
    "\{\"exports\":[{entries.join(",")}],\"media\":\{{media.join(",")}}{list}}",
  )
  write_file("history/index.html", "</nav>The old page")
}

test "a history that already exists is corrected at the next start" with scenarios {
  with_drop_folder(() => {
    (hello, question) = ("12 10:00 +1 23: Hello", "13 18:20 Ann: Any news Bob?")
    (code, added) = ("13 18:07 Your security code with Dad changed.", "13 18:08 Ann added Carl")
    late = "13 18:40 Bob: Train is late"
    anns = [copy hello] + around([code, question, late])
    bobs = around([added, "13 18:10 Bob: Train is late", question]) + ["16 10:00 +123: Bye"]
    write_old_history([("ann.txt", export_text(anns)), ("bob.txt", export_text(bobs))])
    run_once()
    expect lines_on(page())
      == [copy hello] + around([code, added, question, late]) + ["16 10:00 +1 23: Bye"]
  })
}

test "a history still opens if an export that it kept has turned out to be just notices"
    with scenarios {
  with_drop_folder(() => {
    notices = "[20/03/2021, 18:11:10] Cat: \u{200e}Cat was added\n"
    write_old_history([("cat.txt", notices), ("ann.txt", copy ann)])
    run_once()
    expect said() == joined[..4]

    write_file("drop/cat.txt", "{notices}[20/03/2021, 18:12:10] Cat: Hello\n")
    run_once()
    expect said()[4..] == ["18:11 Cat was added", "18:12 Cat Hello"]
  })
}

test "a history that already exists has its albums, senders, list, repeats and notices corrected"
    with scenarios {
  with_dropped("names.txt", "Ann = Annie", () => {
    photo = " (file attached)"
    anns = ["13 09:00 Ann: IMG.jpg{photo}"] + around([
      "13 18:10 Ann: A2.jpg{photo}",
      "13 18:20 Cousin: On my way",
      "13 18:30 Cat was added",
    ])
    bobs = around([
      "13 18:10 Ann: B1.jpg{photo}",
      "13 18:10 Ann: B2.jpg{photo}",
      "13 18:20 Ann: On my way",
      "13 18:30 Cat: \u{200e}Cat was added",
    ]) + ["16 10:00 Ann: I passed", "16 11:00 Bob: IMG.jpg{photo}"]
    write_old_history(
      [
        ("ann/chat.txt", export_text(anns)),
        ("bob/chat.txt", export_text(bobs)),
        ("dora.txt", export_text(["28 09:00 Ann: We're back"])),
      ],
      [
        ("ann/A2.jpg", "two"),
        ("bob/B1.jpg", "one"),
        ("bob/B2.jpg", "two"),
        ("bob/IMG.jpg", "a dog"),
        ("copy/IMG.jpg", "a dog"),
      ],
      `{"name":"Ann","shown_as":"Annie"}`,
    )
    run_once()
    lines = lines_on(page())
    expect pictures() == ["one", "two", "a dog"]
    expect lines[0] == "13 09:00 Annie: (waiting for IMG.jpg) "
    expect lines.filter(line => line.contains("Cat")) == ["13 18:30 Cat was added"]
    expect lines.has("16 10:00 Ann (in bob/chat.txt): I passed")
    expect lines.last() == "28 09:00 Ann: We're back"
  })
}
