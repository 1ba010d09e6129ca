// These tests run the real main on a simulated machine.
import codec
import sha256
import sim
import tasks
import server/scenarios {
  CommandResult, main_host, power_loss, read_file, remove_file, start_command, wait, run_command,
  write_file,
}
import ./helpers/machine { once, page, pictures, run_once, with_drop_folder, with_dropped }
import ./helpers/march { around, export_text, lines_on }
import ./helpers/reading { visible_lines }

// London, on Android.
const ann = """
  13/03/2021, 18:00 - Ann: Who's coming on Sunday?
  13/03/2021, 18:05 - Dad: We are
  13/03/2021, 18:06 - Ann: Bring chairs
  13/03/2021, 18:30 - Dad: How many?

  """

// New York, on an iPhone.
const bob = """
  [3/13/21, 1:05:10 PM] Grandpa: We are
  [3/13/21, 1:06:59 PM] Auntie: Bring chairs
  [3/13/21, 1:30:00 PM] Grandpa: How many?
  [3/13/21, 1:31:00 PM] Auntie: Six
  [3/13/21, 1:31:02 PM] Auntie: Six

  """

const joined: List<Text> = [
  "18:00 Ann Who&#39;s coming on Sunday?",
  "18:05 Dad We are",
  "18:06 Ann Bring chairs",
  "18:30 Dad How many?",
  "18:31 Ann Six",
  "18:31 Ann Six",
]

fn with_ann(scene: fn()) { with_dropped("ann.txt", ann, scene) }

fn said() -> List<Text> { visible_lines(page()).filter(line => line.get(2) == ':') }

test "two phones' exports become one history, which outlasts the dropped files" with scenarios {
  with_ann(() => {
    run_once()
    remove_file("drop/ann.txt")
    write_file("drop/bob/_chat", bob)
    run_once()
    expect said() == joined
    expect read_file("drop/bob/_chat") == bob
  })
}

test "the same export adds nothing, under any name, even if it's too short to align"
    with scenarios {
  with_ann(() => {
    short = "20/04/2021, 10:00 - Ann: ok\n20/04/2021, 10:00 - Ann: ok\n"
    write_file("drop/short.txt", short)
    run_once()
    before = page()
    write_file(
      "drop/a copy.bak",
      each(ann, short, "\u{feff}{short.replace("\n", "\r\n")}\r\n", short.trim()),
    )
    run_once()
    expect page() == before and said().size == 6
  })
}

// These are too short to align, so one that's taken twice shows twice.
table Version | text: Str {
  cut_short   | "20/04/2021, 10:00 - Ann: ok"
  whole       | "20/04/2021, 10:00 - Ann: ok\n"
  resaved     | "\u{feff}20/04/2021, 10:00 - Ann: ok\r\n\r\n"
  continued   | "20/04/2021, 10:00 - Ann: ok\n20/04/2021, 10:01 - Dad: ok\n"
  edited      | "20/04/2021, 10:00 - Ann: okay\n"
}

type Versions = List<Version> where it.size <= 5

// The earlier files stay, so each run meets them again too.
fn check_repeats(versions: [Version]) {
  with_ann(() => {
    run_once()
    for number, version in versions {
      write_file("drop/{number}.txt", version.text)
      run_once()
    }

    before = page()
    for number, version in versions { write_file("drop/again/{number}", version.text) }
    run_once()
    expect page() == before
    expect said().count(line => line == "10:00 Ann ok") <= 1
  })
}

test "an export adds nothing again, whatever has continued it since" (versions: Versions)
    with scenarios {
  check_repeats(versions)
}

test "a resaved export adds nothing, though the first copy has been continued" with scenarios {
  check_repeats(each([Version.whole, :resaved, :continued], [Version.whole, :continued, :resaved]))
}

test "an export that added nothing stays that way, when the copy that had it is replaced"
    with scenarios {
  check_repeats([:cut_short, :whole, :edited])
}

test "a copy that was cut short leaves no trace once it's whole" with scenarios {
  with_ann(() => {
    write_file("drop/bob.txt", bob[..each(0..bob.size)])
    run_once()
    write_file("drop/bob.txt", bob)
    write_file("drop/stalled.txt", ann[..ann.size - 4])
    run_once()
    expect said() == joined
  })
}

// A copy that the catalog doesn't name yet isn't part of the history, so this looks at the page.
test "whatever fails, the page is the old one or the new one, and the next run finishes"
    with scenarios {
  with_ann(() => {
    run_once()
    before = page()
    remove_file("drop/ann.txt")
    write_file("drop/bob.txt", bob)
    result = simulate(() => run_command(once))
    power_loss()
    after = page()

    // Once a run has succeeded, the history has to stand without the dropped file.
    if result.exit_code == 0 { remove_file("drop/bob.txt") }
    run_once()
    expect said() == joined
    expect after == page() or (after == before and result.exit_code != 0)
  })
}

test "whatever fails while a half-copied export is mended, neither copy is taken twice"
    with scenarios {
  with_ann(() => {
    write_file("drop/half.txt", bob[..65])
    run_once()
    before = page()
    write_file("drop/bob.txt", bob)
    _ = simulate(() => run_command(once))
    power_loss()
    expect page() == before or said() == joined

    write_file("drop/half again.txt", bob[..65])
    run_once()
    expect said() == joined and page().count(" shares ") == 1
  })
}

test "a damaged or missing catalog stops the work, and the page stays" with scenarios {
  with_ann(() => {
    run_once()
    before = page()
    if each(true, false) {
      write_file("history/catalog.json", "\{")
    } else {
      remove_file("history/catalog.json")
    }

    result = run_command(once)
    expect result.exit_code == 1 and result.stderr.contains("damaged") and page() == before
  })
}

test "the drop folder has to exist, apart from the history" with scenarios {
  with_ann(() => {
    expect run_command("nowhere history") == CommandResult {
      exit_code: 1,
      stderr: "family-chat: \"nowhere\": no such file or folder\n",
    }

    expect run_command("drop drop/history").stderr.contains("inside the other")
    expect run_command("drop").exit_code == 2
  })
}

const with_photo = "13/03/2021, 18:40 - Dad: IMG-1.jpg (file attached)\n"

test "a photo meets its message, whichever arrives first" with scenarios {
  with_ann(() => {
    var arrivals = [("drop/new.txt", with_photo), ("drop/photos/IMG-1.jpg", "the sea")]
    if each(false, true) { arrivals.reverse() }
    for (path, contents) in arrivals {
      expect pictures() == []
      write_file(path, contents)
      run_once()
    }

    remove_file("drop/photos/IMG-1.jpg")
    run_once()
    expect pictures() == ["the sea"]
  })
}

test "a photo replaces the start of itself, but not another photo" with scenarios {
  with_ann(() => {
    write_file("drop/new.txt", with_photo)
    for contents in ["", "the s", "the sea", "a dog"] {
      write_file("drop/IMG-1.jpg", contents)
      run_once()
    }

    expect pictures().sorted() == ["a dog", "the sea"] and page().contains("uncertain")
  })
}

test "whatever fails, the page never shows a missing or partial photo" with scenarios {
  with_ann(() => {
    write_file("drop/new.txt", with_photo)
    run_once()
    write_file("drop/IMG-1.jpg", "the sea")
    _ = simulate(() => run_command(once))
    power_loss()
    expect pictures().all(picture => picture == "the sea")
    run_once()
    expect pictures() == ["the sea"]
  })
}

test "hidden and unfinished files are left alone" with scenarios {
  with_ann(() => {
    for name in [".bob.txt", "bob.txt.part", ".trash/bob.txt"] { write_file("drop/{name}", bob) }
    run_once()
    expect said().size == 4
  })
}

test "the watcher takes each file as it settles, and says what it did" with scenarios {
  with_ann(() => {
    watcher = start_command("drop history")
    wait(10s)
    expect said().size == 4

    // A file that keeps growing is left alone.
    for size in [50, 90, 130, bob.size] {
      write_file("drop/bob.txt", bob[..size])
      wait(4s)
      expect said().size == 4
    }

    wait(2s)
    expect said() == joined
    for (name, contents) in [
      ("IMG-1.jpg", "the sea"),
      ("again.txt", bob),
      ("new.txt", with_photo),
    ] {
      write_file("drop/{name}", contents)
      wait(10s)
    }

    expect pictures() == ["the sea"]
    expect watcher.stderr().lines() == [
      "ann.txt: kept as a stretch of its own",
      "bob.txt shares 3 messages with ann.txt, and adds 2. Its times were moved 5 h forward. Its Grandpa is Dad. Its Auntie is Ann.",
      "again.txt: adds nothing to bob.txt",
      "new.txt: kept as a stretch of its own",
      "1 attachment connected",
    ]
    watcher.signal(:term)
  })
}

test "of two watchers that start together, just one gets the history" with scenarios {
  with_ann(() => {
    watchers = simulate(only: [], () => {
      started = tasks.map_index(2, _ => start_command("drop history"))
      wait(1m)
      started
    })

    [refused] = watchers.filter(watcher => watcher.exit_code() is not none) else panic("one ends")
    expect refused.exit_code() == 1 and refused.stderr().contains("another watcher")
    expect said().size == 4
  })
}

test "a bad file is reported, and doesn't stop the others" with scenarios {
  with_ann(() => {
    write_file("drop/a.txt", concat([bob, [0xff]]))
    write_file("drop/b.zip", "PK")
    result = run_command(once)
    expect result.exit_code == 1 and said().size == 4
    expect result.stderr.contains("a.txt: left out") and result.stderr.contains("b.zip: refused")
  })
}

test "a photo that's rewritten at any moment is copied under its own hash or not at all"
    with scenarios {
  with_ann(() => {
    write_file("drop/new.txt", with_photo)
    run_once()
    write_file("drop/IMG-1.jpg", "the sea")
    operation = each(1..=250)
    (_, rewrite) = sim.pause_at_file_operation(
      operation,
      1m,
      () => run_command(once),
      _ => write_file("drop/IMG-1.jpg", "a large dog"),
    )
    if operation == 250 { expect rewrite is none }  // So no operation was left out.

    for picture in pictures() {
      expect picture is "the sea" | "a large dog"
      expect page().contains(codec.hex(sha256.sha256(picture)))
    }
  })
}

test "a file that can't be read is reported once, and taken when it can be" with scenarios {
  with_ann(() => {
    write_file("drop/bob/chat.txt", bob)
    locked = each("drop/bob", "drop/bob/chat.txt")
    main_host().edit_disk(disk => { disk.denied = [locked] })
    watcher = start_command("drop history")
    wait(5m)
    expect said().size == 4 and watcher.stderr().count("denied") == 1

    main_host().edit_disk(disk => { disk.denied = [] })
    wait(2m)
    expect said() == joined
  })
}

test "a damaged copy of an export stops the work" with scenarios {
  with_ann(() => {
    run_once()
    write_file(
      "history/exports/{codec.hex(sha256.sha256(ann))}.txt",
      ann.replace("chairs", "chains"),
    )
    result = run_command(once)
    expect result.exit_code == 1
      and result.stderr.contains("damaged")
      and not page().contains("chains")
  })
}

// A copy to a network disk may set the file's size first, so the part that it hasn't reached is
// zeros.
fn cut_short(whole: Str, size: Int, is_padded: Bool) -> Text {
  whole[..size] + if is_padded { "\u{0}".repeat(whole.size - size) } else { "" }
}

test "an export that stalled at its full size leaves no trace once it's whole" with scenarios {
  with_ann(() => {
    write_file("drop/bob.txt", cut_short(bob, 65, is_padded: true))
    run_once()
    write_file("drop/bob.txt", bob)
    run_once()
    expect said() == joined
  })
}

fn check_photo_copies(copies: [Text], whole: Str) {
  with_ann(() => {
    write_file("drop/new.txt", with_photo)
    for contents in copies {
      write_file("drop/IMG-1.jpg", contents)
      run_once()
    }

    expect pictures() == [whole] and not page().contains("uncertain")
  })
}

test "a photo that stalled at its full size leaves no trace once it's whole" with scenarios {
  check_photo_copies([cut_short("the sea", 3, is_padded: true), "the sea"], "the sea")
}

test "a second copy of a photo that's never finished changes nothing" with scenarios {
  check_photo_copies(["the sea", "the"], "the sea")
}

type Stall { size: u8, is_padded: Bool }
type Stalls = List<Stall> where it.size <= 2

fn copies_of(whole: Str, before: [Stall], after: [Stall]) -> List<Text> {
  before.map(stall => stall.of(whole)) + [copy whole] + after.map(stall => stall.of(whole))
}

fn Stall.of(self, whole: Str) -> Text { cut_short(whole, Int(@size) % whole.size, @is_padded) }

test "however its copies stall, an export is there just once" (before: Stalls, after: Stalls)
    with scenarios {
  with_ann(() => {
    run_once()
    for contents in copies_of(bob, before, after) {
      write_file("drop/bob.txt", contents)
      run_once()
    }

    expect said() == joined
  })
}

test "however its copies stall, just the whole photo is shown" (before: Stalls, after: Stalls)
    with scenarios {
  whole = "the\u{0}sea\u{0}"
  check_photo_copies(copies_of(whole, before, after), whole)
}

const bobs_photo = "20/09/2021, 10:00 - Bob: IMG-1.jpg (file attached)\n"

test "a photo stays with its message when the export is continued in another folder"
    with scenarios {
  with_ann(() => {
    write_file("drop/dad/chat.txt", with_photo)
    write_file("drop/dad/IMG-1.jpg", "the sea")
    write_file("drop/bob.txt", bobs_photo)
    write_file("drop/IMG-1.jpg", "a dog")
    run_once()
    write_file("drop/dad.txt", "{with_photo}14/03/2021, 10:00 - Dad: Home again\n")
    run_once()
    expect pictures() == ["the sea", "a dog"]
  })
}

type Folder = own | second | third | bobs
type Folders = List<Folder> where it.size <= 3

// Bob's phone uses the same name for another photo, which may not have come yet.
test "wherever an export is continued, each photo stays with its own message" (
  folders: Folders,
  has_bobs: Bool,
) with scenarios {
  with_ann(() => {
    var chat = copy with_photo
    write_file("drop/own/chat.txt", chat)
    write_file("drop/own/IMG-1.jpg", "the sea")
    write_file("drop/bobs/bob.txt", bobs_photo)
    if has_bobs { write_file("drop/bobs/IMG-1.jpg", "a dog") }
    run_once()
    before = pictures()
    for number, folder in folders {
      chat.add("14/03/2021, 10:0{number} - Dad: Home again\n")
      write_file("drop/{folder.name}/chat.txt", chat)
      run_once()
      expect pictures() == before
    }

    // A restart reads the same from the history alone.
    run_once()
    expect pictures() == before and before.first() == "the sea"
  })
}

test "an export that an editor saved as UTF-16 is reported as left out" with scenarios {
  with_ann(() => {
    is_big_endian = each(false, true)
    var contents = List<u8>()
    for unit in "\u{feff}{each(ann, bob)}".to_utf16() {
      if is_big_endian { contents.put_be16(unit) } else { contents.put_le16(unit) }
    }

    write_file("drop/resaved", contents)
    result = run_command(once)
    expect result.exit_code == 1
      and result.stderr.contains("resaved: left out, since it isn't UTF-8")
  })
}

test "a repeated export doesn't change where photos are looked for" with scenarios {
  with_ann(() => {
    write_file("drop/dad/chat.txt", with_photo)
    write_file("drop/dad/IMG-1.jpg", "the sea")
    run_once()
    before = page()
    write_file("drop/again/chat.txt", with_photo)
    write_file("drop/again/IMG-1.jpg", "a dog")
    run_once()
    expect page() == before and pictures() == ["the sea"]
  })
}

// As earlier versions of the program wrote it. Each photo has a path and its contents.
fn write_old_history(exports: [(Str, Text)], photos: [(Str, Str)] = [], renamings: Str = "") {
  var entries = List<Text>(), media = List<Text>()
  for (path, contents) in photos {
    hash = codec.hex(sha256.sha256(contents))
    write_file("history/media/{hash}.jpg", contents)
    kept = `"sha256":"HASH","size":1,"modified":"1799337786420038449"`.replace("HASH", hash)
    media.push("\"{path}\":[\{{kept}}]")
  }

  for (name, text) in exports {
    hash = codec.hex(sha256.sha256(text))
    write_file("history/exports/{hash}.txt", text)
    entries.push("\{\"name\":\"{name}\",\"sha256\":\"{hash}\",\"stands_for\":[],\"continues\":[]}")
  }

  list = if renamings.is_empty() { "" } else { ",\"renamings\":[{renamings}]" }
  write_file(
    "history/catalog.json",
    "\{\"exports\":[{entries.join(",")}],\"media\":\{{media.join(",")}}{list}}",
  )
  write_file("history/index.html", "</nav>The old page")
}

test "a history that already exists is corrected at the next start" with scenarios {
  with_drop_folder(() => {
    (hello, question) = ("12 10:00 +1 23: Hello", "13 18:20 Ann: Any news Bob?")
    (code, added) = ("13 18:07 Your security code with Dad changed.", "13 18:08 Ann added Carl")
    late = "13 18:40 Bob: Train is late"
    anns = [copy hello] + around([code, question, late])
    bobs = around([added, "13 18:10 Bob: Train is late", question]) + ["16 10:00 +123: Bye"]
    write_old_history([("ann.txt", export_text(anns)), ("bob.txt", export_text(bobs))])
    run_once()
    expect lines_on(page())
      == [copy hello] + around([code, added, question, late]) + ["16 10:00 +1 23: Bye"]
  })
}

test "a history still opens if an export that it kept has turned out to be just notices"
    with scenarios {
  with_drop_folder(() => {
    notices = "[20/03/2021, 18:11:10] Cat: \u{200e}Cat was added\n"
    write_old_history([("cat.txt", notices), ("ann.txt", copy ann)])
    run_once()
    expect said() == joined[..4]

    write_file("drop/cat.txt", "{notices}[20/03/2021, 18:12:10] Cat: Hello\n")
    run_once()
    expect said()[4..] == ["18:11 Cat was added", "18:12 Cat Hello"]
  })
}

test "a history that already exists has its albums, senders, list, repeats and notices corrected"
    with scenarios {
  with_dropped("names.txt", "Ann = Annie", () => {
    photo = " (file attached)"
    anns = ["13 09:00 Ann: IMG.jpg{photo}"] + around([
      "13 18:10 Ann: A2.jpg{photo}",
      "13 18:20 Cousin: On my way",
      "13 18:30 Cat was added",
    ])
    bobs = around([
      "13 18:10 Ann: B1.jpg{photo}",
      "13 18:10 Ann: B2.jpg{photo}",
      "13 18:20 Ann: On my way",
      "13 18:30 Cat: \u{200e}Cat was added",
    ]) + ["16 10:00 Ann: I passed", "16 11:00 Bob: IMG.jpg{photo}"]
    write_old_history(
      [
        ("ann/chat.txt", export_text(anns)),
        ("bob/chat.txt", export_text(bobs)),
        ("dora.txt", export_text(["28 09:00 Ann: We're back"])),
      ],
      [
        ("ann/A2.jpg", "two"),
        ("bob/B1.jpg", "one"),
        ("bob/B2.jpg", "two"),
        ("bob/IMG.jpg", "a dog"),
        ("copy/IMG.jpg", "a dog"),
      ],
      `{"name":"Ann","shown_as":"Annie"}`,
    )
    run_once()
    lines = lines_on(page())
    expect pictures() == ["one", "two", "a dog"]
    expect lines[0] == "13 09:00 Annie: (waiting for IMG.jpg) "
    expect lines.filter(line => line.contains("Cat")) == ["13 18:30 Cat was added"]
    expect lines.has("16 10:00 Ann (in bob/chat.txt): I passed")
    expect lines.last() == "28 09:00 Ann: We're back"
  })
}
