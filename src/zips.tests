// These tests drop zips in for the real main, on a simulated machine.
import file_details
import sim
import server/scenarios {
  main_host, power_loss, read_file, read_file_bytes, remove_file, run_command, start_command, wait,
  write_file,
}
import ./helpers/machine {
  contents_of, files_in, her_photo, his_photo, once, page, run_once, save_and_run, shown,
  with_drop_folder,
}
import ./helpers/march { export_text, opening }
import ./helpers/zip_writer { Form, Packing, each_form, file, zip_of }

fn anns_export(attached: Str = "IMG-1.jpg") -> Text {
  export_text(opening + ["13 18:07 Ann: {attached} (file attached)"])
}

const bobs_export = export_text([
  "13 13:00 Ann: Who's coming to lunch?",
  "13 13:05 Ann: Anybody there",
  "13 13:06 Ann: Bring chairs please",
  "13 13:07 Ann: <Media omitted>",
  "13 14:00 Bob: IMG-1.jpg (file attached)",
])

fn anns_files() -> List<Packing> {
  [file("chat.txt", anns_export()), file("IMG-1.jpg", her_photo)]
}

fn bobs_files() -> List<Packing> {
  [file("chat.txt", bobs_export), file("IMG-1.jpg", his_photo)]
}

fn copies() -> List<Text> {
  files_in("history/media").map(name => contents_of(name)).sorted()
}

const anns_lines = opening + ["13 18:07 Ann: [hers]"]

test "a zip's export is taken with its photo, in any form and by a name in any case"
    with scenarios {
  with_drop_folder(() => {
    name = each("ann.zip", "ANN.ZIP")
    save_and_run(name, zip_of(anns_files() + [file("notes.pdf", "%PDF")], each_form()))
    expect shown() == anns_lines and copies() == ["hers"]
    expect page().contains("Times and names are as in {name}/chat.txt.")
  })
}

test "a zip and the same files in a folder add nothing to each other" with scenarios {
  with_drop_folder(() => {
    var arrivals = [
      [file("ann/chat.txt", anns_export()), file("ann/IMG-1.jpg", her_photo)][..],
      [file("ann.zip", zip_of(anns_files()))][..],
    ]
    if each(false, true) { arrivals.reverse() }
    pages = arrivals.map(files => {
      for saved in files { save_and_run(saved.name.utf8_lossy(), saved.contents) }
      page()
    })

    expect shown() == anns_lines and pages[0] == pages[1]
  })
}

fn check_refused(reason: Str) {
  result = run_command(once)
  expect result.exit_code == 1 and result.stderr.contains("ann.zip: refused, since {reason}")
  expect copies() == []
}

test "nothing is taken from a damaged zip, until the whole one is saved over it" with scenarios {
  with_drop_folder(() => {
    whole = zip_of(anns_files())
    half = whole.size / 2
    (damaged, reason) = each(
      (copy whole[..half], "it's cut short"),
      (whole[..half] + List.filled(whole.size - half, u8(0)), "it's cut short"),
      (with_damaged_photo(whole), "a file in it doesn't match"),
    )
    write_file("drop/ann.zip", damaged)
    check_refused(reason)
    expect shown() == []

    save_and_run("ann.zip", whole)
    expect shown() == anns_lines and copies() == ["hers"]
    expect page().contains("Times and names are as in ann.zip/chat.txt.")
  })
}

// test/zips.py has real bzip2, and a real 200,000,000 zeros.
test "a refused zip doesn't stop the other files" with scenarios {
  with_drop_folder(() => {
    (files, reason) = each(
      (anns_files().map(one => Packing { ..one, flags: 1 }), "a file in it needs a password"),
      (anns_files().map(one => Packing { ..one, method: 12 }), "a file in it is neither stored"),
      (anns_files() + [file("../IMG-2.jpg", "")], "it has a path that"),
      (anns_files() + [file("chat.txt", "")], "it has a file's path twice"),
      (anns_files() + [Packing { ..file("big.bin", ""), size: 200_000_000 }], "it would unpack"),
      (anns_files() + [Packing { ..file(".hidden", ""), size: 1 }], "a file in it doesn't match"),
    )
    write_file("drop/ann.zip", zip_of(files))
    check_refused(reason)
    expect shown() == []

    write_file("drop/bob.txt", bobs_export)
    check_refused(reason)
    expect shown().map(line => copy line[3..8]) == ["13:00", "13:05", "13:06", "13:07", "14:00"]
    expect shown().last() == "13 14:00 Bob: (waiting for IMG-1.jpg)"
  })
}

test "a zip inside a zip isn't opened, but can be an attachment" with scenarios {
  with_drop_folder(() => {
    more = zip_of(bobs_files())
    save_and_run("ann.zip", zip_of([
      file("chat.txt", anns_export("more.zip")),
      file("more.zip", more),
    ]))
    expect shown() == opening + ["13 18:07 Ann: [a zip]more.zip"]
    expect files_in("history/media").map(name => read_file_bytes("history/media/{name}")) == [more]
  })
}

test "a zip that a message names is its attachment, whether it's taken or refused" with scenarios {
  with_drop_folder(() => {
    is_refused = each(false, true)
    write_file("drop/ann.txt", anns_export("more.zip"))
    write_file("drop/more.zip", zip_of([file(if is_refused { "/a" } else { "a" }, bobs_export)]))
    expect run_command(once).exit_code == if is_refused { 1 } else { 0 }
    expect shown()[3] == "13 18:07 Ann: [a zip]more.zip"
    expect shown().size == if is_refused { 4 } else { 5 }
  })
}

test "a zip takes its turn by its own time, and its exports by their paths" with scenarios {
  with_drop_folder(() => {
    zip = zip_of([file("a/chat", anns_export()), file("Zoë", bobs_export)])
    loose = export_text(opening + ["13 19:30 Carl: Late"])
    var arrivals = [("b.zip", zip), ("c.txt", copy loose.bytes)]
    if each(false, true) { arrivals.reverse() }
    for (name, contents) in arrivals {
      write_file("drop/{name}", contents)
      wait(1m)
    }

    run_once()
    first = if arrivals[0].0 == "b.zip" { "b.zip/Zoë" } else { "c.txt" }
    expect page().contains("Times and names are as in {first}.")
  })
}

test "links and ignored names in a zip are passed over" with scenarios {
  with_drop_folder(() => {
    link = Packing { ..file("IMG-1.jpg", "/etc/passwd"), mode: 0o120777 }
    ignored = [".old/chat.txt", "chat.txt.part", "b.zip"].map(name => file(name, bobs_export))
    save_and_run("ann.zip", zip_of([file("./chat.txt", anns_export()), link] + ignored))
    expect shown() == opening + ["13 18:07 Ann: (waiting for IMG-1.jpg)"]
  })
}

test "the watcher logs each refused zip once, and tries it again when it changes" with scenarios {
  with_drop_folder(() => {
    whole = zip_of(anns_files())
    watcher = start_command("drop history")
    for size in [1000, 2000, whole.size] {
      write_file("drop/ann.zip", whole[..size])
      wait(5m)
    }

    expect shown() == anns_lines
    expect watcher.stderr().lines() == [
      "ann.zip: refused, since it's cut short or damaged",
      "ann.zip: refused, since it's cut short or damaged",
      "ann.zip/chat.txt: kept as a stretch of its own",
      "1 attachment connected",
    ]
  })
}

const both_lines = anns_lines + ["13 19:00 Bob: [his]"]

test "two zips under one name each keep their own photos, even once they're gone" with scenarios {
  with_drop_folder(() => {
    save_and_run("Chat.zip", zip_of(anns_files()))
    save_and_run("Chat.zip", zip_of(bobs_files()))
    before = page()
    expect shown() == both_lines
    expect before.contains("Chat.zip/chat.txt shares 4 messages with Chat.zip/chat.txt,")

    save_and_run("Chat.zip", zip_of(anns_files()))
    expect page() == before

    remove_file("drop/Chat.zip")
    run_once()
    expect page() == before and shown() == both_lines
  })
}

test "a message keeps its photo when a zip without it continues the export" with scenarios {
  with_drop_folder(() => {
    save_and_run("Chat.zip", zip_of(anns_files()))
    save_and_run("Chat.zip", zip_of(bobs_files()))
    longer = anns_export() + export_text(["14 09:00 Ann: Morning"])
    write_file("drop/Chat.zip", zip_of([file("chat.txt", longer), file("read me.txt", "Hello")]))
    expect run_command(once).stderr.lines() == [
      "Chat.zip/read me.txt: not a chat export",
      "Chat.zip/chat.txt: continues Chat.zip/chat.txt, and takes its place",
    ]
    expect shown() == both_lines + ["14 09:00 Ann: Morning"]
  })
}

// As `cp -p` may, this leaves the file with the time that it had.
fn overwrite_keeping_time(path: Path, contents: [u8]) {
  main_host().run_function(() => {
    before = io.stat(path) else panic("it's there")
    io.save(path, contents)
    file_details.set_times(path, before.modified, before.modified)
  })
}

fn with_damaged_photo(zip: [u8]) -> List<u8> {
  half = zip.size / 2
  concat([zip[..half], [~zip[half]], zip[half + 1..]])
}

// Unpacking the photo would show the damage.
test "a restart doesn't unpack a zip's photos again" with scenarios {
  with_drop_folder(() => {
    zip = zip_of(anns_files())
    save_and_run("ann.zip", zip)
    before = page()
    overwrite_keeping_time("drop/ann.zip", with_damaged_photo(zip))
    expect run_command(once) == scenarios.CommandResult {} and page() == before
  })
}

test "nor does the same zip, saved again" with scenarios {
  with_drop_folder(() => {
    save_and_run("ann.zip", zip_of(anns_files()))
    write_file("drop/ann.zip", zip_of(anns_files()))
    expect run_command(once) == scenarios.CommandResult {}
  })
}

test "another zip is taken, even with the size and time of the last" with scenarios {
  with_drop_folder(() => {
    [anns, bobs] =
      [anns_files(), bobs_files()].map(files => zip_of(files)) else panic("there are two")
    save_and_run("Chat.zip", anns + List.filled(bobs.size - anns.size, u8(0)))
    overwrite_keeping_time("drop/Chat.zip", bobs)
    run_once()
    expect shown() == both_lines
  })
}

test "an export in a zip that isn't UTF-8 is reported at each run, as in a folder" with scenarios {
  with_drop_folder(() => {
    write_file("drop/ann.zip", zip_of(anns_files() + [file("bob", concat([bobs_export, [0xff]]))]))
    for _ in 0..2 {
      result = run_command(once)
      expect result.exit_code == 1 and shown() == anns_lines
      expect result.stderr.contains("ann.zip/bob: left out, since it isn't UTF-8")
    }
  })
}

fn photos_zip() -> List<u8> {
  zip_of([file("spring/IMG-1.jpg", her_photo), file(".old/IMG-1.jpg", his_photo)])
}

test "a zip's photo meets its message, whichever comes first, across a restart or not"
    with scenarios {
  with_drop_folder(() => {
    var arrivals = [("photos.zip", photos_zip()), ("ann.txt", anns_export().into_bytes())]
    if each(false, true) { arrivals.reverse() }
    is_watching = each(false, true)
    if is_watching { _ = start_command("drop history") }
    for (name, contents) in arrivals {
      expect copies() == []
      write_file("drop/{name}", contents)
      if is_watching { wait(10s) } else { run_once() }
    }

    expect shown() == anns_lines and copies() == ["hers"]
  })
}

test "a zip's photo meets a message that settles with it, even in another zip" with scenarios {
  with_drop_folder(() => {
    write_file("drop/a.zip", photos_zip())
    write_file("drop/b.zip", zip_of([file("chat.txt", anns_export())]))
    run_once()
    expect shown() == anns_lines
  })
}

test "a photo that's damaged after its zip was taken isn't copied" with scenarios {
  with_drop_folder(() => {
    zip = zip_of([file("IMG-1.jpg", her_photo)])
    save_and_run("ann.zip", zip)
    overwrite_keeping_time("drop/ann.zip", with_damaged_photo(zip))
    write_file("drop/ann.txt", anns_export())
    for _ in 0..2 { check_refused("a file in it doesn't match") }
  })
}

// In the order of their paths' bytes.
table Item        | path: Str        | contents: Text {
  hidden          | ".old/IMG-1.jpg" | "old"
  her_picture     | "IMG-1.jpg"      | "sea"
  his_picture     | "IMG-1.jpg"      | "dog"
  nested_picture  | "b/IMG-1.jpg"    | "sky"
  nested_chat     | "b/chat"         | export_text(["20 10:00 Carl: IMG-1.jpg (file attached)"])
  her_chat        | "chat.txt"       | anns_export()
  her_longer_chat | "chat.txt"       | anns_export() + export_text(["14 09:00 Ann: Morning"])
  his_chat        | "chat.txt"       | bobs_export
}

type Name = chat | other
type Saved { name: Name, items: List<Item>, form: Form }
type Saves = List<Saved> where it.size <= 4

fn Saved.files(self) -> List<Packing> {
  var files = Item.all.filter(item => @items.has(item)).map(item => file(item.path, item.contents))
  files.dedup_by(one => one.name[..])
  files
}

// A second history gets each zip's files in a folder, such as chat.zip#0, until it's overwritten.
test "zips give the same page as their files would in folders of their own" (saves: Saves)
    with scenarios {
  with_drop_folder(() => {
    var seen = List<List<u8>>()
    write_file("unzipped/.empty", "")
    for saved in saves {
      (name, zip) = ("{saved.name.name}.zip", zip_of(saved.files().reversed(), saved.form))
      save_and_run(name, zip)

      seen.push_unique(zip)
      folder = "unzipped/{name}#{seen.find(zip) else panic("it was pushed")}"
      for path in files_in("unzipped") {
        if path.starts_with(name) { remove_file("unzipped/{path}") }
      }

      for one in saved.files() { write_file("{folder}/{one.name.utf8_lossy()}", one.contents) }
      expect run_command("unzipped model --once").exit_code == 0

      var model = read_file("model/index.html") else ""
      for number in 0..seen.size { model = model.replace(".zip#{number}", ".zip") }
      expect page() == model
        and files_in("history/media").sorted() == files_in("model/media").sorted()
    }
  })
}

fn small_zip(export: Str, photo: Str) -> List<u8> {
  zip_of([file("chat.txt", export), file("IMG-1.jpg", photo)])
}

const lines_with_sea = opening + ["13 18:07 Ann: [sea]"]

test "whatever fails, a zip shows whole unless it can't be read, and the next run finishes it"
    with scenarios {
  with_drop_folder(() => {
    zip = small_zip(anns_export(), "sea")
    write_file("drop/ann.zip", zip)
    result = simulate(() => run_command(once))
    power_loss()
    if shown() == opening + ["13 18:07 Ann: (waiting for IMG-1.jpg)"] {
      expect result.exit_code != 0 and result.stderr.contains("drop/ann.zip: ")
    } else {
      expect shown() == lines_with_sea or (shown() == [] and result.exit_code != 0)
    }

    expect not result.stderr.contains("refused")

    run_once()
    expect shown() == lines_with_sea and copies() == ["sea"]
    expect files_in("history").size == 4  // The catalog, the page and two copies.
    expect read_file_bytes("drop/ann.zip") == zip
  })
}

test "a zip that's overwritten at any moment isn't refused, and no photo goes astray"
    with scenarios {
  with_drop_folder(() => {
    write_file("drop/Chat.zip", small_zip(anns_export(), "sea"))
    operation = each(1..=300)
    (first, overwrite) = sim.pause_at_file_operation(
      operation,
      1m,
      () => run_command(once),
      _ => write_file("drop/Chat.zip", small_zip(bobs_export, "dog")),
    )
    if operation == 300 { expect overwrite is none }  // So no operation was left out.
    expect not first.stderr.contains("refused")

    for zip in [small_zip(bobs_export, "dog"), small_zip(anns_export(), "sea")] {
      save_and_run("Chat.zip", zip)
    }

    expect shown().map(line => copy line[9..])[3..] == ["Ann: [sea]", "Bob: [dog]"]
  })
}
