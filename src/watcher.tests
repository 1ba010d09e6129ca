// Which dropped files are taken and when, and what the log says of them.
import io
import server/scenarios { CommandResult, main_host, run_command, start_command, wait, write_file }
import ./helpers/machine {
  files_in, once, page, pictures, run_once, save_and_run, shown, with_drop_folder, with_dropped,
}
import ./helpers/march { export_text, lunch }
import ./helpers/sunday { ann, bob, joined, said, with_ann, with_photo }

test "hidden and unfinished files are left alone" with scenarios {
  with_ann(() => {
    for name in [".bob.txt", "bob.txt.part", ".trash/bob.txt"] { write_file("drop/{name}", bob) }
    run_once()
    expect said().size == 4
  })
}

test "the watcher takes each file as it settles, and says what it did" with scenarios {
  with_ann(() => {
    watcher = start_command("drop history")
    wait(10s)
    expect said().size == 4

    // A file that keeps growing is left alone.
    for size in [50, 90, 130, bob.size] {
      write_file("drop/bob.txt", bob[..size])
      wait(4s)
      expect said().size == 4
    }

    wait(2s)
    expect said() == joined
    for (name, contents) in [
      ("IMG-1.jpg", "the sea"),
      ("again.txt", bob),
      ("new.txt", with_photo),
    ] {
      write_file("drop/{name}", contents)
      wait(10s)
    }

    expect pictures() == ["the sea"]
    expect watcher.stderr().lines() == [
      "ann.txt: kept as a stretch of its own",
      "bob.txt shares 3 messages with ann.txt, and adds 2. Its times were moved 5 h forward. Its Grandpa is Dad. Its Auntie is Ann.",
      "again.txt: adds nothing to bob.txt",
      "new.txt: kept as a stretch of its own",
      "1 attachment connected",
    ]
    watcher.signal(:term)
  })
}

test "a bad file is reported, and doesn't stop the others" with scenarios {
  with_ann(() => {
    write_file("drop/a.txt", concat([bob, [0xff]]))
    write_file("drop/b.zip", "PK")
    result = run_command(once)
    expect result.exit_code == 1 and said().size == 4
    expect result.stderr.contains("a.txt: left out") and result.stderr.contains("b.zip: refused")
  })
}

test "a file that can't be read is reported once, and taken when it can be" with scenarios {
  with_ann(() => {
    write_file("drop/bob/chat.txt", bob)
    locked = each("drop/bob", "drop/bob/chat.txt")
    main_host().edit_disk(disk => { disk.denied = [locked] })
    watcher = start_command("drop history")
    wait(5m)
    expect said().size == 4 and watcher.stderr().count("denied") == 1

    main_host().edit_disk(disk => { disk.denied = [] })
    wait(2m)
    expect said() == joined
  })
}

test "an export that an editor saved as UTF-16 is reported as left out" with scenarios {
  with_ann(() => {
    is_big_endian = each(false, true)
    var contents = List<u8>()
    for unit in "\u{feff}{each(ann, bob)}".to_utf16() {
      if is_big_endian { contents.put_be16(unit) } else { contents.put_le16(unit) }
    }

    write_file("drop/resaved", contents)
    result = run_command(once)
    expect result.exit_code == 1
      and result.stderr.contains("resaved: left out, since it isn't UTF-8")
  })
}

test "a file that's held open for writing is left for another run" with scenarios {
  with_dropped("ann.txt", export_text(lunch("Hubby")), () => {
    write_file("drop/bob.txt", "20/06/2021, 09:00 - Bob: Hello\n")
    result = main_host().run_function(() => {
      _held = io.open_to_write("drop/bob.txt")
      run_command(once)
    })

    expect result.exit_code == 1 and result.stderr.contains("bob.txt: left for another run")
    expect shown() == lunch("Hubby")
    run_once()
    expect shown() == lunch("Hubby") + ["20 June 2021 09:00 Bob: Hello"]
  })
}

test "an export that has only notices is logged, and isn't kept" with scenarios {
  with_dropped("cat.txt", export_text(["13 18:11 Ann added Cat"]), () => {
    expect run_command(once) == CommandResult { stderr: "cat.txt: has no messages\n" }
    expect page().contains("No export has been dropped in yet.")
    expect files_in("history/exports") == []
  })
}

test "the log and the page give each of a join's shifts" with scenarios {
  with_drop_folder(() => {
    april = """
      20/04/2021, 10:00 - Hubby: Back home
      20/04/2021, 10:05 - Hubby: Good trip
      20/04/2021, 10:06 - Hubby: Call me

      """
    anns = export_text(lunch("Hubby")) + april
    bobs = anns.replace(" 18:", " 13:").replace(" 10:", " 04:") + "20/04/2021, 05:00 - Hubby: Bye\n"
    save_and_run("ann.txt", anns)
    write_file("drop/bob.txt", bobs)
    note = "bob.txt shares 6 messages with ann.txt, and adds 1. Its times were moved 5 h forward or 6 h forward."
    expect run_command(once) == CommandResult { stderr: "{note}\n" } and page().contains(note)
    expect shown().last() == "20 April 2021 11:00 Hubby: Bye"
  })
}
