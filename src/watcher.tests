// Which dropped files are taken and when, and what the log says of them.
import server/scenarios { main_host, run_command, start_command, wait, write_file }
import ./helpers/machine { once, pictures, run_once }
import ./helpers/sunday { ann, bob, joined, said, with_ann, with_photo }

test "hidden and unfinished files are left alone" with scenarios {
  with_ann(() => {
    for name in [".bob.txt", "bob.txt.part", ".trash/bob.txt"] { write_file("drop/{name}", bob) }
    run_once()
    expect said().size == 4
  })
}

test "the watcher takes each file as it settles, and says what it did" with scenarios {
  with_ann(() => {
    watcher = start_command("drop history")
    wait(10s)
    expect said().size == 4

    // A file that keeps growing is left alone.
    for size in [50, 90, 130, bob.size] {
      write_file("drop/bob.txt", bob[..size])
      wait(4s)
      expect said().size == 4
    }

    wait(2s)
    expect said() == joined
    for (name, contents) in [
      ("IMG-1.jpg", "the sea"),
      ("again.txt", bob),
      ("new.txt", with_photo),
    ] {
      write_file("drop/{name}", contents)
      wait(10s)
    }

    expect pictures() == ["the sea"]
    expect watcher.stderr().lines() == [
      "ann.txt: kept as a stretch of its own",
      "bob.txt shares 3 messages with ann.txt, and adds 2. Its times were moved 5 h forward. Its Grandpa is Dad. Its Auntie is Ann.",
      "again.txt: adds nothing to bob.txt",
      "new.txt: kept as a stretch of its own",
      "1 attachment connected",
    ]
    watcher.signal(:term)
  })
}

test "a bad file is reported, and doesn't stop the others" with scenarios {
  with_ann(() => {
    write_file("drop/a.txt", concat([bob, [0xff]]))
    write_file("drop/b.zip", "PK")
    result = run_command(once)
    expect result.exit_code == 1 and said().size == 4
    expect result.stderr.contains("a.txt: left out") and result.stderr.contains("b.zip: refused")
  })
}

test "a file that can't be read is reported once, and taken when it can be" with scenarios {
  with_ann(() => {
    write_file("drop/bob/chat.txt", bob)
    locked = each("drop/bob", "drop/bob/chat.txt")
    main_host().edit_disk(disk => { disk.denied = [locked] })
    watcher = start_command("drop history")
    wait(5m)
    expect said().size == 4 and watcher.stderr().count("denied") == 1

    main_host().edit_disk(disk => { disk.denied = [] })
    wait(2m)
    expect said() == joined
  })
}

test "an export that an editor saved as UTF-16 is reported as left out" with scenarios {
  with_ann(() => {
    is_big_endian = each(false, true)
    var contents = List<u8>()
    for unit in "\u{feff}{each(ann, bob)}".to_utf16() {
      if is_big_endian { contents.put_be16(unit) } else { contents.put_le16(unit) }
    }

    write_file("drop/resaved", contents)
    result = run_command(once)
    expect result.exit_code == 1
      and result.stderr.contains("resaved: left out, since it isn't UTF-8")
  })
}
