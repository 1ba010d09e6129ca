// Kills, power cuts, a failing disk, and a history folder that has been damaged.
import codec
import sha256
import server/scenarios { power_loss, remove_file, run_command, write_file }
import ./helpers/machine { once, page, pictures, run_once }
import ./helpers/sunday { ann, bob, joined, said, with_ann, with_photo }

// A copy that the catalog doesn't name yet isn't part of the history, so this looks at the page.
test "whatever fails, the page is the old one or the new one, and the next run finishes"
    with scenarios {
  with_ann(() => {
    run_once()
    before = page()
    remove_file("drop/ann.txt")
    write_file("drop/bob.txt", bob)
    result = simulate(() => run_command(once))
    power_loss()
    after = page()

    // Once a run has succeeded, the history has to stand without the dropped file.
    if result.exit_code == 0 { remove_file("drop/bob.txt") }
    run_once()
    expect said() == joined
    expect after == page() or (after == before and result.exit_code != 0)
  })
}

test "whatever fails while a half-copied export is mended, neither copy is taken twice"
    with scenarios {
  with_ann(() => {
    write_file("drop/half.txt", bob[..65])
    run_once()
    before = page()
    write_file("drop/bob.txt", bob)
    _ = simulate(() => run_command(once))
    power_loss()
    expect page() == before or said() == joined

    write_file("drop/half again.txt", bob[..65])
    run_once()
    expect said() == joined and page().count(" shares ") == 1
  })
}

test "whatever fails, the page never shows a missing or partial photo" with scenarios {
  with_ann(() => {
    write_file("drop/new.txt", with_photo)
    run_once()
    write_file("drop/IMG-1.jpg", "the sea")
    _ = simulate(() => run_command(once))
    power_loss()
    expect pictures().all(picture => picture == "the sea")
    run_once()
    expect pictures() == ["the sea"]
  })
}

test "a damaged or missing catalog stops the work, and the page stays" with scenarios {
  with_ann(() => {
    run_once()
    before = page()
    if each(true, false) {
      write_file("history/catalog.json", "\{")
    } else {
      remove_file("history/catalog.json")
    }

    result = run_command(once)
    expect result.exit_code == 1 and result.stderr.contains("damaged") and page() == before
  })
}

test "a damaged copy of an export stops the work" with scenarios {
  with_ann(() => {
    run_once()
    write_file(
      "history/exports/{codec.hex(sha256.sha256(ann))}.txt",
      ann.replace("chairs", "chains"),
    )
    result = run_command(once)
    expect result.exit_code == 1
      and result.stderr.contains("damaged")
      and not page().contains("chains")
  })
}
