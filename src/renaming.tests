// These tests drop a list of names in for the real main, on a simulated machine.
import sim
import server/scenarios {
  main_host, power_loss, read_file, remove_file, run_command, start_command, wait, write_file,
}
import ./helpers/machine { once, page, run_once, save_and_run, with_drop_folder }
import ./helpers/reading { senders, visible_lines }
import ./helpers/zip_writer { file, zip_of }

const ann = """
  13/03/2021, 17:00 - Ann: Ask Hubby about lunch
  13/03/2021, 17:30 - Hubby added Bob
  13/03/2021, 18:00 - Hubby: Who's coming to lunch?
  13/03/2021, 18:05 - Hubby: Anybody there
  13/03/2021, 18:06 - Hubby: Bring chairs please

  """

const bob = """
  13/03/2021, 13:00 - Tommo: Who's coming to lunch?
  13/03/2021, 13:05 - Tommo: Anybody there
  13/03/2021, 13:06 - Tommo: Bring chairs please
  13/03/2021, 14:00 - Sis: And some wine
  13/03/2021, 14:05 - +44 7700 900123: Count me in

  """

const example = "Hubby = Tom\nSis = Ann\n"
const number = "+44 7700 900123"

fn with_exports(scene: fn()) {
  with_drop_folder(() => {
    save_and_run("ann.txt", ann)
    save_and_run("bob.txt", bob)
    expect senders(page()) == ["Ann", "Hubby", "Hubby", "Hubby", "Sis", number]
    scene()
  })
}

fn notes() -> List<Text> {
  visible_lines(page()).filter(line => line.contains(" is shown as "))
}

test "the list renames senders, and leaves words, notices and joins as they are" with scenarios {
  with_exports(() => {
    write_file("drop/names.txt", example)
    result = run_command(once)
    expect result.exit_code == 0 and result.stderr == ""
    expect senders(page()) == ["Ann", "Tom", "Tom", "Tom", "Ann", number]
    expect page().count("<b class='c0'>Ann</b>") == 2
    expect notes() == ["Hubby is shown as Tom.", "Sis is shown as Ann."]
    expect page().contains(each("Ask Hubby about lunch", "Hubby added Bob", "Its Tommo is Hubby."))
    expect read_file("drop/names.txt") == example
  })
}

test "a list from Windows that comes before the exports gives the same page" with scenarios {
  with_exports(() => {
    save_and_run("names.txt", example)
    write_file("early/names.txt", "\u{feff}Hubby=Tom\r\n\r\n  Sis  =  Ann")
    expect run_command("early other --once").exit_code == 0
    for (name, export) in [("ann.txt", ann), ("bob.txt", bob)] {
      write_file("early/{name}", export)
      expect run_command("early other --once").exit_code == 0
    }

    expect read_file("other/index.html") == page()
  })
}

test "a phone number matches by its digits, in every stretch" with scenarios {
  with_exports(() => {
    save_and_run("carl.txt", "20/06/2021, 09:00 - +44 7700-900123: Lovely weather")
    save_and_run("names.txt", "+447700900123 = Gran")
    expect visible_lines(page()).filter(line => line.contains("Gran")) == [
      "+447700900123 is shown as Gran.",
      "19:05 Gran Count me in",
      "+447700900123 is shown as Gran.",
      "09:00 Gran Lovely weather",
    ]
  })
}

const lunch = ann.lines()[2..].join("\n")

test "a line for a nickname applies in the first stretch to arrive, and another is reached by name"
    with scenarios {
  with_drop_folder(() => {
    save_and_run("ann.txt", lunch)
    is_earlier = each(false, true)
    year = if is_earlier { 2020 } else { 2021 }
    save_and_run("dora.txt", "20/06/{year}, 09:00 - Hubby: Dora and I are back")
    for (list, doras, note) in [
      ("Hubby = Tom", "Hubby", ""),
      ("Hubby = Tom\nHubby (in dora.txt) = Ed", "Ed", "Hubby (in dora.txt) is shown as Ed."),
    ] {
      save_and_run("names.txt", list)
      var stretches = [
        "as in ann.txt.|Hubby is shown as Tom.|Tom|Tom|Tom",
        "as in dora.txt.|{note}|{doras}".replace("||", "|"),
      ]
      if is_earlier { stretches.reverse() }
      expect names_and_notes() == stretches.join("|")
    }
  })
}

fn names_and_notes() -> Text {
  visible_lines(page())
    .filter_map(line => {
      if line.get(2) == ':' { return copy line[6..].cut(' ').0 }
      if line.contains(" is shown as ") { return copy line }
      copy try line.strip_prefix("Times and names are ")
    })
    .join("|")
}

test "a line for a phone number renames it in both stretches" with scenarios {
  with_drop_folder(() => {
    save_and_run("ann.txt", lunch.replace("Hubby", number))
    save_and_run("dora.txt", "20/06/2021, 09:00 - {number}: Dora and I are back")
    save_and_run("names.txt", "+447700900123 = Tom")
    expect senders(page()) == ["Tom", "Tom", "Tom", "Tom"]
  })
}

test "two people can swap names, and a name is shown as its very characters" with scenarios {
  with_exports(() => {
    save_and_run("names.txt", "Ann = Hubby\nHubby = Ann\nSis = <b>A & B</b>\n")
    expect senders(page()) == ["Hubby", "Ann", "Ann", "Ann", "&lt;b&gt;A &amp; B&lt;/b&gt;", number]
  })
}

test "a line that matches nobody waits, with no complaint" with scenarios {
  with_exports(() => {
    before = page()
    write_file("drop/names.txt", "Tommo = Tom\nhubby = Tom\n")
    result = run_command(once)
    expect result.exit_code == 0 and result.stderr == "" and page() == before

    save_and_run("carl.txt", "20/06/2021, 09:00 - hubby: Lovely weather")
    expect senders(page()).last() == "Tom"
  })
}

test "only a names.txt at the top is the list" with scenarios {
  with_exports(() => {
    before = page()
    if each(true, false) {
      save_and_run(each("bob/names.txt", "names.txt/names.txt", "Names.txt"), example)
    } else {
      save_and_run("bob.zip", zip_of([file("names.txt", example)]))
    }

    expect page() == before
  })
}

test "lines that can't be followed are logged at each run, and the others count" with scenarios {
  with_exports(() => {
    write_file("drop/names.txt", "Hubby Tom\nSis =\nHubby = Tom\nHubby = Thomas\n")
    for _ in 0..2 {
      result = run_command(once)
      expect result.exit_code == 1
        and result.stderr.lines() == [
          "names.txt: line 1 is passed over, since it has no equals sign",
          "names.txt: line 2 is passed over, since its right side is empty",
          "names.txt: line 4 is passed over, since an earlier line has the same left side",
        ]
      expect senders(page()) == ["Ann", "Tom", "Tom", "Tom", "Sis", number]
    }
  })
}

test "lines that only change places change the page" with scenarios {
  with_exports(() => {
    save_and_run("names.txt", example)
    save_and_run("names.txt", "Sis = Ann\nHubby = Tom\n")
    expect notes() == ["Sis is shown as Ann.", "Hubby is shown as Tom."]
  })
}

test "the watcher follows the list as it settles, changes and is removed" with scenarios {
  with_exports(() => {
    without_list = page()
    write_file("drop/names.txt", example)
    watcher = start_command("drop history")
    wait(10s)
    expect senders(page()) == ["Ann", "Tom", "Tom", "Tom", "Ann", number]

    with_example = page()
    for contents in ["", "Hubby =", "Hubby = Thomas"] {
      write_file("drop/names.txt", contents)
      wait(4s)
      expect page() == with_example
    }

    wait(2s)
    expect senders(page()) == ["Ann", "Thomas", "Thomas", "Thomas", "Sis", number]
    remove_file("drop/names.txt")
    wait(1s)
    expect page() == without_list and watcher.stderr() == ""
  })
}

test "the watcher logs a bad line once each time that the list is saved" with scenarios {
  with_exports(() => {
    watcher = start_command("drop history")
    for saves, contents in ["Hubby Tom", "Hubby: Tom"] {
      write_file("drop/names.txt", contents)
      wait(5m)
      expect watcher.stderr().count("names.txt: line 1 ") == saves + 1
    }
  })
}

test "a restart keeps the names while the list settles or can't be read" with scenarios {
  with_exports(() => {
    save_and_run("names.txt", example)
    before = page()
    is_denied = each(false, true)
    if is_denied {
      main_host().edit_disk(disk => { disk.denied = ["drop/names.txt"] })
    }

    watcher = start_command("drop history")
    for _ in 0..10 {
      wait(1s)
      expect page() == before
    }

    expect watcher.stderr().contains("denied") == is_denied
  })
}

test "exports that came under a list are as if it had never been there" with scenarios {
  with_exports(() => {
    write_file("listed/names.txt", "Hubby = Tommo\nTommo = Ann\nAnn = Sis\n")
    for (name, export) in [("ann.txt", ann), ("bob.txt", bob)] {
      write_file("listed/{name}", export)
      expect run_command("listed other --once").exit_code == 0
    }

    remove_file("listed/names.txt")
    expect run_command("listed other --once").exit_code == 0
    expect read_file("other/index.html") == page()
  })
}

test "whatever fails, the page has the old names or the new ones, and the next run finishes"
    with scenarios {
  with_exports(() => {
    without_list = page()
    save_and_run("names.txt", "Hubby = Thomas")
    with_thomas = page()
    save_and_run("names.txt", example)
    before = page()
    is_removed = each(false, true)
    if is_removed {
      remove_file("drop/names.txt")
    } else {
      write_file("drop/names.txt", "Hubby = Thomas")
    }

    expected = if is_removed { without_list } else { with_thomas }

    result = simulate(() => run_command(once))
    power_loss()
    expect page() == expected or (page() == before and result.exit_code != 0)
    run_once()
    expect page() == expected
  })
}

test "a list that's rewritten at any moment is followed whole or not at all" with scenarios {
  with_exports(() => {
    write_file("drop/names.txt", example)
    operation = each(1..=150)
    (_, rewrite) = sim.pause_at_file_operation(
      operation,
      1m,
      () => run_command(once),
      _ => write_file("drop/names.txt", "Hubby = Thomas\nSis = Annie\n"),
    )
    if operation == 150 { expect rewrite is none }  // So no operation was left out.
    if rewrite is none {
      expect senders(page()) == ["Ann", "Tom", "Tom", "Tom", "Ann", number]
      return
    }

    expect (senders(page())[1], senders(page())[4]) is ("Hubby", "Sis")
      | ("Tom", "Ann")
      | ("Thomas", "Annie")
    run_once()
    expect senders(page()) == ["Ann", "Thomas", "Thomas", "Thomas", "Annie", number]
  })
}

test "the list isn't the attachment of a message that names such a file" with scenarios {
  with_exports(() => {
    save_and_run("carl.txt", "20/06/2021, 09:00 - Carl: names.txt (file attached)\n")
    without_list = page()
    save_and_run("names.txt", example)
    expect page().contains("(waiting for names.txt)")
    remove_file("drop/names.txt")
    run_once()
    expect page() == without_list

    save_and_run("carl/names.txt", "Rex, Fido or Spot")
    expect page().contains(">names.txt</a>")
  })
}

test "an export that's saved as names.txt is taken, and leaves no list" with scenarios {
  with_exports(() => {
    if each(false, true) { save_and_run("names.txt", example) }
    save_and_run("names.txt", "20/06/2021, 09:00 - Carl: Remember\nHubby = hopeless\n")
    expect senders(page()) == ["Ann", "Hubby", "Hubby", "Hubby", "Sis", number, "Carl"]
  })
}

test "a repeated export changes nothing, even as names.txt" with scenarios {
  with_exports(() => {
    export = "20/06/2021, 09:00 - Carl: Remember\nHubby = hopeless\n"
    save_and_run("carl.txt", export)
    before = page()
    save_and_run("names.txt", export)
    expect page() == before
  })
}
