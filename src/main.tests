// The command as a whole: its main job, its folders and its lock.
import tasks
import server/scenarios {
  CommandResult, read_file, remove_file, run_command, start_command, wait, write_file,
}
import ./helpers/machine { once, page, run_once, with_drop_folder }
import ./helpers/reading { visible_lines }
import ./helpers/sunday { bob, joined, said, with_ann }

test "two phones' exports become one history, which outlasts the dropped files" with scenarios {
  with_ann(() => {
    run_once()
    remove_file("drop/ann.txt")
    write_file("drop/bob/_chat", bob)
    run_once()
    expect said() == joined
    expect read_file("drop/bob/_chat") == bob
  })
}

const sample = embed "../sample/"

test "the sample gives the log that README.md shows, a waiting photo and a gap" with scenarios {
  with_drop_folder(() => {
    for (name, contents) in sample {
      write_file("drop/{name}", contents)
      wait(1m)
    }

    result = run_command(once)
    expect result.exit_code == 0
      and result.stderr.lines() == [
        "ann/chat.txt: kept as a stretch of its own",
        "bob/_chat.txt shares 4 messages with ann/chat.txt, and adds 4. Its times were moved 5 h forward. Its Pops is Dad. Its Sis is Ann. Its Robert is Bob.",
        "gran.txt: kept as a stretch of its own",
      ]
    expect visible_lines(page()).filter(line => line.contains("waiting") or line.contains("covers"))
      == [
        "20:02 Dad (waiting for 00000012-PHOTO.jpg) Trial run",
        "No export covers the time between 13 March 2021 at 20:02 and 24 December 2021 at 16:42. Each side keeps its own clock.",
      ]
  })
}

test "the drop folder has to exist, apart from the history" with scenarios {
  with_ann(() => {
    expect run_command("nowhere history") == CommandResult {
      exit_code: 1,
      stderr: "family-chat: \"nowhere\": no such file or folder\n",
    }

    expect run_command("drop drop/history").stderr.contains("inside the other")
    expect run_command("drop").exit_code == 2
  })
}

test "of two watchers that start together, just one gets the history" with scenarios {
  with_ann(() => {
    watchers = simulate(only: [], () => {
      started = tasks.map_index(2, _ => start_command("drop history"))
      wait(1m)
      started
    })

    [refused] = watchers.filter(watcher => watcher.exit_code() is not none) else panic("one ends")
    expect refused.exit_code() == 1 and refused.stderr().contains("another watcher")
    expect said().size == 4
  })
}
