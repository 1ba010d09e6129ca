// The command as a whole: its main job, its folders and its lock.
import tasks
import server/scenarios {
  CommandResult, read_file, remove_file, run_command, start_command, wait, write_file,
}
import ./helpers/machine { run_once }
import ./helpers/sunday { bob, joined, said, with_ann }

test "two phones' exports become one history, which outlasts the dropped files" with scenarios {
  with_ann(() => {
    run_once()
    remove_file("drop/ann.txt")
    write_file("drop/bob/_chat", bob)
    run_once()
    expect said() == joined
    expect read_file("drop/bob/_chat") == bob
  })
}

test "the drop folder has to exist, apart from the history" with scenarios {
  with_ann(() => {
    expect run_command("nowhere history") == CommandResult {
      exit_code: 1,
      stderr: "family-chat: \"nowhere\": no such file or folder\n",
    }

    expect run_command("drop drop/history").stderr.contains("inside the other")
    expect run_command("drop").exit_code == 2
  })
}

test "of two watchers that start together, just one gets the history" with scenarios {
  with_ann(() => {
    watchers = simulate(only: [], () => {
      started = tasks.map_index(2, _ => start_command("drop history"))
      wait(1m)
      started
    })

    [refused] = watchers.filter(watcher => watcher.exit_code() is not none) else panic("one ends")
    expect refused.exit_code() == 1 and refused.stderr().contains("another watcher")
    expect said().size == 4
  })
}
