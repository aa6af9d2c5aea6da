// These tests run the real main on a simulated machine, with scripted commands.
import exec { Script }
import unix
import server/scenarios { CommandResult, read_file, run_command, start_command, wait, write_file }

const two_items = `{"items":[{"id":"s","kind":"screen"},{"id":"w","kind":"window","needs":["s"]}]}`

fn with_tool(scene: fn()) {
  scenarios.run(main, autostart: false, files: [("home/session.json", two_items)], scene)
}

fn lasting(time: Duration, code: Int = 0) -> Script { Script { steps: [:sleep(time)], code } }

test "a healthy session starts once, and the command gets its arguments" with scenarios {
  with_tool(() => {
    Exec.register("desk", lasting(20s))
    expect run_command("run home -- desk --settle x")
      == CommandResult { stderr: "unloop: trial 1, with 2 of 2 items, started\n" }
    expect Exec.calls == [["desk", "--settle", "x"]]
  })
}

test "a crash after the start is reported, and isn't a failed trial" with scenarios {
  with_tool(() => {
    Exec.register("desk", lasting(3s, code: 9))
    result = run_command("run --settle 2s home desk")
    expect result.exit_code == 1 and result.stderr.ends_with("but then it exited with 9\n")
    expect Exec.calls.size == 1
  })
}

test "a compositor that never starts is given up on, until the next run" with scenarios {
  with_tool(() => {
    Exec.register("desk", Script { code: 9 })
    expect run_command("run home desk").exit_code == 3
    Exec.register("desk", Script {})
    expect run_command("run home desk").stderr == "unloop: trial 1, with 2 of 2 items, started\n"
  })
}

test "mistakes exit with 2, and count against no item" with scenarios {
  with_tool(() => {
    Exec.register("desk", Script { runnable: false })
    for line in ["run home", "run --settle 0s home desk", "run away desk", "run home desk"] {
      expect run_command(line).exit_code == 2
    }

    Exec.register("desk", Script {})
    expect run_command("run home desk").stderr == "unloop: trial 1, with 2 of 2 items, started\n"

    write_file("home/session.json", "[")
    expect run_command("run home desk").stderr.contains("session.json isn't a session")
    expect read_file("home/session.json") == "["
  })
}

test "of two runs at once, only one starts a compositor" with scenarios {
  with_tool(() => {
    Exec.register("desk", lasting(30s))
    runs = [start_command("run home desk"), start_command("run home desk")]
    expect runs.filter_map(process => process.wait_for_exit(1m)).sorted() == [0, 2]
    expect Exec.calls.size == 1
  })
}

test "Ctrl-C never counts as a failure, and SIGTERM does the second time" with scenarios {
  with_tool(() => {
    Exec.register("desk", lasting(1h))
    for signal in [unix.SignalKind.int, :int, :term, :term] {
      expect not (read_file("home/unloop/journal") else "").contains("failed")
      process = start_command("run home desk")
      wait(1s)
      process.signal(signal)
      expect process.wait_for_exit(1m) == Int(signal.exit_code())
    }

    expect (read_file("home/unloop/journal") else "").contains("twice in a row")
  })
}
