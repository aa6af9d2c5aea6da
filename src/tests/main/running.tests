// How `unloop run` starts its command, gives up, takes signals and exits.
import exec { Script }
import unix
import server/scenarios { CommandResult, read_file, run_command, start_command, wait, write_file }
import /src/report
import /src/tests/helpers/machine { lasting, log_in, two_items, with_tool }

with scenarios

test "a healthy session starts once, and the command gets its arguments" {
  with_tool(() => {
    Exec.register("desk", lasting(20s))
    expect run_command("run home -- desk --settle x")
      == CommandResult { stderr: "unloop: trial 1, with 2 of 2 items, started\n" }
    expect Exec.calls == [["desk", "--settle", "x"]]
  })
}

test "a crash after the start is reported, and isn't a failed trial" {
  with_tool(() => {
    Exec.register("desk", lasting(3s, code: 9))
    result = run_command("run --settle 2s home desk")
    expect result.exit_code == 1 and result.stderr.ends_with("but then it exited with 9\n")
    expect Exec.calls.size == 1
  })
}

test "one chance failure with no items doesn't end the run" {
  with_tool(() => {
    write_file("home/session.json", `{"items":[{"id":"s","kind":"screen"}]}`)

    // The screen crashes the first two trials, and the third fails by chance.
    for _ in 0..3 { Exec.register_once("picky", Script { code: 9 }) }
    result = log_in(bad: "s")
    expect result.exit_code == 0 and result.stderr.contains("trial 3, with 0 of 1 item, failed")
    expect result.stdout
      == "withheld screen \"s\": trial 7 failed with it, and trial 6 started without it\n"
  })
}

test "a compositor that never starts is given up on, until the next run" {
  with_tool(() => {
    Exec.register("desk", Script { code: 9 })
    expect run_command("run home desk").exit_code == 3
    Exec.register("desk", Script {})
    expect run_command("run home desk").stderr == "unloop: trial 1, with 2 of 2 items, started\n"
  })
}

test "a compositor whose failures never add up is given up on, until the next run" {
  with_tool(() => {
    items = ["a", "b", "c", "d"].map(id => "\{\"id\":\"{id}\",\"kind\":\"screen\"}")
    write_file("home/session.json", "\{\"items\":[{items.join(",")}]}")

    // No item is bad. After two crashes, it crashes twice and starts twice by turns.
    (crash, start) = (Script { code: 9 }, Script {})
    for _ in 0..2 { Exec.register_once("desk", crash) }
    for _ in 0..500 {
      for script in [crash, crash, start, start] { Exec.register_once("desk", script) }
    }

    result = run_command("run home desk")
    expect result.exit_code == 3 and result.stderr.ends_with("{report.erratic}\n")
    expect run_command("status home").stdout.ends_with("{report.erratic}\n")
    expect run_command("run home desk").stderr.starts_with("unloop: trial 1, with 4 of 4 items")
  })
}

test "mistakes exit with 2, and count against no item" {
  with_tool(() => {
    Exec.register("desk", Script { runnable: false })
    write_file("home/session.json", "[")
    expect run_command("run home desk").stderr.contains("session.json isn't a session")
    expect read_file("home/session.json") == "["

    write_file("home/session.json", two_items)
    for line in ["run home", "run --settle 0s home desk", "run away desk", "run home desk"] {
      expect run_command(line).exit_code == 2
    }

    Exec.register("desk", Script {})
    expect run_command("run home desk").stderr == "unloop: trial 1, with 2 of 2 items, started\n"
  })
}

test "of two runs at once, only one starts a compositor" {
  with_tool(() => {
    Exec.register("desk", lasting(30s))
    runs = [start_command("run home desk"), start_command("run home desk")]
    expect runs.filter_map(process => process.wait_for_exit(1m)).sorted() == [0, 2]
    expect Exec.calls.size == 1
  })
}

test "Ctrl-C never counts as a failure, and SIGTERM does the second time" {
  with_tool(() => {
    Exec.register("desk", lasting(1h))
    for signal in [unix.SignalKind.int, :int, :term, :term] {
      expect not (read_file("home/unloop/journal") else "").contains("failed")
      process = start_command("run home desk")
      wait(1s)
      process.signal(signal)
      expect process.wait_for_exit(1m) == Int(signal.exit_code())
    }

    expect (read_file("home/unloop/journal") else "").contains("twice in a row")
  })
}
