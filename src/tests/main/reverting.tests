// `revert` gives up the carried changes, and keeps them as a copy.
import exec { Script }
import server/scenarios { CommandResult, read_file, run_command, write_file }
import /src/report
import /src/tests/helpers/machine {
  copy_named_in, desktop_file, expect_forget, ids_given, log_in, with_tool,
}
import /src/tests/helpers/samples {
  carry_a_days_work, days_work, n_w_and_x, w_and_x, with_lost_need, with_new_w, with_no_columns,
}

with scenarios

test "a revert keeps the carried session as a copy, and goes back to session.json, once" {
  with_tool(() => {
    write_file("home/session.json", with_lost_need)
    _ = log_in(saves: with_new_w)
    _ = log_in()
    expect run_command("revert home") == CommandResult {}
    result = log_in()
    expect result.stdout == n_w_and_x
    expect result.stderr.ends_with("trial 1, with 1 of 4 items, started\n")
    expect read_file(desktop_file())
      == "\{\"items\":[\n  \{\"id\":\"s\",\"kind\":\"screen\",\"mode\":\"800x600\"}\n]}\n"
    expect copy_named_in(result.stderr) == """
      \{"items":[
        \{"id":"s","kind":"screen","mode":"800x600"},
        \{"id":"a","kind":"window","needs":["s"]},
        \{"id":"w","kind":"workspace","needs":["s"]},
        \{"id":"n","kind":"window","scale":NaN},
        \{"id":"x","kind":"window","needs":["w"]}
      ]}

      """

    _ = log_in(saves: with_new_w)
    expect log_in().stderr == "unloop: trial 3, with 4 of 5 items, started\n"
  })
}

test "a revert from inside a desktop covers its save, even if it had all that was carried" {
  is_whole = each(false, true)
  with_tool(() => {
    if is_whole {
      carry_a_days_work()
      _ = run_command("retry home")
      _ = log_in(saves: with_new_w, runs: "revert home")
    } else {
      write_file("home/session.json", with_no_columns)
      _ = log_in(bad: "w", saves: with_new_w, runs: "revert home")
    }

    result = log_in()
    expect result.stderr.ends_with("trial 1, with 4 of 4 items, started\n")
    expect copy_named_in(result.stderr) is some(kept)
      and kept.contains(`"s"]},` + "\n  " + `{"id":"w"`)
    expect read_file("home/session.json") == with_no_columns
    expect not run_command("status home").stdout.contains("carried over")
  })
}

test "with nothing carried, a revert changes nothing, then or later" {
  with_tool(() => {
    _ = log_in(saves: with_no_columns, runs: "revert home")
    expect read_file("home/session.json") == with_no_columns
    _ = log_in(bad: "w", runs: "revert home")
    expect log_in(saves: days_work).stdout == w_and_x
    expect log_in().stderr == "unloop: trial 9, with 3 of 5 items, started\n"
    expect run_command("revert away").exit_code == 2
  })
}

test "a run that gives up suggests a revert if changes are carried, and they still are" {
  with_tool(() => {
    Exec.register("desk", Script { code: 9 })
    expect not run_command("run home desk").stderr.contains("revert")
    carry_a_days_work()
    Exec.register("desk", Script { code: 9 })
    result = run_command("run home desk")
    expect result.exit_code == 3 and result.stderr.ends_with("unloop revert home\n")
    expect run_command("status home").stdout
      .ends_with("{report.hopeless}\ncarried over: 2 added, 1 altered, 1 removed\n")
    expect log_in().stderr == "unloop: trial 1, with 5 of 5 items, started\n"
  })
}

test "a revert cancels the forgets before it and not those after, whether or not any is carried" {
  is_carried = each(true, false)
  with_tool(() => {
    if is_carried { carry_a_days_work() } else { write_file("home/session.json", with_no_columns) }
    expect_forget("s")
    expect run_command("revert home") == CommandResult {}
    expect_forget("x")
    expect log_in().stderr.ends_with("unloop: trial 1, with 3 of 3 items, started\n")
    expect ids_given() == "s w m"
    expect log_in() == CommandResult { stderr: "unloop: trial 2, with 3 of 3 items, started\n" }
  })
}

test "a revert brings back a forgotten item that's still in session.json" {
  with_tool(() => {
    expect_forget("w")
    _ = log_in(runs: "revert home")
    expect ids_given() == "s"
    expect log_in().stderr.ends_with("unloop: trial 1, with 2 of 2 items, started\n")
  })
}
