// `retry` gives every item another chance, once.
import exec { Script }
import server/scenarios { CommandResult, run_command }
import /src/tests/helpers/machine { log_in, start_desktop, with_tool }
import /src/tests/helpers/samples { carry_a_days_work }

with scenarios

test "a retry that's asked for in the desktop brings everything back, once" {
  with_tool(() => {
    desktop = start_desktop(bad: "w")
    expect run_command("retry home") == CommandResult {}
    expect desktop.wait_for_exit(2h) == 0

    Exec.register("desk", Script {})
    expect run_command("run home desk").stderr == "unloop: trial 1, with 2 of 2 items, started\n"
    expect run_command("run home desk").stderr == "unloop: trial 2, with 2 of 2 items, started\n"
  })
}

test "a retry tries all of the carried session" {
  with_tool(() => {
    carry_a_days_work()
    expect run_command("retry home") == CommandResult {}
    expect log_in() == CommandResult { stderr: "unloop: trial 1, with 5 of 5 items, started\n" }
  })
}
