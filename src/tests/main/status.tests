// `status` lists the trials and what's withheld.
import exec { Script }
import server/scenarios { run_command, write_file }
import /src/tests/helpers/machine { start_desktop, two_items, with_tool }

with scenarios

test "status lists the trials and what's withheld, while the desktop runs" {
  with_tool(() => {
    expect run_command("status home").stdout == "no trials of this session yet\n"
    expect run_command("status away").exit_code == 2

    desktop = start_desktop(bad: "w")
    withheld = "withheld window \"w\": trial 5 failed with it, and trial 4 started without it\n"
    expect desktop.stdout() == withheld
    expect run_command("status home").stdout == """
      trial 1, with 2 of 2 items, failed: it exited with 1
      trial 2, with 2 of 2 items, failed: it exited with 1
      trial 3, with 1 of 2 items, started
      trial 4, with 1 of 2 items, started
      trial 5, with 2 of 2 items, failed: it exited with 1
      trial 6, with 1 of 2 items, started
      {withheld}
      """
  })
}

test "status numbers only the trials that count, and only those of this session" {
  with_tool(() => {
    Exec.register("desk", Script { runnable: false })
    _ = run_command("run home desk")
    Exec.register("desk", Script { code: 9 })
    _ = run_command("run home desk")
    expect run_command("status home").stdout == """
      trial 1, with 2 of 2 items, doesn't count: the command couldn't be run
      trial 1, with 2 of 2 items, failed: it exited with 9
      trial 2, with 2 of 2 items, failed: it exited with 9
      trial 3, with 1 of 2 items, failed: it exited with 9
      trial 4, with 0 of 2 items, failed: it exited with 9
      trial 5, with 0 of 2 items, failed: it exited with 9
      trial 6, with 1 of 2 items, failed: it exited with 9
      trial 7, with 1 of 2 items, failed: it exited with 9
      the compositor fails even with no items, so none is to blame

      """

    write_file("home/session.json", two_items.replace("window", "plugin"))
    expect run_command("status home").stdout == "no trials of this session yet\n"
  })
}
