// What's saved while items are withheld is carried to the next login.
import unix
import server/scenarios { CommandResult, read_file, run_command, write_file }
import /src/tests/helpers/machine {
  copy_named_in, desktop_file, log_in, start_desktop, two_items, with_tool,
}
import /src/tests/helpers/samples {
  carry_a_days_work, days_work, n_w_and_x, w_and_x, with_lost_need, with_new_w, with_no_columns,
}

with scenarios

test "changes are carried while a workspace is withheld, and it's back once it's mended" {
  with_tool(() => {
    carry_a_days_work()
    expect log_in()
      == CommandResult { stdout: w_and_x, stderr: "unloop: trial 8, with 3 of 5 items, started\n" }
    expect read_file("home/session.json") == with_no_columns
    expect read_file(desktop_file()) == """
      \{"zoom":2,"items":[
        \{"id":"b","kind":"plugin"},
        \{"id":"s","kind":"screen","mode":"1920x1080"},
        \{"id":"a","kind":"window","needs":["s"]}
      ]}

      """
    expect run_command("status home").stdout == """
      trial 1, with 4 of 4 items, failed: it exited with 1
      trial 2, with 4 of 4 items, failed: it exited with 1
      trial 3, with 2 of 4 items, failed: it exited with 1
      trial 4, with 1 of 4 items, started
      trial 5, with 1 of 4 items, started
      trial 6, with 2 of 4 items, failed: it exited with 1
      trial 7, with 2 of 4 items, started
      trial 8, with 3 of 5 items, started
      {w_and_x}carried over: 2 added, 1 altered, 1 removed

      """

    mended = with_no_columns
      .replace(`"columns":0`, `"columns":2`)
      .replace(`"s","kind":"screen",`, `"s", "kind":"screen", `)
      .replace(`"m","kind":"window","needs":`, ` "m","kind": "window","needs": `)
    write_file("home/session.json", mended)
    expect run_command("status home").stdout
      == "no trials of this session yet\ncarried over: 2 added, 1 altered, 1 removed\n"
    expect log_in() == CommandResult { stderr: "unloop: trial 1, with 5 of 5 items, started\n" }
    expect read_file(desktop_file()) == """
      \{"zoom":2,"items":[
        \{"id":"b","kind":"plugin"},
        \{"id":"s","kind":"screen","mode":"1920x1080"},
        \{"id":"a","kind":"window","needs":["s"]},
        \{"id":"w","kind":"workspace","needs":["s"],"columns":2},
        \{"id":"x","kind":"window","needs":["w"]}
      ]}

      """

    // That desktop saved nothing, so carrying goes on until one does.
    expect read_file("home/session.json") == mended
    expect log_in(saves: two_items).stderr == "unloop: trial 2, with 5 of 5 items, started\n"
    expect read_file("home/session.json") == two_items
    expect run_command("status home").stdout == "no trials of this session yet\n"
  })
}

test "status counts a good save at once, and it's carried though the desktop or unloop dies" {
  is_unloop_killed = each(true, false)
  with_tool(() => {
    write_file("home/session.json", with_no_columns)
    desktop = start_desktop(bad: "w", exits_with: 9)
    before = run_command("status home")
    expect before.stdout.ends_with(w_and_x)
    write_file(desktop_file(), days_work[..30])
    expect run_command("status home") == before

    write_file(desktop_file(), days_work)
    after = CommandResult { stdout: "{before.stdout}carried over: 2 added, 1 altered, 1 removed\n" }
    expect run_command("status home") == after
    if is_unloop_killed { desktop.signal(unix.SignalKind.kill) }
    expect desktop.wait_for_exit(2h) == if is_unloop_killed { 137 } else { 1 }
    expect run_command("status home") == after
    expect log_in().stderr.ends_with("unloop: trial 8, with 3 of 5 items, started\n")
  })
}

test "a workspace that's made again replaces the withheld one, which is kept in a copy" {
  with_tool(() => {
    write_file("home/session.json", with_lost_need)
    result = log_in(saves: with_new_w)
    expect result.stdout == n_w_and_x and result.stderr.contains(`a new "w" has replaced`)
    expect copy_named_in(result.stderr)
      == "\{\"items\":[\n  \{\"id\":\"w\",\"kind\":\"workspace\",\"needs\":[\"gone\"]}\n]}\n"

    expect log_in().stdout == "withheld item 1: it isn't valid JSON\n"
    expect read_file(desktop_file()) == """
      \{"items":[
        \{"id":"s","kind":"screen","mode":"800x600"},
        \{"id":"a","kind":"window","needs":["s"]},
        \{"id":"w","kind":"workspace","needs":["s"]},
        \{"id":"x","kind":"window","needs":["w"]}
      ]}

      """
  })
}

test "a replacement doesn't have the old item's blame" {
  with_tool(() => {
    write_file("home/session.json", with_no_columns)
    _ = log_in(bad: "w", saves: with_new_w)
    expect log_in() == CommandResult { stderr: "unloop: trial 8, with 4 of 4 items, started\n" }
  })
}
