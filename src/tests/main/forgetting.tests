// `forget` takes out just the items that it names, once.
import exec { Script }
import json
import server/scenarios {
  CommandResult, check_concurrent, main_host, read_file, run_command, write_file,
}
import /src/tests/helpers/machine {
  copy_named_in, desktop_file, expect_forget, ids_given, log_in, start_desktop, two_items,
  with_tool,
}
import /src/tests/helpers/samples { days_work, three_screens }

with scenarios

const before_clock = `{"items":[{"id":"s","kind":"screen"},`
  + `{"id":"w","kind":"workspace","needs":["s"],"columns":0},`
  + `{"id":"m","kind":"window","needs":["s"]}]}`

const with_clock =
  `{"items":[{"id":"s","kind":"screen"},{"id":"clock","kind":"plugin","columns":0},`
    + `{"id":"m","kind":"window","needs":["s"]},{"id":"a","kind":"window","needs":["s"]}]}`

const just_w = "withheld workspace \"w\": trial 6 failed with it, and trial 5 started without it\n"

// Leaves w blamed, and a plugin that came from a save.
fn blame_the_clock() {
  write_file("home/session.json", before_clock)
  expect log_in(bad: "w", saves: with_clock).stdout == just_w
  expect log_in(bad: "clock").stdout
    == "withheld plugin \"clock\": trial 13 failed with it, and trial 12 started without it\n{just_w}"
}

test "a blamed plugin from a save is forgotten, and other blame and the trial numbers go on" {
  with_tool(() => {
    blame_the_clock()
    before = run_command("status home")
    expect_forget("clock")
    expect run_command("status home") == before

    result = log_in()
    expect result.exit_code == 0 and result.stdout == just_w
    expect copy_named_in(result.stderr)
      == "\{\"items\":[\n  \{\"id\":\"clock\",\"kind\":\"plugin\",\"columns\":0}\n]}\n"
    expect read_file(desktop_file()) == """
      \{"items":[
        \{"id":"s","kind":"screen"},
        \{"id":"m","kind":"window","needs":["s"]},
        \{"id":"a","kind":"window","needs":["s"]}
      ]}

      """
    expect run_command("forget home clock") == CommandResult {
      exit_code: 2,
      stderr: "unloop: no item in the session has the id \"clock\"\n",
    }

    expect run_command("status home").stdout == """
      trial 1, with 3 of 3 items, failed: it exited with 1
      trial 2, with 3 of 3 items, failed: it exited with 1
      trial 3, with 1 of 3 items, started
      trial 4, with 2 of 3 items, failed: it exited with 1
      trial 5, with 1 of 3 items, started
      trial 6, with 2 of 3 items, failed: it exited with 1
      trial 7, with 2 of 3 items, started
      trial 8, with 4 of 5 items, failed: it exited with 1
      trial 9, with 4 of 5 items, failed: it exited with 1
      trial 10, with 2 of 5 items, failed: it exited with 1
      trial 11, with 1 of 5 items, started
      trial 12, with 1 of 5 items, started
      trial 13, with 2 of 5 items, failed: it exited with 1
      trial 14, with 3 of 5 items, started
      trial 15, with 3 of 4 items, started
      {just_w}carried over: 1 added, 0 altered, 0 removed

      """
  })
}

test "a healthy item goes with its damaged repeat, though nothing was carried before" {
  stored = `{"items":[{"id":"s","kind":"screen"},{"id":"m","kind":"window","needs":["s"]},`
    + `{"id":"a","kind":"window","needs":["s"]},{"id":"m","kind":"window","x":NaN}]}`
    + "\n"
  with_tool(() => {
    write_file("home/session.json", stored)
    expect_forget("m")
    result = log_in()
    expect result.exit_code == 0 and result.stdout == "" and ids_given() == "s a"
    expect read_file("home/session.json") == stored
    expect copy_named_in(result.stderr) == """
      \{"items":[
        \{"id":"m","kind":"window","needs":["s"]},
        \{"id":"m","kind":"window","x":NaN}
      ]}

      """
    expect run_command("status home").stdout
      == "trial 1, with 2 of 2 items, started\ncarried over: 0 added, 0 altered, 2 removed\n"
  })
}

test "an id that isn't in the session is refused, and nothing changes" {
  id = each("W", "w ", "", "screen")
  with_tool(() => {
    expect run_command("forget home '{id}'") == CommandResult {
      exit_code: 2,
      stderr: "unloop: no item in the session has the id \"{id}\"\n",
    }

    main_host().edit_disk(disk => {
      expect not disk.folders.any((path, _) => path.contains("unloop"))
    })

    expect run_command("forget away w").exit_code == 2
  })
}

test "several items are forgotten at once, whatever their ids, and twice is the same as once" {
  ids: List<Text> = ["-x", "", "a\nb", `"\`, "é"]
  items = (ids + ["a", "b"]).map(id => "\{\"id\":{json.quote(id)},\"kind\":\"window\"}")
  with_tool(() => {
    write_file("home/session.json", "\{\"items\":[{items.join(",")}]}")
    for id in ids + ids { expect_forget("'{id}'") }
    expect copy_named_in(log_in().stderr) == "\{\"items\":[\n  {items[..5].join(",\n  ")}\n]}\n"
    expect ids_given() == "a b"
  })
}

test "what needs a forgotten item is kept, and withheld until there's one with that id again" {
  with_tool(() => {
    expect_forget("s")
    expect log_in(saves: `{"items":[{"id":"s","kind":"screen","mode":2}]}`).stdout
      == "withheld window \"w\": it needs \"s\", which isn't in the session\n"
    expect log_in().stdout == "" and ids_given() == "s w"
  })
}

test "an item that's made with a forgotten id has no blame, and stays" {
  with_tool(() => {
    blame_the_clock()
    expect_forget("clock")
    _ = log_in(saves: with_clock)
    expect log_in()
      == CommandResult { stdout: just_w, stderr: "unloop: trial 16, with 4 of 5 items, started\n" }
    expect ids_given() == "s clock m a"
  })
}

test "a forget from inside a desktop covers its save, whether or not items were withheld" {
  is_whole = each(true, false)
  bad: Str? = if is_whole { none } else { "w" }
  with_tool(() => {
    write_file("home/session.json", before_clock)
    _ = log_in(bad, saves: with_clock.replace(`"m",`, `"m","x":1,`), runs: "forget home m")
    result = log_in()
    expect result.stdout == (if is_whole { "" } else { just_w }) and ids_given() == "s clock a"
    expect copy_named_in(result.stderr) is some(kept) and kept.contains(`"m","x":1,`)
  })
}

test "forget goes by a save as soon as status does" {
  with_tool(() => {
    desktop = start_desktop(bad: "w")
    expect run_command("forget home a").exit_code == 2
    write_file(desktop_file(), `{"items":[{"id":"a","kind":"screen"},{"id":"b","kind":"screen"}]}`)
    expect_forget("a")
    expect run_command("forget home s").exit_code == 2
    expect desktop.wait_for_exit(2h) == 0
    _ = log_in()
    expect ids_given() == "b"
  })
}

test "an id that's gone by the next run is passed over, then and later" {
  with_tool(() => {
    _ = log_in(saves: days_work, runs: "forget home w")
    expect log_in(saves: two_items)
      == CommandResult { stderr: "unloop: trial 1, with 3 of 3 items, started\n" }
    expect log_in() == CommandResult { stderr: "unloop: trial 1, with 2 of 2 items, started\n" }
    expect not run_command("status home").stdout.contains("carried over")
  })
}

test "a forget outlasts a retry, an edit or a run that gave up, and the search still starts over" {
  event = each("retry", "edit", "give up")
  with_tool(() => {
    blame_the_clock()
    if event == "give up" {
      Exec.register("desk", Script { code: 9 })
      expect run_command("run home desk").exit_code == 3
    }

    expect_forget("m")
    if event == "retry" { expect run_command("retry home") == CommandResult {} }
    if event == "edit" {
      write_file("home/session.json", before_clock.replace(`"m",`, `"m","x":1,`))
    }

    expect log_in().stderr.ends_with("unloop: trial 1, with 4 of 4 items, started\n")
    expect ids_given() == "s clock a w"
  })
}

test "once the last withheld item is forgotten, the desktop's save ends carrying" {
  with_tool(() => {
    _ = log_in(bad: "w", runs: "forget home w")
    expect log_in(saves: days_work).stderr.ends_with("unloop: trial 7, with 1 of 1 item, started\n")
    expect read_file("home/session.json") == days_work
    expect run_command("status home").stdout == "no trials of this session yet\n"
  })
}

test "a forget isn't lost, or brought back, by another command at the same time" {
  set_time_limit(120s)
  (first, second) = each(
    ("forget home b", "forget home c"),
    ("forget home b", "revert home"),
    ("revert home", "forget home b"),
    ("run home desk", "forget home b"),
    ("forget home b", "run home desk"),
  )
  with_tool(() => {
    write_file("home/session.json", three_screens)
    Exec.register("desk", Script {})
    expect_forget("a")
    check_concurrent(first, second, reads: ["run home desk"])
  })
}
