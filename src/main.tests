// These tests run the real main on a simulated machine, with scripted commands.
import exec { Script }
import tasks
import unix
import server/scenarios {
  CommandResult, becomes_true, check_concurrent, main_host, read_file, read_file_bytes, run_command,
  start_command, wait, write_file,
}

with scenarios

const two_items = `{"items":[{"id":"s","kind":"screen"},{"id":"w","kind":"window","needs":["s"]}]}`

fn with_tool(scene: fn()) {
  scenarios.run(
    main,
    autostart: false,
    files: [("home/session.json", two_items)],
    other_programs: _ => picky(),
    scene,
  )
}

// The command `picky CODE [ID]` is a compositor that exits with 1 after two seconds if it's given
// the item with that id, as it's spelled in the file. Otherwise it runs for an hour, and exits with
// CODE.
fn picky() -> u8 {
  arguments = Env.args()
  path = Env.get("UNLOOP_SESSION") else panic("unloop names a file")
  given = io.read("{path}") catch e { panic("{e}") }
  if arguments.get(1) is some(bad) and given.contains("\"id\":\"{bad}\"") {
    _ = tasks.sleep(2s)
    return 1
  }

  _ = tasks.sleep(1h)
  u8(arguments[0].to_int() else panic("it's an exit code"))
}

// The command `desk` does whatever a test has registered, whatever its items.
fn lasting(time: Duration, code: Int = 0) -> Script { Script { steps: [:sleep(time)], code } }

test "a healthy session starts once, and the command gets its arguments" {
  with_tool(() => {
    Exec.register("desk", lasting(20s))
    expect run_command("run home -- desk --settle x")
      == CommandResult { stderr: "unloop: trial 1, with 2 of 2 items, started\n" }
    expect Exec.calls == [["desk", "--settle", "x"]]
  })
}

test "a crash after the start is reported, and isn't a failed trial" {
  with_tool(() => {
    Exec.register("desk", lasting(3s, code: 9))
    result = run_command("run --settle 2s home desk")
    expect result.exit_code == 1 and result.stderr.ends_with("but then it exited with 9\n")
    expect Exec.calls.size == 1
  })
}

test "a compositor that never starts is given up on, until the next run" {
  with_tool(() => {
    Exec.register("desk", Script { code: 9 })
    expect run_command("run home desk").exit_code == 3
    Exec.register("desk", Script {})
    expect run_command("run home desk").stderr == "unloop: trial 1, with 2 of 2 items, started\n"
  })
}

test "a compositor whose failures never add up is given up on, until the next run" {
  with_tool(() => {
    items = ["a", "b", "c", "d"].map(id => "\{\"id\":\"{id}\",\"kind\":\"screen\"}")
    write_file("home/session.json", "\{\"items\":[{items.join(",")}]}")

    // No item is bad. After two crashes, it crashes twice and starts twice by turns.
    (crash, start) = (Script { code: 9 }, Script {})
    for _ in 0..2 { Exec.register_once("desk", crash) }
    for _ in 0..500 {
      for script in [crash, crash, start, start] { Exec.register_once("desk", script) }
    }

    result = run_command("run home desk")
    expect result.exit_code == 3 and result.stderr.ends_with("{report.erratic}\n")
    expect run_command("status home").stdout.ends_with("{report.erratic}\n")
    expect run_command("run home desk").stderr.starts_with("unloop: trial 1, with 4 of 4 items")
  })
}

test "one chance failure with no items doesn't end the run" {
  with_tool(() => {
    write_file("home/session.json", `{"items":[{"id":"s","kind":"screen"}]}`)

    // The screen crashes the first two trials, and the third fails by chance.
    for _ in 0..3 { Exec.register_once("picky", Script { code: 9 }) }
    result = log_in(bad: "s")
    expect result.exit_code == 0 and result.stderr.contains("trial 3, with 0 of 1 item, failed")
    expect result.stdout
      == "withheld screen \"s\": trial 7 failed with it, and trial 6 started without it\n"
  })
}

test "mistakes exit with 2, and count against no item" {
  with_tool(() => {
    Exec.register("desk", Script { runnable: false })
    write_file("home/session.json", "[")
    expect run_command("run home desk").stderr.contains("session.json isn't a session")
    expect read_file("home/session.json") == "["

    write_file("home/session.json", two_items)
    for line in ["run home", "run --settle 0s home desk", "run away desk", "run home desk"] {
      expect run_command(line).exit_code == 2
    }

    Exec.register("desk", Script {})
    expect run_command("run home desk").stderr == "unloop: trial 1, with 2 of 2 items, started\n"
  })
}

test "of two runs at once, only one starts a compositor" {
  with_tool(() => {
    Exec.register("desk", lasting(30s))
    runs = [start_command("run home desk"), start_command("run home desk")]
    expect runs.filter_map(process => process.wait_for_exit(1m)).sorted() == [0, 2]
    expect Exec.calls.size == 1
  })
}

test "Ctrl-C never counts as a failure, and SIGTERM does the second time" {
  with_tool(() => {
    Exec.register("desk", lasting(1h))
    for signal in [unix.SignalKind.int, :int, :term, :term] {
      expect not (read_file("home/unloop/journal") else "").contains("failed")
      process = start_command("run home desk")
      wait(1s)
      process.signal(signal)
      expect process.wait_for_exit(1m) == Int(signal.exit_code())
    }

    expect (read_file("home/unloop/journal") else "").contains("twice in a row")
  })
}

// Begins a login with a compositor that crashes on the item whose id is `bad`.
fn start_run(bad: Str? = none, exits_with: Int = 0) -> scenarios.HostProcess {
  operand = if bad is some(id) { " '{id}'" } else { "" }
  start_command("run home picky {exits_with}{operand}")
}

// Does the same, and waits until the search is over and the desktop is running.
fn start_desktop(bad: Str? = none, exits_with: Int = 0) -> scenarios.HostProcess {
  process = start_run(bad, exits_with)
  wait(1m)
  process
}

test "status lists the trials and what's withheld, while the desktop runs" {
  with_tool(() => {
    expect run_command("status home").stdout == "no trials of this session yet\n"
    expect run_command("status away").exit_code == 2

    desktop = start_desktop(bad: "w")
    withheld = "withheld window \"w\": trial 5 failed with it, and trial 4 started without it\n"
    expect desktop.stdout() == withheld
    expect run_command("status home").stdout == """
      trial 1, with 2 of 2 items, failed: it exited with 1
      trial 2, with 2 of 2 items, failed: it exited with 1
      trial 3, with 1 of 2 items, started
      trial 4, with 1 of 2 items, started
      trial 5, with 2 of 2 items, failed: it exited with 1
      trial 6, with 1 of 2 items, started
      {withheld}
      """
  })
}

test "status numbers only the trials that count, and only those of this session" {
  with_tool(() => {
    Exec.register("desk", Script { runnable: false })
    _ = run_command("run home desk")
    Exec.register("desk", Script { code: 9 })
    _ = run_command("run home desk")
    expect run_command("status home").stdout == """
      trial 1, with 2 of 2 items, doesn't count: the command couldn't be run
      trial 1, with 2 of 2 items, failed: it exited with 9
      trial 2, with 2 of 2 items, failed: it exited with 9
      trial 3, with 1 of 2 items, failed: it exited with 9
      trial 4, with 0 of 2 items, failed: it exited with 9
      trial 5, with 0 of 2 items, failed: it exited with 9
      trial 6, with 1 of 2 items, failed: it exited with 9
      trial 7, with 1 of 2 items, failed: it exited with 9
      the compositor fails even with no items, so none is to blame

      """

    write_file("home/session.json", two_items.replace("window", "plugin"))
    expect run_command("status home").stdout == "no trials of this session yet\n"
  })
}

test "a retry that's asked for in the desktop brings everything back, once" {
  with_tool(() => {
    desktop = start_desktop(bad: "w")
    expect run_command("retry home") == CommandResult {}
    expect desktop.wait_for_exit(2h) == 0

    Exec.register("desk", Script {})
    expect run_command("run home desk").stderr == "unloop: trial 1, with 2 of 2 items, started\n"
    expect run_command("run home desk").stderr == "unloop: trial 2, with 2 of 2 items, started\n"
  })
}

test "an edit in a desktop with items withheld stands only if it was accepted" {
  edited = `{"items":[{"id":"s","kind":"screen"}]}`
  (command, is_changed_again) = (each("accept", "retry", "status"), each(false, true))
  with_tool(() => {
    desktop = start_desktop(bad: "w")
    write_file("home/session.json", edited)
    expect run_command("{command} home").exit_code == 0
    if is_changed_again { write_file("home/session.json", `{"items":[]}`) }
    expect desktop.wait_for_exit(2h) == 0

    expect read_file("home/session.json") == if command == "accept" { edited } else { two_items }
  })
}

type Event = accepted_edit | undone_edit | compositor_save | next_login

test "after a desktop with items withheld, the session is the last that the user stood by" {
  set_time_limit(120s)
  events = List.filled_by(4, _ => each(Event.all)) + [Event.next_login]
  with_tool(() => {
    var desktop = start_desktop(bad: "w"), at_login = copy two_items, accepted = copy two_items
    for number, event in events {
      match event {
        :accepted_edit => {
          accepted = two_items.replace(`"window"`, "\"window\",\"edit\":{number}")
          write_file("home/session.json", accepted)
          expect run_command("accept home").exit_code == 0
        }
        :undone_edit => write_file("home/session.json", at_login)
        :compositor_save => write_file("home/session.json", "\{\"items\":[],\"save\":{number}}")
        :next_login => {
          if read_file("home/session.json") == at_login { accepted = at_login }
          expect desktop.wait_for_exit(2h) == 0
          expect read_file("home/session.json") == accepted

          // An unchanged session keeps its blame, so the window needn't crash again.
          desktop = start_desktop(bad: if accepted == at_login { none } else { "w" })
          at_login = accepted
        }
      }
    }
  })
}

// Returns what's listed as withheld, and the file that the compositor was given.
fn restore_with_items_withheld() -> (Text, Text?) {
  before = read_file_bytes("home/session.json")
  Exec.register("desk", Script {})
  result = run_command("run home desk")
  expect result.exit_code == 0 and read_file_bytes("home/session.json") == before
  expect run_command("status home").stdout.ends_with(result.stdout)
  expect run_command("accept home") == CommandResult {}
  (result.stdout, read_file("home/unloop/partial.json"))
}

test "a NaN costs only its item, and what needs that" {
  with_tool(() => {
    write_file("home/session.json", concat([
      `{"items":[{"id":"s","kind":"screen"},`,
      `{"id":"w","kind":"workspace","needs":["s"],"scale":NaN},`,
      `{"id":"x","kind":"window","needs":["w"]},{"id":"p","kind":"plugin"}]}`,
    ]))
    (list, given) = restore_with_items_withheld()
    expect given == """
      \{"items":[
        \{"id":"s","kind":"screen"},
        \{"id":"p","kind":"plugin"}
      ]}

      """
    expect list == """
      withheld item 2: it isn't valid JSON
      withheld window "x": it needs "w", which is withheld

      """
  })
}

test "an invalid item ends where its quotes and brackets close, and keeps its id" {
  with_tool(() => {
    write_file("home/session.json", concat([
      `{"version":3,"items":[{"title":"say \"}], {","at":[1,-nan],"id":"a","kind":"window"},`,
      `{"id":"q","kind":"window","title":"NaN \\"},`,
      "\{\"id\":\"t\",\"kind\":\"window\",\"title\":\"a\tb\"},",
      `{"id":"a","kind":"window"},{"id":"s","kind":"screen"}]}`,
    ]))
    (list, given) = restore_with_items_withheld()
    expect given == """
      \{"version":3,"items":[
        \{"id":"q","kind":"window","title":"NaN \\\\"},
        \{"id":"s","kind":"screen"}
      ]}

      """
    expect list == """
      withheld item 1: it isn't valid JSON
      withheld item 3: it isn't valid JSON
      withheld item 4: an earlier item has the id "a"

      """
  })
}

test "a save is kept though one of its titles isn't UTF-8" {
  with_tool(() => {
    saved = concat([
      `{"items":[{"id":"s","kind":"screen"},{"id":"c","kind":"window","title":"caf`,
      [0xe9],
      `"},{"id":"new","kind":"window","needs":["s"]}]}`,
    ])
    desktop = start_desktop()
    write_file("home/unloop/whole.json", saved)
    expect desktop.wait_for_exit(2h) == 0 and read_file_bytes("home/session.json") == saved

    (list, given) = restore_with_items_withheld()
    expect given == """
      \{"items":[
        \{"id":"s","kind":"screen"},
        \{"id":"new","kind":"window","needs":["s"]}
      ]}

      """
    expect list == "withheld item 2: it isn't valid JSON\n"
  })
}

test "a file that's empty, cut short or damaged outside its items is refused, if it's the first" {
  contents = each(
    "",
    `{"items":[{"id":"s","kind":"screen"},{"id":"w","kind":"window","title":"ha`,
    `{"zoom":NaN,"items":[{"id":"s","kind":"screen"}]}`,
  )
  command = each("run home desk", "status home", "accept home", "forget home s")
  with_tool(() => {
    write_file("home/session.json", contents)
    result = run_command(command)
    expect result.exit_code == 2 and result.stdout == ""
    expect result.stderr.contains("session.json isn't a session")
    expect read_file("home/session.json") == contents
  })
}

// Runs a desktop to its end. In it, the user may run a command, and the compositor may save.
fn log_in(
  bad: Str? = none,
  saves: Str? = none,
  runs: Str? = none,
  exits_with: Int = 0,
) -> CommandResult {
  desktop = start_desktop(bad, exits_with)
  if runs is some(line) { expect run_command(line) == CommandResult {} }
  if saves is some(contents) { write_file(desktop_file(), contents) }
  exit_code = desktop.wait_for_exit(2h) else panic("the desktop ends")
  CommandResult { exit_code, stdout: desktop.stdout(), stderr: desktop.stderr() }
}

fn desktop_file() -> Text {
  is_whole = read_file("home/unloop/withheld.txt") == ""
  if is_whole { "home/unloop/whole.json" } else { "home/unloop/partial.json" }
}

// Returns what's in the copy that a message ends by naming.
fn copy_named_in(messages: Str) -> Text? {
  line = try messages.lines().first_where(each => each.contains("/copy-"))
  read_file("home/unloop/{try line.cut_last('/').1}")
}

const with_no_columns = `{"items":[{"id":"s","kind":"screen","mode":"800x600"},`
  + `{"id":"w","kind":"workspace","needs":["s"],"columns":0},`
  + `{"id":"x","kind":"window","needs":["w"]},{"id":"m","kind":"window","needs":["s"]}]}`

const days_work = `{"zoom":2,"items":[{"id":"b","kind":"plugin"},`
  + `{"id":"s","kind":"screen","mode":"1920x1080"},{"id":"a","kind":"window","needs":["s"]}]}`

const w_and_x = """
  withheld workspace "w": trial 6 failed with it, and trial 5 started without it
  withheld window "x": it needs "w", which is withheld

  """

fn carry_a_days_work() {
  write_file("home/session.json", with_no_columns)
  result = log_in(bad: "w", saves: days_work)
  expect result.exit_code == 0 and result.stdout == w_and_x
}

test "changes are carried while a workspace is withheld, and it's back once it's mended" {
  with_tool(() => {
    carry_a_days_work()
    expect log_in()
      == CommandResult { stdout: w_and_x, stderr: "unloop: trial 8, with 3 of 5 items, started\n" }
    expect read_file("home/session.json") == with_no_columns
    expect read_file(desktop_file()) == """
      \{"zoom":2,"items":[
        \{"id":"b","kind":"plugin"},
        \{"id":"s","kind":"screen","mode":"1920x1080"},
        \{"id":"a","kind":"window","needs":["s"]}
      ]}

      """
    expect run_command("status home").stdout == """
      trial 1, with 4 of 4 items, failed: it exited with 1
      trial 2, with 4 of 4 items, failed: it exited with 1
      trial 3, with 2 of 4 items, failed: it exited with 1
      trial 4, with 1 of 4 items, started
      trial 5, with 1 of 4 items, started
      trial 6, with 2 of 4 items, failed: it exited with 1
      trial 7, with 2 of 4 items, started
      trial 8, with 3 of 5 items, started
      {w_and_x}carried over: 2 added, 1 altered, 1 removed

      """

    mended = with_no_columns
      .replace(`"columns":0`, `"columns":2`)
      .replace(`"s","kind":"screen",`, `"s", "kind":"screen", `)
      .replace(`"m","kind":"window","needs":`, ` "m","kind": "window","needs": `)
    write_file("home/session.json", mended)
    expect run_command("status home").stdout
      == "no trials of this session yet\ncarried over: 2 added, 1 altered, 1 removed\n"
    expect log_in() == CommandResult { stderr: "unloop: trial 1, with 5 of 5 items, started\n" }
    expect read_file(desktop_file()) == """
      \{"zoom":2,"items":[
        \{"id":"b","kind":"plugin"},
        \{"id":"s","kind":"screen","mode":"1920x1080"},
        \{"id":"a","kind":"window","needs":["s"]},
        \{"id":"w","kind":"workspace","needs":["s"],"columns":2},
        \{"id":"x","kind":"window","needs":["w"]}
      ]}

      """

    // That desktop saved nothing, so carrying goes on until one does.
    expect read_file("home/session.json") == mended
    expect log_in(saves: two_items).stderr == "unloop: trial 2, with 5 of 5 items, started\n"
    expect read_file("home/session.json") == two_items
    expect run_command("status home").stdout == "no trials of this session yet\n"
  })
}

const with_lost_need = `{"items":[{"id":"n","kind":"window","scale":NaN},`
  + `{"id":"s","kind":"screen","mode":"800x600"},{"id":"w","kind":"workspace","needs":["gone"]},`
  + `{"id":"x","kind":"window","needs":["w"]}]}`

const n_w_and_x = """
  withheld item 1: it isn't valid JSON
  withheld workspace "w": it needs "gone", which isn't in the session
  withheld window "x": it needs "w", which is withheld

  """

const with_new_w = `{"items":[{"id":"s","kind":"screen","mode":"800x600"},`
  + `{"id":"a","kind":"window","needs":["s"]},{"id":"w","kind":"workspace","needs":["s"]}]}`

test "a workspace that's made again replaces the withheld one, which is kept in a copy" {
  with_tool(() => {
    write_file("home/session.json", with_lost_need)
    result = log_in(saves: with_new_w)
    expect result.stdout == n_w_and_x and result.stderr.contains(`a new "w" has replaced`)
    expect copy_named_in(result.stderr)
      == "\{\"items\":[\n  \{\"id\":\"w\",\"kind\":\"workspace\",\"needs\":[\"gone\"]}\n]}\n"

    expect log_in().stdout == "withheld item 1: it isn't valid JSON\n"
    expect read_file(desktop_file()) == """
      \{"items":[
        \{"id":"s","kind":"screen","mode":"800x600"},
        \{"id":"a","kind":"window","needs":["s"]},
        \{"id":"w","kind":"workspace","needs":["s"]},
        \{"id":"x","kind":"window","needs":["w"]}
      ]}

      """
  })
}

test "a replacement doesn't have the old item's blame" {
  with_tool(() => {
    write_file("home/session.json", with_no_columns)
    _ = log_in(bad: "w", saves: with_new_w)
    expect log_in() == CommandResult { stderr: "unloop: trial 8, with 4 of 4 items, started\n" }
  })
}

test "a retry tries all of the carried session" {
  with_tool(() => {
    carry_a_days_work()
    expect run_command("retry home") == CommandResult {}
    expect log_in() == CommandResult { stderr: "unloop: trial 1, with 5 of 5 items, started\n" }
  })
}

test "a revert keeps the carried session as a copy, and goes back to session.json, once" {
  with_tool(() => {
    write_file("home/session.json", with_lost_need)
    _ = log_in(saves: with_new_w)
    _ = log_in()
    expect run_command("revert home") == CommandResult {}
    result = log_in()
    expect result.stdout == n_w_and_x
    expect result.stderr.ends_with("trial 1, with 1 of 4 items, started\n")
    expect read_file(desktop_file())
      == "\{\"items\":[\n  \{\"id\":\"s\",\"kind\":\"screen\",\"mode\":\"800x600\"}\n]}\n"
    expect copy_named_in(result.stderr) == """
      \{"items":[
        \{"id":"s","kind":"screen","mode":"800x600"},
        \{"id":"a","kind":"window","needs":["s"]},
        \{"id":"w","kind":"workspace","needs":["s"]},
        \{"id":"n","kind":"window","scale":NaN},
        \{"id":"x","kind":"window","needs":["w"]}
      ]}

      """

    _ = log_in(saves: with_new_w)
    expect log_in().stderr == "unloop: trial 3, with 4 of 5 items, started\n"
  })
}

test "a revert from inside a desktop covers its save, even if it had all that was carried" {
  is_whole = each(false, true)
  with_tool(() => {
    if is_whole {
      carry_a_days_work()
      _ = run_command("retry home")
      _ = log_in(saves: with_new_w, runs: "revert home")
    } else {
      write_file("home/session.json", with_no_columns)
      _ = log_in(bad: "w", saves: with_new_w, runs: "revert home")
    }

    result = log_in()
    expect result.stderr.ends_with("trial 1, with 4 of 4 items, started\n")
    expect copy_named_in(result.stderr) is some(kept)
      and kept.contains(`"s"]},` + "\n  " + `{"id":"w"`)
    expect read_file("home/session.json") == with_no_columns
    expect not run_command("status home").stdout.contains("carried over")
  })
}

test "with nothing carried, a revert changes nothing, then or later" {
  with_tool(() => {
    _ = log_in(saves: with_no_columns, runs: "revert home")
    expect read_file("home/session.json") == with_no_columns
    _ = log_in(bad: "w", runs: "revert home")
    expect log_in(saves: days_work).stdout == w_and_x
    expect log_in().stderr == "unloop: trial 9, with 3 of 5 items, started\n"
    expect run_command("revert away").exit_code == 2
  })
}

test "a run that gives up suggests a revert if changes are carried, and they still are" {
  with_tool(() => {
    Exec.register("desk", Script { code: 9 })
    expect not run_command("run home desk").stderr.contains("revert")
    carry_a_days_work()
    Exec.register("desk", Script { code: 9 })
    result = run_command("run home desk")
    expect result.exit_code == 3 and result.stderr.ends_with("unloop revert home\n")
    expect run_command("status home").stdout
      .ends_with("{report.hopeless}\ncarried over: 2 added, 1 altered, 1 removed\n")
    expect log_in().stderr == "unloop: trial 1, with 5 of 5 items, started\n"
  })
}

test "status counts a good save at once, and it's carried though the desktop or unloop dies" {
  is_unloop_killed = each(true, false)
  with_tool(() => {
    write_file("home/session.json", with_no_columns)
    desktop = start_desktop(bad: "w", exits_with: 9)
    before = run_command("status home")
    expect before.stdout.ends_with(w_and_x)
    write_file(desktop_file(), days_work[..30])
    expect run_command("status home") == before

    write_file(desktop_file(), days_work)
    after = CommandResult { stdout: "{before.stdout}carried over: 2 added, 1 altered, 1 removed\n" }
    expect run_command("status home") == after
    if is_unloop_killed { desktop.signal(unix.SignalKind.kill) }
    expect desktop.wait_for_exit(2h) == if is_unloop_killed { 137 } else { 1 }
    expect run_command("status home") == after
    expect log_in().stderr.ends_with("unloop: trial 8, with 3 of 5 items, started\n")
  })
}

const before_clock = `{"items":[{"id":"s","kind":"screen"},`
  + `{"id":"w","kind":"workspace","needs":["s"],"columns":0},`
  + `{"id":"m","kind":"window","needs":["s"]}]}`

const with_clock =
  `{"items":[{"id":"s","kind":"screen"},{"id":"clock","kind":"plugin","columns":0},`
    + `{"id":"m","kind":"window","needs":["s"]},{"id":"a","kind":"window","needs":["s"]}]}`

const just_w = "withheld workspace \"w\": trial 6 failed with it, and trial 5 started without it\n"

// Leaves w blamed, and a plugin that came from a save.
fn blame_the_clock() {
  write_file("home/session.json", before_clock)
  expect log_in(bad: "w", saves: with_clock).stdout == just_w
  expect log_in(bad: "clock").stdout
    == "withheld plugin \"clock\": trial 13 failed with it, and trial 12 started without it\n{just_w}"
}

// Returns the ids of the items that the latest desktop was given, if it saved nothing.
fn ids_given() -> Text {
  given = session.parse(read_file(desktop_file()) else "") catch e { panic("{e}") }
  given.items.map(item => item.id).join(" ")
}

fn expect_forget(id: Str) { expect run_command("forget home {id}") == CommandResult {} }

test "a blamed plugin from a save is forgotten, and other blame and the trial numbers go on" {
  with_tool(() => {
    blame_the_clock()
    before = run_command("status home")
    expect_forget("clock")
    expect run_command("status home") == before

    result = log_in()
    expect result.exit_code == 0 and result.stdout == just_w
    expect copy_named_in(result.stderr)
      == "\{\"items\":[\n  \{\"id\":\"clock\",\"kind\":\"plugin\",\"columns\":0}\n]}\n"
    expect read_file(desktop_file()) == """
      \{"items":[
        \{"id":"s","kind":"screen"},
        \{"id":"m","kind":"window","needs":["s"]},
        \{"id":"a","kind":"window","needs":["s"]}
      ]}

      """
    expect run_command("forget home clock") == CommandResult {
      exit_code: 2,
      stderr: "unloop: no item in the session has the id \"clock\"\n",
    }

    expect run_command("status home").stdout == """
      trial 1, with 3 of 3 items, failed: it exited with 1
      trial 2, with 3 of 3 items, failed: it exited with 1
      trial 3, with 1 of 3 items, started
      trial 4, with 2 of 3 items, failed: it exited with 1
      trial 5, with 1 of 3 items, started
      trial 6, with 2 of 3 items, failed: it exited with 1
      trial 7, with 2 of 3 items, started
      trial 8, with 4 of 5 items, failed: it exited with 1
      trial 9, with 4 of 5 items, failed: it exited with 1
      trial 10, with 2 of 5 items, failed: it exited with 1
      trial 11, with 1 of 5 items, started
      trial 12, with 1 of 5 items, started
      trial 13, with 2 of 5 items, failed: it exited with 1
      trial 14, with 3 of 5 items, started
      trial 15, with 3 of 4 items, started
      {just_w}carried over: 1 added, 0 altered, 0 removed

      """
  })
}

test "a healthy item goes with its damaged repeat, though nothing was carried before" {
  stored = `{"items":[{"id":"s","kind":"screen"},{"id":"m","kind":"window","needs":["s"]},`
    + `{"id":"a","kind":"window","needs":["s"]},{"id":"m","kind":"window","x":NaN}]}`
    + "\n"
  with_tool(() => {
    write_file("home/session.json", stored)
    expect_forget("m")
    result = log_in()
    expect result.exit_code == 0 and result.stdout == "" and ids_given() == "s a"
    expect read_file("home/session.json") == stored
    expect copy_named_in(result.stderr) == """
      \{"items":[
        \{"id":"m","kind":"window","needs":["s"]},
        \{"id":"m","kind":"window","x":NaN}
      ]}

      """
    expect run_command("status home").stdout
      == "trial 1, with 2 of 2 items, started\ncarried over: 0 added, 0 altered, 2 removed\n"
  })
}

test "an id that isn't in the session is refused, and nothing changes" {
  id = each("W", "w ", "", "screen")
  with_tool(() => {
    expect run_command("forget home '{id}'") == CommandResult {
      exit_code: 2,
      stderr: "unloop: no item in the session has the id \"{id}\"\n",
    }

    main_host().edit_disk(disk => {
      expect not disk.folders.any((path, _) => path.contains("unloop"))
    })

    expect run_command("forget away w").exit_code == 2
  })
}

test "several items are forgotten at once, whatever their ids, and twice is the same as once" {
  ids: List<Text> = ["-x", "", "a\nb", `"\`, "é"]
  items = (ids + ["a", "b"]).map(id => "\{\"id\":{json.quote(id)},\"kind\":\"window\"}")
  with_tool(() => {
    write_file("home/session.json", "\{\"items\":[{items.join(",")}]}")
    for id in ids + ids { expect_forget("'{id}'") }
    expect copy_named_in(log_in().stderr) == "\{\"items\":[\n  {items[..5].join(",\n  ")}\n]}\n"
    expect ids_given() == "a b"
  })
}

test "what needs a forgotten item is kept, and withheld until there's one with that id again" {
  with_tool(() => {
    expect_forget("s")
    expect log_in(saves: `{"items":[{"id":"s","kind":"screen","mode":2}]}`).stdout
      == "withheld window \"w\": it needs \"s\", which isn't in the session\n"
    expect log_in().stdout == "" and ids_given() == "s w"
  })
}

test "an item that's made with a forgotten id has no blame, and stays" {
  with_tool(() => {
    blame_the_clock()
    expect_forget("clock")
    _ = log_in(saves: with_clock)
    expect log_in()
      == CommandResult { stdout: just_w, stderr: "unloop: trial 16, with 4 of 5 items, started\n" }
    expect ids_given() == "s clock m a"
  })
}

test "a forget from inside a desktop covers its save, whether or not items were withheld" {
  is_whole = each(true, false)
  bad: Str? = if is_whole { none } else { "w" }
  with_tool(() => {
    write_file("home/session.json", before_clock)
    _ = log_in(bad, saves: with_clock.replace(`"m",`, `"m","x":1,`), runs: "forget home m")
    result = log_in()
    expect result.stdout == (if is_whole { "" } else { just_w }) and ids_given() == "s clock a"
    expect copy_named_in(result.stderr) is some(kept) and kept.contains(`"m","x":1,`)
  })
}

test "forget goes by a save as soon as status does" {
  with_tool(() => {
    desktop = start_desktop(bad: "w")
    expect run_command("forget home a").exit_code == 2
    write_file(desktop_file(), `{"items":[{"id":"a","kind":"screen"},{"id":"b","kind":"screen"}]}`)
    expect_forget("a")
    expect run_command("forget home s").exit_code == 2
    expect desktop.wait_for_exit(2h) == 0
    _ = log_in()
    expect ids_given() == "b"
  })
}

test "an id that's gone by the next run is passed over, then and later" {
  with_tool(() => {
    _ = log_in(saves: days_work, runs: "forget home w")
    expect log_in(saves: two_items)
      == CommandResult { stderr: "unloop: trial 1, with 3 of 3 items, started\n" }
    expect log_in() == CommandResult { stderr: "unloop: trial 1, with 2 of 2 items, started\n" }
    expect not run_command("status home").stdout.contains("carried over")
  })
}

test "a forget outlasts a retry, an edit or a run that gave up, and the search still starts over" {
  event = each("retry", "edit", "give up")
  with_tool(() => {
    blame_the_clock()
    if event == "give up" {
      Exec.register("desk", Script { code: 9 })
      expect run_command("run home desk").exit_code == 3
    }

    expect_forget("m")
    if event == "retry" { expect run_command("retry home") == CommandResult {} }
    if event == "edit" {
      write_file("home/session.json", before_clock.replace(`"m",`, `"m","x":1,`))
    }

    expect log_in().stderr.ends_with("unloop: trial 1, with 4 of 4 items, started\n")
    expect ids_given() == "s clock a w"
  })
}

test "once the last withheld item is forgotten, the desktop's save ends carrying" {
  with_tool(() => {
    _ = log_in(bad: "w", runs: "forget home w")
    expect log_in(saves: days_work).stderr.ends_with("unloop: trial 7, with 1 of 1 item, started\n")
    expect read_file("home/session.json") == days_work
    expect run_command("status home").stdout == "no trials of this session yet\n"
  })
}

test "a revert cancels the forgets before it and not those after, whether or not any is carried" {
  is_carried = each(true, false)
  with_tool(() => {
    if is_carried { carry_a_days_work() } else { write_file("home/session.json", with_no_columns) }
    expect_forget("s")
    expect run_command("revert home") == CommandResult {}
    expect_forget("x")
    expect log_in().stderr.ends_with("unloop: trial 1, with 3 of 3 items, started\n")
    expect ids_given() == "s w m"
    expect log_in() == CommandResult { stderr: "unloop: trial 2, with 3 of 3 items, started\n" }
  })
}

test "a revert brings back a forgotten item that's still in session.json" {
  with_tool(() => {
    expect_forget("w")
    _ = log_in(runs: "revert home")
    expect ids_given() == "s"
    expect log_in().stderr.ends_with("unloop: trial 1, with 2 of 2 items, started\n")
  })
}

// The list of what's withheld shows which of the screens are forgotten.
const three_screens = `{"items":[{"id":"a","kind":"screen"},{"id":"b","kind":"screen"},`
  + `{"id":"c","kind":"screen"},{"id":"wa","kind":"window","needs":["a"]},`
  + `{"id":"wb","kind":"window","needs":["b"]},{"id":"wc","kind":"window","needs":["c"]}]}`

test "a forget isn't lost, or brought back, by another command at the same time" {
  set_time_limit(120s)
  (first, second) = each(
    ("forget home b", "forget home c"),
    ("forget home b", "revert home"),
    ("revert home", "forget home b"),
    ("run home desk", "forget home b"),
    ("forget home b", "run home desk"),
  )
  with_tool(() => {
    write_file("home/session.json", three_screens)
    Exec.register("desk", Script {})
    expect_forget("a")
    check_concurrent(first, second, reads: ["run home desk"])
  })
}

const one_screen = `{"items":[{"id":"s","kind":"screen"}]}`

test "a desktop that saves half of its items and crashes leaves a copy of them all" {
  with_tool(() => {
    result = log_in(saves: one_screen, exits_with: 1)
    expect result.exit_code == 1 and read_file("home/session.json") == one_screen
    expect log_in() == CommandResult { stderr: "unloop: trial 1, with 1 of 1 item, started\n" }
    expect copy_named_in(result.stderr) == two_items
  })
}

fn with_zoom(zoom: Int) -> Text { "\{\"zoom\":{zoom},{two_items[1..]}" }

fn fail_to_log_in() -> Text {
  Exec.register("desk", Script { code: 1 })
  result = run_command("run home desk")
  expect result.exit_code == 3 and result.stdout == ""
  result.stderr
}

test "until a save has given a desktop, each run that gives up names the session before it" {
  with_tool(() => {
    write_file("home/session.json", with_zoom(1))
    expect log_in(saves: with_zoom(0))
      == CommandResult { stderr: "unloop: trial 1, with 2 of 2 items, started\n" }
    for _ in 0..3 { expect copy_named_in(fail_to_log_in()) == with_zoom(1) }

    expect log_in().exit_code == 0 and read_file("home/session.json") == with_zoom(0)
    expect not fail_to_log_in().contains("copy-")
  })
}

test "a session.json that a desktop empties as it crashes is put back at the next login" {
  with_tool(() => {
    desktop = start_desktop(exits_with: 1)
    write_file("home/session.json", "")
    expect desktop.wait_for_exit(2h) == 1

    result = log_in()
    expect result.exit_code == 0 and read_file("home/session.json") == two_items
    expect result.stderr.contains("put back") and copy_named_in(result.stderr) == ""
    expect result.stderr.ends_with("unloop: trial 2, with 2 of 2 items, started\n")
  })
}

const screen_and_plugin = `{"items":[{"id":"s","kind":"screen"},{"id":"p","kind":"plugin"}]}`
const just_p = "withheld plugin \"p\": trial 5 failed with it, and trial 4 started without it\n"
const cut_short = `{"items":[{"id":"cut`

fn blame_the_plugin() {
  write_file("home/session.json", screen_and_plugin)
  expect log_in(bad: "p").stdout == just_p
}

test "a session.json that's cut short between logins is put back, and blame stays" {
  with_tool(() => {
    blame_the_plugin()
    write_file("home/session.json", cut_short)
    result = log_in()
    expect result.exit_code == 0 and result.stdout == just_p and ids_given() == "s"
    expect read_file("home/session.json") == screen_and_plugin
    expect result.stderr.contains("put back") and copy_named_in(result.stderr) == cut_short
  })
}

const trials_of_p = """
  trial 1, with 2 of 2 items, failed: it exited with 1
  trial 2, with 2 of 2 items, failed: it exited with 1
  trial 3, with 1 of 2 items, started
  trial 4, with 1 of 2 items, started
  trial 5, with 2 of 2 items, failed: it exited with 1
  trial 6, with 1 of 2 items, started

  """

test "status and forget go by the session that will be put back after the desktop" {
  with_tool(() => {
    blame_the_plugin()
    desktop = start_desktop()
    write_file("home/session.json", one_screen)
    expect run_command("status home")
      == CommandResult { stdout: "{trials_of_p}trial 7, with 1 of 2 items, started\n{just_p}" }
    expect_forget("p")
    expect read_file("home/session.json") == one_screen

    expect desktop.wait_for_exit(2h) == 0
    expect log_in().stdout == "" and ids_given() == "s"
  })
}

test "status and forget go by the session that will be put back in a damaged file" {
  with_tool(() => {
    blame_the_plugin()
    write_file("home/session.json", cut_short)
    expect run_command("status home") == CommandResult { stdout: trials_of_p + just_p }
    expect_forget("p")
    expect read_file("home/session.json") == cut_short
  })
}

// Returns the trials that status lists, and the ids that forget takes. The forgets are canceled.
fn session_as_seen() -> (List<Text>, List<Text>) {
  before = read_file("home/session.json")
  trials = run_command("status home").stdout
    .replace("is under way, or unloop died during it", "failed: unloop died too")
    .lines()
    .filter(line => line.starts_with("trial") and not line.contains("couldn't be run"))
    .map(line => copy line)
  ids: List<Text> = ["p", "edited", "written"]
  taken = ids.filter(id => run_command("forget home {id}").exit_code == 0)
  expect run_command("revert home") == CommandResult {} and read_file("home/session.json") == before
  (trials, taken)
}

fn kill(process: scenarios.HostProcess) {
  process.signal(unix.SignalKind.kill)
  expect process.wait_for_exit(1m) == 137
  wait(1m)
}

// A run whose command can't be run does just what any run does before its first trial.
test "whenever session.json changes, status and forget go by what the next run goes by" {
  set_time_limit(120s)

  // The trial that's under way when the file changes, and whether it has become the desktop.
  // `trials_of_p` lists those of a bad plugin.
  (bad, trial, is_desktop) = each<(Str?, Int, Bool)>(
    (none, 1, false),
    (none, 1, true),
    ("p", 2, false),
    ("p", 3, false),
    ("p", 5, false),
    ("p", 6, false),
    ("p", 6, true),
  )
  (has_changed_before, is_edit_accepted) = (each(false, true), each(false, true))
  written = each(screen_and_plugin.replace(`"p"`, `"written"`), copy cut_short)
  with_tool(() => {
    Exec.register("desk", lasting(1h))
    if has_changed_before {
      first = start_command("run home desk")
      wait(1s)
      write_file("home/session.json", screen_and_plugin)
      kill(first)
    } else {
      write_file("home/session.json", screen_and_plugin)
    }

    earlier_starts = Exec.calls.size
    process = start_run(bad)
    expect becomes_true(1m, () => Exec.calls.size == earlier_starts + trial)
    wait(if is_desktop { 1m } else { 1s })
    if is_edit_accepted {
      write_file("home/session.json", screen_and_plugin.replace(`"p"`, `"edited"`))
      expect run_command("accept home") == CommandResult {}
    }

    write_file("home/session.json", written)
    seen = session_as_seen()
    expect Exec.calls.size == earlier_starts + trial
    kill(process)
    expect session_as_seen() == seen

    Exec.register("desk", Script { runnable: false })
    expect run_command("run home desk").exit_code == 2
    expect session_as_seen() == seen
  })
}

test "ids and names that differ in half a surrogate pair are distinct, and passed on untouched" {
  with_tool(() => {
    write_file("home/session.json", concat([
      `{"hi \ud83d":1,"items":[{"id":"caf\udce9","kind":"workspace"},`,
      `{"id":"caf\udce7","kind":"workspace"},{"id":"x","kind":"window","needs":["caf\udce8"]},`,
      `{"id":"y","kind":"window","needs":["caf\uDCE7"]}]}`,
    ]))
    expect run_command("forget home caf\u{fffd}").exit_code == 2
    (list, given) = restore_with_items_withheld()
    expect list == `withheld window "x": it needs "caf\udce8", which isn't in the session` + "\n"
    expect given == """
      \{"hi \\ud83d":1,"items":[
        \{"id":"caf\\udce9","kind":"workspace"},
        \{"id":"caf\\udce7","kind":"workspace"},
        \{"id":"y","kind":"window","needs":["caf\\uDCE7"]}
      ]}

      """
  })
}

test "a saved id doesn't replace a withheld one that differs in half a surrogate pair" {
  withheld = `withheld plugin "a\ud83d": trial 5 failed with it, and trial 4 started without it`
  with_tool(() => {
    write_file("home/session.json", screen_and_plugin.replace(`"p"`, `"a\uD83D"`))
    result = log_in(bad: `a\uD83D`, saves: screen_and_plugin.replace(`"p"`, `"a\ud83c"`))
    expect result.stdout == "{withheld}\n" and not result.stderr.contains("replaced")
    expect log_in() == CommandResult {
      stdout: "{withheld}\n",
      stderr: "unloop: trial 7, with 2 of 3 items, started\n",
    }
  })
}

test "a forget isn't refused or lost while a run is putting a damaged session.json back" {
  set_time_limit(120s)
  (first, second) = each(("run home desk", "forget home b"), ("forget home b", "run home desk"))
  with_tool(() => {
    write_file("home/session.json", three_screens)
    Exec.register("desk", Script {})
    expect run_command("run home desk").exit_code == 0
    write_file("home/session.json", cut_short)
    check_concurrent(first, second, reads: ["run home desk"])
  })
}

test "a session that only accept has seen is put back in a damaged file" {
  window_first = `{"items":[{"id":"a","kind":"window","needs":["s"]},{"id":"s","kind":"screen"}]}`
  with_tool(() => {
    write_file("home/session.json", window_first)
    expect run_command("accept home") == CommandResult {}
    write_file("home/session.json", "[]\n")
    result = log_in()
    expect result.exit_code == 0 and result.stderr.contains("put back")
    expect ids_given() == "s a" and read_file("home/session.json") == window_first
  })
}

test "a desktop with an item withheld that saves and crashes leaves a copy too" {
  with_cycle = `{"items":[{"id":"s","kind":"screen"},{"id":"a","kind":"window","needs":["s"]},`
    + `{"id":"c","kind":"window","needs":["c"]}]}`
  with_tool(() => {
    write_file("home/session.json", with_cycle)
    result = log_in(saves: one_screen, exits_with: 1)
    expect result.exit_code == 1
    expect result.stdout == "withheld window \"c\": its dependencies lead back to itself\n"
    expect result.stderr.contains("your last desktop began with")
    expect copy_named_in(result.stderr) == with_cycle
  })
}
