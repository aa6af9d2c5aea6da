// session.json is put back unless the user accepted the change, and `status` and `forget` foresee
// that.
import exec { Script }
import unix
import server/scenarios {
  CommandResult, becomes_true, check_concurrent, read_file, run_command, start_command, wait,
  write_file,
}
import /src/tests/helpers/machine {
  copy_named_in, expect_forget, ids_given, lasting, log_in, start_desktop, start_run, two_items,
  with_tool,
}
import /src/tests/helpers/samples { one_screen, screen_and_plugin, three_screens }

with scenarios

type Event = accepted_edit | undone_edit | compositor_save | next_login

const just_p = "withheld plugin \"p\": trial 5 failed with it, and trial 4 started without it\n"

const cut_short = `{"items":[{"id":"cut`

const trials_of_p = """
  trial 1, with 2 of 2 items, failed: it exited with 1
  trial 2, with 2 of 2 items, failed: it exited with 1
  trial 3, with 1 of 2 items, started
  trial 4, with 1 of 2 items, started
  trial 5, with 2 of 2 items, failed: it exited with 1
  trial 6, with 1 of 2 items, started

  """

fn blame_the_plugin() {
  write_file("home/session.json", screen_and_plugin)
  expect log_in(bad: "p").stdout == just_p
}

// Returns the trials that status lists, and the ids that forget takes. The forgets are canceled.
fn session_as_seen() -> (List<Text>, List<Text>) {
  before = read_file("home/session.json")
  trials = run_command("status home").stdout
    .replace("is under way, or unloop died during it", "failed: unloop died too")
    .lines()
    .filter(line => line.starts_with("trial") and not line.contains("couldn't be run"))
    .map(line => copy line)
  ids: List<Text> = ["p", "edited", "written"]
  taken = ids.filter(id => run_command("forget home {id}").exit_code == 0)
  expect run_command("revert home") == CommandResult {} and read_file("home/session.json") == before
  (trials, taken)
}

fn kill(process: scenarios.HostProcess) {
  process.signal(unix.SignalKind.kill)
  expect process.wait_for_exit(1m) == 137
  wait(1m)
}

test "an edit in a desktop with items withheld stands only if it was accepted" {
  edited = `{"items":[{"id":"s","kind":"screen"}]}`
  (command, is_changed_again) = (each("accept", "retry", "status"), each(false, true))
  with_tool(() => {
    desktop = start_desktop(bad: "w")
    write_file("home/session.json", edited)
    expect run_command("{command} home").exit_code == 0
    if is_changed_again { write_file("home/session.json", `{"items":[]}`) }
    expect desktop.wait_for_exit(2h) == 0

    expect read_file("home/session.json") == if command == "accept" { edited } else { two_items }
  })
}

test "after a desktop with items withheld, the session is the last that the user stood by" {
  set_time_limit(120s)
  events = List.filled_by(4, _ => each(Event.all)) + [Event.next_login]
  with_tool(() => {
    var desktop = start_desktop(bad: "w"), at_login = copy two_items, accepted = copy two_items
    for number, event in events {
      match event {
        :accepted_edit => {
          accepted = two_items.replace(`"window"`, "\"window\",\"edit\":{number}")
          write_file("home/session.json", accepted)
          expect run_command("accept home").exit_code == 0
        }
        :undone_edit => write_file("home/session.json", at_login)
        :compositor_save => write_file("home/session.json", "\{\"items\":[],\"save\":{number}}")
        :next_login => {
          if read_file("home/session.json") == at_login { accepted = at_login }
          expect desktop.wait_for_exit(2h) == 0
          expect read_file("home/session.json") == accepted

          // An unchanged session keeps its blame, so the window needn't crash again.
          desktop = start_desktop(bad: if accepted == at_login { none } else { "w" })
          at_login = accepted
        }
      }
    }
  })
}

test "a session.json that a desktop empties as it crashes is put back at the next login" {
  with_tool(() => {
    desktop = start_desktop(exits_with: 1)
    write_file("home/session.json", "")
    expect desktop.wait_for_exit(2h) == 1

    result = log_in()
    expect result.exit_code == 0 and read_file("home/session.json") == two_items
    expect result.stderr.contains("put back") and copy_named_in(result.stderr) == ""
    expect result.stderr.ends_with("unloop: trial 2, with 2 of 2 items, started\n")
  })
}

test "a session.json that's cut short between logins is put back, and blame stays" {
  with_tool(() => {
    blame_the_plugin()
    write_file("home/session.json", cut_short)
    result = log_in()
    expect result.exit_code == 0 and result.stdout == just_p and ids_given() == "s"
    expect read_file("home/session.json") == screen_and_plugin
    expect result.stderr.contains("put back") and copy_named_in(result.stderr) == cut_short
  })
}

test "a session that only accept has seen is put back in a damaged file" {
  window_first = `{"items":[{"id":"a","kind":"window","needs":["s"]},{"id":"s","kind":"screen"}]}`
  with_tool(() => {
    write_file("home/session.json", window_first)
    expect run_command("accept home") == CommandResult {}
    write_file("home/session.json", "[]\n")
    result = log_in()
    expect result.exit_code == 0 and result.stderr.contains("put back")
    expect ids_given() == "s a" and read_file("home/session.json") == window_first
  })
}

test "status and forget go by the session that will be put back after the desktop" {
  with_tool(() => {
    blame_the_plugin()
    desktop = start_desktop()
    write_file("home/session.json", one_screen)
    expect run_command("status home")
      == CommandResult { stdout: "{trials_of_p}trial 7, with 1 of 2 items, started\n{just_p}" }
    expect_forget("p")
    expect read_file("home/session.json") == one_screen

    expect desktop.wait_for_exit(2h) == 0
    expect log_in().stdout == "" and ids_given() == "s"
  })
}

test "status and forget go by the session that will be put back in a damaged file" {
  with_tool(() => {
    blame_the_plugin()
    write_file("home/session.json", cut_short)
    expect run_command("status home") == CommandResult { stdout: trials_of_p + just_p }
    expect_forget("p")
    expect read_file("home/session.json") == cut_short
  })
}

// A run whose command can't be run does just what any run does before its first trial.
test "whenever session.json changes, status and forget go by what the next run goes by" {
  set_time_limit(120s)

  // The trial that's under way when the file changes, and whether it has become the desktop.
  // `trials_of_p` lists those of a bad plugin.
  (bad, trial, is_desktop) = each<(Str?, Int, Bool)>(
    (none, 1, false),
    (none, 1, true),
    ("p", 2, false),
    ("p", 3, false),
    ("p", 5, false),
    ("p", 6, false),
    ("p", 6, true),
  )
  (has_changed_before, is_edit_accepted) = (each(false, true), each(false, true))
  written = each(screen_and_plugin.replace(`"p"`, `"written"`), copy cut_short)
  with_tool(() => {
    Exec.register("desk", lasting(1h))
    if has_changed_before {
      first = start_command("run home desk")
      wait(1s)
      write_file("home/session.json", screen_and_plugin)
      kill(first)
    } else {
      write_file("home/session.json", screen_and_plugin)
    }

    earlier_starts = Exec.calls.size
    process = start_run(bad)
    expect becomes_true(1m, () => Exec.calls.size == earlier_starts + trial)
    wait(if is_desktop { 1m } else { 1s })
    if is_edit_accepted {
      write_file("home/session.json", screen_and_plugin.replace(`"p"`, `"edited"`))
      expect run_command("accept home") == CommandResult {}
    }

    write_file("home/session.json", written)
    seen = session_as_seen()
    expect Exec.calls.size == earlier_starts + trial
    kill(process)
    expect session_as_seen() == seen

    Exec.register("desk", Script { runnable: false })
    expect run_command("run home desk").exit_code == 2
    expect session_as_seen() == seen
  })
}

test "a forget isn't refused or lost while a run is putting a damaged session.json back" {
  set_time_limit(120s)
  (first, second) = each(("run home desk", "forget home b"), ("forget home b", "run home desk"))
  with_tool(() => {
    write_file("home/session.json", three_screens)
    Exec.register("desk", Script {})
    expect run_command("run home desk").exit_code == 0
    write_file("home/session.json", cut_short)
    check_concurrent(first, second, reads: ["run home desk"])
  })
}
