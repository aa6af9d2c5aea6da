// Runs the real main on a simulated machine, with stand-ins for a compositor.
import exec { Script }
import io
import tasks
import server/scenarios { CommandResult, read_file, run_command, start_command, wait, write_file }
import /src/main as tool
import /src/session

with scenarios

pub const two_items =
  `{"items":[{"id":"s","kind":"screen"},{"id":"w","kind":"window","needs":["s"]}]}`

pub fn with_tool(scene: fn()) {
  scenarios.run(
    tool.main,
    autostart: false,
    files: [("home/session.json", two_items)],
    other_programs: _ => picky(),
    scene,
  )
}

// The command `picky CODE [ID]` is a compositor that exits with 1 after two seconds if it's given
// the item with that id, as it's spelled in the file. Otherwise it runs for an hour, and exits with
// CODE.
fn picky() -> u8 {
  arguments = Env.args()
  path = Env.get("UNLOOP_SESSION") else panic("unloop names a file")
  given = io.read("{path}") catch e { panic("{e}") }
  if arguments.get(1) is some(bad) and given.contains("\"id\":\"{bad}\"") {
    _ = tasks.sleep(2s)
    return 1
  }

  _ = tasks.sleep(1h)
  u8(arguments[0].to_int() else panic("it's an exit code"))
}

// The command `desk` does whatever a test has registered, whatever its items.
pub fn lasting(time: Duration, code: Int = 0) -> Script { Script { steps: [:sleep(time)], code } }

// Begins a login with a compositor that crashes on the item whose id is `bad`.
pub fn start_run(bad: Str? = none, exits_with: Int = 0) -> scenarios.HostProcess {
  operand = if bad is some(id) { " '{id}'" } else { "" }
  start_command("run home picky {exits_with}{operand}")
}

// Does the same, and waits until the search is over and the desktop is running.
pub fn start_desktop(bad: Str? = none, exits_with: Int = 0) -> scenarios.HostProcess {
  process = start_run(bad, exits_with)
  wait(1m)
  process
}

// Runs a desktop to its end. In it, the user may run a command, and the compositor may save.
pub fn log_in(
  bad: Str? = none,
  saves: Str? = none,
  runs: Str? = none,
  exits_with: Int = 0,
) -> CommandResult {
  desktop = start_desktop(bad, exits_with)
  if runs is some(line) { expect run_command(line) == CommandResult {} }
  if saves is some(contents) { write_file(desktop_file(), contents) }
  exit_code = desktop.wait_for_exit(2h) else panic("the desktop ends")
  CommandResult { exit_code, stdout: desktop.stdout(), stderr: desktop.stderr() }
}

pub fn expect_forget(id: Str) { expect run_command("forget home {id}") == CommandResult {} }

pub fn desktop_file() -> Text {
  is_whole = read_file("home/unloop/withheld.txt") == ""
  if is_whole { "home/unloop/whole.json" } else { "home/unloop/partial.json" }
}

// Returns the ids of the items that the latest desktop was given, if it saved nothing.
pub fn ids_given() -> Text {
  given = session.parse(read_file(desktop_file()) else "") catch e { panic("{e}") }
  given.items.map(item => item.id).join(" ")
}

// Returns what's in the copy that a message ends by naming.
pub fn copy_named_in(messages: Str) -> Text? {
  line = try messages.lines().first_where(each => each.contains("/copy-"))
  read_file("home/unloop/{try line.cut_last('/').1}")
}
