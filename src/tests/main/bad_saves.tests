// A bad save leaves a copy of the last session that worked, and the user is told where.
import exec { Script }
import server/scenarios { CommandResult, read_file, run_command, write_file }
import /src/tests/helpers/machine { copy_named_in, log_in, two_items, with_tool }
import /src/tests/helpers/samples { one_screen }

with scenarios

fn with_zoom(zoom: Int) -> Text { "\{\"zoom\":{zoom},{two_items[1..]}" }

fn fail_to_log_in() -> Text {
  Exec.register("desk", Script { code: 1 })
  result = run_command("run home desk")
  expect result.exit_code == 3 and result.stdout == ""
  result.stderr
}

test "a desktop that saves half of its items and crashes leaves a copy of them all" {
  with_tool(() => {
    result = log_in(saves: one_screen, exits_with: 1)
    expect result.exit_code == 1 and read_file("home/session.json") == one_screen
    expect log_in() == CommandResult { stderr: "unloop: trial 1, with 1 of 1 item, started\n" }
    expect copy_named_in(result.stderr) == two_items
  })
}

test "a desktop with an item withheld that saves and crashes leaves a copy too" {
  with_cycle = `{"items":[{"id":"s","kind":"screen"},{"id":"a","kind":"window","needs":["s"]},`
    + `{"id":"c","kind":"window","needs":["c"]}]}`
  with_tool(() => {
    write_file("home/session.json", with_cycle)
    result = log_in(saves: one_screen, exits_with: 1)
    expect result.exit_code == 1
    expect result.stdout == "withheld window \"c\": its dependencies lead back to itself\n"
    expect result.stderr.contains("your last desktop began with")
    expect copy_named_in(result.stderr) == with_cycle
  })
}

test "until a save has given a desktop, each run that gives up names the session before it" {
  with_tool(() => {
    write_file("home/session.json", with_zoom(1))
    expect log_in(saves: with_zoom(0))
      == CommandResult { stderr: "unloop: trial 1, with 2 of 2 items, started\n" }
    for _ in 0..3 { expect copy_named_in(fail_to_log_in()) == with_zoom(1) }

    expect log_in().exit_code == 0 and read_file("home/session.json") == with_zoom(0)
    expect not fail_to_log_in().contains("copy-")
  })
}
