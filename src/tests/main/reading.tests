// Damage in an item costs only that item, and ids that differ are told apart.
import exec { Script }
import server/scenarios { CommandResult, read_file, read_file_bytes, run_command, write_file }
import /src/tests/helpers/machine { log_in, start_desktop, with_tool }
import /src/tests/helpers/samples { screen_and_plugin }

with scenarios

// Returns what's listed as withheld, and the file that the compositor was given.
fn restore_with_items_withheld() -> (Text, Text?) {
  before = read_file_bytes("home/session.json")
  Exec.register("desk", Script {})
  result = run_command("run home desk")
  expect result.exit_code == 0 and read_file_bytes("home/session.json") == before
  expect run_command("status home").stdout.ends_with(result.stdout)
  expect run_command("accept home") == CommandResult {}
  (result.stdout, read_file("home/unloop/partial.json"))
}

test "a NaN costs only its item, and what needs that" {
  with_tool(() => {
    write_file("home/session.json", concat([
      `{"items":[{"id":"s","kind":"screen"},`,
      `{"id":"w","kind":"workspace","needs":["s"],"scale":NaN},`,
      `{"id":"x","kind":"window","needs":["w"]},{"id":"p","kind":"plugin"}]}`,
    ]))
    (list, given) = restore_with_items_withheld()
    expect given == """
      \{"items":[
        \{"id":"s","kind":"screen"},
        \{"id":"p","kind":"plugin"}
      ]}

      """
    expect list == """
      withheld item 2: it isn't valid JSON
      withheld window "x": it needs "w", which is withheld

      """
  })
}

test "an invalid item ends where its quotes and brackets close, and keeps its id" {
  with_tool(() => {
    write_file("home/session.json", concat([
      `{"version":3,"items":[{"title":"say \"}], {","at":[1,-nan],"id":"a","kind":"window"},`,
      `{"id":"q","kind":"window","title":"NaN \\"},`,
      "\{\"id\":\"t\",\"kind\":\"window\",\"title\":\"a\tb\"},",
      `{"id":"a","kind":"window"},{"id":"s","kind":"screen"}]}`,
    ]))
    (list, given) = restore_with_items_withheld()
    expect given == """
      \{"version":3,"items":[
        \{"id":"q","kind":"window","title":"NaN \\\\"},
        \{"id":"s","kind":"screen"}
      ]}

      """
    expect list == """
      withheld item 1: it isn't valid JSON
      withheld item 3: it isn't valid JSON
      withheld item 4: an earlier item has the id "a"

      """
  })
}

test "a save is kept though one of its titles isn't UTF-8" {
  with_tool(() => {
    saved = concat([
      `{"items":[{"id":"s","kind":"screen"},{"id":"c","kind":"window","title":"caf`,
      [0xe9],
      `"},{"id":"new","kind":"window","needs":["s"]}]}`,
    ])
    desktop = start_desktop()
    write_file("home/unloop/whole.json", saved)
    expect desktop.wait_for_exit(2h) == 0 and read_file_bytes("home/session.json") == saved

    (list, given) = restore_with_items_withheld()
    expect given == """
      \{"items":[
        \{"id":"s","kind":"screen"},
        \{"id":"new","kind":"window","needs":["s"]}
      ]}

      """
    expect list == "withheld item 2: it isn't valid JSON\n"
  })
}

test "a file that's empty, cut short or damaged outside its items is refused, if it's the first" {
  contents = each(
    "",
    `{"items":[{"id":"s","kind":"screen"},{"id":"w","kind":"window","title":"ha`,
    `{"zoom":NaN,"items":[{"id":"s","kind":"screen"}]}`,
  )
  command = each("run home desk", "status home", "accept home", "forget home s")
  with_tool(() => {
    write_file("home/session.json", contents)
    result = run_command(command)
    expect result.exit_code == 2 and result.stdout == ""
    expect result.stderr.contains("session.json isn't a session")
    expect read_file("home/session.json") == contents
  })
}

test "ids and names that differ in half a surrogate pair are distinct, and passed on untouched" {
  with_tool(() => {
    write_file("home/session.json", concat([
      `{"hi \ud83d":1,"items":[{"id":"caf\udce9","kind":"workspace"},`,
      `{"id":"caf\udce7","kind":"workspace"},{"id":"x","kind":"window","needs":["caf\udce8"]},`,
      `{"id":"y","kind":"window","needs":["caf\uDCE7"]}]}`,
    ]))
    expect run_command("forget home caf\u{fffd}").exit_code == 2
    (list, given) = restore_with_items_withheld()
    expect list == `withheld window "x": it needs "caf\udce8", which isn't in the session` + "\n"
    expect given == """
      \{"hi \\ud83d":1,"items":[
        \{"id":"caf\\udce9","kind":"workspace"},
        \{"id":"caf\\udce7","kind":"workspace"},
        \{"id":"y","kind":"window","needs":["caf\\uDCE7"]}
      ]}

      """
  })
}

test "a saved id doesn't replace a withheld one that differs in half a surrogate pair" {
  withheld = `withheld plugin "a\ud83d": trial 5 failed with it, and trial 4 started without it`
  with_tool(() => {
    write_file("home/session.json", screen_and_plugin.replace(`"p"`, `"a\uD83D"`))
    result = log_in(bad: `a\uD83D`, saves: screen_and_plugin.replace(`"p"`, `"a\ud83c"`))
    expect result.stdout == "{withheld}\n" and not result.stderr.contains("replaced")
    expect log_in() == CommandResult {
      stdout: "{withheld}\n",
      stderr: "unloop: trial 7, with 2 of 3 items, started\n",
    }
  })
}
