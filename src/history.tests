import ./journal { Attempt, Plan }
import ./report

// Each item is a window with a one-letter id. In b:a, b needs a.
fn session_of(words: Str) -> Session {
  items = words.words().map(word => {
    needs = if word.size > 1 { "\"{word[2..]}\"" } else { "" }
    "\{\"id\":\"{word[..1]}\",\"kind\":\"window\",\"needs\":[{needs}]}"
  })

  session.parse("\{\"items\":[{items.join(",")}]}")
}

// Searches this version until there's a desktop, and then hands on what was found.
fn History.log_in(edit self, words: Str, bad: Str) {
  saved = session_of(words)
  var found = @search(saved), notes = Journal { session: "" }
  loop {
    items = saved.ids_of(found.next())
    is_final = found.next() == found.rest()
    has_started = not items.any(id => bad.contains(id))
    plan = Plan { items, is_whole: false, is_final, digest: "" }
    outcome: Outcome = if has_started { :started } else { :failed("crash") }
    notes.attempts.push(Attempt { plan, outcome })
    found.record(has_started)
    if has_started and is_final { break }
  }

  @add(notes, saved)
}

fn History.status(self, words: Str) -> Text {
  report.status(session_of(words), Journal { session: "" }, self)
}

test "blame follows its item, and earlier trials are listed as they were" {
  var history = History {}
  history.log_in("a w", bad: "w")
  history.log_in("n m a w", bad: "w")
  expect history.status("w n") == """
    trial 1, with 2 of 2 items, failed: crash
    trial 2, with 2 of 2 items, failed: crash
    trial 3, with 1 of 2 items, started
    trial 4, with 1 of 2 items, started
    trial 5, with 2 of 2 items, failed: crash
    trial 6, with 1 of 2 items, started
    trial 7, with 3 of 4 items, started
    withheld window "w": trial 5 failed with it, and trial 4 started without it

    """
}

test "blame outlasts the closing of what its item needs" {
  var history = History {}
  history.log_in("a w:a", bad: "w")
  history.log_in("w:a", bad: "w")
  expect history.status("w:a").ends_with("it needs \"a\", which isn't in the session\n")
  expect history.status("a w:a")
    .ends_with("trial 5 failed with it, and trial 4 started without it\n")
}

test "blame ends when another item of its trial is blamed, however many versions later" {
  var history = History {}
  history.log_in("a w", bad: "w")
  history.log_in("n a w", bad: "w")
  (bad, blamed) = each(("a", "a"), ("n", "w n"))
  history.log_in("n a w", bad)
  expect history.blames.map(blame => blame.id).join(" ") == blamed
}

test "a new item with the id of one that was taken out has no part in any blame" {
  var history = History {}
  history.log_in("a v w", bad: "v w")
  history.take_out(Set.of(["a", "v"]))
  expect history.blames.map(blame => blame.id) == ["w"]
  history.log_in("a v w", bad: "a w")
  expect history.blames.map(blame => blame.id) == ["w", "a"]
}

test "a trial that didn't count takes no number" {
  history = History { trials: [Tried { given: 1, total: 1, outcome: :terminated }] }
  expect history.search(session_of("a")).number_of(0) == 1
}

test "both counts of a trial's items have commas" {
  history = History { trials: [Tried { given: 1000, total: 1000, outcome: :started }] }
  expect history.status("a") == "trial 1, with 1,000 of 1,000 items, started\n"
}
